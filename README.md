# Shelter Repair Price Book

This is an HTTP service for the owner of bus shelters, which checks crews' claims for repairs against
a price book. Replacing a glass panel includes sweeping up and fitting seals, yet those can arrive as
three charges on different days. The service makes sure that such work is paid for once.

The owner publishes the book and enters work orders, and crews claim finished work in parts. At each
claim, the service prices all that has been claimed for that shelter and incident, and records each
crew's difference from earlier payments. Supervisors see the payable amount, the reason for each
reduction and the tasks still undone, and can reject work that was wrongly claimed. Each crew can read
its own pay slip. The service records what's owed in Postgres, and doesn't move money.

## Running it

You need Postgres 14 or later installed, though it needn't be running, and curl 7.82 or later. This
makes a token for the owner, starts the service on a development database, and waits until it's up.

```sh
export ADMIN_TOKEN=$(openssl rand -hex 16)
stet run &
until curl -s -o /dev/null 127.0.0.1:8080/healthz; do sleep 1; done
```

Run this example in the same shell, while the database is still new. The owner publishes a book, adds
a crew and orders work from it. The crew then claims the sweeping, the seals and the glass one by one.

```sh
call() { token=$1 route=$2; shift 2; curl -s -w '\n' -H "Authorization: Bearer $token" "127.0.0.1:8080$route" "$@"; }

call $ADMIN_TOKEN /price-books --json '{
  "tasks": [
    {"code": "glass", "name": "Replace glass", "price": 180, "includes": ["sweep", "seals"], "excludes": ["patch"]},
    {"code": "sweep", "name": "Sweep up", "price": 25},
    {"code": "seals", "name": "Fit seals", "price": 40},
    {"code": "patch", "name": "Patch glass", "price": 60},
    {"code": "wash", "name": "Wash down", "price": 30},
    {"code": "graffiti", "name": "Remove graffiti", "price": 50}],
  "combinations": [{"code": "clean", "name": "Full clean", "price": 65, "tasks": ["wash", "graffiti"]}]}'
call $ADMIN_TOKEN /accounts --json '{"name": "North crew", "role": "crew"}'
CREW=$(call $ADMIN_TOKEN /accounts/2/token -X POST | cut -d'"' -f4)
call $ADMIN_TOKEN /work-orders --json '{"shelter": "S-12", "incident": "STORM-7", "crew_id": 2, "tasks": ["glass", "wash"]}'

call $CREW /claims --json '{"work_order_id": 1, "tasks": ["sweep"]}'    # {"id":1,"due":25.00}
call $CREW /claims --json '{"work_order_id": 1, "tasks": ["seals"]}'    # {"id":2,"due":40.00}
call $CREW /claims --json '{"work_order_id": 1, "tasks": ["glass"]}'    # {"id":3,"due":115.00}
call $ADMIN_TOKEN /incidents/1
```

The glass includes the other two, so the last claim is due only the rest of its 180.00. The last call
shows the incident's *statement*:

```json
{"id": 1, "shelter": "S-12", "incident": "STORM-7", "price_book_id": 1,
 "ordered": 210.00, "claimed": 245.00, "payable": 180.00,
 "charges": [{"code": "glass", "name": "Replace glass", "amount": 180.00}],
 "reductions": [
   {"tasks": ["seals"], "amount": 40.00, "reason": "included", "by": "glass",
    "explanation": "'Fit seals' is included in 'Replace glass'."},
   {"tasks": ["sweep"], "amount": 25.00, "reason": "included", "by": "glass",
    "explanation": "'Sweep up' is included in 'Replace glass'."}],
 "undone": ["wash"], "rejected": 0.00,
 "paid": [{"crew_id": 2, "amount": 180.00}]}
```

`ordered` is what would be payable if exactly the tasks on the incident's current work orders were
claimed. The examples below go on from here. When you've finished, `kill %1` stops the service.

## How work is priced

The service starts from each claimed task's own price, and applies these rules in order. Each one
gives the `reason` that its reductions have.

1. A task counts once in an incident, however often it's claimed (`duplicate`).
2. A task isn't paid if a claimed task `includes` it, however indirectly (`included`).
3. Any other task is paid, unless paid work `excludes` it (`excluded`).
4. A part of excluded work alone isn't paid either, and excludes nothing. Unless paid work includes or
   excludes it, its reduction names the excluded task (`included`).
5. Once all of a combination's tasks are payable, its price replaces theirs (`combined`). A task
   that's included or excluded counts toward no combination.

## Who is paid

A crew holds what its tasks earn. A task belongs to the crew that was first to claim it, among standing
claims. Tasks are in the order first claimed, and within a claim, as listed.

- A paid task earns its own price. But a combination's price goes to its tasks in order, each up to
  its own price, so the last bear the reduction.
- An included task earns nothing if one that includes it came earlier. Otherwise it takes up to its
  own price out of what the first to include it earns, with earlier tasks taking first. Only tasks
  that are paid, or included in paid ones, count here.
- Any other task earns nothing.

So the order of tasks within one crew's claim can change another crew's pay. Say that one crew has
claimed `sweep`, and another then claims `glass` and a 10.00 task that also includes sweeping. The
first crew keeps 25.00 if `glass` is listed first, and 10.00 if it isn't.

A claim or a rejection has one payment for each crew whose holding changes, so it may pay one crew
while taking from another. Paybacks are negative and come first, and each group is by rising crew id.
A claim's `due` is its own crew's part. A statement's `paid` lists the crews that hold anything, by
rising id. NOTES.md has the finer rules.

## Reading a pay slip

A crew has a slip for each incident where it has a current order or has ever claimed. It's as things
stand now, at the incident's prices, and a supervisor or the owner sees the same one.

```sh
call $CREW /incidents/1/slips/2
```

```json
{"incident_id": 1, "crew_id": 2, "claimed": 245.00, "rejected": 0.00,
 "reductions": [
   {"tasks": ["seals"], "amount": 40.00, "reason": "included", "by": "glass",
    "explanation": "'Fit seals' is included in 'Replace glass'."},
   {"tasks": ["sweep"], "amount": 25.00, "reason": "included", "by": "glass",
    "explanation": "'Sweep up' is included in 'Replace glass'."}],
 "adjustment": 0.00, "paid": 180.00}
```

If you're the crew, read it as a sum. Here that's 245.00 - 40.00 - 25.00 + 0.00 = 180.00.

1. Start from `claimed`: your tasks on all of your orders there, at their own prices and with repeats
   counted. `rejected` work is already left out, so don't take it off again. `GET /rejections` says
   why it was rejected.
2. Take off each of the `reductions`. They're worked out from your own claims, as if no other crew
   had claimed anything, so a duplicate counts only your repeats. Each has an `explanation`.
3. Add the `adjustment`, which may be negative. It's 0.00 if only you have claimed there, unless an
   earlier release paid you by its own rules.
4. That gives `paid`, which is what your payments for the incident add up to.

An adjustment comes from sharing the incident with other crews. It may be down, as when another crew
claimed one of your tasks first. It may be up, as when another's work undoes a reduction that your
slip still lists. A slip never shows other crews' work, so ask a supervisor for the reason.

## Rejecting work

```sh
call $ADMIN_TOKEN /rejections --json '{"claim_id": 3, "reason": "Wrong shelter", "tasks": ["glass"]}'
# {"id":1,"payable":65.00,"payments":[{"crew_id":2,"amount":-115.00}]}
```

Without `tasks`, it rejects all that still *stands* on the claim, which is what hasn't been rejected
yet. A task that the claim doesn't list is 422 `not_claimed`. Failing that, one that's already
rejected there, or a claim with nothing standing, is 409 `already_rejected`.

From then on, the incident is as if those tasks had never been on that claim. The rejection's payments
bring each crew to what its standing tasks earn, and it may raise the total.

A rejection is final, so work that was rejected by mistake has to be claimed again, which needs no
supervisor's approval. The new claim pays nothing while another crew's claim for that task stands,
since that crew is now first.

Saved claims and payments don't change. A listed claim has the codes that have been `rejected`. A
rejection's payments have its `rejection_id`, which is null for a claim's, and the rejected claim's
`claim_id`. The statement is that of the standing claims alone, and its `rejected` is the rejected
tasks' own prices, counted as `claimed` counts them.

## Routes

An account's role is `crew`, `supervisor` or `owner`. The owner can do all that a supervisor can.

| Route | Who | What |
|-|-|-|
| `POST /accounts` | owner | Adds an account |
| `POST /accounts/:id/token` | owner | Issues its token, and ends the last one. Account 1 only has `ADMIN_TOKEN` |
| `GET /accounts` | supervisor | Lists the accounts |
| `POST /price-books` | owner | Publishes a whole new edition |
| `GET /price-books/current`, `/price-books/:id` | any account | Shows an edition |
| `POST /work-orders` | owner | Orders tasks from a crew |
| `DELETE /work-orders/:id` | owner | Cancels an order that has no standing claims |
| `POST /claims` | the order's crew | Claims tasks, and says what that crew is `due` |
| `POST /rejections` | supervisor | Rejects a claim or some of its tasks, with a `reason` |
| `GET /work-orders`, `/claims`, `/rejections`, `/payments` | supervisor, or a crew for its own | Lists them, by `?incident_id=` or `?crew_id=` |
| `GET /work-orders/:id` | supervisor, or its crew | Shows an order |
| `GET /incidents` | supervisor | Lists them, by `?shelter=` or `?incident=` |
| `GET /incidents/:id` | supervisor | Shows the statement above |
| `GET /incidents/:id/slips/:crew_id` | supervisor, or that crew | Shows a pay slip. It's 404 for any other crew |
| `GET /healthz` | anyone | Says that the server is up |

A list has up to 100 `items`, or its `?limit=`, and a `next` to pass as `?after=`. A parameter that it
doesn't take, or an empty filter, is 400 with that `field`.

To retry a write safely, send it with an `Idempotency-Key` header. A key lasts only a day, and after
that the same request counts as a new one. A refusal has an `error`, and often a `code` and the `field`
at fault.

## Limits

- Until a whole task or a combination is complete, its parts can be paid more than it. A crew that's
  ordered to do a 400.00 refit can claim its parts for 480.00, and stop. `payable` above `ordered` is
  the sign to look for. Both are for the whole incident, so other work that's still `undone` can hide
  the difference.
- There are no quantities. An order that lists a task twice has it once, and a second claim for it is
  a duplicate. For two broken panels, give each its own code in the book.
- An incident keeps the edition of the book that was current at its first work order, and later orders
  can only name that edition's tasks. So once an incident has its edition, a newly published code for
  a second panel has to be ordered under a new incident reference.
- An incident never closes. If a shelter's old reference is used again, the new work joins the old
  incident, at its prices, and a task that was done both times is paid once.
- A crew can't withdraw a claim, so a supervisor has to reject it. Claims, rejections and payments
  are final.
- A claim or a rejection settles its whole incident again. With 1,000 claims on the largest book, that
  takes about a tenth of a second, or longer while crews claim as fast as they can. A rejection
  reads every claim, so it can run out of memory and get 500 on an incident with 30,000 full ones.
- A book can have 1,000 tasks and 200 combinations in 2 MB, with up to 50 codes in each of their
  lists, and prices from 0 to 10,000,000.00. An order, a claim or a rejection lists up to 100 tasks,
  and a reason has up to 500 characters. An order takes up to 1,000 claims, counting rejected ones.

## Deploying and upgrading

`stet release` builds the service for the database that `DATABASE_URL` names. `HOST` and `PORT` say
where it listens, and `HOSTS` which names it answers to. Several copies can share a database.

**Older builds have to be stopped before this one starts,** as they'd pay by old rules. None will start
on a database that this one has opened, but one that's already running isn't stopped for you.

Upgrading changes no payment. Saved payments stand until their incident's next claim or rejection,
which brings every crew there to today's rules. Until then, its statement and slips use today's
pricing and show what was really paid, and **these can differ**: `paid` may not add up to `payable`, or
be with the crews that earned it, and even a lone crew's slip may have an `adjustment`.

## What's proved, and what's only tested

`stet prove` checks the proofs, and `stet test --scripts` runs the tests.

### Proved

The proofs cover the working out, given a published book, the claims and the earlier payments. They
say what's true of an answer when there is one.

- **Pricing** uses the book as it was written. Nothing is charged that a claimed task includes or that
  paid work excludes. Every other claimed task is paid once, at its own price or in a combination. A
  complete combination is used unless it shares a task with a preferred one that is. Splitting,
  reordering, repeating or itemizing work never changes its total.
- **Payments** for a claim or a rejection come to the new total less what was paid before. That's
  checked on every call, and the check is proved to pass. Each charge goes in full to crews that were
  first to claim work in it, no task earns more than its own price, and no crew is left below zero.
  Splitting a claim into several in a row doesn't change what any crew holds.
- **A claim** is saved only if its tasks are part of its work order. **A rejection** picks just the
  standing tasks that it names, or all of them if it names none. Each is settled from the standing work
  and the holdings that its own request read for the incident.
- **A statement's** payable amount is the sum of its charges, and also what was claimed less its
  reductions. No reduction is left out, and each has an amount, a reason and a cause that the book
  bears out. The undone tasks are the ordered work less the claimed work.
- **A slip** adds up to the cent, and has the reductions that a statement would have for its tasks
  alone. Reading one saves nothing. Its `adjustment` is whatever is left over, so a slip that adds up
  doesn't show that the pay was right.

### Checked as it runs

Whichever program writes to it, the database refuses to change or delete an edition, a claim, a
rejection or a payment, or to take a crew below zero on an incident. It also requires an incident's
payments to add up to the payable amount of its latest claim or rejection. The first release's claims
recorded none, so their incidents take no payment until their next claim or rejection. The top of
src/database.stet lists every rule. The database doesn't price work, so it takes another program's
word for the payable amount and for who gets it. The service's arithmetic is checked for overflow.

### Only tested

Everything around the working out is only tested. That includes accepting valid requests and refusing
flawed books, finding the right edition, claims and payments in the right order, saving the result and
sending the reply. How a charge is divided among its tasks, such as which one bears a reduction, is
only tested too. Tests compare these with a slow model of the rules (src/model.tests), on randomly
drawn books, orders, claims and rejections.

Other tests cover who may see and do what, including that a slip is made from its own crew's rows
alone, and that a crew learns nothing of another's work beyond its own pay and gaps in ids. There are
also tests of races, retries, crashes, replaced tokens, filters, upgrades and the largest inputs.
