# Shelter Repair Price Book

An HTTP service on Postgres that checks crews' claims for bus shelter repairs against a price book.
The owner publishes the book and enters work orders, and crews claim finished work in parts. At each
claim, the service prices all that has been claimed for that shelter and incident, and records each
crew's difference from earlier payments. Supervisors see the payable amount, the reason for each
reduction and the tasks still undone, and can reject work that was wrongly claimed. Each crew can read
its own pay slip. The service records what's owed, and doesn't move money.

## Running it

Postgres 14 or later has to be installed, but needn't be running.

    export ADMIN_TOKEN=$(openssl rand -hex 16)    # the owner's token
    stet run                                      # serves 127.0.0.1:8080, on a development database

`stet release` builds it for the database that `DATABASE_URL` names. `HOST` and `PORT` say where it
listens, and `HOSTS` which names it answers to. Several copies can share a database.

**Older builds have to be stopped before this one starts,** as they'd pay by old rules. None will start
on a database that this one has opened, but one that's already running isn't stopped for you.

Upgrading changes no payment. Saved payments stand until their incident's next claim or rejection,
which brings every crew there to today's rules. Until then, its statement and slips use today's
pricing and show what was really paid, and **these can differ**: `paid` may not add up to `payable`, or
be with the crews that earned it, and even a lone crew's slip may have an `adjustment`.

On a new database, in another shell that has the same `ADMIN_TOKEN`:

```sh
call() { token=$1 route=$2; shift 2; curl -s -w '\n' -H "Authorization: Bearer $token" "127.0.0.1:8080$route" "$@"; }

call $ADMIN_TOKEN /price-books --json '{
  "tasks": [
    {"code": "glass", "name": "Replace glass", "price": 180, "includes": ["sweep", "seals"], "excludes": ["patch"]},
    {"code": "sweep", "name": "Sweep up", "price": 25},
    {"code": "seals", "name": "Fit seals", "price": 40},
    {"code": "patch", "name": "Patch glass", "price": 60},
    {"code": "wash", "name": "Wash down", "price": 30},
    {"code": "graffiti", "name": "Remove graffiti", "price": 50}],
  "combinations": [{"code": "clean", "name": "Full clean", "price": 65, "tasks": ["wash", "graffiti"]}]}'
call $ADMIN_TOKEN /accounts --json '{"name": "North crew", "role": "crew"}'
CREW=$(call $ADMIN_TOKEN /accounts/2/token -X POST | cut -d'"' -f4)
call $ADMIN_TOKEN /work-orders --json '{"shelter": "S-12", "incident": "STORM-7", "crew_id": 2, "tasks": ["glass", "wash"]}'

call $CREW /claims --json '{"work_order_id": 1, "tasks": ["sweep"]}'    # {"id":1,"due":25.00}
call $CREW /claims --json '{"work_order_id": 1, "tasks": ["seals"]}'    # {"id":2,"due":40.00}
call $CREW /claims --json '{"work_order_id": 1, "tasks": ["glass"]}'    # {"id":3,"due":115.00}
call $ADMIN_TOKEN /incidents/1
```

```json
{"id": 1, "shelter": "S-12", "incident": "STORM-7", "price_book_id": 1,
 "ordered": 210.00, "claimed": 245.00, "payable": 180.00,
 "charges": [{"code": "glass", "name": "Replace glass", "amount": 180.00}],
 "reductions": [
   {"tasks": ["seals"], "amount": 40.00, "reason": "included", "by": "glass",
    "explanation": "'Fit seals' is included in 'Replace glass'."},
   {"tasks": ["sweep"], "amount": 25.00, "reason": "included", "by": "glass",
    "explanation": "'Sweep up' is included in 'Replace glass'."}],
 "undone": ["wash"], "rejected": 0.00,
 "paid": [{"crew_id": 2, "amount": 180.00}]}
```

`ordered` is what would be payable if exactly the tasks on the incident's current work orders were
claimed.

## How work is priced

The service starts from each claimed task's own price, and applies these rules in order. Each one
gives the `reason` that its reductions have.

1. A task counts once in an incident, however often it's claimed (`duplicate`).
2. A task isn't paid if a claimed task `includes` it, however indirectly (`included`).
3. Any other task is paid, unless paid work `excludes` it (`excluded`).
4. A part of excluded work alone isn't paid either, and excludes nothing. Unless paid work includes or
   excludes it, its reduction names the excluded task (`included`).
5. Once all of a combination's tasks are payable, its price replaces theirs (`combined`). A task
   that's included or excluded counts toward no combination.

## Who is paid

A crew holds what its tasks earn. A task belongs to the crew that was first to claim it, among standing
claims. Tasks are in the order first claimed, and within a claim, as listed.

- A paid task earns its own price. But a combination's price goes to its tasks in order, each up to
  its own price, so the last bear the reduction.
- An included task earns nothing if one that includes it came earlier. Otherwise it takes up to its
  own price out of what the first to include it earns, with earlier tasks taking first. Only tasks
  that are paid, or included in paid ones, count here.
- Any other task earns nothing.

A claim or a rejection has one payment for each crew whose holding changes, so it may pay one crew
while taking from another. Paybacks are negative and come first, and each group is by rising crew id.
A claim's `due` is its own crew's part. A statement's `paid` lists the crews that hold anything, by
rising id. NOTES.md has the finer rules.

## Reading a pay slip

A crew has a slip for each incident where it has a current order or has ever claimed. It's as things
stand now, at the incident's prices, and a supervisor or the owner sees the same one.

```sh
call $CREW /incidents/1/slips/2
```

```json
{"incident_id": 1, "crew_id": 2, "claimed": 245.00, "rejected": 0.00,
 "reductions": [
   {"tasks": ["seals"], "amount": 40.00, "reason": "included", "by": "glass",
    "explanation": "'Fit seals' is included in 'Replace glass'."},
   {"tasks": ["sweep"], "amount": 25.00, "reason": "included", "by": "glass",
    "explanation": "'Sweep up' is included in 'Replace glass'."}],
 "adjustment": 0.00, "paid": 180.00}
```

If you're the crew, read it as a sum. Here that's 245.00 - 40.00 - 25.00 + 0.00 = 180.00.

1. Start from `claimed`: your tasks on all of your orders there, at their own prices and with repeats
   counted. `rejected` work is already left out, so don't take it off again. `GET /rejections` says
   why it was rejected.
2. Take off each of the `reductions`. They're worked out from your own claims, as if no other crew
   had claimed anything, and each has an `explanation`.
3. Add the `adjustment`, which may be negative. It's 0.00 if only you have claimed there, unless an
   earlier release paid you by its own rules.
4. That gives `paid`, which is what your payments for the incident add up to.

An adjustment comes from sharing the incident with other crews. It may be down, as when another crew
claimed one of your tasks first. It may be up, as when another's work undoes a reduction that your
slip still lists. A slip never shows other crews' work, so ask a supervisor for the reason.

## Rejecting work

```sh
call $ADMIN_TOKEN /rejections --json '{"claim_id": 3, "reason": "Wrong shelter", "tasks": ["glass"]}'
# {"id":1,"payable":65.00,"payments":[{"crew_id":2,"amount":-115.00}]}
```

Without `tasks`, it rejects all that still *stands* on the claim, which is what hasn't been rejected
yet. A task that the claim doesn't list is 422 `not_claimed`. Failing that, one that's already
rejected there, or a claim with nothing standing, is 409 `already_rejected`.

From then on, the incident is as if those tasks had never been on that claim. The rejection's payments
bring each crew to what its standing tasks earn, and it may raise the total.

Saved claims and payments don't change. A listed claim has the codes that have been `rejected`. A
rejection's payments have its `rejection_id`, which is null for a claim's, and the rejected claim's
`claim_id`. The statement is that of the standing claims alone, and its `rejected` is the rejected
tasks' own prices, counted as `claimed` counts them.

## Routes

An account's role is `crew`, `supervisor` or `owner`. The owner can do all that a supervisor can.

| Route | Who | What |
|-|-|-|
| `POST /accounts` | owner | Adds an account |
| `POST /accounts/:id/token` | owner | Issues its token, and ends the last one. Account 1 only has `ADMIN_TOKEN` |
| `GET /accounts` | supervisor | Lists the accounts |
| `POST /price-books` | owner | Publishes a whole new edition |
| `GET /price-books/current`, `/price-books/:id` | any account | Shows an edition |
| `POST /work-orders` | owner | Orders tasks from a crew |
| `DELETE /work-orders/:id` | owner | Cancels an order that has no standing claims |
| `POST /claims` | the order's crew | Claims tasks, and says what that crew is `due` |
| `POST /rejections` | supervisor | Rejects a claim or some of its tasks, with a `reason` |
| `GET /work-orders`, `/claims`, `/rejections`, `/payments` | supervisor, or a crew for its own | Lists them, by `?incident_id=` or `?crew_id=` |
| `GET /work-orders/:id` | supervisor, or its crew | Shows an order |
| `GET /incidents` | supervisor | Lists them, by `?shelter=` or `?incident=` |
| `GET /incidents/:id` | supervisor | Shows the statement above |
| `GET /incidents/:id/slips/:crew_id` | supervisor, or that crew | Shows a pay slip. It's 404 for any other crew |
| `GET /healthz` | anyone | Says that the server is up |

A list has up to 100 `items`, or its `?limit=`, and a `next` to pass as `?after=`. A parameter that it
doesn't take, or an empty filter, is 400 with that `field`.

To retry a write safely, send it with an `Idempotency-Key` header. A refusal has an `error`, and often
a `code` and the `field` at fault.

## Limits

- Until a whole task or a combination is complete, its parts can be paid more than it. A crew that's
  ordered to do a 400.00 refit can claim its parts for 480.00, and stop. `payable` above `ordered` is
  the sign to look for. Both are for the whole incident, so other work that's still `undone` can hide
  the difference.
- There are no quantities. An order that lists a task twice has it once, and a second claim for it is
  a duplicate. For two broken panels, give each its own code in the book.
- An incident never closes. If a shelter's old reference is used again, the new work joins the old
  incident, at its prices, and a task that was done both times is paid once.
- A crew can't withdraw a claim, so a supervisor has to reject it. Claims, rejections and payments
  are final, and work that was rejected by mistake has to be claimed again, as a new claim.
- A claim or a rejection settles its whole incident again. With 1,000 claims on the largest book, that
  takes about a tenth of a second, or longer while crews claim as fast as they can.
- A book can have 1,000 tasks and 200 combinations in 2 MB, with up to 50 codes in each of their
  lists, and prices from 0 to 10,000,000.00. An order, a claim or a rejection lists up to 100 tasks,
  and a reason has up to 500 characters. An order takes up to 1,000 claims, counting rejected ones.

## What's proved, and what isn't

### Proved

The proofs cover the working out, given a book, claims and earlier payments. Finding the right ones
in the database, saving the result and sending the reply are only tested. So is that a valid request
is accepted.

Of pricing, for every price book and every set of claims:
- The book that's used has exactly the tasks, prices, links and combinations that were written.
- If a task is paid, nothing that it includes or excludes is charged as well, however deeply
  it's nested.
- Nothing that a claimed task includes is charged, even if that task is excluded.
- Every other claimed task is paid exactly once, at its own price or in one of the book's
  combinations.
- A combination is used once all of its tasks are payable, unless it shares a task with another
  that's used. That other is larger, or as large and written first, and needn't be cheaper.
- The total is the payable tasks' own prices, less what the combinations that are used take off.
- The same tasks have the same total, however they're split between claims, ordered or repeated.
- Claiming a task's parts beside it never changes the total.
- With a published book, the total is never more than the claimed tasks' own prices.

Of settling a claim or a rejection, whatever each crew held before:
- Its payable amount is the total for the tasks that stand.
- Its payments come to that total less what was paid before. That's checked on every call, and the
  check is proved to pass for a published book.
- With a published book, each charge is paid in full. It goes only to crews that were first to claim
  work in it, and no task earns more than its own price.
- No crew is left below zero, or above the own prices of the tasks that it was first to claim and that
  are paid or included in paid ones. So a crew with nothing standing holds nothing.
- What a crew then holds depends only on the book and on who claimed which tasks in what order. So
  splitting a claim into several in a row never changes it.
- There's one payment at most for a crew, and none for 0.00. Paybacks come first, and each group is by
  rising crew id.

How a charge is divided among the tasks in it, such as which of them bears a reduction, is only tested.

Of a claim:
- On every route, it's saved only if its tasks are part of its work order. It's settled from the
  edition, the standing work and the holdings that the same request read for that order's incident.

Of a rejection:
- Given what stands on the claim, the tasks picked for rejection are just those that were named, or
  all of them if none were. A task that doesn't stand is never picked.
- On every route, it's settled from the standing claims and the holdings that the same request read
  for its incident, less the tasks that it rejects. The other tasks keep their order.

That a rejection saves the tasks that were picked, and uses its incident's edition, is only tested.

Of a statement, with a published book:
- Its payable amount is the total for the claimed tasks. It's also the sum of the charges, and what
  was claimed less the reductions, to the cent.
- Its `ordered` is the total for the ordered tasks, and its `rejected` is the rejected ones' own
  prices.
- Each reduction has the right amount, and a reason and a cause that the book bears out.
- Every claimed task that's repeated, included or excluded has its reduction, and so does every
  combination that's used.
- The undone tasks are the ordered work less the claimed work, each with all that it includes.

Of a slip:
- Its `claimed`, less its reductions, plus its `adjustment`, is its `paid`, to the cent.
- Its `claimed` is the own prices of its crew's standing tasks, and `rejected` of its rejected ones.
- Its reductions are the ones that a statement would have for those standing tasks alone, in the same
  order. On a shared incident, they may not be the ones that were applied.
- With a published book, its `adjustment` is what the crew was paid less the total for those tasks.
  That's whatever is left over, so a slip that adds up doesn't show that the pay was right.
- Reading one writes nothing to the database.

That a slip is made from its own crew's tasks and payments, and no other's, is only tested.

### Checked as it runs

The database refuses a commit, from this server or any other program, that would:
- leave an incident's payments adding up to anything but the payable amount that its latest claim or
  rejection recorded.
- save a claim with no payable amount. The first release's claims have none, so one of its incidents
  is first checked at its next claim or rejection, and no payment can be added to it before then.
- save a claim that doesn't name its incident's latest rejection in `last_rejection_id`, if it has one.
- take a crew's balance for an incident below zero.
- change or delete a saved edition, claim, rejection or payment, or change an incident.
- store a token for the first account.

The database doesn't price work or know what a crew has earned, so it takes another program's word for the
payable amount and for who gets it.

Arithmetic is checked for overflow.

### Only tested

These are compared with a slow model of the rules (src/model.tests), on randomly drawn books, orders,
claims and rejections:
- That valid books, orders, claims and rejections are accepted, and that a flawed book is refused.
- Grouping claims by incident, keeping its edition, and reading its book and its history back,
  including who claimed what first, in what order, and what each crew holds.
- Finding the tasks on an incident's current work orders, and those that stand or are rejected.
- Which orders can be canceled, and which incidents stay.
- That after a rejection, each crew holds what the standing claims alone would have given it, and
  later claims go on from there, including when rejections and claims race.
- Saving each claim and its payments, and telling the crew what it's `due`, including when claims
  race or the server restarts.
- What each task earns of its charge, and the order in which a claim's payments are saved.
- The statement as it's sent, including each charge's code, name and amount.
- Which crews have a slip, and each slip as it's sent, including on incidents that they share.

These have tests of their own:
- Claims and rejections that are retried, or meet a crash partway.
- Claims and rejections on an incident that an earlier release paid, on one with 1,000 claims on the
  largest book, and on one with 999 nested tasks.
- That each list refuses a parameter that it doesn't take, and an empty filter.
- Orders, claims and cancellations that race, a busy incident on the largest book, and a rise that
  978 crews share.
- That a token which has been replaced saves nothing, even by a request that was on its way.
- Slips that are read while claims and rejections are saved.
- The wording of a reduction's `explanation`.
- Who may see and do what, and that no reply to a crew depends on which tasks another was ordered to
  do, has claimed or has had rejected. What it's paid on an incident that they share is an
  exception, with the `adjustment` that follows from that, and so are gaps in ids (see NOTES.md).
