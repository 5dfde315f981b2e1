# Reviews

## 2027-01-08, at 62d829e (pay slips)

**No bug found.** Some cases follow the written rules and could still hurt someone. They're listed
below for the owner, and the first may go against SPEC.md.

### What was tried
All of it was over HTTP, on the running program and Postgres.
- 400 drawn books and 12,000 steps, of which 1,810 were rejections, against a new model written from
  README.md and NOTES.md. Every payment, statement and slip agreed with it.
- 16 callers claiming and rejecting on two servers, with one killed every two seconds. Each of 6,360
  retried writes was saved once, and every crew ended with what the model gave it.
- Strangers, other crews, replaced tokens, reused `Idempotency-Key`s, misspelled fields, and odd
  names, codes, prices and ids. The database refused to change, delete or truncate saved rows.
- Books of 1,000 tasks with up to 1,000 claims, an incident with 8,820 rejections, and a database
  with 50,000 incidents. A slip or a statement took 0.35 s at most.
- Rejections on those books all succeeded, but can be slower than README.md's "under half a second".
  With about 900 crews on the incident, one took up to 0.9 s, or 9 s while crews claimed nonstop.

Upgrading an earlier release's database wasn't tried.

### For the owner to decide
The book has `glass` 180 (includes `sweep`), `sweep` 25, `board` 30 (excludes `glass`), `ply` 40
(excludes `board`), `roof` 300, `refit` 400 (includes `glass` and `roof`) and `seat` 100. Each case is
a new incident.

1. **Itemizing an excluded task pays more for the same work.** A crew is ordered to do `glass` and
   `board`. If it claims those two, it's paid 30.00. If it claims `sweep`, `glass` and `board`, it's
   paid 55.00, though `glass` includes the sweeping either way. NOTES.md gives this: an excluded task
   includes nothing. But SPEC.md says that splitting the same work never changes the total. If that
   covers claiming a task's parts beside it, this is a bug. Should both be 30.00, both be 55.00, or
   stay as they are?
2. **A crew can lose all of its pay to work that has nothing to do with it.** A claims `glass`, C
   claims `seat`, and B claims `board`. The charges are `seat` 100.00 and `board` 30.00. Yet C and B
   hold 0.00, and A holds all 130.00, for glass that isn't payable. This is the agreed order of paying
   back. C's slip shows only an adjustment of -100.00, and the statement has no reduction for `seat`,
   so a supervisor can't read the reason off it either.
3. **A slip can give a reason that's no longer true** (the open question in NOTES.md). A claims
   `glass` and `board`, and B claims `ply`. The glass is now paid in full, and the board isn't paid.
   A's slip still takes 180.00 off for `glass`, doesn't mention a reduction for `board`, and has an
   adjustment of 150.00.
4. **Shutting out an owner doesn't end its access.** A second owner adds another owner's account and
   takes its token. After the second owner is shut out, that token still publishes prices. The list
   of accounts doesn't say who added each one.
5. **A reused reference loses new work.** A has claimed `glass`. Ordering `glass` from B with the same
   shelter and reference gives no warning, nothing shows as undone, and B's claim is due 0.00.
6. **Rejected work is paid again as soon as it's claimed again.** A's `glass` is rejected, and it pays
   back 180.00. It sends the same claim, and is due 180.00, with no supervisor's say.
7. **Parts that cost more than the whole can go unseen.** A is ordered to do `refit` and `seat`, and
   claims `glass` and `roof`. It's paid 480.00 for part of a 400.00 refit, and `payable` is still
   below `ordered`, which is 500.00.
8. **Of two overlapping combinations, the dearer can win.** In another book, `a`, `b` and `c` cost 100
   each, with `a` and `b` at 190 written before `b` and `c` at 110. After `b` and `c`, a claim for `a`
   is due 180.00. The total is 290.00, where 210.00 was possible.
9. **Another program can move pay between crews.** Two payments inserted by SQL, of -180.00 for A and
   180.00 for a crew with no order there, were accepted. A's slip shows that as an adjustment.

## 2027-01-08, at 60b0c18 (a second look)

**No bug found.** There are seven more cases for the owner. In the first two, the agreed way of
sharing pay goes against SPEC.md, if its rules are meant for each crew as well as for each incident.

### What was tried
It was over HTTP, on the built program and Postgres, and mostly where the last review didn't look.
- Upgrades from five earlier builds, singly and in chains, with three copies starting at once. On 480
  incidents, no statement changed, and retries from before the upgrade got their first replies. Over
  3,000 later claims and rejections agreed with a new model, as did each crew's pay on its slip.
- A first-release database with 400,000 incidents and 1.2 million claims. It upgraded in 12 s, and
  each list, statement, slip and write that was tried then took under 0.02 s.
- A dump and restore of a small upgraded database. It carried on, and still refused false payments.
- 926 database connections cut during 2,400 retried writes. Each was saved once, with the right pay.
- Up to 64 callers on separate incidents and two servers. None of 44,810 writes was refused.
- Up to 64 rejections at once on an incident with 900 claims and a book of 1,000 tasks. With three
  crews, all succeeded, in 22 s at most. With 900 crews, a few rejections and racing claims got 503.
  The payments still added up.
- Paging through payments while they're saved, odd query strings and retry keys, a task called `NULL`,
  and chains of 1,000 tasks that include or exclude the next.

A database that doesn't sort text by bytes wasn't tried.

### For the owner to decide
The book is the one above, plus `bin` 100, `bolts` 10, and the combinations `pair` 120 (`seat`, `bin`)
and `set` 200 (`seat`, `bin`, `bolts`). Each case is a new incident.

10. **A crew can be paid for an included task after all, out of another crew's share.** A claims
    `sweep` and then `glass`, B claims `seat` and `bin`, and C claims `bolts`. A ends with 205.00,
    the full price of both, and B with 165.00. Had A claimed only `glass`, they'd hold 180.00 and
    190.00. The statement still says that `sweep` was taken off, and A's slip takes 25.00 off and adds
    it back as an adjustment. The total is right, at 380.00, and this follows README.md: a ceiling
    counts reduced tasks. But SPEC.md says that an included task is never paid separately as well,
    and any crew may claim its task's parts. Should a task that's included in the same crew's own work
    count toward its ceiling?
11. **Splitting a claim can pay a crew more, at another's cost.** A claims `glass`. If B claims
    `board` and `ply` together, A holds 180.00 and B 40.00. If B claims `board` and then `ply`, A holds
    150.00 and B 70.00, though the charges are still `glass` 180.00 and `ply` 40.00. This follows the
    agreed rules too. Is SPEC.md's "total paid" only the incident's, or each crew's as well?
12. **Claiming again doesn't always mend a mistaken rejection,** though that's README.md's remedy. A
    claims `glass`, and B claims it as a duplicate. A supervisor rejects A's claim in place of B's, so
    B gets the 180.00. A claims again, and is due 0.00 until B's claim is rejected too.
13. **A retry is only safe for a day,** which README.md doesn't say. A claims `glass` with an
    `Idempotency-Key`, and the claim is rejected. Sent again at once, it saves nothing. With the stored
    key aged by 25 hours, it's saved as a new claim, and A is due 180.00 again.
14. **A filter that's misspelled or empty lists everything.** `GET /payments?crew=2`, `?crew_id=` and
    `?incident=STORM-7` each give the owner every payment, with no warning, so a sum of them could be
    taken for one crew's pay. A misspelled field in a body is refused.
15. **A second broken panel can't be added to an incident.** An order and a claim for `glass` and
    `glass` are accepted, and pay 180.00. README.md says to give each panel a code, but ordering a
    newly published `glass2` there is 422, as the incident keeps its edition. It needs a new reference.
16. **An old build that's left running through an upgrade can still pay by its old rules.** With
    f952051 serving, A, B and C claim `glass`, `board` and `ply`, and the upgraded database accepts
    190.00 for C's 40.00 task. README.md says to stop such a build, but warns only of what it shows.
