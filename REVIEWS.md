# Reviews

## 2027-01-08, at 62d829e (pay slips)

**No bug found.** Some cases follow the written rules and could still hurt someone. They're listed
below for the owner, and the first may go against SPEC.md.

### What was tried
All of it was over HTTP, on the running program and Postgres.
- 400 drawn books and 12,000 steps, of which 1,810 were rejections, against a new model written from
  README.md and NOTES.md. Every payment, statement and slip agreed with it.
- 16 callers claiming and rejecting on two servers, with one killed every two seconds. Each of 6,360
  retried writes was saved once, and every crew ended with what the model gave it.
- Strangers, other crews, replaced tokens, reused `Idempotency-Key`s, misspelled fields, and odd
  names, codes, prices and ids. The database refused to change, delete or truncate saved rows.
- Books of 1,000 tasks with up to 1,000 claims, an incident with 8,820 rejections, and a database
  with 50,000 incidents. A slip or a statement took 0.35 s at most.
- Rejections on those books all succeeded, but can be slower than README.md's "under half a second".
  With about 900 crews on the incident, one took up to 0.9 s, or 9 s while crews claimed nonstop.

Upgrading an earlier release's database wasn't tried.

### For the owner to decide
The book has `glass` 180 (includes `sweep`), `sweep` 25, `board` 30 (excludes `glass`), `ply` 40
(excludes `board`), `roof` 300, `refit` 400 (includes `glass` and `roof`) and `seat` 100. Each case is
a new incident.

1. **Itemizing an excluded task pays more for the same work.** A crew is ordered to do `glass` and
   `board`. If it claims those two, it's paid 30.00. If it claims `sweep`, `glass` and `board`, it's
   paid 55.00, though `glass` includes the sweeping either way. NOTES.md gives this: an excluded task
   includes nothing. But SPEC.md says that splitting the same work never changes the total. If that
   covers claiming a task's parts beside it, this is a bug. Should both be 30.00, both be 55.00, or
   stay as they are?
2. **A crew can lose all of its pay to work that has nothing to do with it.** A claims `glass`, C
   claims `seat`, and B claims `board`. The charges are `seat` 100.00 and `board` 30.00. Yet C and B
   hold 0.00, and A holds all 130.00, for glass that isn't payable. This is the agreed order of paying
   back. C's slip shows only an adjustment of -100.00, and the statement has no reduction for `seat`,
   so a supervisor can't read the reason off it either.
3. **A slip can give a reason that's no longer true** (the open question in NOTES.md). A claims
   `glass` and `board`, and B claims `ply`. The glass is now paid in full, and the board isn't paid.
   A's slip still takes 180.00 off for `glass`, doesn't mention a reduction for `board`, and has an
   adjustment of 150.00.
4. **Shutting out an owner doesn't end its access.** A second owner adds another owner's account and
   takes its token. After the second owner is shut out, that token still publishes prices. The list
   of accounts doesn't say who added each one.
5. **A reused reference loses new work.** A has claimed `glass`. Ordering `glass` from B with the same
   shelter and reference gives no warning, nothing shows as undone, and B's claim is due 0.00.
6. **Rejected work is paid again as soon as it's claimed again.** A's `glass` is rejected, and it pays
   back 180.00. It sends the same claim, and is due 180.00, with no supervisor's say.
7. **Parts that cost more than the whole can go unseen.** A is ordered to do `refit` and `seat`, and
   claims `glass` and `roof`. It's paid 480.00 for part of a 400.00 refit, and `payable` is still
   below `ordered`, which is 500.00.
8. **Of two overlapping combinations, the dearer can win.** In another book, `a`, `b` and `c` cost 100
   each, with `a` and `b` at 190 written before `b` and `c` at 110. After `b` and `c`, a claim for `a`
   is due 180.00. The total is 290.00, where 210.00 was possible.
9. **Another program can move pay between crews.** Two payments inserted by SQL, of -180.00 for A and
   180.00 for a crew with no order there, were accepted. A's slip shows that as an adjustment.
