# Notes

## Rules that must always hold
1. A task that a combined rate includes is never paid separately as well, and nor is one that paid
   work excludes, or that any claimed task includes.
2. Splitting the same work across several claims never changes the total paid, and nor does
   reordering or repeating them, or claiming a task's parts beside it. Splitting a claim into several
   in a row, with its tasks in the same order, doesn't change what any crew holds either.
3. A claim's payments come to the new total less what was paid before, so one that completes a
   combination is due only the difference. Whichever program saves it, every new claim or rejection
   records its incident's payable amount, and the incident's payments add up to the latest.
4. Claimed work is paid in full unless it's rejected or the price book gives a reason, and
   supervisors see it.
5. No crew is asked to pay back more than it was paid for the incident.
6. Only the owner sets prices and orders work, and a crew sees and claims only its own. It learns
   nothing of other crews' work or rejections, beyond its own payments and gaps in ids. So a slip
   depends on other crews' work only through its own crew's payments, whoever reads it.
7. Each charge is paid only to crews that were first to claim work in it, among the claims that
   stand, and never above that work's own prices.
8. Whatever was claimed and rejected, and in whatever order, each crew in an incident with a
   rejection holds exactly what it would if the rejected tasks had never been claimed.
9. No rejection is changed or deleted, whichever program writes to the database.
10. A slip's `claimed`, less its reductions, plus its `adjustment`, is its `paid`, to the cent.
11. Reading a slip saves nothing.

Payments that an earlier release saved may go against rules 1, 2, 7 and 8, until their incident's next
claim or rejection.

## Other rules
- Canceling an incident's last order removes the incident, unless it has ever had a claim. A canceled
  order's claims, rejections and payments stay listed.
- Codes, shelters and incident references are 1 to 40 letters, digits, dots, hyphens or underscores.
  Shelters and references are kept in upper case, and a task's code has to match exactly.
- The same incident reference at two shelters is two incidents.
- Orders and claims name tasks, and not combinations.
- A crew can claim the tasks of its order, and any that those include. A claim that has another task
  is refused whole.
- Claiming all that a task includes doesn't claim that task, which is work of its own.
- Of two exclusive tasks, the one that lists the other under `excludes` is paid, whichever was
  claimed first or costs more.
- An excluded task excludes nothing. Its parts go unpaid only if it's claimed, or a task that includes
  them is.
- If one paid task includes what another excludes, it counts as included. An `included` reduction is
  by an outermost claimed task.
- Of two complete combinations that share a task, the one with more tasks is used, and then the one
  that's first in the book, even if the other would be cheaper.
- A book is refused if it repeats a code, names a missing task, or has tasks that include or exclude
  each other in a circle. So is one with a combination that has under two tasks, costs more than they
  do, or has one that includes or excludes another.
- An ordered task, and each that it includes, is undone until it's claimed, or one that includes it
  is. Being excluded doesn't make it done.
- If a task's first claim is rejected, it takes the crew and the place in order of its next standing
  claim. A task that a claim lists twice has the earlier place.
- A rejection names tasks exactly as its claim lists them. Rejecting a task leaves standing any part
  of it that the claim lists too, and a part that isn't listed can't be rejected.
- In a rejection, `"tasks": null` is the same as leaving `tasks` out, and an empty list is refused.
- Rejected and undone codes are sorted by their bytes, so `Z` comes before `a`.
- A slip that the caller can't read gets the same 404 as one that doesn't exist.
- Accounts aren't deleted. To shut one out, the owner issues it a new token and keeps that.
  A write that's on its way is then refused, but a read or a save that has begun may finish.
  Accounts that a shut-out owner added, and tokens that it issued, work until they're shut out too.
- To end the first account's token, change `ADMIN_TOKEN` and restart.
