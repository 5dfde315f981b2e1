# Notes

## Open questions for the owner
- **What if a later claim lowers the total?** A combined rate can be less than what its parts have
  already been paid. The total mustn't depend on how the work was split, so the excess is owed back,
  as a negative payment: first by the crew that claims, then by the others, the last paid first.
- **How do several crews share a combined rate?** Each is due what its own claim adds to the total.
  So the total never depends on who claims first, but the shares do.
- **Which of two exclusive tasks is paid?** The one that lists the other under `excludes`, whichever
  was claimed first or costs more. A book in which each excludes the other is refused.
- **Can a task be needed twice in one incident,** as with two broken panels? There are no
  quantities, and a second claim counts as a duplicate. Give each panel its own code in the book.
- **Can a mistaken claim be withdrawn?** Not today. Claims and payments are final.

## Rules that must always hold
1. A task that a combined rate includes is never paid separately as well, and nor is one that paid
   work excludes.
2. Splitting the same work across several claims never changes the total paid, and nor does
   reordering or repeating them.
3. When a later claim completes a combination, only the difference from earlier payments is due.
4. Claimed work is paid in full unless the price book gives a reason, and supervisors see it.
5. No crew is asked to pay back more than it was paid for the incident.
6. A crew sees and claims only its own work, and only the owner sets prices and orders work.
