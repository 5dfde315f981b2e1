// Explains to a crew what it has been paid for an incident. It's given nothing of other crews'
// work, so whatever that changed is the adjustment.
import json { Json }
import ./price_book { Book, Money }
import ./pricing
import ./statement { Reduction, Statement, Tally }

// One crew's own part in an incident.
pub data Share { standing: List<Tally>, rejected: List<Tally>, paid: Money }

pub data Slip is Json {
  claimed: Money,               // The tasks that stand, at their own prices.
  rejected: Money,              // The others, counted the same way.
  reductions: List<Reduction>,  // The statement's, if no other crew had claimed anything.
  adjustment: Money,            // The difference that those don't account for.
  paid: Money,
}

pub fn Slip.new(book: Book, share: Share) -> Slip {
  claim result.claimed == share.standing.sum(tally => book.full_price([tally.task]) * tally.times)
  claim result.rejected == share.rejected.sum(tally => book.full_price([tally.task]) * tally.times)
  claim result.reductions == Statement(book, [], share.standing).reductions
  claim result.paid == share.paid
  claim result.claimed - result.reductions.sum(reduction => reduction.amount) + result.adjustment
    == result.paid

  // The adjustment never hides a reduction that the crew's own claims explain.
  claim if book.has_fair_rates()
      and share.standing.all_distinct(tally => tally.task)
      and every tally in share.standing { tally.times >= 1 } {
    result.adjustment
      == share.paid - pricing.price(book, share.standing.map(tally => tally.task)).total()
  }

  Statement { claimed, reductions, .. } = Statement(book, [], share.standing)
  Slip {
    claimed,
    rejected: statement.at_own_prices(book, share.rejected),
    adjustment: share.paid - (claimed - reductions.sum(reduction => reduction.amount)),
    reductions,
    paid: share.paid,
  }
}
