// Explains to a crew what it has been paid for an incident. It's given nothing of other crews'
// work, so whatever that changed is the adjustment.
import json { Json }
import ./price_book { Book, Money }
import ./pricing
import ./statement { Reduction, Statement, Tally, at_own_prices, is_sound, reductions_for }

// One crew's own part in an incident.
pub data CrewRecord { standing: List<Tally>, rejected: List<Tally>, paid: Money }

pub data Slip is Json {
  claimed: Money,               // The tasks that stand, at their own prices.
  rejected: Money,              // The others, counted the same way.
  reductions: List<Reduction>,  // The statement's, if no other crew had claimed anything.
  adjustment: Money,            // The difference that those don't account for.
  paid: Money,
}

pub fn Slip.new(book: Book, record: CrewRecord) -> Slip {
  claim result.claimed == record.standing.sum(tally => book.full_price([tally.task]) * tally.times)
  claim result.rejected == record.rejected.sum(tally => book.full_price([tally.task]) * tally.times)
  claim if Statement(book, [], record.standing) returns alone {
    result.reductions == alone.reductions
  }

  claim result.paid == record.paid
  claim result.claimed - result.reductions.sum(reduction => reduction.amount) + result.adjustment
    == result.paid

  // The adjustment never hides a reduction that the crew's own claims explain.
  claim if is_sound(book, record.standing) {
    result.adjustment
      == record.paid - pricing.price(book, record.standing.map(tally => tally.task)).total()
  }

  claimed = at_own_prices(book, record.standing)
  bill = pricing.price(book, record.standing.map(tally => tally.task))
  reductions = reductions_for(book, record.standing, bill)
  Slip {
    claimed,
    rejected: at_own_prices(book, record.rejected),
    adjustment: record.paid - (claimed - reductions.sum(reduction => reduction.amount)),
    reductions,
    paid: record.paid,
  }
}
