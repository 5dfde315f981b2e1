// Works out the payments that one more claim on an incident leads to.
import sql { Row }
import ./price_book { Book, Code, Money }
import ./pricing { price }

type Paid = Money where it >= 0

// What a crew has been paid for an incident, less what it has paid back.
pub data Balance is Row { crew_id: Int, amount: Paid }

// A task that a crew has claimed.
pub data Work is Row { crew_id: Int, task: Code }

// An incident's earlier claims.
pub data History {
  claimed: List<Work> = [],      // The oldest comes first.
  balances: List<Balance> = [],  // The crew that was paid last comes first.
}

// A negative amount is owed back by the crew.
pub data Payment { crew_id: Int, amount: Money }

pub data Settlement {
  payable: Money,           // The price of all the incident's work, with this claim's.
  payments: List<Payment>,  // These bring what has been paid to that amount.
}

pub fn settle(book: Book, earlier: History, claimant: Int, tasks: [Code]) -> Settlement {
  claim result.payable == price(book, earlier.claimed.map(work => work.task) + tasks).total()

  // Only the difference from earlier payments is due.
  claim earlier.balances.sum(balance => balance.amount)
      + result.payments.sum(payment => payment.amount)
    == result.payable

  // Money goes one way, so a claim can't move it from one crew to another.
  claim every payment in result.payments {
    if result.payable > earlier.balances.sum(balance => balance.amount) {
      payment.amount > 0 and payment.crew_id == claimant
    } else {
      payment.amount < 0
    }
  }

  claim every crew_id: Int { stays_in_credit(crew_id, earlier.balances, result.payments) }

  // No crew is paid for another's work.
  spec all_work = earlier.claimed + tasks.map(task => Work { crew_id: claimant, task })
  claim every payment in result.payments {
    if payment.amount > 0 {
      held_after(payment.crew_id, earlier.balances, result.payments)
        <= ceiling_of(payment.crew_id, book, all_work)
    }
  }

  payable = price(book, earlier.claimed.map(work => work.task) + tasks).total()
  difference = payable - earlier.balances.sum(balance => balance.amount)
  if difference > 0 {
    return Settlement { payable, payments: [Payment { crew_id: claimant, amount: difference }] }
  }

  claimant_first = earlier.balances.sorted_by(balance => balance.crew_id != claimant)
  Settlement { payable, payments: recover(-difference, claimant_first) }
}

// Takes as much of the excess as it can from each crew in turn.
fn recover(excess: Money, balances: [Balance]) -> List<Payment> {
  proved require 0 <= excess <= balances.sum(balance => balance.amount)
  claim result.sum(payment => payment.amount) == -excess
  claim every payment in result { payment.amount < 0 }
  claim every crew_id: Int { stays_in_credit(crew_id, balances, result) }

  var refunds = List<Payment>(), left = excess
  for at, balance in balances {
    invariant 0 <= left <= balances[at..].sum(later => later.amount)
    invariant refunds.sum(payment => payment.amount) == left - excess
    invariant every crew_id: Int { stays_in_credit(crew_id, balances[..at], refunds) }

    refund: Money = min(left, balance.amount)
    if refund > 0 {
      refunds.push(Payment { crew_id: balance.crew_id, amount: -refund })
    }

    left -= refund
  }

  refunds
}

// The crew pays back no more than it was paid.
spec fn stays_in_credit(crew_id: Int, balances: [Balance], payments: [Payment]) -> Bool {
  held_after(crew_id, balances, payments) >= 0
}

spec fn held_after(crew_id: Int, balances: [Balance], payments: [Payment]) -> Money {
  balances.sum(balance => if balance.crew_id == crew_id { balance.amount } else { 0 })
    + payments.sum(payment => if payment.crew_id == crew_id { payment.amount } else { 0 })
}

// The own prices of the tasks that this crew was first to claim.
spec fn ceiling_of(crew_id: Int, book: Book, claimed: [Work]) -> Money {
  book.tasks.sum(task => if first_to_claim(task.code, claimed) == crew_id { task.price } else { 0 })
}

spec fn first_to_claim(code: Code, claimed: [Work]) -> Int? {
  claimed.first_where(work => work.task == code)?.crew_id
}

// Whatever claims came before, the last one brings the total to what a single claim would be paid.
pub proof fn splitting_changes_nothing(
  book: Book,
  earlier: History,
  claimant: Int,
  last_part: [Code],
  whole: [Code],
) {
  spec parts = earlier.claimed.map(work => work.task) + last_part

  require every code: Code { whole.has(code) == parts.has(code) }

  require price(book, parts) returns _, price(book, whole) returns _

  claim if settle(book, earlier, claimant, last_part) returns in_parts
      and settle(book, History {}, claimant, whole) returns at_once {
    earlier.balances.sum(balance => balance.amount)
        + in_parts.payments.sum(payment => payment.amount)
      == at_once.payments.sum(payment => payment.amount)
  }

  pricing.same_work_has_the_same_price(book, parts, whole)
}
