// Works out the payments that one more claim on an incident leads to.
import json { Json }
import sql { Row }
import ./price_book { Book, Code, Money }
import ./pricing { price }
import ./verdicts { Verdicts, payer_of }

part proofs/settlement

type Paid = Money where it >= 0

// What a crew has been paid for an incident, less what it has paid back.
pub data Balance is Row { crew_id: Int, amount: Paid }

// A task that a crew has claimed.
pub data Work is Row { crew_id: Int, task: Code }

// An incident's earlier claims.
pub data History {
  claimed: List<Work> = [],      // The oldest comes first.
  balances: List<Balance> = [],  // The crew that was paid last comes first.
}

// A negative amount is owed back by the crew.
pub data Payment is Json { crew_id: Int, amount: Money }

pub data Settlement {
  payable: Money,           // The price of all the incident's work, with this claim's.
  payments: List<Payment>,  // These bring what has been paid to that amount.
}

pub fn settle(book: Book, earlier: History, claimant: Int, tasks: [Code]) -> Settlement {
  claim result.payable == price(book, earlier.claimed.map(work => work.task) + tasks).total()

  // Only the difference from earlier payments is due.
  claim earlier.balances.sum(balance => balance.amount)
      + result.payments.sum(payment => payment.amount)
    == result.payable

  // Money goes one way, so a claim can't move it from one crew to another.
  claim every payment in result.payments {
    if result.payable > earlier.balances.sum(balance => balance.amount) {
      payment.amount > 0
    } else {
      payment.amount < 0
    }
  }

  claim every crew_id: Int { stays_in_credit(crew_id, earlier.balances, result.payments) }

  // No crew is paid for another's work.
  spec all_work = earlier.claimed + tasks.map(task => Work { crew_id: claimant, task })
  claim every payment in result.payments {
    if payment.amount > 0 {
      held_after(payment.crew_id, earlier.balances, result.payments)
        <= ceiling_of(payment.crew_id, book, all_work)
    }
  }

  // Nor does a crew hold anything for work of its own that no charge pays for.
  claim if price(book, all_work.map(work => work.task)) returns bill {
    every crew_id: Int {
      held_after(crew_id, earlier.balances, result.payments)
        <= paid_work_of(crew_id, book, all_work, bill.verdicts)
    }
  }

  // No crew is paid while one whose turn comes sooner is short of its ceiling.
  claim every payment in result.payments {
    every work in all_work {
      if payment.amount > 0
          and turn_of(work.crew_id, claimant, all_work)
            < turn_of(payment.crew_id, claimant, all_work) {
        held_after(work.crew_id, earlier.balances, result.payments)
          >= ceiling_of(work.crew_id, book, all_work)
      }
    }
  }

  payable = price(book, earlier.claimed.map(work => work.task) + tasks).total()
  difference = payable - earlier.balances.sum(balance => balance.amount)
  if difference > 0 {
    claimed = earlier.claimed + tasks.map(task => Work { crew_id: claimant, task })
    payments = share(difference, ceilings(book, claimed, claimant), earlier.balances)

    // With a published book, the ceilings have room for the whole rise, so this can't panic.
    prove if book.has_fair_rates() { payments.sum(payment => payment.amount) == difference } by {
      pricing.no_more_is_paid_than_was_claimed(book, earlier.claimed.map(work => work.task) + tasks)
    }

    if payments.sum(payment => payment.amount) != difference {
      panic("a published book never pays more than the claimed tasks' own prices")
    }

    return Settlement { payable, payments }
  }

  claimant_first = earlier.balances.sorted_by(balance => balance.crew_id != claimant)
  Settlement { payable, payments: recover(-difference, claimant_first) }
}

// Returns each crew's ceiling, in the order of their turns to be paid.
fn ceilings(book: Book, claimed: [Work], claimant: Int) -> Map<Int, Money> {
  claim every crew_id: Int {
    (result.get(crew_id) else 0) == ceiling_of(crew_id, book, claimed)
  }

  claim result.values().sum() == book.full_price(claimed.map(work => work.task))
  claim every work in claimed { result.has(work.crew_id) }
  claim is_in_turn(result.keys(), claimant, claimed)

  var unclaimed = Map.of(book.tasks, task => (task.code, task.price)), found = Map<Int, Money>()
  found[claimant] = 0
  for at, work in claimed {
    invariant every code: Code {
      (unclaimed.get(code) else 0)
        == if first_to_claim(code, claimed[..at]) is none { book.full_price([code]) } else { 0 }
    }

    invariant every crew_id: Int {
      (found.get(crew_id) else 0) == ceiling_of(crew_id, book, claimed[..at])
    }

    invariant found.has(claimant)
    invariant every crew_id in found.keys() { turn_of(crew_id, claimant, claimed) < at }

    // The prover can find these by itself, but it takes a long search.
    invariant found.values().sum() == book.full_price(claimed[..at].map(done => done.task))
    invariant every done in claimed[..at] { found.has(done.crew_id) }
    invariant is_in_turn(found.keys(), claimant, claimed)

    proof one_more_task(book, claimed, at)
    prove found.has(work.crew_id) or turn_of(work.crew_id, claimant, claimed) == at
    edit ceiling = found.get_or_insert(work.crew_id, 0)
    if unclaimed.swap_remove(work.task) is some(own_price) { ceiling += own_price }
  }

  found
}

// Pays as much of the rise as it can to each crew in turn, up to the ceiling that's listed for it.
fn share(rise: Money, in_turn: Map<Int, Money>, balances: [Balance]) -> List<Payment> {
  proved require rise >= 0
  claim every payment in result {
    payment.amount > 0
      and in_turn.has(payment.crew_id)
      and held_after(payment.crew_id, balances, result) <= in_turn[payment.crew_id]
  }

  claim if rise + balances.sum(balance => balance.amount) <= in_turn.values().sum() {
    result.sum(payment => payment.amount) == rise
  }

  claim every later in 0..in_turn.size {
    every sooner in 0..later {
      if result.any(payment => payment.crew_id == in_turn.keys()[later]) {
        held_after(in_turn.keys()[sooner], balances, result) >= in_turn.values()[sooner]
      }
    }
  }

  var payments = List<Payment>(), left = rise
  crews = in_turn.keys()
  for at, crew_id in crews {
    invariant left >= 0 and payments.sum(payment => payment.amount) == rise - left
    invariant every payment in payments {
      payment.amount > 0
        and crews[..at].has(payment.crew_id)
        and held_after(payment.crew_id, balances, payments) <= in_turn[payment.crew_id]
    }

    // While any of the rise is left, each crew so far holds at least its ceiling.
    invariant left == 0 or every done in 0..at {
      held_after(crews[done], balances, payments) >= in_turn[crews[done]]
    }

    invariant left == 0
      or rise - left + balances.sum(balance => if crews[..at].has(balance.crew_id) {
        balance.amount
      } else {
        0
      }) >= in_turn.values()[..at].sum()

    held = balances.sum(balance => if balance.crew_id == crew_id { balance.amount } else { 0 })
    amount: Money = min(left, in_turn[crew_id] - held)
    if amount > 0 {
      payments.push(Payment { crew_id, amount })
      left -= amount
    }
  }

  payments
}

// Takes as much of the excess as it can from each crew in turn.
fn recover(excess: Money, balances: [Balance]) -> List<Payment> {
  proved require 0 <= excess <= balances.sum(balance => balance.amount)
  claim result.sum(payment => payment.amount) == -excess
  claim every payment in result { payment.amount < 0 }
  claim every crew_id: Int { stays_in_credit(crew_id, balances, result) }

  var refunds = List<Payment>(), left = excess
  for at, balance in balances {
    invariant 0 <= left <= balances[at..].sum(later => later.amount)
    invariant refunds.sum(payment => payment.amount) == left - excess
    invariant every crew_id: Int { stays_in_credit(crew_id, balances[..at], refunds) }

    refund: Money = min(left, balance.amount)
    if refund > 0 {
      refunds.push(Payment { crew_id: balance.crew_id, amount: -refund })
    }

    left -= refund
  }

  refunds
}

// The crew pays back no more than it was paid.
spec fn stays_in_credit(crew_id: Int, balances: [Balance], payments: [Payment]) -> Bool {
  held_after(crew_id, balances, payments) >= 0
}

pub spec fn held_after(crew_id: Int, balances: [Balance], payments: [Payment]) -> Money {
  balances.sum(balance => if balance.crew_id == crew_id { balance.amount } else { 0 })
    + payments.sum(payment => if payment.crew_id == crew_id { payment.amount } else { 0 })
}

// The own prices of the tasks that this crew was first to claim.
pub spec fn ceiling_of(crew_id: Int, book: Book, claimed: [Work]) -> Money {
  book.tasks.sum(task => if first_to_claim(task.code, claimed) == crew_id { task.price } else { 0 })
}

// The same, of just those tasks that are paid, or included in paid ones.
pub spec fn paid_work_of(crew_id: Int, book: Book, claimed: [Work], judged: Verdicts) -> Money {
  book.tasks.sum(task => {
    is_paid_for = payer_of(task.code, judged) is not none
    if is_paid_for and first_to_claim(task.code, claimed) == crew_id { task.price } else { 0 }
  })
}

pub spec fn first_to_claim(code: Code, claimed: [Work]) -> Int? {
  claimed.first_where(work => work.task == code)?.crew_id
}

// The claimant's turn comes first, and then each other crew's in the order of its first claim.
spec fn turn_of(crew_id: Int, claimant: Int, claimed: [Work]) -> Int {
  if crew_id == claimant { return -1 }
  claimed.find_where(work => work.crew_id == crew_id) else claimed.size
}

// Whatever claims came before, the last one brings the total to what a single claim would be paid.
pub proof fn splitting_changes_nothing(
  book: Book,
  earlier: History,
  claimant: Int,
  last_part: [Code],
  whole: [Code],
) {
  spec parts = earlier.claimed.map(work => work.task) + last_part

  require every code: Code { whole.has(code) == parts.has(code) }

  require price(book, parts).total() returns _, price(book, whole).total() returns _

  claim if settle(book, earlier, claimant, last_part) returns in_parts
      and settle(book, History {}, claimant, whole) returns at_once {
    earlier.balances.sum(balance => balance.amount)
        + in_parts.payments.sum(payment => payment.amount)
      == at_once.payments.sum(payment => payment.amount)
  }

  pricing.same_work_has_the_same_price(book, parts, whole)
}

// What a crew holds follows from the work and its order. It doesn't depend on where one claim ends
// and the next begins, or on what was paid along the way.
pub proof fn splitting_changes_no_holding(
  book: Book,
  claimant: Int,
  earlier: History,
  whole: [Code],
  partway: History,
  rest: [Code],
) {
  require partway.claimed + rest.map(task => Work { crew_id: claimant, task })
    == earlier.claimed + whole.map(task => Work { crew_id: claimant, task })

  claim if settle(book, earlier, claimant, whole) returns at_once
      and settle(book, partway, claimant, rest) returns in_parts {
    every crew_id: Int {
      held_after(crew_id, earlier.balances, at_once.payments)
        == held_after(crew_id, partway.balances, in_parts.payments)
    }
  }
}
