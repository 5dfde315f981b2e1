// Works out the payments that a claim or a rejection leads to. Either one brings every crew to what
// its tasks earn, whatever it was paid before.
import json { Json }
import sql { Row }
import ./earnings {
  Division, Earning, Work, are_for_paid_work, divide, earned_by, first_to_claim, own_prices_add_up,
  work_by,
}
import ./price_book { Book, Code, Money }
import ./pricing { price }
import ./verdicts { Verdicts, payer_of }

part proofs/settlement

type Paid = Money where it >= 0

// What a crew has been paid for an incident, less what it has paid back.
pub data Balance is Row { crew_id: Int, amount: Paid }

// A negative amount is owed back by the crew.
pub data Payment is Json { crew_id: Int, amount: Money }

pub data Settlement {
  payable: Money,           // The price of all the incident's work.
  payments: List<Payment>,  // These bring what has been paid to that amount.
}

// `claimed` is all the work that stands, in the order that it was claimed in.
pub fn settle(book: Book, claimed: [Work], held: [Balance]) -> Settlement {
  claim result.payable == price(book, claimed.map(work => work.task)).total()

  // Only the difference from earlier payments is due.
  claim held.sum(balance => balance.amount) + result.payments.sum(payment => payment.amount)
    == result.payable

  claim if divide(book, claimed) returns division {
    every crew_id: Int {
      held_after(crew_id, held, result.payments) == earned_by(crew_id, division.earnings)
    }
  }

  // No crew is left in debt, or with pay for another's work, or for work that no charge pays for.
  claim if price(book, claimed.map(work => work.task)) returns bill {
    every crew_id: Int {
      0
        <= held_after(crew_id, held, result.payments)
        <= paid_work_of(crew_id, book, claimed, bill.verdicts)
    }
  }

  claim are_in_order(result.payments)

  Division { payable, earnings } = divide(book, claimed)
  proof within_paid_work(book, claimed, earnings)

  // With a published book, a combination's tasks have room for all of its rate, so this can't
  // panic.
  prove if book.has_fair_rates() { earnings.sum(earning => earning.amount) == payable }
  if earnings.sum(earning => earning.amount) != payable {
    panic("a published book never pays more than the claimed tasks' own prices")
  }

  Settlement { payable, payments: differences(held, earnings) }
}

fn differences(held: [Balance], earnings: [Earning]) -> List<Payment> {
  claim every crew_id: Int {
    held_after(crew_id, held, result) == earned_by(crew_id, earnings)
  }

  claim held.sum(balance => balance.amount) + result.sum(payment => payment.amount)
    == earnings.sum(earning => earning.amount)
  claim are_in_order(result)

  var changes = Map<Int, Money>()
  for at, earning in earnings {
    invariant every crew_id: Int {
      (changes.get(crew_id) else 0) == earned_by(crew_id, earnings[..at])
    }

    invariant changes.values().sum() == earnings[..at].sum(done => done.amount)

    changes.get_or_insert(earning.crew_id, 0) += earning.amount
  }

  for at, balance in held {
    invariant every crew_id: Int {
      (changes.get(crew_id) else 0) == earned_by(crew_id, earnings) - holding(crew_id, held[..at])
    }

    invariant changes.values().sum()
      == earnings.sum(done => done.amount) - held[..at].sum(done => done.amount)

    changes.get_or_insert(balance.crew_id, 0) -= balance.amount
  }

  proof one_entry_each(changes)
  in_order(changes.entry_list().map(entry => Payment { crew_id: entry.key, amount: entry.value }))
}

fn in_order(changes: [Payment]) -> List<Payment> {
  proved require changes.all_distinct(change => change.crew_id)
  claim result.sum(payment => payment.amount) == changes.sum(payment => payment.amount)
  claim are_in_order(result)
  claim every crew_id: Int {
    held_after(crew_id, [], result) == held_after(crew_id, [], changes)
  }

  changes
    .filter(payment => payment.amount != 0)
    .sorted_by(payment => (payment.amount > 0, payment.crew_id))
}

spec fn holding(crew_id: Int, balances: [Balance]) -> Money {
  balances.sum(balance => if balance.crew_id == crew_id { balance.amount } else { 0 })
}

spec fn held_after(crew_id: Int, balances: [Balance], payments: [Payment]) -> Money {
  holding(crew_id, balances)
    + payments.sum(payment => if payment.crew_id == crew_id { payment.amount } else { 0 })
}

// The own prices of the tasks that this crew was first to claim, and that are paid or included in
// paid ones.
spec fn paid_work_of(crew_id: Int, book: Book, claimed: [Work], judged: Verdicts) -> Money {
  book.tasks.sum(task => {
    is_paid_for = payer_of(task.code, judged) is not none
    if is_paid_for and first_to_claim(task.code, claimed) == crew_id { task.price } else { 0 }
  })
}

// A crew has one at most, and none is for nothing. Paybacks come first, and then the others, each
// by rising crew id.
spec fn are_in_order(payments: [Payment]) -> Bool {
  payments.all_distinct(payment => payment.crew_id) and every later, second in payments {
    second.amount != 0 and every first in payments[..later] {
      first.amount < 0 < second.amount
        or (first.amount < 0) == (second.amount < 0) and first.crew_id < second.crew_id
    }
  }
}

// However the same tasks were claimed, by whichever crews, what has been paid comes to one total.
pub proof fn splitting_changes_nothing(book: Book, parts: [Work], held: [Balance], whole: [Work]) {
  spec tasks = parts.map(work => work.task)
  spec same_tasks = whole.map(work => work.task)

  require every code: Code { same_tasks.has(code) == tasks.has(code) }
  require price(book, tasks).total() returns _, price(book, same_tasks).total() returns _

  claim if settle(book, parts, held) returns in_parts and settle(book, whole, []) returns at_once {
    held.sum(balance => balance.amount) + in_parts.payments.sum(payment => payment.amount)
      == at_once.payments.sum(payment => payment.amount)
  }

  pricing.same_work_has_the_same_price(book, tasks, same_tasks)
}

// What a crew holds doesn't depend on where one claim ends and the next begins, or on what was paid
// along the way.
pub proof fn splitting_changes_no_holding(
  book: Book,
  earlier: [Work],
  claimant: Int,
  first: [Code],
  rest: [Code],
  before: [Balance],
  partway: [Balance],
) {
  require earlier.size + first.size + rest.size <= Size.max_items()

  claim if settle(book, earlier + work_by(claimant, first + rest), before) returns at_once
      and settle(
        book,
        earlier + work_by(claimant, first) + work_by(claimant, rest),
        partway,
      ) returns in_parts {
    every crew_id: Int {
      held_after(crew_id, before, at_once.payments)
        == held_after(crew_id, partway, in_parts.payments)
    }
  }
}
