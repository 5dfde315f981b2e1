// Works out what a rejection leads to, by settling an incident's standing claims from the start.
import sql { Row }
import ./price_book { Book, Code, Money }
import ./pricing { price }
import ./settlement { Balance, History, Payment, Work, ceiling_of, first_to_claim, held_after }

part proofs/replay

// What stands of a claim, which may be nothing.
pub data Standing is Row { id: Int, crew_id: Int, tasks: List<Code> }

// Takes these tasks off one of the claims, however often it lists them.
pub fn without(take claims: List<Standing>, claim_id: Int, rejected: [Code]) -> List<Standing> {
  claim result.size == (old claims).size and every at, made in old claims {
    result[at].crew_id == made.crew_id and every code: Code {
      result[at].tasks.has(code)
        == (made.tasks.has(code) and not (made.id == claim_id and rejected.has(code)))
    }
  }

  for edit made in claims {
    if made.id == claim_id { made.tasks.retain(task => not rejected.has(task)) }
  }

  claims
}

pub data Correction {
  payable: Money,           // The price of the work that stands.
  balances: List<Balance>,  // What each crew is to hold. The one that was paid last comes first.
  payments: List<Payment>,  // These bring each crew to that from what it holds now.
}

// `claims` has the oldest first.
pub fn correct(book: Book, claims: [Standing], held: [Balance]) -> Correction {
  claim result.payable == price(book, claims.flat_map(made => made.tasks)).total()
  claim every crew_id: Int {
    held_after(crew_id, held, result.payments) == holding(crew_id, result.balances)
  }

  // No crew is left in debt, or with pay for work that doesn't stand or that's another's.
  claim every crew_id: Int {
    0 <= held_after(crew_id, held, result.payments) <= own_work(crew_id, book, claims)
  }

  claim are_in_order(result.payments)

  // This doesn't come from the balances, so the database's check of the total also checks them.
  payable = price(book, claims.flat_map(made => made.tasks)).total()
  balances = replay(book, claims)
  Correction { payable, payments: differences(held, balances), balances }
}

// Repeating a task pays nothing, and changes no ceiling. So repeats are left out, and however many
// claims there are, no more are settled than the book has tasks.
fn replay(book: Book, claims: [Standing]) -> List<Balance> {
  claim every crew_id: Int { holding(crew_id, result) <= own_work(crew_id, book, claims) }

  var history = History {}, done = Set<Code>(), crews = Set<Int>()
  for at, made in claims {
    invariant every code: Code {
      done.has(code) == (first_crew(code, claims[..at]) is not none)
    }

    invariant every code: Code {
      first_to_claim(code, history.claimed) == first_crew(code, claims[..at])
    }

    invariant every crew: Int {
      holding(crew, history.balances) <= own_work(crew, book, claims[..at])
    }

    proof one_more_claim(book, claims, at)
    Standing { crew_id, tasks, .. } = made
    first_task = tasks.first() else continue
    fresh = Set.of(tasks.filter(task => not done.has(task))).keys()
    if not fresh.is_empty() {
      payments = settlement.settle(book, history, crew_id, fresh).payments
      history.balances = balances_after(history.balances, payments)
      history.claimed += fresh.map(task => Work { crew_id, task })
      prove every code: Code {
        first_to_claim(code, history.claimed) == first_crew(code, claims[..at + 1])
      }

      prove every crew: Int {
        ceiling_of(crew, book, history.claimed) == own_work(crew, book, claims[..at + 1])
      }
    } else if not crews.has(crew_id) {
      history.claimed.push(Work { crew_id, task: first_task })  // Even a repeat sets its turn.
    }

    done.extend(fresh)
    crews.add(crew_id)
  }

  history.balances
}

// A crew that's paid goes to the front, and one that pays back keeps its place.
fn balances_after(before: [Balance], payments: [Payment]) -> List<Balance> {
  claim every crew_id: Int {
    holding(crew_id, result) == held_after(crew_id, before, payments)
  }

  var held = Map<Int, Money>()
  for payment in reverse payments {
    invariant every crew_id: Int { (held.get(crew_id) else 0) == 0 }

    if payment.amount > 0 { held[payment.crew_id] = 0 }
  }

  add_up(edit held, before)
  for at, payment in payments {
    invariant every crew_id: Int {
      (held.get(crew_id) else 0) == held_after(crew_id, before, payments[..at])
    }

    held.get_or_insert(payment.crew_id, 0) += payment.amount
  }

  proof one_entry_each(held)
  held.entry_list().map(entry => Balance { crew_id: entry.key, amount: entry.value })
}

fn add_up(edit totals: Map<Int, Money>, balances: [Balance]) {
  claim every crew_id: Int {
    (totals.get(crew_id) else 0) == ((old totals).get(crew_id) else 0) + holding(crew_id, balances)
  }

  for at, balance in balances {
    invariant every crew_id: Int {
      (totals.get(crew_id) else 0)
        == ((old totals).get(crew_id) else 0) + holding(crew_id, balances[..at])
    }

    totals.get_or_insert(balance.crew_id, 0) += balance.amount
  }
}

fn differences(held: [Balance], wanted: [Balance]) -> List<Payment> {
  claim every crew_id: Int {
    held_after(crew_id, held, result) == holding(crew_id, wanted)
  }

  claim are_in_order(result)

  var changes = Map<Int, Money>()
  add_up(edit changes, wanted)
  for at, balance in held {
    invariant every crew_id: Int {
      (changes.get(crew_id) else 0) == holding(crew_id, wanted) - holding(crew_id, held[..at])
    }

    changes.get_or_insert(balance.crew_id, 0) -= balance.amount
  }

  proof one_entry_each(changes)
  in_order(changes.entry_list().map(entry => Payment { crew_id: entry.key, amount: entry.value }))
}

fn in_order(changes: [Payment]) -> List<Payment> {
  proved require changes.all_distinct(change => change.crew_id)
  claim are_in_order(result)
  claim every crew_id: Int {
    held_after(crew_id, [], result) == held_after(crew_id, [], changes)
  }

  changes
    .filter(payment => payment.amount != 0)
    .sorted_by(payment => (payment.amount > 0, payment.crew_id))
}

spec fn holding(crew_id: Int, balances: [Balance]) -> Money {
  balances.sum(balance => if balance.crew_id == crew_id { balance.amount } else { 0 })
}

// The own prices of the tasks that this crew was first to claim.
spec fn own_work(crew_id: Int, book: Book, claims: [Standing]) -> Money {
  book.tasks.sum(task => if first_crew(task.code, claims) == crew_id { task.price } else { 0 })
}

spec fn first_crew(code: Code, claims: [Standing]) -> Int? {
  claims.first_where(made => made.tasks.has(code))?.crew_id
}

// A crew has one at most, and none is for nothing. Paybacks come first, and then the others, each
// by rising crew id.
spec fn are_in_order(payments: [Payment]) -> Bool {
  payments.all_distinct(payment => payment.crew_id) and every later, second in payments {
    second.amount != 0 and every first in payments[..later] {
      first.amount < 0 < second.amount
        or (first.amount < 0) == (second.amount < 0) and first.crew_id < second.crew_id
    }
  }
}
