// Prices all the work that has been claimed for one incident.
import ./price_book { Book, Code, Combination, Money, Task }
import ./verdicts { Verdicts, is_justified, is_outermost, is_respected, judge, payer_of }

pub data Bill {
  verdicts: Verdicts,
  separate: List<read Task>,        // These are paid at their own prices.
  combinations: List<Combination>,  // These pay for the other payable tasks.
}

pub fn Bill.total(self) -> Money {
  claim result >= 0

  @separate.sum(task => task.price) + @combinations.sum(used => used.price)
}

pub fn price(book: Book, claimed: [Code]) -> Bill {
  from book

  claim every task in book.tasks { is_respected(task, result.verdicts) }
  claim every task in book.tasks {
    if claimed.has(task.code) { result.verdicts.has(task.code) }
  }

  claim every code: Code { is_justified(code, result.verdicts, book, claimed) }

  claim result.pays_each_once(book) and result.misses_no_combination(book)
  claim result.prefers_earlier_combinations(book)

  // A part of claimed work is never charged, whether or not that work is.
  claim every whole in claimed {
    every part in book.tasks {
      if book.includes(whole, part.code) { result.times_charged(part.code) == 0 }
    }
  }

  // This is in terms of the book's prices, so it doesn't share a mistake in adding up the charges.
  claim result.total() == full_price_of_payable(book, result.verdicts) - result.savings(book)

  combine(book, judge(book, claimed))
}

// Rule 5 in README.md: once all of a combination's tasks are payable, its price replaces theirs.
fn combine(book: Book, take judged: Verdicts) -> Bill {
  claim identical(result.verdicts, old judged)
  claim result.pays_each_once(book) and result.misses_no_combination(book)
  claim result.prefers_earlier_combinations(book)
  claim result.total() == full_price_of_payable(book, result.verdicts) - result.savings(book)

  var combined = Set<Code>(), combinations = List<Combination>()
  for at, combination in book.combinations {
    invariant every code: Code {
      combinations.count(used => used.tasks.has(code)) == if combined.has(code) { 1 } else { 0 }
    }

    invariant every code: Code {
      if combined.has(code) { judged.get(code) == :payable }
    }

    invariant every used in combinations { book.combinations.has(used) }
    invariant every done in book.combinations[..at] {
      done.tasks.is_empty() or any code in done.tasks { not is_free(code, judged, combined) }
    }

    invariant every done in 0..at {
      is_used_or_beaten(done, book.combinations, judged, combinations)
    }

    invariant every used in combinations { book.combinations[..at].has(used) }
    invariant combinations.sum(used => book.full_price(used.tasks))
      == book.tasks.sum(task => if combined.has(task.code) { task.price } else { 0 })

    if combination.tasks.all(code => is_free(code, judged, combined)) {
      combined.extend(combination.tasks)
      combinations.push(combination)
    }
  }

  var separate = List<read Task>()
  for at, task in book.tasks {
    invariant separate == book.tasks[..at].filter(done => is_free(done.code, judged, combined))
    invariant separate.sum(done => done.price)
        + book.tasks[..at].sum(done => if combined.has(done.code) { done.price } else { 0 })
      == book.tasks[..at].sum(done => if judged.get(done.code) == :payable {
        done.price
      } else {
        0
      })

    if is_free(task.code, judged, combined) { separate.push(task) }
  }

  Bill { verdicts: judged, separate, combinations }
}

fn is_free(code: Code, judged: Verdicts, combined: Set<Code>) -> Bool {
  judged.get(code) == :payable and not combined.has(code)
}

pub spec fn full_price_of_payable(book: Book, judged: Verdicts) -> Money {
  book.tasks.sum(task => if judged.get(task.code) == :payable { task.price } else { 0 })
}

// What the bill's combined rates take off their tasks' own prices.
pub spec fn Bill.savings(self, book: Book) -> Money {
  @combinations.sum(used => book.full_price(used.tasks) - used.price)
}

// How many of the bill's amounts are for this task, alone or in a combination.
pub spec fn Bill.times_charged(self, code: Code) -> Int {
  @separate.count(task => task.code == code) + @combinations.count(used => used.tasks.has(code))
}

// Each payable task is charged once, at one of the book's rates, and no other task is charged.
pub spec fn Bill.pays_each_once(self, book: Book) -> Bool {
  (every task in book.tasks {
    @times_charged(task.code) == if @verdicts.get(task.code) == :payable { 1 } else { 0 }
  })
    and (every task in @separate { book.tasks.has(task) })
    and every used in @combinations { book.combinations.has(used) }
}

// No combination has all of its tasks paid at their own prices.
pub spec fn Bill.misses_no_combination(self, book: Book) -> Bool {
  every combination in book.combinations {
    combination.tasks.is_empty() or any code in combination.tasks {
      every task in @separate { task.code != code }
    }
  }
}

pub spec fn Bill.prefers_earlier_combinations(self, book: Book) -> Bool {
  every at in 0..book.combinations.size {
    is_used_or_beaten(at, book.combinations, @verdicts, @combinations)
  }
}

// If all of this combination's tasks are payable, it's used, unless an earlier one that's used has
// one of them.
pub spec fn is_used_or_beaten(
  at: Int,
  offered: [Combination],
  judged: Verdicts,
  used: [Combination],
) -> Bool {
  combination = offered.get(at) else return true
  if any code in combination.tasks { judged.get(code) != :payable } { return true }
  used.has(combination) or any rival in used {
    offered[..at].has(rival) and any code in combination.tasks { rival.tasks.has(code) }
  }
}

// Each task in `chain` includes the next. If the first is charged, then no task that any of them
// includes or excludes is charged too.
pub proof fn covered_work_is_never_charged(
  book: Book,
  claimed: [Code],
  chain: [Task],
  other: Task,
) {
  require chain.size > 0 and book.tasks.has(other)
  require every task in chain { book.tasks.has(task) }
  require every at in 1..chain.size { chain[at - 1].includes.has(chain[at].code) }
  require any task in chain {
    task.includes.has(other.code) or task.excludes.has(other.code)
  }

  claim if price(book, claimed) returns bill {
    bill.times_charged(chain[0].code) == 0 or bill.times_charged(other.code) == 0
  }

  if price(book, claimed) returns bill { chain_is_paid_for(chain, bill.verdicts) }
}

proof fn chain_is_paid_for(chain: [Task], judged: Verdicts) {
  require every task in chain { is_respected(task, judged) }
  require every at in 1..chain.size { chain[at - 1].includes.has(chain[at].code) }

  claim every task in chain {
    if judged.get(chain[0].code) == :payable { payer_of(task.code, judged) is not none }
  }

  if chain.size > 1 { chain_is_paid_for(chain[..chain.size - 1], judged) }
}

pub proof fn same_work_has_the_same_price(book: Book, one_way: [Code], another: [Code]) {
  require every code: Code { one_way.has(code) == another.has(code) }

  claim price(book, one_way).total() == price(book, another).total()

  itemizing_changes_nothing(book, one_way, another)
}

pub proof fn itemizing_changes_nothing(book: Book, claimed: [Code], itemized: [Code]) {
  require every code in claimed { itemized.has(code) }
  require every code in itemized {
    claimed.has(code) or any whole in claimed { book.includes(whole, code) }
  }

  claim price(book, itemized).total() == price(book, claimed).total()

  prove every code: Code {
    is_outermost(code, book, itemized) == is_outermost(code, book, claimed)
  } by {
    prove every whole in claimed {
      every part in itemized {
        if book.includes(whole, part) and book.includes(part, code) { book.includes(whole, code) }
      }
    } by {
      price_book.includes_is_transitive(book, whole, part, code)
    }
  }
}

pub proof fn no_more_is_paid_than_was_claimed(book: Book, claimed: [Code]) {
  require book.has_fair_rates()

  claim price(book, claimed).total() <= book.full_price(claimed)
}
