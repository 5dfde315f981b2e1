part of earnings

// The two lists differ only in their amounts, and in where those come from.
spec fn are_for_the_same_work(before: [Earning], after: [Earning]) -> Bool {
  after.size == before.size and every at in 0..before.size {
    after[at].task == before[at].task
      and after[at].crew_id == before[at].crew_id
      and after[at].own_price == before[at].own_price
  }
}

spec fn earned_for(tasks: [Code], earnings: [Earning]) -> Money {
  earnings.sum(earning => if tasks.has(earning.task) { earning.amount } else { 0 })
}

spec fn own_prices_of(tasks: [Code], earnings: [Earning]) -> Money {
  earnings.sum(earning => if tasks.has(earning.task) { earning.own_price } else { 0 })
}

// A sum of own prices is the same over the earnings as over the book's tasks.
pub proof fn own_prices_add_up(book: Book, earnings: [Earning], counts: fn(Code) -> Bool) {
  require earnings.all_distinct(earning => earning.task)
  require every earning in earnings { earning.own_price == book.full_price([earning.task]) }

  claim earnings.sum(earning => if counts(earning.task) { earning.own_price } else { 0 })
    == book.tasks.sum(
      task => if counts(task.code) and earnings.any(earning => earning.task == task.code) {
        task.price
      } else {
        0
      }
    )

  if earnings.size > 0 {
    own_prices_add_up(book, earnings[..earnings.size - 1], counts)
  }
}

// ## Before sharing

spec fn are_unshared(earnings: [Earning], book: Book, judged: Verdicts) -> Bool {
  every earning in earnings {
    earning.out_of == earning.task
      and earning.amount
        == (if judged.get(earning.task) == :payable { earning.own_price } else { 0 })
      and any task in book.tasks { task.code == earning.task }
  }
}

spec fn is_start(start: [Earning], book: Book, bill: Bill) -> Bool {
  bill.pays_each_once(book)
    and are_unshared(start, book, bill.verdicts)
    and start.all_distinct(earning => earning.task)
    and (every earning in start { earning.own_price == book.full_price([earning.task]) })
    and every task in book.tasks {
      if bill.verdicts.get(task.code) == :payable {
        start.any(earning => earning.task == task.code)
      }
    }
}

proof fn start_adds_up(book: Book, bill: Bill, start: [Earning]) {
  require is_start(start, book, bill)

  claim start.sum(earning => earning.amount) == pricing.full_price_of_payable(book, bill.verdicts)

  own_prices_add_up(book, start, code => bill.verdicts.get(code) == :payable)
}

proof fn start_has(book: Book, bill: Bill, start: [Earning], tasks: [Code]) {
  require is_start(start, book, bill)
  require every task in book.tasks {
    if tasks.has(task.code) { bill.verdicts.get(task.code) == :payable }
  }

  claim own_prices_of(tasks, start) == book.full_price(tasks)

  own_prices_add_up(book, start, code => tasks.has(code))
}

// ## Combinations

// The rate has been shared among the first `done` earnings, and nothing else has changed.
spec fn is_shared(rate: Combination, before: [Earning], after: [Earning], done: Int) -> Bool {
  are_for_the_same_work(before, after) and every at in 0..before.size {
    after[at].out_of == before[at].out_of
      and if at < done and rate.tasks.has(before[at].task) {
        0 <= after[at].amount <= after[at].own_price
      } else {
        after[at].amount == before[at].amount
      }
  }
}

spec fn are_shared(earnings: [Earning], start: [Earning], rates: [Combination]) -> Bool {
  are_for_the_same_work(start, earnings) and every at in 0..start.size {
    earnings[at].out_of == start[at].task
      and 0 <= earnings[at].amount <= earnings[at].own_price
      and (earnings[at].amount == start[at].amount
        or any rate in rates { rate.tasks.has(start[at].task) })
  }
}

proof fn rate_is_alone(book: Book, bill: Bill, at: Size) {
  require bill.pays_each_once(book) and at < bill.combinations.size

  claim every task in book.tasks {
    if bill.combinations[at].tasks.has(task.code) {
      bill.verdicts.get(task.code) == :payable
        and (every other in bill.separate { other.code != task.code })
        and every other in bill.combinations[..at] { not other.tasks.has(task.code) }
    }
  }
}

proof fn one_more_rate(
  book: Book,
  bill: Bill,
  start: [Earning],
  before: [Earning],
  after: [Earning],
  at: Size,
) {
  require is_start(start, book, bill) and at < bill.combinations.size

  spec rate = bill.combinations[at]

  require are_shared(before, start, bill.combinations[..at])
    and is_shared(rate, before, after, after.size)
  require earned_for(rate.tasks, after) == min(rate.price, own_prices_of(rate.tasks, before))

  claim are_shared(after, start, bill.combinations[..at + 1])
  claim every done in bill.combinations[..at] {
    paid_out_of(done.tasks, after) == paid_out_of(done.tasks, before)
  }

  claim if book.has_fair_rates() {
    paid_out_of(rate.tasks, after) == rate.price
      and after.sum(earning => earning.amount)
        == before.sum(earning => earning.amount) - book.full_price(rate.tasks) + rate.price
  }

  rate_is_alone(book, bill, at)
  start_has(book, bill, start, rate.tasks)
  prove every i in 0..start.size {
    if rate.tasks.has(start[i].task) {
      before[i].amount == start[i].own_price
        and every other in bill.combinations[..at] { not other.tasks.has(start[i].task) }
    }
  }

  prove own_prices_of(rate.tasks, before) == own_prices_of(rate.tasks, start)
  prove earned_for(rate.tasks, before) == own_prices_of(rate.tasks, start)
  prove paid_out_of(rate.tasks, after) == earned_for(rate.tasks, after)
  prove after.sum(earning => earning.amount) - earned_for(rate.tasks, after)
    == before.sum(earning => earning.amount) - earned_for(rate.tasks, before)
}

proof fn rates_leave_the_rest(book: Book, bill: Bill, start: [Earning], earnings: [Earning]) {
  require is_start(start, book, bill) and are_shared(earnings, start, bill.combinations)

  claim every task in bill.separate { paid_out_of([task.code], earnings) == task.price }
  claim every earning in earnings {
    bill.verdicts.get(earning.task) == :payable or earning.amount == 0
  }

  prove every task in bill.separate { paid_out_of([task.code], earnings) == task.price } by {
    prove bill.verdicts.get(task.code) == :payable
      and every used in bill.combinations { not used.tasks.has(task.code) }
    start_has(book, bill, start, [task.code])
  }
}

// ## Parts

// Money has only moved from tasks to their parts, so each charge pays out what it did.
spec fn keeps_each_charge(book: Book, before: [Earning], after: [Earning]) -> Bool {
  are_for_the_same_work(before, after)
    and (every earning in after { earning.is_within_its_work(book) })
    and after.sum(earning => earning.amount) == before.sum(earning => earning.amount)
    and every tasks: List<Code> { paid_out_of(tasks, after) == paid_out_of(tasks, before) }
}
