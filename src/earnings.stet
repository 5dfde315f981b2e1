// Divides an incident's charges among its tasks, each of which belongs to the crew that was first
// to claim it.
import sql { Row }
import ./price_book { Book, Code, Combination, Money, Price }
import ./pricing { Bill, price }
import ./verdicts { Verdicts, payer_of }

part proofs/earnings

// A task that a crew has claimed.
pub data Work is Row { crew_id: Int, task: Code }

pub fn work_by(crew_id: Int, tasks: [Code]) -> List<Work> {
  tasks.map(task => Work { crew_id, task })
}

pub spec fn first_to_claim(code: Code, claimed: [Work]) -> Int? {
  claimed.first_where(work => work.task == code)?.crew_id
}

pub data Earning {
  crew_id: Int,
  task: Code,
  own_price: Price,
  amount: Money,
  out_of: Code,  // The paid task whose charge the amount comes from, which may be this one.
}

pub data Division {
  payable: Money,
  earnings: List<Earning>,  // For the tasks that are paid, or included in paid ones.
}

pub spec fn earned_by(crew_id: Int, earnings: [Earning]) -> Money {
  earnings.sum(earning => if earning.crew_id == crew_id { earning.amount } else { 0 })
}

// `claimed` is in the order that it was claimed in, and may have repeats.
pub fn divide(book: Book, claimed: [Work]) -> Division {
  claim result.payable == price(book, claimed.map(work => work.task)).total()
  claim if book.has_fair_rates() {
    result.earnings.sum(earning => earning.amount) == result.payable
  }

  // Each charge is paid in full, only to crews that were first to claim work in it, and never above
  // that work's own prices.
  claim if price(book, claimed.map(work => work.task)) returns priced {
    are_for_paid_work(result.earnings, book, priced.verdicts, claimed)
      and (every task in priced.separate {
        paid_out_of([task.code], result.earnings) == task.price
      })
      and if book.has_fair_rates() {
        every used in priced.combinations { paid_out_of(used.tasks, result.earnings) == used.price }
      }
  }

  claim every earning in result.earnings { earning.is_within_its_work(book) }

  bill = price(book, claimed.map(work => work.task))
  var earnings = before_sharing(book, bill.verdicts, claimed)
  spec start = earnings
  proof start_adds_up(book, bill, start)
  for at, used in bill.combinations {
    invariant are_shared(earnings, start, bill.combinations[..at])
    invariant if book.has_fair_rates() {
      every done in bill.combinations[..at] { paid_out_of(done.tasks, earnings) == done.price }
    }

    invariant if book.has_fair_rates() {
      earnings.sum(earning => earning.amount)
        == pricing.full_price_of_payable(book, bill.verdicts)
          - bill.combinations[..at].sum(done => book.full_price(done.tasks) - done.price)
    }

    spec before = earnings
    share_rate(used, edit earnings)
    proof one_more_rate(book, bill, start, before, earnings, at)
  }

  proof rates_leave_the_rest(book, bill, start, earnings)
  share_with_parts(book, edit earnings)
  Division { payable: bill.total(), earnings }
}

// Each is for a different task, which is paid or included in a paid one, and goes to the crew that
// was first to claim it.
pub spec fn are_for_paid_work(
  earnings: [Earning],
  book: Book,
  judged: Verdicts,
  claimed: [Work],
) -> Bool {
  earnings.all_distinct(earning => earning.task)
    and (every earning in earnings {
      first_to_claim(earning.task, claimed) == earning.crew_id
        and payer_of(earning.task, judged) is not none
        and earning.own_price == book.full_price([earning.task])
    })
}

pub spec fn Earning.is_within_its_work(self, book: Book) -> Bool {
  0 <= @amount <= @own_price and (@out_of == @task or book.includes(@out_of, @task))
}

pub spec fn paid_out_of(paid_tasks: [Code], earnings: [Earning]) -> Money {
  earnings.sum(earning => if paid_tasks.has(earning.out_of) { earning.amount } else { 0 })
}

// A paid task starts with its own price, and an included one with nothing.
fn before_sharing(book: Book, judged: Verdicts, claimed: [Work]) -> List<Earning> {
  claim are_for_paid_work(result, book, judged, claimed) and are_unshared(result, book, judged)
  claim every task in book.tasks {
    if judged.get(task.code) == :payable and first_to_claim(task.code, claimed) is not none {
      result.any(earning => earning.task == task.code)
    }
  }

  var unclaimed = Map.of(book.tasks, task => (task.code, task.price)), earnings = List<Earning>()
  for at, work in claimed {
    invariant every code: Code {
      unclaimed.has(code)
        == (book.tasks.any(task => task.code == code)
          and first_to_claim(code, claimed[..at]) is none)
    }

    invariant every code: Code {
      if unclaimed.get(code) is some(own) { own == book.full_price([code]) }
    }

    invariant are_for_paid_work(earnings, book, judged, claimed[..at])
      and are_unshared(earnings, book, judged)
    invariant every task in book.tasks {
      if judged.get(task.code) == :payable and not unclaimed.has(task.code) {
        earnings.any(earning => earning.task == task.code)
      }
    }

    Work { crew_id, task } = work
    own_price = unclaimed.swap_remove(task) else continue
    amount: Money = match judged[task] {
      :payable => own_price
      :included_in(_) => 0
      :excluded_by(_) | :part_of_excluded(_) => continue
    }

    earnings.push(Earning { crew_id, task, own_price, amount, out_of: task })
  }

  earnings
}

// The rate goes to its tasks in order, so the last bear the reduction.
fn share_rate(rate: Combination, edit earnings: List<Earning>) {
  claim is_shared(rate, old earnings, earnings, earnings.size)
  claim earned_for(rate.tasks, earnings) == min(rate.price, own_prices_of(rate.tasks, old earnings))

  var left: Money = rate.price
  for at, edit earning in earnings {
    invariant is_shared(rate, old earnings, earnings, at)
    invariant left == max(rate.price - own_prices_of(rate.tasks, (old earnings)[..at]), 0)
    invariant earned_for(rate.tasks, earnings[..at]) == rate.price - left

    if not rate.tasks.has(earning.task) { continue }
    earning.amount = min(left, earning.own_price)
    left -= earning.amount
  }
}

// A part takes from the first task to include it, if that was claimed later. Going backward, each
// task has taken its own share before its parts take theirs.
fn share_with_parts(book: Book, edit earnings: List<Earning>) {
  proved require every earning in earnings { earning.is_within_its_work(book) }
  proved require every part in earnings {
    every whole in earnings {
      if book.includes(whole.task, part.task) { part.amount == 0 }
    }
  }

  claim keeps_each_charge(book, old earnings, earnings)

  firsts = book.first_to_include(earnings.map(earning => earning.task))
  sources = earnings.map(earning => firsts.get(earning.task))
  prove every at in 0..earnings.size {
    if sources[at] is some(whole) {
      whole < earnings.size and book.includes(earnings[whole].task, earnings[at].task)
    }
  }

  for whole in reverse 0..earnings.size {
    for part in 0..whole {
      invariant keeps_each_charge(book, old earnings, earnings)
      invariant every at in 0..earnings.size {
        if sources[at] is some(source) and (source < whole or source == whole and at >= part) {
          earnings[at].amount == 0
        }
      }

      if sources[part] != whole { continue }
      proof price_book.includes_is_transitive(
        book,
        earnings[whole].out_of,
        earnings[whole].task,
        earnings[part].task,
      )
      amount: Money = min(earnings[whole].amount, earnings[part].own_price)
      earnings[whole].amount -= amount
      earnings[part].amount = amount
      earnings[part].out_of = earnings[whole].out_of
    }
  }
}
