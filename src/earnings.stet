// Divides an incident's charges among its tasks, each of which belongs to the crew that was first
// to claim it.
import sql { Row }
import ./price_book { Book, Code, Combination, Money, Price }
import ./pricing { price }
import ./verdicts { Verdicts }

// A task that a crew has claimed.
pub data Work is Row { crew_id: Int, task: Code }

pub fn work_by(crew_id: Int, tasks: [Code]) -> List<Work> {
  tasks.map(task => Work { crew_id, task })
}

pub spec fn first_to_claim(code: Code, claimed: [Work]) -> Int? {
  claimed.first_where(work => work.task == code)?.crew_id
}

pub data Earning {
  crew_id: Int,
  task: Code,
  own_price: Price,
  amount: Money,
  out_of: Code,  // The paid task whose charge the amount comes from, which may be this one.
}

pub data Division {
  payable: Money,
  earnings: List<Earning>,  // For the tasks that are paid, or included in paid ones.
}

pub spec fn Division.earned_by(self, crew_id: Int) -> Money {
  @earnings.sum(earning => if earning.crew_id == crew_id { earning.amount } else { 0 })
}

// `claimed` is in the order that it was claimed in, and may have repeats.
pub fn divide(book: Book, claimed: [Work]) -> Division {
  bill = price(book, claimed.map(work => work.task))
  var earnings = before_sharing(book, bill.verdicts, claimed)
  for used in bill.combinations { share_rate(used, edit earnings) }
  share_with_parts(book, edit earnings)
  Division { payable: bill.total(), earnings }
}

// A paid task starts with its own price, and an included one with nothing.
fn before_sharing(book: Book, judged: Verdicts, claimed: [Work]) -> List<Earning> {
  var unclaimed = Map.of(book.tasks, task => (task.code, task.price)), earnings = List<Earning>()
  for Work { crew_id, task } in claimed {
    own_price = unclaimed.swap_remove(task) else continue
    amount: Money = match judged[task] {
      :payable => own_price
      :included_in(_) => 0
      :excluded_by(_) | :part_of(_) => continue
    }

    earnings.push(Earning { crew_id, task, own_price, amount, out_of: task })
  }

  earnings
}

// The rate goes to its tasks in order, so the last bear the reduction.
fn share_rate(rate: Combination, edit earnings: List<Earning>) {
  var left: Money = rate.price
  for edit earning in earnings {
    if not rate.tasks.has(earning.task) { continue }
    earning.amount = min(left, earning.own_price)
    left -= earning.amount
  }
}

// A part takes from the first task to include it, if that was claimed later. Going backward, each
// task has taken its own share before its parts take theirs.
fn share_with_parts(book: Book, edit earnings: List<Earning>) {
  firsts = book.first_to_include(earnings.map(earning => earning.task))
  sources = earnings.map(earning => firsts.get(earning.task))
  for whole in reverse 0..earnings.size {
    for part in 0..whole {
      if sources[part] != whole { continue }
      amount: Money = min(earnings[whole].amount, earnings[part].own_price)
      earnings[whole].amount -= amount
      earnings[part].amount = amount
      earnings[part].out_of = earnings[whole].out_of
    }
  }
}
