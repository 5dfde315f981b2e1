// Explains an incident's total to a supervisor.
import json { Json }
import sql { Row }
import ./price_book { Book, Code, Combination, Money, Task }
import ./pricing { Bill }
import ./verdicts { Verdict, Verdicts }

part proofs/statement

// How many times a task has been claimed.
pub data Tally is Row { task: Code, times: Int }

pub data Statement is Json {
  ordered: Money,  // What would be payable if exactly the ordered tasks were claimed.
  claimed: Money,  // Every task of every claim, at its own price.
  payable: Money,  // The sum of the charges, which is also `claimed` less the reductions.
  charges: List<Charge>,
  reductions: List<Reduction>,
  undone: List<Code>,
}

pub data Charge { code: Code, name: Text, amount: Money }

pub type Reason = duplicate | included | excluded | combined

// `by` is the code of the task or combination that's the cause.
pub data Reduction { tasks: List<Code>, amount: Money, reason: Reason, by: Code, explanation: Text }

pub fn Statement.new(book: Book, ordered: [Code], tallies: [Tally]) -> Statement {
  claim result.ordered == pricing.price(book, ordered).total()
  claim result.claimed == tallies.sum(tally => book.full_price([tally.task]) * tally.times)
  claim result.payable == pricing.price(book, tallies.map(tally => tally.task)).total()
  claim result.payable == result.charges.sum(charge => charge.amount)

  // The reductions explain every cent, given a published book and a tally for each claimed task.
  spec is_sound = book.has_fair_rates()
    and tallies.all_distinct(tally => tally.task)
    and every tally in tallies { tally.times >= 1 }
  claim if is_sound {
    result.payable == result.claimed - result.reductions.sum(reduction => reduction.amount)
  }

  claim if is_sound and pricing.price(book, tallies.map(tally => tally.task)) returns priced {
    every reduction in result.reductions { reduction.is_borne_out(book, tallies, priced) }
  }

  // None is left out, even if it's for nothing, or another has the same amount.
  claim if pricing.price(book, tallies.map(tally => tally.task)) returns priced {
    (every tally in tallies { is_explained(tally, priced, result.reductions) })
      and every used in priced.combinations { lists(result.reductions, :combined, used.tasks) }
  }

  claim if book.work_in(ordered) returns wanted
      and book.work_in(tallies.map(tally => tally.task)) returns finished {
    every code: Code {
      result.undone.has(code) == (wanted.has(code) and not finished.has(code))
    }
  }

  tasks = Map.of(book.tasks, task => (task.code, task))
  codes = tallies.map(tally => tally.task)
  bill = pricing.price(book, codes)

  var claimed: Money = 0, reductions = List<Reduction>()
  prove is_index_of(book, tasks)
  for at, tally in tallies {
    invariant if is_sound {
      every reduction in reductions { reduction.is_borne_out(book, tallies, bill) }
    }

    invariant every done in tallies[..at] { is_explained(done, bill, reductions) }
    invariant claimed == tallies[..at].sum(done => book.full_price([done.task]) * done.times)
    invariant if is_sound {
      claimed - reductions.sum(reduction => reduction.amount)
        == codes[..at].sum(code => price_if_payable(book, code, bill.verdicts))
    }

    task = tasks[tally.task]
    claimed += task.price * tally.times
    if tally.times > 1 { reductions.push(for_duplicates(task, tally.times)) }
    if for_verdict(task, bill.verdicts[task.code], tasks) is some(reduction) {
      reductions.push(reduction)
    }
  }

  var charges =
    bill.separate.map(task => Charge { code: task.code, name: task.name, amount: task.price })
  proof payable_adds_up(book, codes, bill.verdicts)
  for at, used in bill.combinations {
    invariant if is_sound {
      every reduction in reductions { reduction.is_borne_out(book, tallies, bill) }
    }

    invariant every tally in tallies { is_explained(tally, bill, reductions) }
    invariant every done in bill.combinations[..at] { lists(reductions, :combined, done.tasks) }
    invariant charges.sum(charge => charge.amount)
      == bill.separate.sum(task => task.price) + bill.combinations[..at].sum(done => done.price)
    invariant if is_sound {
      claimed - reductions.sum(reduction => reduction.amount)
        == pricing.full_price_of_payable(book, bill.verdicts)
          - bill.combinations[..at].sum(done => book.full_price(done.tasks) - done.price)
    }

    proof prices_add_up(book, used.tasks)
    charges.push(Charge { code: used.code, name: used.name, amount: used.price })
    reductions.push(for_combination(used, tasks))
    prove used.tasks.sum(code => price_in(tasks, code))
      == used.tasks.sum(code => book.full_price([code]))
    prove if is_sound {
      reductions[reductions.size - 1].amount == book.full_price(used.tasks) - used.price
    }
  }

  Statement {
    ordered: pricing.price(book, ordered).total(),
    claimed,
    payable: bill.total(),
    charges,
    reductions,
    undone: undone(book, ordered, codes),
  }
}

// Counts tasks as a statement's `claimed` does.
pub fn at_own_prices(book: Book, tallies: [Tally]) -> Money {
  claim result == tallies.sum(tally => book.full_price([tally.task]) * tally.times)

  tasks = Map.of(book.tasks, task => (task.code, task.price))
  tallies.sum(tally => tasks[tally.task] * tally.times)
}

// Its reason and its cause are true of its tasks, and its amount is what they account for.
pub spec fn Reduction.is_borne_out(self, book: Book, tallies: [Tally], bill: Bill) -> Bool {
  price = book.full_price(@tasks)
  @amount >= 0 and match @reason {
    :duplicate => any tally in tallies {
      @tasks == [tally.task]
        and @by == tally.task
        and tally.times > 1
        and @amount == price * (tally.times - 1)
    }
    :included => @amount == price and any tally in tallies {
      @tasks == [tally.task]
        and bill.verdicts.get(tally.task) is some(:included_in(whole) | :part_of_excluded(whole))
        and whole == @by
    }
    :excluded => @amount == price and any tally in tallies {
      @tasks == [tally.task] and bill.verdicts.get(tally.task) == :excluded_by(@by)
    }
    :combined => any used in bill.combinations {
      @tasks == used.tasks and @by == used.code and @amount == price - used.price
    }
  }
}

// There's a reduction if the task was claimed again, and one if it's included or excluded.
pub spec fn is_explained(tally: Tally, bill: Bill, reductions: [Reduction]) -> Bool {
  (tally.times <= 1 or lists(reductions, :duplicate, [tally.task]))
    and match bill.verdicts.get(tally.task) {
      some(:included_in(_) | :part_of_excluded(_)) => lists(reductions, :included, [tally.task])
      some(:excluded_by(_)) => lists(reductions, :excluded, [tally.task])
      some(:payable) | none => true
    }
}

pub spec fn lists(reductions: [Reduction], reason: Reason, tasks: [Code]) -> Bool {
  any reduction in reductions { reduction.reason == reason and reduction.tasks == tasks }
}

fn for_duplicates(task: Task, times: Int) -> Reduction {
  Reduction {
    tasks: [task.code],
    amount: task.price * (times - 1),
    reason: :duplicate,
    by: task.code,
    explanation: "'{task.name}' was claimed {times} times, and counts once.",
  }
}

fn for_verdict(task: Task, verdict: Verdict, tasks: Map<Code, Task>) -> Reduction? {
  (reason, by, relation) = match verdict {
    :payable => return none
    :included_in(whole) | :part_of_excluded(whole) => (Reason.included, whole, "is included in")
    :excluded_by(payer) => (Reason.excluded, payer, "isn't paid together with")
  }

  explanation = "'{task.name}' {relation} '{tasks[by].name}'."
  Reduction { tasks: [task.code], amount: task.price, reason, by, explanation }
}

fn for_combination(combination: Combination, tasks: Map<Code, Task>) -> Reduction {
  claim result.amount == combination.tasks.sum(code => price_in(tasks, code)) - combination.price
  claim every code in combination.tasks { tasks.has(code) }

  separately = combination.tasks.sum(code => tasks[code].price)
  Reduction {
    tasks: combination.tasks,
    amount: separately - combination.price,
    reason: :combined,
    by: combination.code,
    explanation: "'{combination.name}' pays {combination.price} for these, in place of {separately}.",
  }
}

// Ordering or claiming a task also orders or claims all that it includes.
fn undone(book: Book, ordered: [Code], claimed: [Code]) -> List<Code> {
  book.work_in(ordered).difference(book.work_in(claimed)).keys().sorted()
}
