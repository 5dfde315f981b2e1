// Explains an incident's total to a supervisor.
import json { Json }
import sql { Row }
import ./price_book { Book, Code, Combination, Money, Task }
import ./pricing { Bill }
import ./verdicts { Verdict, Verdicts }

part proofs/statement

// How many times a task has been claimed.
pub data Tally is Row { task: Code, times: Int }

pub data Statement is Json {
  ordered: Money,  // What would be payable if exactly the ordered tasks were claimed.
  claimed: Money,  // Every task of every claim, at its own price.
  payable: Money,  // The sum of the charges, which is also `claimed` less the reductions.
  charges: List<Charge>,
  reductions: List<Reduction>,
  undone: List<Code>,
}

pub data Charge { code: Code, name: Text, amount: Money }

pub type Reason = duplicate | included | excluded | combined

// `by` is the code of the task or combination that's the cause.
pub data Reduction { tasks: List<Code>, amount: Money, reason: Reason, by: Code, explanation: Text }

pub fn Statement.new(book: Book, ordered: [Code], tallies: [Tally]) -> Statement {
  claim result.ordered == pricing.price(book, ordered).total()
  claim result.claimed == tallies.sum(tally => book.full_price([tally.task]) * tally.times)
  claim result.payable == pricing.price(book, tallies.map(tally => tally.task)).total()
  claim result.payable == result.charges.sum(charge => charge.amount)

  // The reductions explain every cent.
  claim if is_sound(book, tallies) {
    result.payable == result.claimed - result.reductions.sum(reduction => reduction.amount)
  }

  claim if is_sound(book, tallies)
      and pricing.price(book, tallies.map(tally => tally.task)) returns priced {
    every reduction in result.reductions { reduction.is_borne_out(book, tallies, priced) }
  }

  // None is left out, even if it's for nothing, or another has the same amount.
  claim if pricing.price(book, tallies.map(tally => tally.task)) returns priced {
    (every tally in tallies { is_explained(tally, priced, result.reductions) })
      and every used in priced.combinations { lists(result.reductions, :combined, used.tasks) }
  }

  claim if book.with_parts(ordered) returns wanted
      and book.with_parts(tallies.map(tally => tally.task)) returns finished {
    every code: Code {
      result.undone.has(code) == (wanted.has(code) and not finished.has(code))
    }
  }

  codes = tallies.map(tally => tally.task)
  bill = pricing.price(book, codes)
  Statement {
    ordered: pricing.price(book, ordered).total(),
    claimed: at_own_prices(book, tallies),
    payable: bill.total(),
    charges: charges_in(bill),
    reductions: reductions_for(book, tallies, bill),
    undone: undone(book, ordered, codes),
  }
}

// Counts each task as many times as it was claimed.
pub fn at_own_prices(book: Book, tallies: [Tally]) -> Money {
  claim result == tallies.sum(tally => book.full_price([tally.task]) * tally.times)

  tasks = Map.of(book.tasks, task => (task.code, task.price))
  tallies.sum(tally => tasks[tally.task] * tally.times)
}

fn charges_in(bill: Bill) -> List<Charge> {
  claim result.sum(charge => charge.amount) == bill.total()

  bill.separate.map(task => Charge { code: task.code, name: task.name, amount: task.price })
    + bill.combinations.map(used => Charge { code: used.code, name: used.name, amount: used.price })
}

// Ordering or claiming a task also orders or claims all that it includes.
fn undone(book: Book, ordered: [Code], claimed: [Code]) -> List<Code> {
  book.with_parts(ordered).difference(book.with_parts(claimed)).keys().sorted()
}

// ## Reductions

// Each task's come first, in the order of the tallies, and then each combination's.
pub fn reductions_for(book: Book, tallies: [Tally], bill: Bill) -> List<Reduction> {
  proved require is_bill_for(tallies.map(tally => tally.task), book, bill)
  claim if is_sound(book, tallies) {
    tallies.sum(tally => book.full_price([tally.task]) * tally.times) - amount_of(result)
        == pricing.full_price_of_payable(book, bill.verdicts) - bill.savings(book)
      and every reduction in result { reduction.is_borne_out(book, tallies, bill) }
  }

  claim every tally in tallies { is_explained(tally, bill, result) }
  claim every used in bill.combinations { lists(result, :combined, used.tasks) }

  tasks: Map<Code, read Task> = Map.of(book.tasks, task => (task.code, task))
  proof payable_adds_up(book, tallies.map(tally => tally.task), bill.verdicts)
  for_tasks(book, tallies, bill, tasks) + for_combinations(book, bill, tasks)
}

fn for_tasks(
  book: Book,
  tallies: [Tally],
  bill: Bill,
  tasks: Map<Code, read Task>,
) -> List<Reduction> {
  proved require is_index_of(book, tasks)
  claim accounts_for(tallies.size, result, book, tallies, bill)

  var reductions = List<Reduction>()
  for at, tally in tallies {
    invariant accounts_for(at, reductions, book, tallies, bill)

    task = tasks[tally.task]
    if tally.times > 1 { reductions.push(for_duplicates(task, tally.times)) }
    if for_verdict(task, bill.verdicts[task.code], tasks) is some(reduction) {
      reductions.push(reduction)
    }
  }

  reductions
}

fn for_duplicates(task: Task, times: Int) -> Reduction {
  Reduction {
    tasks: [task.code],
    amount: task.price * (times - 1),
    reason: :duplicate,
    by: task.code,
    explanation: "'{task.name}' was claimed {times} times, and counts once.",
  }
}

fn for_verdict(task: Task, verdict: Verdict, tasks: Map<Code, read Task>) -> Reduction? {
  (reason, by, relation) = match verdict {
    :payable => return none
    :included_in(whole) | :part_of_excluded(whole) => (Reason.included, whole, "is included in")
    :excluded_by(payer) => (Reason.excluded, payer, "isn't paid together with")
  }

  explanation = "'{task.name}' {relation} '{tasks[by].name}'."
  Reduction { tasks: [task.code], amount: task.price, reason, by, explanation }
}

fn for_combinations(book: Book, bill: Bill, tasks: Map<Code, read Task>) -> List<Reduction> {
  proved require is_index_of(book, tasks)
  proved require every used in bill.combinations { book.combinations.has(used) }
  claim are_for_combinations(result, book, bill.combinations)

  var reductions = List<Reduction>()
  for at, used in bill.combinations {
    invariant are_for_combinations(reductions, book, bill.combinations[..at])

    proof prices_add_up(book, used.tasks)
    reductions.push(for_combination(used, tasks))
    prove used.tasks.sum(code => price_in(tasks, code))
      == used.tasks.sum(code => book.full_price([code]))
  }

  reductions
}

fn for_combination(combination: Combination, tasks: Map<Code, read Task>) -> Reduction {
  claim result.amount == combination.tasks.sum(code => price_in(tasks, code)) - combination.price
  claim every code in combination.tasks { tasks.has(code) }

  separately = combination.tasks.sum(code => tasks[code].price)
  Reduction {
    tasks: combination.tasks,
    amount: separately - combination.price,
    reason: :combined,
    by: combination.code,
    explanation: "'{combination.name}' pays {combination.price} for these, in place of {separately}.",
  }
}

// ## Terms for the claims

// The book was published, and each claimed task has one tally.
pub spec fn is_sound(book: Book, tallies: [Tally]) -> Bool {
  book.has_fair_rates()
    and tallies.all_distinct(tally => tally.task)
    and every tally in tallies { tally.times >= 1 }
}

// Its reason and its cause are true of its tasks, and its amount is what they account for.
pub spec fn Reduction.is_borne_out(self, book: Book, tallies: [Tally], bill: Bill) -> Bool {
  price = book.full_price(@tasks)
  @amount >= 0 and match @reason {
    :duplicate => any tally in tallies {
      @tasks == [tally.task]
        and @by == tally.task
        and tally.times > 1
        and @amount == price * (tally.times - 1)
    }
    :included => @amount == price and any tally in tallies {
      @tasks == [tally.task]
        and bill.verdicts.get(tally.task) is some(:included_in(whole) | :part_of_excluded(whole))
        and whole == @by
    }
    :excluded => @amount == price and any tally in tallies {
      @tasks == [tally.task] and bill.verdicts.get(tally.task) == :excluded_by(@by)
    }
    :combined => any used in bill.combinations {
      @tasks == used.tasks and @by == used.code and @amount == price - used.price
    }
  }
}

// There's a reduction if the task was claimed again, and one if it's included or excluded.
pub spec fn is_explained(tally: Tally, bill: Bill, reductions: [Reduction]) -> Bool {
  (tally.times <= 1 or lists(reductions, :duplicate, [tally.task]))
    and match bill.verdicts.get(tally.task) {
      some(:included_in(_) | :part_of_excluded(_)) => lists(reductions, :included, [tally.task])
      some(:excluded_by(_)) => lists(reductions, :excluded, [tally.task])
      some(:payable) | none => true
    }
}

pub spec fn lists(reductions: [Reduction], reason: Reason, tasks: [Code]) -> Bool {
  any reduction in reductions { reduction.reason == reason and reduction.tasks == tasks }
}
