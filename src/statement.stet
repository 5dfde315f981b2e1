// Explains an incident's total to a supervisor.
import json { Json }
import sql { Row }
import ./price_book { Book, Code, Combination, Money, Task }
import ./pricing
import ./verdicts { Verdict }

// How many times a task has been claimed.
pub data Tally is Row { task: Code, times: Int }

pub data Statement is Json {
  claimed: Money,  // Every task of every claim, at its own price.
  payable: Money,  // The sum of the charges, which is also `claimed` less the reductions.
  charges: List<Charge>,
  reductions: List<Reduction>,
  undone: List<Code>,
}

pub data Charge { code: Code, name: Text, amount: Money }

pub type Reason = duplicate | included | excluded | combined

// `by` is the code of the task or combination that's the cause.
pub data Reduction { tasks: List<Code>, amount: Money, reason: Reason, by: Code, explanation: Text }

pub fn Statement.new(book: Book, ordered: [Code], tallies: [Tally]) -> Statement {
  tasks = Map.of(book.tasks, task => (task.code, task))
  codes = tallies.map(tally => tally.task)
  bill = pricing.price(book, codes)

  var claimed: Money = 0, reductions = List<Reduction>()
  for tally in tallies {
    task = tasks[tally.task]
    claimed += task.price * tally.times
    if tally.times > 1 { reductions.push(for_duplicates(task, tally.times)) }
    if for_verdict(task, bill.verdicts[task.code], tasks) is some(reduction) {
      reductions.push(reduction)
    }
  }

  var charges =
    bill.separate.map(task => Charge { code: task.code, name: task.name, amount: task.price })
  for used in bill.combinations {
    charges.push(Charge { code: used.code, name: used.name, amount: used.price })
    reductions.push(for_combination(used, tasks))
  }

  Statement {
    claimed,
    payable: bill.total(),
    charges,
    reductions,
    undone: undone(book, ordered, codes),
  }
}

fn for_duplicates(task: Task, times: Int) -> Reduction {
  Reduction {
    tasks: [task.code],
    amount: task.price * (times - 1),
    reason: :duplicate,
    by: task.code,
    explanation: "'{task.name}' was claimed {times} times, and counts once.",
  }
}

fn for_verdict(task: Task, verdict: Verdict, tasks: Map<Code, Task>) -> Reduction? {
  (reason, by, relation) = match verdict {
    :payable => return none
    :included_in(payer) => (Reason.included, payer, "is included in")
    :excluded_by(payer) => (Reason.excluded, payer, "isn't paid together with")
  }

  explanation = "'{task.name}' {relation} '{tasks[by].name}'."
  Reduction { tasks: [task.code], amount: task.price, reason, by, explanation }
}

fn for_combination(combination: Combination, tasks: Map<Code, Task>) -> Reduction {
  separately = combination.tasks.sum(code => tasks[code].price)
  Reduction {
    tasks: combination.tasks,
    amount: separately - combination.price,
    reason: :combined,
    by: combination.code,
    explanation: "'{combination.name}' pays {combination.price} for these, in place of {separately}.",
  }
}

// Ordering or claiming a task also orders or claims all that it includes.
fn undone(book: Book, ordered: [Code], claimed: [Code]) -> List<Code> {
  book.work_in(ordered).difference(book.work_in(claimed)).keys().sorted()
}
