// Decides which claimed tasks are payable, and which of those includes or excludes each other one.
import ./price_book { Book, Code, Task }

part proofs/verdicts

// Each code here is a payable task's.
pub type Verdict = payable | included_in(Code) | excluded_by(Code)

// Has each task that's claimed, or that a payable task includes or excludes.
pub type Verdicts = Map<Code, Verdict>

pub fn judge(book: Book, claimed: Set<Code>) -> Verdicts {
  claim every task in book.tasks { is_respected(task, result) }
  claim every task in book.tasks {
    if claimed.has(task.code) { result.has(task.code) }
  }

  claim every code: Code { is_justified(code, result, book.tasks, claimed) }

  var verdicts = Verdicts()
  for at, task in book.tasks {
    // A task only names later ones, so its verdict is final once the loop has passed it.
    invariant every done in book.tasks[..at] { is_respected(done, verdicts) }
    invariant every code: Code {
      if verdicts.get(code) is some(:payable) {
        any done in book.tasks[..at] { done.code == code }
      }
    }

    invariant every code: Code { is_justified(code, verdicts, book.tasks[..at], claimed) }

    spec before = verdicts
    if claimed.has(task.code) and not verdicts.has(task.code) { verdicts[task.code] = :payable }
    payer = match verdicts.get(task.code) {
      some(:payable) => copy task.code
      some(:included_in(code)) => copy code
      some(:excluded_by(_)) | none => continue
    }

    cover(task, payer, edit verdicts)
    prove every done in book.tasks[..at] { not task.names(done.code) }
    prove builds_on(before, verdicts, book.tasks[..at])
    prove payer_of(task.code, verdicts) == payer and verdicts.get(payer) is some(:payable)
    prove every code: Code { is_justified(code, verdicts, book.tasks[..at + 1], claimed) } by {
      stays_justified(code, before, verdicts, book.tasks, at, claimed)
    }
  }

  verdicts
}

// Records what follows from payer's price paying for this task.
fn cover(task: Task, payer: Code, edit verdicts: Verdicts) {
  claim every code: Code {
    verdicts.get(code)
      == if task.includes.has(code) {
        some(Verdict.included_in(payer))
      } else if task.excludes.has(code) and not (old verdicts).has(code) {
        some(Verdict.excluded_by(payer))
      } else {
        (old verdicts).get(code)
      }
  }

  for code in task.excludes {
    if not verdicts.has(code) { verdicts[code] = :excluded_by(payer) }
  }

  for code in task.includes { verdicts[code] = :included_in(payer) }
}

// The payable task whose price pays for this one, which may be itself.
pub spec fn payer_of(code: Code, verdicts: Verdicts) -> Code? {
  match verdicts.get(code) {
    some(:payable) => code
    some(:included_in(payer)) => payer
    else => none
  }
}

// If this task is paid for, nothing that it includes or excludes is payable.
pub spec fn is_respected(task: Task, verdicts: Verdicts) -> Bool {
  if payer_of(task.code, verdicts) is none { return true }
  (every code in task.includes { verdicts.get(code) is some(:included_in(_)) })
    and every code in task.excludes {
      verdicts.get(code) is some(:included_in(_) | :excluded_by(_))
    }
}

// A payable task was claimed. Any other verdict names a payable task, and the book bears it out.
pub spec fn is_justified(
  code: Code,
  verdicts: Verdicts,
  tasks: [Task],
  claimed: Set<Code>,
) -> Bool {
  match verdicts.get(code) {
    none => true
    some(:payable) => claimed.has(code)
    some(:included_in(payer)) => verdicts.get(payer) is some(:payable) and any task in tasks {
      task.includes.has(code) and payer_of(task.code, verdicts) == payer
    }
    some(:excluded_by(payer)) => verdicts.get(payer) is some(:payable) and any task in tasks {
      task.excludes.has(code) and payer_of(task.code, verdicts) == payer
    }
  }
}
