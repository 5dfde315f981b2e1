// Decides which claimed tasks are payable, and why each of the others isn't.
import ./price_book { Book, Code, Links, Task, includes_through }

part proofs/verdicts

pub type Verdict =
  | payable
  | included_in(Code)       // This names a payable task,
  | excluded_by(Code)       // and so does this.
  | part_of_excluded(Code)  // This names a claimed task that's excluded.

// Has each task that's claimed, that a claimed task includes, or that paid work excludes.
pub type Verdicts = Map<Code, Verdict>

// These are README.md's pricing rules, in order. pricing.stet goes on to the last, for
// combinations.
pub fn judge(book: Book, claimed: [Code]) -> Verdicts {
  claim every task in book.tasks { is_respected(task, result) }
  claim every task in book.tasks {
    if claimed.has(task.code) { result.has(task.code) }
  }

  claim every code: Code { is_justified(code, result, book, claimed) }
  claim every whole in claimed {
    every code: Code {
      if book.includes(whole, code) { result.get(code) != :payable }
    }
  }

  prove every at in 0..book.tasks.size { is_in_outermost(book.tasks[at].code, book, claimed) } by {
    has_outermost(book, claimed, at)
  }

  // Rules 1 and 2: a task counts once, and isn't paid if a claimed task includes it.
  wholes = outermost(book, claimed)

  // Rule 3: the others are paid, unless paid work excludes them.
  by_paid_work = pay_unless_excluded(book, Set.of(wholes))

  // Rule 4: a part of excluded work alone is included in that work.
  add_parts_of_excluded(book, wholes, by_paid_work)
}

// ## Repeats and included tasks

// The claimed tasks that no other includes. Nothing else about the claims can affect a price: not
// their order, their repeats, or which parts they list.
fn outermost(book: Book, claimed: [Code]) -> List<Code> {
  claim result
    == book.tasks.map(task => task.code).filter(code => is_outermost(code, book, claimed))

  (listed, parts) = (Set.of(claimed), book.first_to_include(claimed))
  book.tasks.map(task => task.code).filter(code => listed.has(code) and not parts.has(code))
}

pub spec fn is_outermost(code: Code, book: Book, claimed: [Code]) -> Bool {
  claimed.has(code) and every outer in claimed { not book.includes(outer, code) }
}

// ## Paid work, and what it excludes

// Each of the outermost tasks is payable or excluded. All that the payable ones include or exclude
// gets a verdict too, whether or not it was claimed.
fn pay_unless_excluded(book: Book, wholes: Set<Code>) -> Verdicts {
  claim every task in book.tasks { is_respected(task, result) }
  claim every task in book.tasks {
    if wholes.has(task.code) { result.has(task.code) }
  }

  claim every code: Code { is_justified(code, result, book, wholes.keys()) }
  claim every code: Code { result.get(code) is not some(:part_of_excluded(_)) }

  rulings = follow_links(book, wholes)
  var verdicts = Verdicts()
  for at, task in book.tasks {
    invariant says_the_same(verdicts, rulings, book.tasks, at)

    verdicts[task.code] = match rulings[at] {
      :untouched => continue
      :payable => :payable
      :included_in(payer) => :included_in(book.tasks[payer].code)
      :excluded_by(payer) => :excluded_by(book.tasks[payer].code)
    }
  }

  prove every at in 0..book.tasks.size { is_respected(book.tasks[at], verdicts) } by {
    respected_by_code(book, rulings, verdicts, at)
  }

  prove every code: Code { is_justified(code, verdicts, book, wholes.keys()) } by {
    justified_by_code(book, rulings, verdicts, wholes, code)
  }

  verdicts
}

// A verdict that has a task's position in place of its code. A book can have 100,000 links, and
// they're quicker to follow that way.
type Ruling = untouched | payable | included_in(Size) | excluded_by(Size)

// Only paid work's links are followed, so an excluded task excludes nothing, and nor do its parts.
fn follow_links(book: Book, wholes: Set<Code>) -> List<Ruling> {
  claim result.size == book.tasks.size
  claim every at in 0..result.size { is_respected_at(at, result, book.links) }
  claim every at in 0..result.size { has_cause(at, result, book, wholes, result.size) }
  claim every at, task in book.tasks {
    if wholes.has(task.code) { result[at] != :untouched }
  }

  var rulings = List.filled(book.tasks.size, Ruling.untouched)
  for at, task in book.tasks {
    // A task only names later ones, so its ruling is final once the loop has passed it.
    invariant rulings.size == book.tasks.size
    invariant every done in 0..at { is_respected_at(done, rulings, book.links) }
    invariant every other in 0..rulings.size { has_cause(other, rulings, book, wholes, at) }

    spec before = rulings
    proof links_lead_on(book, at)
    if rulings[at] == :untouched and wholes.has(task.code) { rulings[at] = :payable }
    match rulings[at] {
      :payable => cover(book.links[at], at, edit rulings)
      :included_in(payer) => cover(book.links[at], payer, edit rulings)
      :excluded_by(_) | :untouched => {}
    }

    prove every done in 0..at { rulings[done] == before[done] }
  }

  rulings
}

// Records what follows from payer's price paying for the task that has these links.
fn cover(links: Links, payer: Size, edit rulings: List<Ruling>) {
  proved require every at in links.includes + links.excludes { at < rulings.size }
  claim rulings.size == (old rulings).size and every at in 0..rulings.size {
    rulings[at]
      == if links.includes.has(at) {
        Ruling.included_in(payer)
      } else if links.excludes.has(at) and (old rulings)[at] == :untouched {
        Ruling.excluded_by(payer)
      } else {
        (old rulings)[at]
      }
  }

  for at in links.excludes {
    if rulings[at] == :untouched { rulings[at] = :excluded_by(payer) }
  }

  for at in links.includes { rulings[at] = :included_in(payer) }
}

// ## Parts of excluded work

// pay_unless_excluded stops at an excluded task, so its parts are unpaid but may have no reason to
// show. This gives them one. It has to be a second pass, since paid work's reason comes first, even
// if that work is later in the book.
fn add_parts_of_excluded(book: Book, wholes: [Code], take verdicts: Verdicts) -> Verdicts {
  proved require are_by_paid_work(verdicts, book, wholes)
  claim every task in book.tasks { is_respected(task, result) }
  claim every task in book.tasks {
    if wholes.has(task.code) or any whole in wholes { book.includes(whole, task.code) } {
      result.has(task.code)
    }
  }

  claim every code: Code { is_justified(code, result, book, wholes) }

  excluded = wholes.filter(code => verdicts.get(code) is some(:excluded_by(_)))
  parts = book.first_to_include(excluded)
  for code, at in parts {
    invariant only_adds_parts(old verdicts, verdicts, book, excluded)
    invariant every other: Code {
      if parts.has(other) and not _rest.has(other) { verdicts.has(other) }
    }

    if not verdicts.has(code) { verdicts[code] = :part_of_excluded(excluded[at]) }
  }

  proof parts_complete_the_verdicts(book, wholes, excluded, old verdicts, verdicts)
  verdicts
}

// ## Terms for the claims

// The payable task whose price pays for this one, which may be itself.
pub spec fn payer_of(code: Code, verdicts: Verdicts) -> Code? {
  match verdicts.get(code) {
    some(:payable) => code
    some(:included_in(payer)) => payer
    else => none
  }
}

// If this task is paid for, nothing that it includes or excludes is payable.
pub spec fn is_respected(task: Task, verdicts: Verdicts) -> Bool {
  if payer_of(task.code, verdicts) is none { return true }
  (every code in task.includes { verdicts.get(code) is some(:included_in(_)) })
    and every code in task.excludes {
      verdicts.get(code) is some(:included_in(_) | :excluded_by(_))
    }
}

// A payable task was claimed. Any other verdict names a cause that the book bears out.
pub spec fn is_justified(code: Code, verdicts: Verdicts, book: Book, claimed: [Code]) -> Bool {
  match verdicts.get(code) {
    none => true
    some(:payable) => claimed.has(code)
    some(:included_in(payer)) => verdicts.get(payer) is some(:payable) and any task in book.tasks {
      task.includes.has(code) and payer_of(task.code, verdicts) == payer
    }
    some(:excluded_by(payer)) => verdicts.get(payer) is some(:payable) and any task in book.tasks {
      task.excludes.has(code) and payer_of(task.code, verdicts) == payer
    }
    some(:part_of_excluded(whole)) => claimed.has(whole)
      and verdicts.get(whole) is some(:excluded_by(_))
      and book.includes(whole, code)
  }
}
