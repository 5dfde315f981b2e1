part of verdicts

// ## By position
// These are like payer_of, is_respected and is_justified.

spec fn payer_at(at: Int, rulings: [Ruling]) -> Int? {
  match rulings.get(at) {
    some(:payable) => at
    some(:included_in(payer)) => Int(payer)
    else => none
  }
}

spec fn is_respected_at(at: Int, rulings: [Ruling], links: [Links]) -> Bool {
  own = links.get(at) else return false
  if payer_at(at, rulings) is none { return true }
  (every other in own.includes { rulings.get(other) is some(:included_in(_)) })
    and every other in own.excludes {
      rulings.get(other) is some(:included_in(_) | :excluded_by(_))
    }
}

// The cause is among the book's first `done` tasks.
spec fn has_cause(at: Size, rulings: [Ruling], book: Book, wholes: Set<Code>, done: Size) -> Bool {
  if at >= rulings.size or rulings.size != book.tasks.size or done > rulings.size { return false }
  match rulings[at] {
    :untouched => true
    :payable => at < done and wholes.has(book.tasks[at].code)
    :included_in(payer) => payer < done and rulings[payer] == :payable and any cause in 0..done {
      book.links[cause].includes.has(at) and payer_at(cause, rulings) == payer
    }
    :excluded_by(payer) => payer < done and rulings[payer] == :payable and any cause in 0..done {
      book.links[cause].excludes.has(at) and payer_at(cause, rulings) == payer
    }
  }
}

proof fn links_lead_on(book: Book, at: Size) {
  require at < book.tasks.size

  claim every other in book.links[at].includes { at < other < book.tasks.size }
  claim every other in book.links[at].excludes { at < other < book.tasks.size }
}

// ## From positions to codes

spec fn verdict_for(ruling: Ruling, tasks: [Task]) -> Verdict? {
  match ruling {
    :untouched => none
    :payable => Verdict.payable
    :included_in(payer) => Verdict.included_in((try tasks.get(payer)).code)
    :excluded_by(payer) => Verdict.excluded_by((try tasks.get(payer)).code)
  }
}

// The verdicts are the rulings on the first `done` tasks, and there are no others.
spec fn says_the_same(verdicts: Verdicts, rulings: [Ruling], tasks: [Task], done: Size) -> Bool {
  done <= tasks.size
    and rulings.size == tasks.size
    and (every at in 0..done {
      verdicts.get(tasks[at].code) == verdict_for(rulings[at], tasks)
        and verdicts.has(tasks[at].code) == (rulings[at] != :untouched)
    })
    and every code: Code {
      if verdicts.has(code) {
        any at in 0..done { tasks[at].code == code }
      }
    }
}

proof fn respected_by_code(book: Book, rulings: [Ruling], verdicts: Verdicts, at: Size) {
  require says_the_same(verdicts, rulings, book.tasks, book.tasks.size)
  require at < book.tasks.size and is_respected_at(at, rulings, book.links)

  claim is_respected(book.tasks[at], verdicts)
}

proof fn justified_by_code(
  book: Book,
  rulings: [Ruling],
  verdicts: Verdicts,
  wholes: Set<Code>,
  code: Code,
) {
  require says_the_same(verdicts, rulings, book.tasks, book.tasks.size)
  require every at in 0..rulings.size { has_cause(at, rulings, book, wholes, rulings.size) }

  claim is_justified(code, verdicts, book, wholes.keys())

  if book.tasks.find_where(task => task.code == code) is some(at) {
    prove every cause in 0..rulings.size {
      (not book.links[cause].includes.has(at) or book.tasks[cause].includes.has(code))
        and (not book.links[cause].excludes.has(at) or book.tasks[cause].excludes.has(code))
    }

    prove every cause in 0..rulings.size {
      if payer_at(cause, rulings) is some(payer) {
        payer_of(book.tasks[cause].code, verdicts) == book.tasks.get(payer)?.code
      }
    }
  }
}

// ## Parts of claimed tasks

proof fn parts_are_paid_for(tasks: [Task], verdicts: Verdicts, whole: Code, part: Code) {
  require every task in tasks { is_respected(task, verdicts) }

  claim if includes_through(tasks, whole, part) and payer_of(whole, verdicts) is not none {
    verdicts.get(part) is some(:included_in(_))
  }

  if tasks.last() is some(last) {
    parts_are_paid_for(tasks[..tasks.size - 1], verdicts, whole, part)
    parts_are_paid_for(tasks[..tasks.size - 1], verdicts, whole, last.code)
  }
}

// What pay_unless_excluded claims of its verdicts.
spec fn are_by_paid_work(verdicts: Verdicts, book: Book, wholes: [Code]) -> Bool {
  (every task in book.tasks { is_respected(task, verdicts) })
    and (every task in book.tasks {
      if wholes.has(task.code) { verdicts.has(task.code) }
    })
    and every code: Code {
      is_justified(code, verdicts, book, wholes)
        and verdicts.get(code) is not some(:part_of_excluded(_))
    }
}

// A part only lacks a verdict if its whole is excluded.
proof fn paid_or_excluded(book: Book, wholes: [Code], verdicts: Verdicts) {
  require are_by_paid_work(verdicts, book, wholes)

  claim every whole in wholes {
    every at in 0..book.tasks.size {
      if book.includes(whole, book.tasks[at].code) {
        verdicts.has(book.tasks[at].code) or verdicts.get(whole) is some(:excluded_by(_))
      }
    }
  } by {
    price_book.outer_comes_first(book, whole, at)
    parts_are_paid_for(book.tasks, verdicts, whole, book.tasks[at].code)
  }
}

spec fn only_adds_parts(before: Verdicts, after: Verdicts, book: Book, excluded: [Code]) -> Bool {
  every code: Code {
    after.get(code) == before.get(code)
      or not before.has(code)
        and after.get(code) is some(:part_of_excluded(whole))
        and excluded.has(whole)
        and book.includes(whole, code)
  }
}

proof fn parts_complete_the_verdicts(
  book: Book,
  wholes: [Code],
  excluded: [Code],
  before: Verdicts,
  after: Verdicts,
) {
  require are_by_paid_work(before, book, wholes) and only_adds_parts(before, after, book, excluded)
  require every code: Code {
    excluded.has(code) == (wholes.has(code) and before.get(code) is some(:excluded_by(_)))
  }

  require every whole in excluded {
    every code: Code {
      if book.includes(whole, code) { after.has(code) }
    }
  }

  claim every task in book.tasks { is_respected(task, after) }
  claim every task in book.tasks {
    if wholes.has(task.code) or any whole in wholes { book.includes(whole, task.code) } {
      after.has(task.code)
    }
  }

  claim every code: Code { is_justified(code, after, book, wholes) }

  paid_or_excluded(book, wholes, before)
}

spec fn is_in_outermost(code: Code, book: Book, claimed: [Code]) -> Bool {
  not claimed.has(code) or is_outermost(code, book, claimed) or any task in book.tasks {
    is_outermost(task.code, book, claimed) and book.includes(task.code, code)
  }
}

proof fn has_outermost(book: Book, claimed: [Code], at: Size) {
  require at < book.tasks.size

  spec code = book.tasks[at].code
  claim is_in_outermost(code, book, claimed)

  decreases at

  if claimed.first_where(other => book.includes(other, code)) is some(outer) {
    price_book.outer_comes_first(book, outer, at)
    if book.tasks[..at].find_where(task => task.code == outer) is some(earlier) {
      has_outermost(book, claimed, earlier)
      prove every task in book.tasks {
        if book.includes(task.code, outer) { book.includes(task.code, code) }
      } by {
        price_book.includes_is_transitive(book, task.code, outer, code)
      }
    }
  }
}
