// A price book, and the checks that make sure that it gives one price for any set of tasks.
import json { Json }

part proofs/price_book

pub type Money = Decimal(2)
pub type Price = Money where 0 <= it <= 10_000_000

const code_chars = ascii_set_where(c => c is 'a'..='z' | 'A'..='Z' | '0'..='9' | '-' | '_' | '.')

pub type Code = Text
  where 1 <= it.size <= 40 and it.bytes.all(byte => code_chars.has(byte)),
    "must be 1 to 40 letters, digits, dots, hyphens or underscores"

pub type Codes = List<Code> where it.size <= 50

type Name = Text where 1 <= it.char_count() <= 200

// Work that can be ordered and claimed. Its price also pays for the tasks that it includes, and for
// all that those include. A task that any of that work excludes isn't paid beside it.
pub data Task { code: Code, name: Name, price: Price, includes: Codes = [], excludes: Codes = [] }

// A rate that replaces the prices of its tasks, once all of them are payable.
pub data Combination { code: Code, name: Name, price: Price, tasks: Codes }

type Tasks = List<Task> where 1 <= it.size <= 1000
type Combinations = List<Combination> where it.size <= 200

// A book as the owner wrote it.
pub data Draft is Json { tasks: Tasks, combinations: Combinations = [] }

pub type Flaw =
  | repeated_code
  | unknown_task
  | repeated_task
  | circular
  | too_few_tasks
  | clashing_tasks
  | overpriced

// Why a draft was refused, and the code of the task or combination that's at fault.
pub data Refusal { code: Text, flaw: Flaw }

// Where in its book's tasks to find those that a task includes and excludes.
pub data Links { includes: List<Size>, excludes: List<Size> }

pub type Book {
  pub readonly tasks: List<Task>,
  pub readonly links: List<Links>,               // One for each task.
  pub readonly combinations: List<Combination>,  // Of two that share a task, the first is used.
}
  // No task has the code of an earlier one, or includes or excludes it. So one pass can price them.
  claim every later in 0..@tasks.size {
    every earlier in 0..later { not @tasks[later].names(@tasks[earlier].code) }
  }
  claim every task in @tasks {
    not task.includes.has(task.code) and not task.excludes.has(task.code)
  }
  claim are_links_of(@links, @tasks)

pub spec fn are_links_of(links: [Links], tasks: [Task]) -> Bool {
  links.size == tasks.size and every at, task in tasks {
    are_positions_of(links[at].includes, task.includes, tasks)
      and are_positions_of(links[at].excludes, task.excludes, tasks)
  }
}

pub spec fn are_positions_of(positions: [Size], codes: [Code], tasks: [Task]) -> Bool {
  positions.size == codes.size
    and every i, at in positions { at < tasks.size and tasks[at].code == codes[i] }
}

pub spec fn Task.names(self, code: Code) -> Bool {
  @code == code or @includes.has(code) or @excludes.has(code)
}

// What these tasks cost at their own prices, counting each once.
pub spec fn Book.full_price(self, codes: [Code]) -> Money {
  @tasks.sum(task => if codes.has(task.code) { task.price } else { 0 })
}

// Does the one task include the other, however indirectly?
pub spec fn Book.includes(self, outer: Code, inner: Code) -> Bool {
  includes_through(@tasks, outer, inner)
}

// The same, by these tasks' links alone. Each task comes before those that it includes.
pub spec fn includes_through(tasks: [Task], outer: Code, inner: Code) -> Bool {
  last = tasks.last() else return false
  earlier = tasks[..tasks.size - 1]
  includes_through(earlier, outer, inner)
    or last.includes.has(inner)
      and (last.code == outer or includes_through(earlier, outer, last.code))
}

// Each combination lists its tasks once, and costs no more than they do separately.
pub spec fn Book.has_fair_rates(self) -> Bool {
  every rate in @combinations {
    rate.tasks.all_distinct(code => code) and rate.price <= @full_price(rate.tasks)
  }
}

// This only checks what pricing relies on, so that it's quick enough to run for each claim.
pub fn Book.new(draft: Draft) -> Book {
  // It has just what the owner wrote, down to each price and link.
  claim if succeeds { is_permutation(result.tasks, draft.tasks) }
  claim if succeeds { is_permutation(result.combinations, draft.combinations) }
  claim if succeeds { is_by_preference(result.combinations, draft.combinations) }

  check_distinct(draft.tasks.map(task => task.code))
  tasks = by_precedence(draft.tasks)
  check_precedence(tasks)
  Book { links: link(tasks), tasks, combinations: by_preference(draft.combinations) }
}

fn link(tasks: [Task]) -> List<Links> {
  claim if succeeds { are_links_of(result, tasks) }

  var positions = Map<Code, Size>()
  for at, task in tasks {
    invariant every code: Code {
      if positions.get(code) is some(found) { found < tasks.size and tasks[found].code == code }
    }

    positions[task.code] = at
  }

  tasks.map(task => Links {
    includes: positions_of(task.code, task.includes, positions),
    excludes: positions_of(task.code, task.excludes, positions),
  })
}

fn positions_of(code: Str, listed: [Code], positions: Map<Code, Size>) -> List<Size> {
  claim if succeeds {
    result.size == listed.size and every i, at in result { positions.get(listed[i]) == at }
  }

  listed.map(task => positions.get(task) else fail Refusal { code, flaw: :unknown_task })
}

fn by_preference(written: [Combination]) -> List<Combination> {
  claim is_permutation(result, written) and is_by_preference(result, written)

  written.sorted_by(entry => -entry.tasks.size)
}

// Larger combinations come first, and those of one size keep the order that they were written in.
pub spec fn is_by_preference(sorted: [Combination], written: [Combination]) -> Bool {
  every later, second in sorted {
    every first in sorted[..later] {
      first.tasks.size > second.tasks.size
        or first.tasks.size == second.tasks.size and any j in 0..written.size {
          any i in 0..j { written[i] == first and written[j] == second }
        }
    }
  }
}

// For a draft that's about to be published. It looks for every kind of flaw.
pub fn Book.checked(draft: Draft) -> Book {
  claim if succeeds { result.has_fair_rates() }

  // An edition that was published loads again, as the same book.
  claim if succeeds { Book(draft) == result }

  check_codes(draft)
  book = Book(draft)
  for combination in book.combinations { book.check_combination(combination) }
  book
}

// Returns these tasks and all that they include, however indirectly.
pub fn Book.with_parts(self, codes: [Code]) -> Set<Code> {
  // Only one set fits this, since a book has no circles.
  claim every code: Code {
    result.has(code)
      == (codes.has(code)
        or any task in @tasks { result.has(task.code) and task.includes.has(code) })
  }

  var work = Set.of(codes)
  for at, task in @tasks {
    invariant every code: Code {
      work.has(code)
        == (codes.has(code)
          or any done in @tasks[..at] { work.has(done.code) and done.includes.has(code) })
    }

    if work.has(task.code) { work.extend(task.includes) }
  }

  work
}

// For each task that any of these includes, however indirectly, the position of the first that
// does.
pub fn Book.first_to_include(self, codes: [Code]) -> Map<Code, Size> {
  claim every code: Code {
    result.get(code) == codes.find_where(outer => @includes(outer, code))
  }

  var listed = Map<Code, Size>(), found = Map<Code, Size>()
  for at, code in reverse codes {
    invariant every other: Code {
      listed.get(other) == codes[at..].find(other).map(i => at + i)
    }

    listed[code] = at
  }

  for at, task in @tasks {
    invariant every code: Code { is_first(found.get(code), @tasks[..at], codes, code) }

    spec before = found
    first = earlier_of(listed.get(task.code), found.get(task.code)) else continue
    for done, inner in task.includes {
      invariant every code: Code {
        found.get(code)
          == if task.includes[..done].has(code) {
            some(min(before.get(code) else first, first))
          } else {
            before.get(code)
          }
      }

      edit known = found.get_or_insert(inner, first)
      known = min(known, first)
    }
  }

  found
}

fn earlier_of(one: Size?, other: Size?) -> Size? {
  if one is some(a) and other is some(b) { min(a, b) } else { one else other }
}

fn check_codes(draft: Draft) {
  claim if succeeds {
    every entry in draft.combinations { entry.tasks.all_distinct(code => code) }
  }

  task_codes = draft.tasks.map(task => task.code)
  check_distinct(task_codes + draft.combinations.map(entry => entry.code))

  known = Set.of(task_codes)
  for task in draft.tasks { check_list(task.code, task.includes + task.excludes, known) }
  for entry in draft.combinations { check_list(entry.code, entry.tasks, known) }
}

fn check_distinct(codes: [Code]) {
  if first_repeat(codes) is some(code) { fail Refusal { code, flaw: :repeated_code } }
}

fn check_list(code: Str, listed: [Code], known: Set<Code>) {
  if not listed.all(task => known.has(task)) { fail Refusal { code, flaw: :unknown_task } }
  if first_repeat(listed) is not none { fail Refusal { code, flaw: :repeated_task } }
}

fn first_repeat(codes: [Code]) -> Code? {
  claim (result is none) == codes.all_distinct(code => code)

  var seen = Set<Code>()
  for at, code in codes {
    invariant every other: Code { seen.has(other) == codes[..at].has(other) }
    invariant codes[..at].all_distinct(other => other)

    if seen.has(code) { return code }
    seen.add(code)
  }

  none
}

// Puts each task before those that it includes or excludes, unless they form a circle.
fn by_precedence(tasks: [Task]) -> List<Task> {
  claim if tasks.all_distinct(task => task.code) { is_permutation(result, tasks) }

  var waiting = Map.of(tasks, task => (task.code, task)), last_first = List<Task>()
  spec all = waiting
  prove if tasks.all_distinct(task => task.code) { all.values() == tasks }
  for at, task in reverse tasks {
    invariant keeps_each_task(all, [], waiting, last_first)
    invariant every done in tasks[at..] { not waiting.has(done.code) }

    place(task.code, edit waiting, edit last_first)
  }

  prove every code: Code { not waiting.has(code) }
  prove waiting.size == 0
  last_first.reversed()
}

fn place(code: Code, edit waiting: Map<Code, Task>, edit last_first: List<Task>) {
  claim not waiting.has(code) and keeps_each_task(old waiting, old last_first, waiting, last_first)

  task = waiting.swap_remove(code) else return

  for other in reverse task.includes + task.excludes {
    // This task is in neither place until the loop ends.
    invariant keeps_each_task(old waiting, old last_first, waiting, last_first + [task])

    // allow(may-not-terminate): each level takes one of a book's tasks out of `waiting`.
    place(other, edit waiting, edit last_first)
  }

  last_first.push(task)
}

// In the order that by_precedence gives, a task can only name an earlier one by closing a circle.
fn check_precedence(tasks: [Task]) {
  claim if succeeds {
    every later in 0..tasks.size {
      every earlier in 0..later { not tasks[later].names(tasks[earlier].code) }
    }
  }

  var seen = Set<Code>()
  for at, task in tasks {
    invariant every earlier in 0..at { seen.has(tasks[earlier].code) }
    invariant every later in 0..at {
      every earlier in 0..later { not tasks[later].names(tasks[earlier].code) }
    }

    invariant every done in tasks[..at] {
      not done.includes.has(done.code) and not done.excludes.has(done.code)
    }

    if seen.has(task.code) { fail Refusal { code: task.code, flaw: :repeated_code } }
    seen.add(task.code)
    if task.includes.any(code => seen.has(code)) or task.excludes.any(code => seen.has(code)) {
      fail Refusal { code: task.code, flaw: :circular }
    }
  }
}

fn Book.check_combination(self, combination: Combination) {
  claim if succeeds { combination.price <= @full_price(combination.tasks) }

  if combination.tasks.size < 2 {
    fail Refusal { code: combination.code, flaw: :too_few_tasks }
  }

  (parts, work) = (Set.of(combination.tasks), @with_parts(combination.tasks))
  if combination.price > @tasks.filter(task => parts.has(task.code)).sum(task => task.price) {
    fail Refusal { code: combination.code, flaw: :overpriced }
  }

  // It could never apply if one of its tasks kept another from being payable.
  for task in @tasks {
    if not work.has(task.code) { continue }
    if task.includes.any(code => parts.has(code)) or task.excludes.any(code => parts.has(code)) {
      fail Refusal { code: combination.code, flaw: :clashing_tasks }
    }
  }
}
