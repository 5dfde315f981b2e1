// A slow, plain version of the rules in README.md and NOTES.md, for tests to compare the service
// with. It reads a book as the owner wrote it, and mustn't call any of the code that it checks.
import ./price_book { Code, Combination, Draft, Money, Task }
import ./slip { Slip }
import ./statement { Reason, Reduction, Statement }

fn task_named(draft: Draft, code: Code) -> Task {
  draft.tasks.first_where(task => task.code == code) else panic("the book has this task")
}

pub fn full_price(draft: Draft, codes: [Code]) -> Money {
  codes.sum(code => task_named(draft, code).price)
}

// ## Tasks that include or exclude others

// Is `inner` the same as `outer`, or included in it at any depth?
fn is_part_of(draft: Draft, inner: Code, outer: Code) -> Bool {
  inner == outer or task_named(draft, outer).includes.any(part => is_part_of(draft, inner, part))
}

fn includes(draft: Draft, outer: Code, other: Code) -> Bool {
  other != outer and is_part_of(draft, other, outer)
}

fn excludes(draft: Draft, outer: Code, other: Code) -> Bool {
  draft.tasks.any(part => part.excludes.has(other) and is_part_of(draft, part.code, outer))
}

fn covers(draft: Draft, outer: Code, other: Code) -> Bool {
  includes(draft, outer, other) or excludes(draft, outer, other)
}

fn is_payable(draft: Draft, claimed: [Code], code: Code) -> Bool {
  claimed.has(code)
    and not claimed.any(outer => includes(draft, outer, code))
    and not claimed.any(outer => excludes(draft, outer, code) and is_payable(draft, claimed, outer))
}

fn payable_tasks(draft: Draft, claimed: [Code]) -> List<Code> {
  draft.tasks.map(task => task.code).filter(code => is_payable(draft, claimed, code))
}

// ## Combinations

pub fn is_allowed(draft: Draft, combination: Combination) -> Bool {
  parts = combination.tasks
  parts.size >= 2
    and combination.price <= full_price(draft, parts)
    and not parts.any(outer => parts.any(other => covers(draft, outer, other)))
}

// Takes the largest complete one, or the first of several, until none is left.
fn combinations_used(draft: Draft, claimed: [Code]) -> List<Combination> {
  var left = payable_tasks(draft, claimed), used = List<Combination>()
  loop {
    complete = draft.combinations.filter(entry => entry.tasks.all(code => left.has(code)))
    best = complete.first_where(
      entry => complete.all(other => other.tasks.size <= entry.tasks.size)
    ) else return used
    left.retain(code => not best.tasks.has(code))
    used.push(best)
  }
}

// ## Which books can be published

pub fn is_valid(draft: Draft) -> Bool {
  codes = draft.tasks.map(task => task.code)
  lists = draft.tasks.map(task => task.includes + task.excludes)
    + draft.combinations.map(entry => copy entry.tasks[..])
  has_no_repeats(codes + draft.combinations.map(entry => entry.code))
    and lists.all(listed => has_no_repeats(listed) and listed.all(code => codes.has(code)))
    and not has_circle(draft)
    and draft.combinations.all(entry => is_allowed(draft, entry))
}

fn has_no_repeats(codes: [Code]) -> Bool { Set.of(codes).size == codes.size }

// Takes away tasks that no remaining one names, for as long as it can.
fn has_circle(draft: Draft) -> Bool {
  var left: List<Task> = copy draft.tasks
  loop {
    named = left.flat_map(task => task.includes + task.excludes)
    left.remove(left.find_where(task => not named.has(task.code)) else return not left.is_empty())
  }
}

// ## What's payable

// Each charge's code, name and amount, in order of code.
pub fn charges(draft: Draft, claimed: [Code]) -> List<(Code, Text, Money)> {
  used = combinations_used(draft, claimed)
  var found = List<(Code, Text, Money)>()
  for entry in used { found.push((entry.code, entry.name, entry.price)) }
  for code in payable_tasks(draft, claimed) {
    task = task_named(draft, code)
    if not used.any(entry => entry.tasks.has(code)) { found.push((code, task.name, task.price)) }
  }

  found.sorted()
}

pub fn total(draft: Draft, claimed: [Code]) -> Money {
  charges(draft, claimed).sum(charge => charge.2)
}

// ## The statement

// If several tasks would do as the cause, a reduction may name any of them.
data Cut { tasks: List<Code>, amount: Money, reason: Reason, causes: List<Code> }

fn cuts(draft: Draft, claimed: [Code]) -> List<Cut> {
  payable = payable_tasks(draft, claimed)
  var found = List<Cut>()
  for Task { code, price, .. } in draft.tasks.filter(task => claimed.has(task.code)) {
    repeats = claimed.count(other => other == code) - 1
    if repeats > 0 {
      found.push(Cut { tasks: [code], amount: price * repeats, reason: :duplicate, causes: [code] })
    }

    includers = payable.filter(outer => includes(draft, outer, code))
    excluders = payable.filter(outer => excludes(draft, outer, code))
    if not includers.is_empty() {
      found.push(Cut { tasks: [code], amount: price, reason: :included, causes: includers })
    } else if not excluders.is_empty() {
      found.push(Cut { tasks: [code], amount: price, reason: :excluded, causes: excluders })
    } else if not payable.has(code) {
      wholes = claimed.filter(outer => {
        includes(draft, outer, code) and payable.any(paid => excludes(draft, paid, outer))
      })

      found.push(Cut { tasks: [code], amount: price, reason: :included, causes: wholes })
    }
  }

  for used in combinations_used(draft, claimed) {
    amount = full_price(draft, used.tasks) - used.price
    found.push(Cut { tasks: used.tasks, amount, reason: :combined, causes: [used.code] })
  }

  found
}

// These tasks and all that they include, in order of code.
pub fn with_parts(draft: Draft, codes: [Code]) -> List<Code> {
  all = draft.tasks.map(task => task.code).sorted()
  all.filter(inner => codes.any(outer => is_part_of(draft, inner, outer)))
}

// `claimed` has a task as many times as it was claimed.
pub fn expect_statement(statement: Statement, draft: Draft, ordered: [Code], claimed: [Code]) {
  expect statement.ordered == total(draft, ordered)
  expect statement.claimed == full_price(draft, claimed)
  expect statement.payable == total(draft, claimed)
  expect statement.payable == statement.claimed - statement.reductions.sum(shown => shown.amount)
  expect statement.charges.map(shown => (shown.code, shown.name, shown.amount)).sorted()
    == charges(draft, claimed)
  expect_reductions(statement.reductions, draft, claimed)

  done = with_parts(draft, claimed)
  expect statement.undone == with_parts(draft, ordered).filter(code => not done.has(code))
}

fn expect_reductions(reductions: [Reduction], draft: Draft, claimed: [Code]) {
  expected = cuts(draft, claimed)
  expect reductions.size == expected.size
  for cut in expected {
    expect reductions.any(shown => {
      (shown.tasks, shown.amount, shown.reason) == (cut.tasks, cut.amount, cut.reason)
        and cut.causes.has(shown.by)
    })
  }
}

// ## A slip

// The tasks are the crew's own, each as many times as it was claimed.
pub fn expect_slip(slip: Slip, draft: Draft, standing: [Code], rejected: [Code], paid: Money) {
  expect slip.claimed == full_price(draft, standing)
  expect slip.rejected == full_price(draft, rejected)
  expect_reductions(slip.reductions, draft, standing)
  expect slip.adjustment == paid - total(draft, standing)
  expect slip.paid == paid
  expect slip.claimed - slip.reductions.sum(shown => shown.amount) + slip.adjustment == paid
}

// ## What a task earns
// `claimed` has each task once, in the order that they were first claimed.

// What the task earns, less what its parts take out of that.
pub fn keeps(draft: Draft, claimed: [Code], code: Code) -> Money {
  earns(draft, claimed, code)
    - takers(draft, claimed, code).sum(part => earns(draft, claimed, part))
}

fn earns(draft: Draft, claimed: [Code], code: Code) -> Money {
  if combinations_used(draft, claimed).first_where(used => used.tasks.has(code)) is some(rate) {
    return in_turn(draft, rate.price, claimed.filter(other => rate.tasks.has(other)), code)
  }

  if is_payable(draft, claimed, code) { return task_named(draft, code).price }
  whole = source_of(draft, claimed, code) else return 0
  in_turn(draft, earns(draft, claimed, whole), takers(draft, claimed, whole), code)
}

// What's left of the amount when this task's turn comes, up to its own price.
fn in_turn(draft: Draft, amount: Money, turns: [Code], code: Code) -> Money {
  ahead = turns[..turns.find(code) else panic("it has a turn")]
  min(task_named(draft, code).price, max(amount - full_price(draft, ahead), 0))
}

fn takers(draft: Draft, claimed: [Code], whole: Code) -> List<Code> {
  claimed.filter(part => source_of(draft, claimed, part) == whole)
}

// The task that this one takes from, if any.
fn source_of(draft: Draft, claimed: [Code], code: Code) -> Code? {
  paid_work = with_parts(draft, payable_tasks(draft, claimed))
  counted = claimed.filter(other => paid_work.has(other))
  at = try counted.find(code)
  if counted[..at].any(outer => includes(draft, outer, code)) { return none }
  counted.first_where(outer => includes(draft, outer, code))
}

// ## Payments, each of which is a crew's id and an amount

pub data Claim { crew_id: Int, tasks: List<Code> }

// What each crew holds for these claims, if anything, by rising id. The oldest claim comes first.
pub fn holdings(draft: Draft, claims: [Claim]) -> List<(Int, Money)> {
  claimed = Set.of(claims.flat_map(made => made.tasks)).keys()
  totals(
    claimed.map(
      code => (first_crew(claims, code) else panic("it was claimed"), keeps(draft, claimed, code))
    )
  )
}

fn first_crew(claims: [Claim], code: Code) -> Int? {
  claims.first_where(made => made.tasks.has(code))?.crew_id
}

// Each crew's sum, unless that's nothing, by rising id.
pub fn totals(amounts: [(Int, Money)]) -> List<(Int, Money)> {
  Set.of(amounts.map(entry => entry.0).sorted())
    .map(crew_id => (crew_id, amounts.filter(entry => entry.0 == crew_id).sum(entry => entry.1)))
    .filter(entry => entry.1 != 0)
}

// The payments that bring each crew from what it has been paid to what it holds for these claims.
pub fn payments(draft: Draft, claims: [Claim], earlier: [(Int, Money)]) -> List<(Int, Money)> {
  changes = totals(holdings(draft, claims) + earlier.map(((crew_id, amount)) => (crew_id, -amount)))
  changes.filter(change => change.1 < 0) + changes.filter(change => change.1 > 0)
}

// The most that these crews can hold between them, if each charge goes only to those that were
// first to claim work in it, and never above that work's own prices.
pub fn most_for(crews: [Int], draft: Draft, claims: [Claim]) -> Money {
  charges(draft, claims.flat_map(made => made.tasks)).sum(((code, _, amount)) => {
    tasks = draft.combinations.first_where(entry => entry.code == code)?.tasks else [code]
    own = with_parts(draft, tasks)
      .filter(task => crews.any(crew_id => first_crew(claims, task) == crew_id))
    min(amount, full_price(draft, own))
  })
}
