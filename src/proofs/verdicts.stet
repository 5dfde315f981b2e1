part of verdicts

// What judging a later task leaves alone, once those in `done` have been judged.
spec fn builds_on(before: Verdicts, after: Verdicts, done: [Task]) -> Bool {
  (every task in done { after.get(task.code) == before.get(task.code) }) and every code: Code {
    match before.get(code) {
      none => true
      some(:payable) => after.get(code) is some(:payable)
      some(:included_in(_)) => after.get(code) is some(:included_in(_))
      some(:excluded_by(_)) => after.get(code) is some(:included_in(_) | :excluded_by(_))
    }
  }
}

proof fn stays_justified(
  code: Code,
  before: Verdicts,
  after: Verdicts,
  tasks: [Task],
  at: Size,
  claimed: Set<Code>,
) {
  require at < tasks.size and builds_on(before, after, tasks[..at])
  require is_justified(code, before, tasks[..at], claimed)
  claim if after.get(code) == before.get(code) {
    is_justified(code, after, tasks[..at + 1], claimed)
  }
}
