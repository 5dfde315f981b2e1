part of price_book

// Tasks have moved from the map to the list, and none has been lost or copied.
spec fn only_moves(
  waited: Map<Code, Task>,
  had: [Task],
  waiting: Map<Code, Task>,
  placed: [Task],
) -> Bool {
  (every code: Code {
    if waiting.has(code) { waited.has(code) }
  })
    and every task: Task {
      waiting.values().count_of(task) + placed.count_of(task)
        == waited.values().count_of(task) + had.count_of(task)
    }
}
