part of price_book

// Tasks have moved from the map to the list, and none has been lost or copied.
spec fn keeps_each_task(
  waited: Map<Code, Task>,
  had: [Task],
  waiting: Map<Code, Task>,
  placed: [Task],
) -> Bool {
  (every code: Code {
    if waiting.has(code) { waited.has(code) }
  })
    and every task: Task {
      waiting.values().count_of(task) + placed.count_of(task)
        == waited.values().count_of(task) + had.count_of(task)
    }
}

spec fn is_first(found: Size?, tasks: [Task], codes: [Code], inner: Code) -> Bool {
  at = found else return every outer in codes { not includes_through(tasks, outer, inner) }
  at < codes.size
    and includes_through(tasks, codes[at], inner)
    and every earlier in 0..at { not includes_through(tasks, codes[earlier], inner) }
}

// ## Inclusion at any depth

// Links that come later lead only to later tasks.
proof fn includes_is_settled(book: Book, outer: Code, at: Size, count: Size) {
  require at <= count <= book.tasks.size and at < book.tasks.size

  claim includes_through(book.tasks[..count], outer, book.tasks[at].code)
    == includes_through(book.tasks[..at], outer, book.tasks[at].code)

  if count > at { includes_is_settled(book, outer, at, count - 1) }
}

proof fn includes_by_a_link_among(book: Book, outer: Code, inner: Code, count: Size) {
  require count <= book.tasks.size

  claim includes_through(book.tasks[..count], outer, inner) == any at in 0..count {
    book.tasks[at].includes.has(inner)
      and (book.tasks[at].code == outer or book.includes(outer, book.tasks[at].code))
  }

  if count > 0 {
    includes_by_a_link_among(book, outer, inner, count - 1)
    includes_is_settled(book, outer, count - 1, book.tasks.size)
  }
}

pub proof fn includes_by_a_link(book: Book, outer: Code, inner: Code) {
  claim book.includes(outer, inner) == any task in book.tasks {
    task.includes.has(inner) and (task.code == outer or book.includes(outer, task.code))
  }

  includes_by_a_link_among(book, outer, inner, book.tasks.size)
}

proof fn is_transitive_through(book: Book, outer: Code, middle: Code, inner: Code, count: Size) {
  require count <= book.tasks.size and book.includes(outer, middle)

  claim if includes_through(book.tasks[..count], middle, inner) { book.includes(outer, inner) }

  if count > 0 {
    is_transitive_through(book, outer, middle, inner, count - 1)
    is_transitive_through(book, outer, middle, book.tasks[count - 1].code, count - 1)
    includes_by_a_link(book, outer, inner)
  }
}

pub proof fn includes_is_transitive(book: Book, outer: Code, middle: Code, inner: Code) {
  claim if book.includes(outer, middle) and book.includes(middle, inner) {
    book.includes(outer, inner)
  }

  if book.includes(outer, middle) {
    is_transitive_through(book, outer, middle, inner, book.tasks.size)
  }
}

proof fn outer_is_among(tasks: [Task], outer: Code, inner: Code) {
  claim if includes_through(tasks, outer, inner) {
    any task in tasks { task.code == outer }
  }

  if tasks.last() is some(last) {
    outer_is_among(tasks[..tasks.size - 1], outer, inner)
    outer_is_among(tasks[..tasks.size - 1], outer, last.code)
  }
}

pub proof fn outer_comes_first(book: Book, outer: Code, at: Size) {
  require at < book.tasks.size

  claim if book.includes(outer, book.tasks[at].code) {
    any earlier in 0..at { book.tasks[earlier].code == outer }
  }

  includes_is_settled(book, outer, at, book.tasks.size)
  outer_is_among(book.tasks[..at], outer, book.tasks[at].code)
}
