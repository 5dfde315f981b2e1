import ./price_book { Draft }
import ./sample { task }

fn verdict_on(code: Code, claimed: [Code], book: Book = sample.book()) -> Verdict? {
  judge(book, claimed).get(code)
}

test "a task that nothing claimed includes is payable" {
  expect verdict_on("sweep", ["sweep", "seals"]) == :payable
  expect verdict_on("glass", ["sweep", "seals"]) is none
}

test "a task is included in the outermost one that was claimed" {
  expect verdict_on("seals", ["seals", "glass"]) == :included_in("glass")
  expect verdict_on("seals", ["seals", "glass", "refit"]) == :included_in("refit")
  expect verdict_on("seals", ["seals", "refit"]) == :included_in("refit")
}

test "two tasks that include the same one are both payable" {
  expect verdict_on(each("glass", "roof"), ["glass", "roof", "sweep"]) == :payable
}

test "a task is excluded by one that's payable, or by what that includes" {
  expect verdict_on("patch", ["patch", "glass"]) == :excluded_by("glass")
  expect verdict_on("patch", ["patch", "refit"]) == :excluded_by("refit")
}

test "a part of an excluded task isn't paid, unless that task wasn't claimed" {
  expect verdict_on("tape", ["tape", "patch"]) == :included_in("patch")
  expect verdict_on("tape", ["tape", "patch", "glass"]) == :part_of_excluded("patch")
  expect verdict_on("tape", ["tape", "glass"]) == :payable
}

test "a part of excluded work excludes nothing, and paid work's reason for it comes first" {
  book = Book(Draft {
    tasks: [
      task("board", 30, excludes: ["glass"]),
      task("glass", 180, includes: ["frame"]),
      task("frame", 50, includes: ["seals"], excludes: ["tape"]),
      task("seals", 40),
      task("tape", 5),
      task("door", 90, includes: ["seals"]),
      task("weld", 70, excludes: ["frame"]),
    ],
  })

  claimed: List<Code> = ["board", "glass", "frame", "seals", "tape"]
  expect verdict_on("tape", claimed, book) == :payable
  expect verdict_on(each("frame", "seals"), claimed, book) == :part_of_excluded("glass")
  expect verdict_on("seals", claimed + ["door"], book) == :included_in("door")
  expect verdict_on("frame", claimed + ["weld"], book) == :excluded_by("weld")
  expect verdict_on("seals", ["board", "glass", "weld", "seals"], book)
    == :part_of_excluded("glass")
}

test "a task that one includes and another excludes is included, with its own parts" {
  (includer, excluder) = (task("a", 9, includes: ["c"]), task("b", 9, excludes: ["c"]))
  first: List<Task> = each([includer, excluder], [excluder, includer])
  book = Book(Draft { tasks: first + [task("c", 2, includes: ["d"]), task("d", 1)] })
  expect verdict_on(each("c", "d"), ["a", "b", "c", "d"], book) == :included_in("a")
}
