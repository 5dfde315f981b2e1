import random { Rng }
import ./draw
import ./model
import ./sample { combination, task }

test "a task comes before those that it includes or excludes" {
  tasks: Tasks = [task("c", 1), task("b", 1, excludes: ["c"]), task("a", 1, includes: ["b"])]
  expect Book(Draft { tasks }).tasks.map(entry => entry.code) == ["a", "b", "c"]
}

test "the larger combination comes first" {
  expect sample.book().combinations.map(entry => entry.code) == ["makeover", "clean"]
}

test "a task's work has all that it includes, and nothing that it excludes" {
  work = sample.book().with_parts(["refit"])
  expect work.keys().sorted() == ["glass", "refit", "roof", "seals", "sweep"]
}

fn book_with(tasks: [Task] = [], combinations: [Combination] = []) -> Book {
  draft = sample.draft()
  Book.checked(Draft {
    tasks: draft.tasks + tasks,
    combinations: draft.combinations + combinations,
  })
}

test "each code names one thing" {
  expect book_with([task("glass", 1)]) fails Refusal { code: "glass", flaw: :repeated_code }
  expect book_with([task("clean", 1)]) fails Refusal { code: "clean", flaw: :repeated_code }
}

test "loading a book refuses a repeated task, and doesn't drop one of the two" {
  draft = Draft { tasks: [task("a", 1), task("a", 2)] }
  expect Book(draft) fails Refusal { code: "a", flaw: :repeated_code }
}

test "a list names tasks of the book, once each" {
  other: Code = each("missing", "clean")
  expect book_with([task("a", 1, [other])]) fails Refusal { code: "a", flaw: :unknown_task }
  expect book_with([task("a", 1, [], [other])]) fails Refusal { code: "a", flaw: :unknown_task }
  expect book_with([], [combination("a", 1, ["wash", other])]) fails Refusal {
    code: "a",
    flaw: :unknown_task,
  }

  expect book_with([task("a", 1, ["wash"], ["wash"])]) fails Refusal {
    code: "a",
    flaw: :repeated_task,
  }

  expect book_with([], [combination("a", 1, ["wash", "wash"])]) fails Refusal {
    code: "a",
    flaw: :repeated_task,
  }
}

test "tasks can't include or exclude each other in a circle" {
  circle: List<Task> = each(
    [task("a", 1, includes: ["a"])],
    [task("a", 1, excludes: ["b"]), task("b", 1, excludes: ["a"])],
    [task("a", 1, includes: ["b"]), task("b", 1, includes: ["c"]), task("c", 1, excludes: ["a"])],
  )
  expect book_with(circle) fails Refusal { flaw: :circular, .. }
}

test "a combination has several tasks that can be payable together" {
  expect book_with([], [combination("a", 1, ["wash"])]) fails Refusal {
    code: "a",
    flaw: :too_few_tasks,
  }

  clashing = combination("a", 1, ["refit", each("glass", "seals", "patch")])
  expect book_with([], [clashing]) fails Refusal { code: "a", flaw: :clashing_tasks }
  expect book_with([], [combination("a", 1, ["glass", "roof"])]).combinations.size == 3
}

test "a combination costs no more than its tasks do separately" {
  expect book_with([], [combination("a", 55, ["sweep", "wash"])]).combinations.size == 3
  overpriced = combination("a", 55.01, ["sweep", "wash"])
  expect book_with([], [overpriced]) fails Refusal { code: "a", flaw: :overpriced }
}

// Adds something to a drawn book, which may or may not spoil it.
fn add_to(edit draft: Draft, edit rng: Rng) {
  names = draw.codes + ["other", "rate-0"]
  (name, at) = (names[rng.below(names.size)], rng.below(draft.tasks.size))
  match rng.below(5) {
    0 => draft.tasks[at].includes += [name]
    1 => draft.tasks[at].excludes += [name]
    2 => draft.tasks += [task(name, 1)]
    3 => draft.combinations += [combination(name, 0, draw.some_codes(edit rng, 2))]
    else => {
      parts = List.filled_by(rng.below(4), _ => names[rng.below(names.size)])
      draft.combinations += [combination("added", Money(rng.below(100)), parts)]
    }
  }
}

test "a drawn book is refused exactly when the model finds a flaw in it" (seed: u64) {
  var rng = random.new(seed)
  valid = draw.draft(edit rng)
  for _ in 0..50 {
    var draft = copy valid
    add_to(edit draft, edit rng)
    if model.is_valid(draft) {
      expect Book.checked(draft) succeeds
    } else {
      expect Book.checked(draft) fails Refusal { .. }
    }
  }
}
