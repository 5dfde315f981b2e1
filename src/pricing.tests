import random
import ./draw
import ./model
import ./price_book { Draft }
import ./sample { combination, task }

fn total_of(claimed: [Code]) -> Money { price(sample.book(), claimed).total() }

test "a task's price pays for all that it includes" {
  expect total_of([]) == 0
  expect total_of(["sweep", "seals"]) == 65
  expect total_of(["sweep", "seals", "glass"]) == 180
  expect total_of(["sweep", "glass", "roof"]) == 480
  expect total_of(["sweep", "glass", "roof", "refit", "patch"]) == 400
}

test "a task that's claimed twice is paid once" { expect total_of(["wash", "wash"]) == 30 }

test "a combined rate applies once all of its tasks are claimed, and the largest wins" {
  expect total_of(["wash", "paint"]) == 120
  expect total_of(["wash", "graffiti"]) == 65
  expect total_of(["wash", "graffiti", "paint"]) == 140
}

test "of two combinations that share a task, only the first is used" {
  book = Book(Draft {
    tasks: [task("a", 10), task("b", 20), task("c", 40)],
    combinations: [combination("ab", 25, ["a", "b"]), combination("bc", 45, ["b", "c"])],
  })

  expect price(book, ["c", "b", "a"]).total() == 65
}

test "a combination doesn't pay again for a task that another includes" {
  book = Book(Draft {
    tasks: [task("sweep", 25), task("wash", 30), task("glass", 180, includes: ["sweep"])],
    combinations: [combination("tidy", 45, ["sweep", "wash"])],
  })

  expect price(book, ["sweep", "wash", "glass"]).total() == 210
}

test "a part of excluded work counts toward no combination" {
  book = Book(Draft {
    tasks: sample.tangled_draft().tasks,
    combinations: [combination("tidy", 110, ["sweep", "seat"])],
  })

  expect price(book, ["sweep", "seat", "board"]).total() == 140
  expect price(book, ["sweep", "seat", "board", "glass"]).total() == 130
}

test "on a drawn book, claiming any of a task's parts beside it leaves the total" (seed: u64) {
  var rng = random.new(seed)
  draft = draw.draft(edit rng)
  book = Book.checked(draft)
  for claimed in draw.subsets(draw.codes) {
    for part in model.with_parts(draft, claimed) {
      expect price(book, claimed + [part]).total() == price(book, claimed).total()
    }
  }
}

// ## Against the slow model

type Link = unrelated | includes | excludes

test "every book of four tasks prices every set of them as the model does" {
  var tasks: List<Task> = [task("a", 1), task("b", 2), task("c", 4), task("d", 8)]
  codes = tasks.map(entry => entry.code)
  for outer in 1..4 {
    for inner in codes[..outer] {
      match each(Link.all) {
        :unrelated => {}
        :includes => tasks[outer].includes += [inner]
        :excludes => tasks[outer].excludes += [inner]
      }
    }
  }

  draft = Draft { tasks }
  for claimed in draw.subsets(codes) {
    expect price(Book(draft), claimed).total() == model.total(draft, claimed)
  }
}

test "a drawn book with combinations prices every set of its tasks as the model does" (seed: u64) {
  var rng = random.new(seed)
  draft = draw.draft(edit rng)
  book = Book.checked(draft)
  for claimed in draw.subsets(draw.codes) {
    bill = price(book, claimed)
    charged = bill.separate.map(entry => entry.code) + bill.combinations.map(entry => entry.code)
    expect charged.sorted() == model.charges(draft, claimed).map(charge => charge.0)
    expect bill.total() == model.total(draft, claimed)
  }
}

test "most drawn books have combinations that overlap, and one whose task another task covers" {
  var rng = random.new(1)
  drafts = List.filled_by(100, _ => draw.draft(edit rng))
  busy = drafts.count(draft => {
    parts = draft.combinations.flat_map(entry => entry.tasks)
    covered = draft.tasks.flat_map(entry => entry.includes + entry.excludes)
    Set.of(parts).size < parts.size and parts.any(code => covered.has(code))
  })

  expect busy > 50
}
