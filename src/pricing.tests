import ./price_book { Draft }
import ./sample { combination, task }

fn total_of(claimed: [Code]) -> Money { price(sample.book(), claimed).total() }

test "a task's price pays for all that it includes" {
  expect total_of([]) == 0
  expect total_of(["sweep", "seals"]) == 65
  expect total_of(["sweep", "seals", "glass"]) == 180
  expect total_of(["sweep", "glass", "roof"]) == 480
  expect total_of(["sweep", "glass", "roof", "refit", "patch"]) == 400
}

test "a task that's claimed twice is paid once" { expect total_of(["wash", "wash"]) == 30 }

test "a combined rate applies once all of its tasks are claimed, and the largest wins" {
  expect total_of(["wash", "paint"]) == 120
  expect total_of(["wash", "graffiti"]) == 65
  expect total_of(["wash", "graffiti", "paint"]) == 140
}

test "of two combinations that share a task, only the first is used" {
  book = Book(Draft {
    tasks: [task("a", 10), task("b", 20), task("c", 40)],
    combinations: [combination("ab", 25, ["a", "b"]), combination("bc", 45, ["b", "c"])],
  })

  expect price(book, ["c", "b", "a"]).total() == 65
}

test "a combination doesn't pay again for a task that another includes" {
  book = Book(Draft {
    tasks: [task("sweep", 25), task("wash", 30), task("glass", 180, includes: ["sweep"])],
    combinations: [combination("tidy", 45, ["sweep", "wash"])],
  })

  expect price(book, ["sweep", "wash", "glass"]).total() == 210
}

// ## A slow model, which reads the draft as it was written

fn pays_for(draft: Draft, outer: Task, inner: Task) -> Bool {
  outer == inner
    or draft.tasks.any(part => outer.includes.has(part.code) and pays_for(draft, part, inner))
}

fn is_payable(draft: Draft, claimed: [Code], wanted: Task) -> Bool {
  rivals = draft.tasks.filter(rival => (rival.includes + rival.excludes).has(wanted.code))
  claimed.has(wanted.code) and not draft.tasks.any(outer => {
    rivals.any(rival => pays_for(draft, outer, rival)) and is_payable(draft, claimed, outer)
  })
}

type Link = unrelated | includes | excludes

test "every book of four tasks prices every set of them as the model does" {
  var tasks: List<Task> = [task("a", 1), task("b", 2), task("c", 4), task("d", 8)]
  codes = tasks.map(entry => entry.code)
  for outer in 1..4 {
    for inner in codes[..outer] {
      match each(Link.all) {
        :unrelated => {}
        :includes => tasks[outer].includes += [inner]
        :excludes => tasks[outer].excludes += [inner]
      }
    }
  }

  draft = Draft { tasks }
  for chosen in 0..16 {
    claimed =
      tasks.filter(entry => (entry.price.to_int(:down) & chosen) != 0).map(entry => entry.code)
    payable = tasks.filter(entry => is_payable(draft, claimed, entry))
    expect price(Book(draft), claimed).total() == payable.sum(entry => entry.price)
  }
}
