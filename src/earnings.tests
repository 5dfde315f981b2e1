import random
import ./draw
import ./model
import ./price_book { Draft }
import ./sample { combination, task }

// What each task earns, in the order given, if a crew of its own claims each.
fn earned(codes: [Code], draft: Draft = sample.tangled_draft()) -> List<Money> {
  claimed = List.filled_by(codes.size, at => Work { crew_id: at, task: codes[at] })
  earnings = divide(Book.checked(draft), claimed).earnings
  claimed.map(work => earnings.first_where(found => found.crew_id == work.crew_id)?.amount else 0)
}

test "a paid task earns its own price once, and excluded work and its parts earn nothing" {
  expect earned([]) == []
  expect earned(["roof", "seat", "roof"]) == [300, 100, 0]
  expect earned(["sweep", "glass", "board"]) == [0, 0, 30]
  expect earned(["sweep", "glass", "board", "ply"]) == [25, 155, 0, 40]
}

test "the last tasks of a combination bear its reduction" {
  expect earned(["seat", "bin"]) == [100, 20]
  expect earned(["bin", "seat", "bolts"]) == [100, 100, 0]
  expect earned(["bolts", "seat", "bin"]) == [10, 100, 90]
}

test "an included task takes from the first task to include it, unless that came earlier" {
  expect earned(["sweep", "glass", "refit"]) == [25, 155, 220]
  expect earned(["sweep", "refit", "glass"]) == [25, 375, 0]
  expect earned(["glass", "sweep", "refit"]) == [180, 0, 220]
  expect earned(["sweep", "roof", "glass"], sample.draft()) == [25, 275, 180]
}

test "earlier parts take first, and a task's parts share only what it got" {
  expect earned(["glass", "roof", "seat", "refit"]) == [180, 220, 100, 0]
  expect earned(["sweep", "roof", "glass", "refit"]) == [25, 300, 75, 0]

  cheap = Draft {
    ..sample.tangled_draft(),
    combinations: [combination("cheap", 110, ["glass", "seat"])],
  }

  expect earned(["sweep", "seat", "glass"], cheap) == [10, 100, 0]
}

test "an excluded task doesn't count as including a part that paid work includes too" {
  draft = Draft { tasks: sample.tangled_draft().tasks + [task("door", 90, includes: ["sweep"])] }
  expect earned(["glass", "sweep", "door", "board"], draft) == [0, 25, 65, 30]
  expect earned(["sweep", "glass", "door", "board"], draft) == [25, 0, 65, 30]
}

test "in whatever order a drawn book's tasks are claimed, each earns the model's amount" (
  seed: u64,
) {
  var rng = random.new(seed)
  draft = draw.draft(edit rng)
  for _ in 0..50 {
    codes = draw.some_codes(edit rng, rng.below(draw.codes.size + 1))
    expect earned(codes, draft) == codes.map(code => model.keeps(draft, codes, code))
  }
}
