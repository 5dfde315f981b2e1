// The price book that most tests use, and short ways to write others.
import ./price_book { Book, Code, Codes, Combination, Draft, Price, Task }
import ./statement { Tally }

pub fn task(code: Code, price: Price, includes: Codes = [], excludes: Codes = []) -> Task {
  Task { code, name: "The {code} job", price, includes, excludes }
}

pub fn combination(code: Code, price: Price, tasks: Codes) -> Combination {
  Combination { code, name: "The {code} rate", price, tasks }
}

pub fn draft() -> Draft {
  Draft {
    tasks: [
      task("sweep", 25),
      task("seals", 40),
      task("glass", 180, includes: ["sweep", "seals"], excludes: ["patch"]),
      task("patch", 60, includes: ["tape"]),
      task("tape", 5),
      task("roof", 300, includes: ["sweep"]),
      task("refit", 400, includes: ["glass", "roof"]),
      task("wash", 30),
      task("graffiti", 50),
      task("paint", 90),
    ],
    combinations: [
      combination("clean", 65, ["wash", "graffiti"]),
      combination("makeover", 140, ["wash", "graffiti", "paint"]),
    ],
  }
}

pub fn book() -> Book { Book(draft()) }

// In this book, claiming a cheap task can add much more than its price to the total.
pub fn tangled_draft() -> Draft {
  Draft {
    tasks: [
      task("glass", 180, includes: ["sweep"]),
      task("sweep", 25),
      task("board", 30, excludes: ["glass"]),
      task("ply", 40, excludes: ["board"]),
      task("roof", 300),
      task("refit", 400, includes: ["glass", "roof"]),
      task("seat", 100),
      task("bin", 100),
      task("bolts", 10),
    ],
    combinations: [
      combination("pair", 120, ["seat", "bin"]),
      combination("set", 200, ["seat", "bin", "bolts"]),
    ],
  }
}

// Counts the tasks as the ledger does, but keeps them in the order given.
pub fn tallies(codes: [Code]) -> List<Tally> {
  Set.of(codes).map(task => Tally { task, times: codes.count(code => code == task) })
}
