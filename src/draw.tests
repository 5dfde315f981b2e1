// Random price books for tests. They're small and dense, so that their rules often meet.
import random { Rng }
import ./model
import ./price_book { Code, Draft, Money }
import ./sample

// Every drawn book has these tasks.
pub const codes: List<Code> = ["a", "b", "c", "d", "e", "f", "g"]

// Returns different tasks, in any order.
pub fn some_codes(edit rng: Rng, count: Size) -> List<Code> {
  var shuffled = copy codes
  rng.shuffle(edit shuffled)
  shuffled.first_items(count)
}

// Either end of the range is likely.
fn price_up_to(edit rng: Rng, most: Money) -> Money {
  match rng.below(8) {
    0 => 0
    1 => most
    else => Money.units(rng.below(most.units + 1))
  }
}

// Returns a book that the owner could publish. A task may cost less than those that it includes.
pub fn draft(edit rng: Rng) -> Draft {
  ranked = some_codes(edit rng, codes.size)
  var tasks = ranked.map(code => sample.task(code, price_up_to(edit rng, 100)))
  rarity = 3 + rng.below(12)
  for at in 0..tasks.size {
    for later in ranked[at + 1..] {
      match rng.below(rarity) {
        0 => tasks[at].includes += [later]
        1 => tasks[at].excludes += [later]
        else => {}
      }
    }
  }

  rng.shuffle(edit tasks)
  var drawn = Draft { tasks }
  for number in 0..8 {
    parts = some_codes(edit rng, 2 + rng.below(3))
    price = price_up_to(edit rng, model.full_price(drawn, parts))
    combination = sample.combination("rate-{number}", price, parts)
    if model.is_allowed(drawn, combination) { drawn.combinations += [combination] }
  }

  rng.shuffle(edit drawn.combinations)
  drawn
}

// A few claims by crews 0 to 2, which may repeat tasks.
pub fn claims(edit rng: Rng) -> List<model.Claim> {
  List.filled_by(rng.below(8), _ => model.Claim {
    crew_id: rng.below(3),
    tasks: List.filled_by(1 + rng.below(3), _ => codes[rng.below(codes.size)]),
  })
}

pub fn subsets(all: [Code]) -> List<List<Code>> {
  var found: List<List<Code>> = [[]]
  for code in all { found += found.map(subset => subset + [code]) }
  found
}
