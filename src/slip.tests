import random
import ./draw
import ./model
import ./sample { tallies }

test "what the reductions don't account for is the adjustment, up or down" {
  for (paid, adjustment) in [(180, 0), (155, -25), (205, 25)] {
    record = CrewRecord { standing: tallies(["sweep", "glass"]), rejected: [], paid: Money(paid) }
    slip = Slip(sample.book(), record)
    expect (slip.claimed, slip.reductions.map(cut => cut.amount)) == (205, [25])
    expect slip.adjustment == Money(adjustment)
  }
}

test "whatever a crew claims from a drawn book and is paid, its slip is the model's" (seed: u64) {
  var rng = random.new(seed)
  draft = draw.draft(edit rng)
  book = Book.checked(draft)
  for once in draw.subsets(draw.codes) {
    standing = once.flat_map(code => List.filled(1 + rng.below(3), code))
    rejected = draw.some_codes(edit rng, rng.below(3)) + draw.some_codes(edit rng, rng.below(3))
    paid = Money.units(rng.below(50_000))
    slip = Slip(book, CrewRecord { standing: tallies(standing), rejected: tallies(rejected), paid })
    model.expect_slip(slip, draft, standing, rejected, paid)
  }
}
