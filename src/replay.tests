import random
import ./draw
import ./model
import ./sample

fn corrected(claims: [(Int, List<Code>)], held: [(Int, Money)] = []) -> Correction {
  correct(
    Book(sample.tangled_draft()),
    claims.map(((crew_id, tasks)) => Standing { id: 0, crew_id, tasks }),
    held.map(((crew_id, amount)) => Balance { crew_id, amount }),
  )
}

fn Correction.held(self) -> List<(Int, Money)> {
  @balances.map(balance => (balance.crew_id, balance.amount))
}

fn Correction.paid(self) -> List<(Int, Money)> {
  @payments.map(payment => (payment.crew_id, payment.amount))
}

test "if nothing stands, every crew pays back all that it holds" {
  correction = corrected([(1, []), (2, [])], held: [(2, 30), (3, 0), (1, 180)])
  expect (correction.payable, correction.held()) == (0, [])
  expect correction.paid() == [(1, -180), (2, -30)]
}

test "paybacks come first, each group is by crew, and a crew that stays as it is has no payment" {
  correction =
    corrected([(3, ["roof"]), (5, ["bolts"]), (1, ["glass"])], held: [(4, 300), (5, 10), (2, 180)])
  expect correction.paid() == [(2, -180), (4, -300), (1, 180), (3, 300)]
}

test "a duplicate sets a crew's turn, and a claim with nothing standing doesn't" {
  rest: List<(Int, List<Code>)> = [(3, ["glass"]), (2, ["board"]), (4, ["ply"])]
  expect corrected([(1, ["bolts"]), (2, ["bolts"])] + rest).held()
    == [(3, 150), (2, 30), (4, 40), (1, 10)]
  expect corrected([(1, ["bolts"]), (2, [])] + rest).held() == [(3, 180), (4, 40), (1, 10)]
}

test "whatever stands of claims on a drawn book, the correction is the model's" (seed: u64) {
  var rng = random.new(seed)
  draft = draw.draft(edit rng)
  book = Book.checked(draft)
  var held = List<Balance>()
  for _ in 0..20 {
    var claims = List<Standing>()
    for id in 0..rng.below(14) {
      tasks = List.filled_by(rng.below(3), _ => draw.codes[rng.below(draw.codes.size)])
      claims.push(Standing { id, crew_id: rng.below(5), tasks })
    }

    correction = correct(book, claims, held)
    as_if = model.payments_as_if(draft, claims.map(made => model.Claim {
      crew_id: made.crew_id,
      tasks: made.tasks,
    }))

    expect correction.payable == model.total(draft, claims.flat_map(made => made.tasks))
    expect correction.held() == model.holdings(as_if)
    expect correction.paid()
      == model.corrections(held.map(balance => (balance.crew_id, balance.amount)), as_if)
    held = correction.balances
  }
}
