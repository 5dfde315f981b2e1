import random
import ./draw
import ./model
import ./price_book { Draft }
import ./sample { task }
import ./standing { Standing }

// What the ledger keeps of an incident.
data Incident { claimed: List<Work> = [], paid: List<(Int, Money)> = [] }

fn Incident.held(self) -> List<Balance> {
  model.totals(@paid).map(((crew_id, amount)) => Balance { crew_id, amount })
}

// Returns the claim's payments, as each one's crew and amount.
fn Incident.submit(edit self, book: Book, claimant: Int, tasks: [Code]) -> List<(Int, Money)> {
  @claimed += work_by(claimant, tasks)
  payments = settle(book, @claimed, @held()).pairs()
  @paid += payments
  payments
}

fn Settlement.pairs(self) -> List<(Int, Money)> {
  @payments.map(payment => (payment.crew_id, payment.amount))
}

// Returns each claim's payments, as the crew's id and the amount.
fn payments_for(claims: [(Int, List<Code>)], book: Book = sample.book()) -> List<Text> {
  var incident = Incident {}, shown = List<Text>()
  for (claimant, tasks) in claims {
    payments = incident.submit(book, claimant, tasks)
    shown.push(payments.map(((crew_id, amount)) => "{crew_id}: {amount}").join(", "))
  }

  shown
}

test "a claim that completes a combination is due the difference" {
  expect payments_for([(1, ["sweep"]), (1, ["seals"]), (2, ["glass"])])
    == ["1: 25.00", "1: 40.00", "2: 115.00"]
  expect payments_for([(1, ["wash"]), (1, ["graffiti"]), (1, ["paint"])])
    == ["1: 30.00", "1: 35.00", "1: 75.00"]
}

test "nothing is due for work that has been paid for" {
  expect payments_for([(1, ["glass"]), (2, [each("sweep", "glass", "patch")])]) == ["1: 180.00", ""]
}

test "the last part to be claimed bears an excess, whoever claims the whole" {
  expect payments_for([(1, ["glass"]), (2, ["roof"]), (each(1, 2, 3), ["refit"])]).last()
    == "2: -80.00"
}

test "an excess can be taken from several crews" {
  book =
    Book(Draft { tasks: [task("a", 30), task("b", 50), task("both", 20, includes: ["a", "b"])] })
  expect payments_for([(2, ["a"]), (1, ["b"]), (3, ["both"])], book).last()
    == "1: -50.00, 2: -10.00"
}

fn settled(
  claims: [Standing],
  held: [(Int, Money)],
  book: Book = Book(sample.tangled_draft()),
) -> Settlement {
  settle(
    book,
    standing.work_in(claims),
    held.map(((crew_id, amount)) => Balance { crew_id, amount }),
  )
}

fn claim_by(crew_id: Int, tasks: [Code]) -> Standing { Standing { id: 0, crew_id, tasks } }

test "if nothing stands, every crew pays back all that it holds" {
  settlement = settled([claim_by(1, []), claim_by(2, [])], held: [(2, 30), (3, 0), (1, 180)])
  expect (settlement.payable, settlement.pairs()) == (0, [(1, -180), (2, -30)])
}

test "paybacks come first, each group is by crew, and a crew that stays as it is has no payment" {
  claims = [claim_by(3, ["roof"]), claim_by(5, ["bolts"]), claim_by(1, ["glass"])]
  expect settled(claims, held: [(4, 300), (5, 10), (2, 180)]).pairs()
    == [(2, -180), (4, -300), (1, 180), (3, 300)]
}

// The holdings are drawn too, since an earlier release may have paid any crew any amount.
test "whatever stands and whatever each crew holds, the payments are the model's" (seed: u64) {
  var rng = random.new(seed)
  draft = draw.draft(edit rng)
  book = Book.checked(draft)
  for _ in 0..20 {
    var claims = List<model.Claim>()
    var held = List.filled_by(rng.below(4), _ => (rng.below(6), Money.units(rng.below(20_000))))
    for _ in 0..14 {
      tasks = List.filled_by(rng.below(3), _ => draw.codes[rng.below(draw.codes.size)])
      claims.push(model.Claim { crew_id: rng.below(5), tasks })

      settlement = settled(claims.map(made => claim_by(made.crew_id, made.tasks)), held, book)
      expect settlement.payable == model.total(draft, claims.flat_map(made => made.tasks))
      expect settlement.pairs() == model.payments(draft, claims, held)
      held = model.totals(held + settlement.pairs())
    }
  }
}

// ## Harms, whatever the rule for sharing is

// What crews 0 to 2 hold once these claims have been settled one by one.
fn holdings_after(book: Book, claims: [model.Claim]) -> List<Money> {
  var incident = Incident {}
  for model.Claim { crew_id, tasks } in claims { _ = incident.submit(book, crew_id, tasks) }
  List.filled_by(3, crew_id => incident.paid.filter(paid => paid.0 == crew_id).sum(paid => paid.1))
}

test "no crews hold more than the charges pay for the work that they claimed first" (seed: u64) {
  var rng = random.new(seed)
  draft = draw.draft(edit rng)
  groups: List<List<Int>> = [[0], [1], [2], [0, 1], [0, 2], [1, 2]]
  for _ in 0..20 {
    claims = draw.claims(edit rng)
    held = holdings_after(Book.checked(draft), claims)
    expect held.sum() == model.total(draft, claims.flat_map(made => made.tasks))
    for crews in groups {
      expect crews.sum(crew_id => held[crew_id]) <= model.most_for(crews, draft, claims)
    }
  }
}

test "every crew holds the same if each task is claimed by itself" (seed: u64) {
  var rng = random.new(seed)
  book = Book.checked(draw.draft(edit rng))
  for _ in 0..20 {
    claims = draw.claims(edit rng)
    split = claims.flat_map(made => made.tasks.map(task => model.Claim { ..made, tasks: [task] }))
    expect holdings_after(book, split) == holdings_after(book, claims)
  }
}
