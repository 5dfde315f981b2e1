import random
import ./draw
import ./model { Claim }
import ./price_book { Draft }
import ./sample { task }

// Payments or holdings, as each one's crew and amount.
type Amounts = List<(Int, Money)>

fn claim_by(crew_id: Int, tasks: [Code]) -> Claim { Claim { crew_id, tasks } }

// Returns the payable amount and the payments, if these claims stand.
fn settled(book: Book, claims: [Claim], held: [(Int, Money)]) -> (Money, Amounts) {
  Settlement { payable, payments } = settle(
    book,
    claims.flat_map(made => work_by(made.crew_id, made.tasks)),
    held.map(((crew_id, amount)) => Balance { crew_id, amount }),
  )
  (payable, payments.map(payment => (payment.crew_id, payment.amount)))
}

// Settles the claims one by one, and returns each one's payments.
fn payments_for(claims: [Claim], book: Book = sample.book()) -> List<Amounts> {
  var paid = List<Amounts>()
  for count in 1..=claims.size {
    (_, payments) = settled(book, claims[..count], held: model.totals(paid.join([])))
    paid.push(payments)
  }

  paid
}

test "a claim that completes a combination is due the difference" {
  expect payments_for([claim_by(1, ["sweep"]), claim_by(1, ["seals"]), claim_by(2, ["glass"])])
    == [[(1, 25)], [(1, 40)], [(2, 115)]]
  expect payments_for([claim_by(1, ["wash"]), claim_by(1, ["graffiti"]), claim_by(1, ["paint"])])
    == [[(1, 30)], [(1, 35)], [(1, 75)]]
}

test "nothing is due for work that has been paid for" {
  expect payments_for([claim_by(1, ["glass"]), claim_by(2, [each("sweep", "glass", "patch")])])
    == [[(1, 180)], []]
}

test "the last part to be claimed bears an excess, whoever claims the whole" {
  expect payments_for([
    claim_by(1, ["glass"]),
    claim_by(2, ["roof"]),
    claim_by(each(1, 2, 3), ["refit"]),
  ]).last() == [(2, -80)]
}

test "an excess can be taken from several crews" {
  book =
    Book(Draft { tasks: [task("a", 30), task("b", 50), task("both", 20, includes: ["a", "b"])] })
  expect payments_for([claim_by(2, ["a"]), claim_by(1, ["b"]), claim_by(3, ["both"])], book).last()
    == [(1, -50), (2, -10)]
}

test "if nothing stands, every crew pays back all that it holds" {
  claims = [claim_by(1, []), claim_by(2, [])]
  expect settled(Book(sample.tangled_draft()), claims, held: [(2, 30), (3, 0), (1, 180)])
    == (0, [(1, -180), (2, -30)])
}

test "paybacks come first, each group is by crew, and a crew that stays as it is has no payment" {
  claims = [claim_by(3, ["roof"]), claim_by(5, ["bolts"]), claim_by(1, ["glass"])]
  expect settled(Book(sample.tangled_draft()), claims, held: [(4, 300), (5, 10), (2, 180)])
    == (490, [(2, -180), (4, -300), (1, 180), (3, 300)])
}

// The holdings are drawn too, since an earlier release may have paid any crew any amount.
test "whatever stands and whatever each crew holds, the payments are the model's" (seed: u64) {
  var rng = random.new(seed)
  draft = draw.draft(edit rng)
  book = Book.checked(draft)
  for _ in 0..20 {
    var claims = List<Claim>()
    var held = List.filled_by(rng.below(4), _ => (rng.below(6), Money.units(rng.below(20_000))))
    for _ in 0..14 {
      tasks = List.filled_by(rng.below(3), _ => draw.codes[rng.below(draw.codes.size)])
      claims.push(Claim { crew_id: rng.below(5), tasks })

      (payable, payments) = settled(book, claims, held)
      expect payable == model.total(draft, claims.flat_map(made => made.tasks))
      expect payments == model.payments(draft, claims, held)
      held = model.totals(held + payments)
    }
  }
}

// ## Harms, whatever the rule for sharing is

// What crews 0 to 2 hold once these claims have been settled one by one.
fn holdings_after(book: Book, claims: [Claim]) -> List<Money> {
  payments = payments_for(claims, book).join([])
  List.filled_by(3, crew_id => payments.filter(paid => paid.0 == crew_id).sum(paid => paid.1))
}

test "no crews hold more than the charges pay for the work that they claimed first" (seed: u64) {
  var rng = random.new(seed)
  draft = draw.draft(edit rng)
  groups: List<List<Int>> = [[0], [1], [2], [0, 1], [0, 2], [1, 2]]
  for _ in 0..20 {
    claims = draw.claims(edit rng)
    held = holdings_after(Book.checked(draft), claims)
    expect held.sum() == model.total(draft, claims.flat_map(made => made.tasks))
    for crews in groups {
      expect crews.sum(crew_id => held[crew_id]) <= model.most_for(crews, draft, claims)
    }
  }
}

test "every crew holds the same if each task is claimed by itself" (seed: u64) {
  var rng = random.new(seed)
  book = Book.checked(draw.draft(edit rng))
  for _ in 0..20 {
    claims = draw.claims(edit rng)
    split = claims.flat_map(made => made.tasks.map(task => Claim { ..made, tasks: [task] }))
    expect holdings_after(book, split) == holdings_after(book, claims)
  }
}
