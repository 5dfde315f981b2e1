import random
import ./draw
import ./model
import ./price_book { Draft }
import ./sample { task }

// Adds a claim and its payments, as the ledger would.
fn History.record(edit self, claimant: Int, tasks: [Code], payments: [Payment]) {
  @claimed += tasks.map(task => Work { crew_id: claimant, task })
  for Payment { crew_id, amount } in payments {
    before = @balances.filter(other => other.crew_id == crew_id).sum(own => own.amount)

    // A crew that's paid goes to the front, and one that pays back keeps its place.
    place = @balances.find_where(other => other.crew_id == crew_id and amount < 0) else 0
    @balances.retain(other => other.crew_id != crew_id)
    @balances.insert(place, Balance { crew_id, amount: before + amount })
  }
}

// Returns each claim's payments, as the crew's id and the amount.
fn payments_for(claims: [(Int, List<Code>)], book: Book = sample.book()) -> List<Text> {
  var history = History {}, shown = List<Text>()
  for (claimant, tasks) in claims {
    payments = settle(book, history, claimant, tasks).payments
    history.record(claimant, tasks, payments)
    shown.push(payments.map(payment => "{payment.crew_id}: {payment.amount}").join(", "))
  }

  shown
}

test "a claim that completes a combination is due the difference" {
  expect payments_for([(1, ["sweep"]), (1, ["seals"]), (2, ["glass"])])
    == ["1: 25.00", "1: 40.00", "2: 115.00"]
  expect payments_for([(1, ["wash"]), (1, ["graffiti"]), (1, ["paint"])])
    == ["1: 30.00", "1: 35.00", "1: 75.00"]
}

test "nothing is due for work that has been paid for" {
  expect payments_for([(1, ["glass"]), (2, [each("sweep", "glass", "patch")])]) == ["1: 180.00", ""]
}

test "the crew that claims is the first to pay back an excess" {
  expect payments_for([(1, ["glass"]), (2, ["roof"]), (1, ["refit"])]).last() == "1: -80.00"
}

test "a crew that was paid nothing pays nothing back" {
  expect payments_for([(1, ["glass"]), (2, ["roof"]), (3, ["refit"])]).last() == "2: -80.00"
}

test "an excess that one crew's pay doesn't cover is taken from the next" {
  book =
    Book(Draft { tasks: [task("a", 10), task("b", 50), task("both", 20, includes: ["a", "b"])] })
  expect payments_for([(1, ["a"]), (2, ["b"]), (1, ["both"])], book).last()
    == "1: -10.00, 2: -30.00"
}

test "a first claim sets a crew's turn, even if it was a duplicate" {
  claims: List<(Int, List<Code>)> = [
    (1, ["bolts"]),
    (2, ["bolts"]),
    (3, ["glass"]),
    (2, ["board"]),
    (4, ["ply"]),
  ]
  expect payments_for(claims, Book(sample.tangled_draft())).last()
    == "4: 40.00, 2: 30.00, 3: 120.00"
}

// Earlier releases paid all of a rise to the crew that claimed, so some of each story is saved so.
test "whoever claims what from a drawn book, the payments are the model's" (seed: u64) {
  var rng = random.new(seed)
  draft = draw.draft(edit rng)
  book = Book.checked(draft)
  for _ in 0..20 {
    var history = History {}, claims = List<model.Claim>(), saved = List<(Int, Money)>()
    old_claims = rng.below(6)
    for number in 0..10 {
      (claimant, tasks) = (rng.below(4), draw.some_codes(edit rng, 1 + rng.below(2)))
      claims.push(model.Claim { crew_id: claimant, tasks })

      var payments = settle(book, history, claimant, tasks).payments
      expect payments.map(payment => (payment.crew_id, payment.amount))
        == model.payments(draft, claims, saved)

      rise = payments.sum(payment => payment.amount)
      if number < old_claims and rise > 0 {
        payments = [Payment { crew_id: claimant, amount: rise }]
      }

      history.record(claimant, tasks, payments)
      saved += payments.map(payment => (payment.crew_id, payment.amount))
    }
  }
}

// ## Harms, whatever the rule for sharing is

// What crews 0 to 2 hold once these claims have been settled one by one.
fn holdings_after(book: Book, claims: [model.Claim]) -> List<Money> {
  var history = History {}
  for model.Claim { crew_id, tasks } in claims {
    history.record(crew_id, tasks, settle(book, history, crew_id, tasks).payments)
  }

  List.filled_by(3, crew_id => {
    history.balances.filter(held => held.crew_id == crew_id).sum(held => held.amount)
  })
}

test "no crews hold more than the charges pay for the work that they claimed first" (seed: u64) {
  var rng = random.new(seed)
  draft = draw.draft(edit rng)
  groups: List<List<Int>> = [[0], [1], [2], [0, 1], [0, 2], [1, 2]]
  for _ in 0..20 {
    claims = draw.claims(edit rng)
    held = holdings_after(Book.checked(draft), claims)
    expect held.sum() == model.total(draft, claims.flat_map(made => made.tasks))
    for crews in groups {
      expect crews.sum(crew_id => held[crew_id]) <= model.most_for(crews, draft, claims)
    }
  }
}

test "every crew holds the same if each task is claimed by itself" (seed: u64) {
  var rng = random.new(seed)
  book = Book.checked(draw.draft(edit rng))
  for _ in 0..20 {
    claims = draw.claims(edit rng)
    split = claims.flat_map(made => made.tasks.map(task => model.Claim { ..made, tasks: [task] }))
    expect holdings_after(book, split) == holdings_after(book, claims)
  }
}
