import random
import ./draw
import ./model
import ./sample { tallies }

fn statement_of(claimed: [Code], ordered: [Code] = [], book: Book = sample.book()) -> Statement {
  Statement(book, ordered, tallies(claimed))
}

test "each reduction has its amount and its reason" {
  statement = statement_of(["sweep", "sweep", "patch", "glass", "wash", "graffiti"])
  expect (statement.claimed, statement.payable) == (370, 245)
  expect statement.charges.map(charge => charge.code) == ["glass", "clean"]
  expect statement.reductions.map(cut => "{cut.amount} {cut.reason} {cut.by}: {cut.explanation}")
    == [
      "25.00 duplicate sweep: 'The sweep job' was claimed 2 times, and counts once.",
      "25.00 included glass: 'The sweep job' is included in 'The glass job'.",
      "60.00 excluded glass: 'The patch job' isn't paid together with 'The glass job'.",
      "15.00 combined clean: 'The clean rate' pays 65.00 for these, in place of 80.00.",
    ]
}

test "a task is undone until it's claimed, or one that includes it is" {
  expect statement_of([], ordered: ["glass"]).undone == ["glass", "seals", "sweep"]
  expect statement_of(["sweep", "seals"], ordered: ["glass"]).undone == ["glass"]
  expect statement_of(["glass"], ordered: ["glass", "sweep", "wash"]).undone == ["wash"]
  expect statement_of(["glass"], ordered: ["glass", "patch"]).undone == ["patch", "tape"]
}

test "whatever is claimed from the sample book, the reductions explain every cent" {
  claimed = sample.draft().tasks.filter(_ => each(false, true)).map(task => task.code)
  statement = statement_of(claimed + claimed.first_items(2))
  expect statement.payable == statement.charges.sum(charge => charge.amount)
  expect statement.payable == statement.claimed - statement.reductions.sum(cut => cut.amount)
  expect statement.reductions.all(cut => cut.amount > 0)
}

test "whatever is claimed from a drawn book, the statement is the model's" (seed: u64) {
  var rng = random.new(seed)
  draft = draw.draft(edit rng)
  book = Book.checked(draft)
  for once in draw.subsets(draw.codes) {
    ordered = draw.some_codes(edit rng, rng.below(5))
    claimed = once.flat_map(code => List.filled(1 + rng.below(3), code))
    model.expect_statement(statement_of(claimed, ordered, book), draft, ordered, claimed)
  }
}
