part of settlement

spec fn is_in_turn(crews: [Int], claimant: Int, claimed: [Work]) -> Bool {
  every later in 0..crews.size {
    every sooner in 0..later {
      turn_of(crews[sooner], claimant, claimed) < turn_of(crews[later], claimant, claimed)
    }
  }
}

// A task adds its own price to the ceiling of the crew that claims it, unless it's a duplicate.
proof fn one_more_task(book: Book, claimed: [Work], at: Size) {
  require at < claimed.size

  spec before = claimed[..at]
  spec after = claimed[..at + 1]
  spec work = claimed[at]
  spec added = if first_to_claim(work.task, before) is none {
    book.full_price([work.task])
  } else {
    0
  }

  claim every crew_id: Int {
    ceiling_of(crew_id, book, after)
      == ceiling_of(crew_id, book, before) + if crew_id == work.crew_id { added } else { 0 }
  }

  claim book.full_price(after.map(done => done.task))
    == book.full_price(before.map(done => done.task)) + added
}
