part of statement

spec fn is_index_of(book: Book, tasks: Map<Code, Task>) -> Bool {
  every code: Code {
    if tasks.get(code) is some(task) { task.code == code and task.price == book.full_price([code]) }
  }
}

spec fn price_in(tasks: Map<Code, Task>, code: Code) -> Money { tasks.get(code)?.price else 0 }

spec fn price_if_payable(book: Book, code: Code, judged: Verdicts) -> Money {
  if judged.get(code) == :payable { book.full_price([code]) } else { 0 }
}

// A statement adds up prices over a list of codes, and pricing's claims do so over the book's
// tasks. These two lemmas show that the sums agree.
proof fn prices_add_up(book: Book, codes: [Code]) {
  claim if codes.all_distinct(code => code) {
    codes.sum(code => book.full_price([code])) == book.full_price(codes)
  }

  if codes.size > 0 { prices_add_up(book, codes[..codes.size - 1]) }
}

proof fn payable_adds_up(book: Book, codes: [Code], judged: Verdicts) {
  require every code: Code {
    if judged.get(code) == :payable { codes.has(code) }
  }

  claim if codes.all_distinct(code => code) {
    codes.sum(code => price_if_payable(book, code, judged))
      == pricing.full_price_of_payable(book, judged)
  }

  prices_add_up(book, codes.filter(code => judged.get(code) == :payable))
}
