part of statement

spec fn is_index_of(book: Book, tasks: Map<Code, read Task>) -> Bool {
  every code: Code {
    if tasks.get(code) is some(task) { task.code == code and task.price == book.full_price([code]) }
  }
}

spec fn price_in(tasks: Map<Code, read Task>, code: Code) -> Money { tasks.get(code)?.price else 0 }

spec fn price_if_payable(book: Book, code: Code, judged: Verdicts) -> Money {
  if judged.get(code) == :payable { book.full_price([code]) } else { 0 }
}

// What pricing.price claims of its bill, as far as the reductions need it.
pub spec fn is_bill_for(claimed: [Code], book: Book, bill: Bill) -> Bool {
  (every used in bill.combinations { book.combinations.has(used) }) and every code: Code {
    if bill.verdicts.get(code) == :payable { claimed.has(code) }
  }
}

// These reductions take the first `done` tallies down to their payable tasks' own prices.
spec fn accounts_for(
  done: Size,
  reductions: [Reduction],
  book: Book,
  tallies: [Tally],
  bill: Bill,
) -> Bool {
  done <= tallies.size
    and (every tally in tallies[..done] { is_explained(tally, bill, reductions) })
    and if is_sound(book, tallies) {
      (every reduction in reductions { reduction.is_borne_out(book, tallies, bill) })
        and tallies[..done].sum(tally => book.full_price([tally.task]) * tally.times)
            - amount_of(reductions)
          == tallies[..done].sum(tally => price_if_payable(book, tally.task, bill.verdicts))
    }
}

// There's one for each combination, which is for what it takes off its tasks' own prices.
spec fn are_for_combinations(reductions: [Reduction], book: Book, rates: [Combination]) -> Bool {
  reductions.size == rates.size
    and (every at, used in rates {
      reductions[at].reason == :combined
        and reductions[at].tasks == used.tasks
        and reductions[at].by == used.code
        and if book.has_fair_rates() {
          reductions[at].amount == book.full_price(used.tasks) - used.price
        }
    })
    and if book.has_fair_rates() {
      amount_of(reductions) == rates.sum(used => book.full_price(used.tasks) - used.price)
    }
}

pub spec fn amount_of(reductions: [Reduction]) -> Money {
  reductions.sum(reduction => reduction.amount)
}

// A statement adds up prices over a list of codes, and pricing's claims do so over the book's
// tasks. These two lemmas show that the sums agree.
proof fn prices_add_up(book: Book, codes: [Code]) {
  claim if codes.all_distinct(code => code) {
    codes.sum(code => book.full_price([code])) == book.full_price(codes)
  }

  if codes.size > 0 { prices_add_up(book, codes[..codes.size - 1]) }
}

proof fn payable_adds_up(book: Book, codes: [Code], judged: Verdicts) {
  require every code: Code {
    if judged.get(code) == :payable { codes.has(code) }
  }

  claim if codes.all_distinct(code => code) {
    codes.sum(code => price_if_payable(book, code, judged))
      == pricing.full_price_of_payable(book, judged)
  }

  prices_add_up(book, codes.filter(code => judged.get(code) == :payable))
}
