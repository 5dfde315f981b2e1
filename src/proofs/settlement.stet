part of settlement

proof fn one_entry_each(totals: Map<Int, Money>) {
  claim every crew_id: Int {
    totals.entry_list().sum(entry => if entry.key == crew_id { entry.value } else { 0 })
      == (totals.get(crew_id) else 0)
  }
}

proof fn within_paid_work(book: Book, claimed: [Work], earnings: [Earning]) {
  require every earning in earnings { earning.amount <= earning.own_price }

  claim every judged: Verdicts {
    every crew_id: Int {
      if are_for_paid_work(earnings, book, judged, claimed) {
        earned_by(crew_id, earnings) <= paid_work_of(crew_id, book, claimed, judged)
      }
    }
  } by {
    own_prices_add_up(
      book,
      earnings,
      code => payer_of(code, judged) is not none and first_to_claim(code, claimed) == crew_id,
    )
  }
}
