part of replay

proof fn one_entry_each(totals: Map<Int, Money>) {
  claim every crew_id: Int {
    totals.entry_list().sum(entry => if entry.key == crew_id { entry.value } else { 0 })
      == (totals.get(crew_id) else 0)
  }
}

proof fn one_more_claim(book: Book, claims: [Standing], at: Size) {
  require at < claims.size

  claim every code: Code {
    first_crew(code, claims[..at + 1])
      == if first_crew(code, claims[..at]) is none and claims[at].tasks.has(code) {
        some(claims[at].crew_id)
      } else {
        first_crew(code, claims[..at])
      }
  }

  claim every crew_id: Int {
    own_work(crew_id, book, claims[..at]) <= own_work(crew_id, book, claims[..at + 1])
  }
}
