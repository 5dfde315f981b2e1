part of settlement

proof fn one_entry_each(totals: Map<Int, Money>) {
  claim every crew_id: Int {
    totals.entry_list().sum(entry => if entry.key == crew_id { entry.value } else { 0 })
      == (totals.get(crew_id) else 0)
  }
}
