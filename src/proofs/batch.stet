// Two references that are listed at the same time are two columns at that time, so neither of them
// can be measured.
part of batch

spec fn has_one_search_at_most(searches: [Search], time: Time) -> Bool {
  every i in 0..searches.size {
    every j in 0..searches.size {
      i == j or searches[i].reference.time != time or searches[j].reference.time != time
    }
  }
}

proof fn nothing_lacks_at(searches: [Search], time: Time) {
  about has_one_search_at_most(searches, time), is_drift_unknown(searches, time)

  require has_one_search_at_most(searches, time), not is_drift_unknown(searches, time)

  claim every search in searches { search.is_found() or search.reference.time != time }
}

proof fn untied_column_has_one_search(searches: [Search], catalog: Catalog, own: Int) {
  spec wanted = catalog.compounds.filter(compound => compound.role is :reference(_))

  require searches.size == wanted.size
  require every at, search in searches { identical(search.reference, wanted[at]) }
  require catalog.has_own_time(own)

  claim has_one_search_at_most(searches, catalog.compounds[own].time)
}
