// Two references that are listed at the same time are two columns at that time, so neither of them
// can be measured. These lemmas show that by counting what each list has at one time.
part of batch

spec fn has_one_search_at_most(searches: [Search], time: Time) -> Bool {
  every i in 0..searches.size {
    every j in 0..searches.size {
      i == j or searches[i].reference.time != time or searches[j].reference.time != time
    }
  }
}

proof fn nothing_lacks_at(searches: [Search], time: Time) {
  about has_one_search_at_most(searches, time), is_drift_unknown(searches, time)

  require has_one_search_at_most(searches, time), not is_drift_unknown(searches, time)

  claim every search in searches { search.is_found() or search.reference.time != time }
}

spec fn count_at(compounds: [Compound], time: Time) -> Int {
  compounds.count(compound => compound.time == time)
}

proof fn two_at_least(compounds: [Compound], time: Time) {
  claim every i in 0..compounds.size {
    every j in i + 1..compounds.size {
      if compounds[i].time == time and compounds[j].time == time { count_at(compounds, time) >= 2 }
    }
  }
}

proof fn untied_column_has_one_search(searches: [Search], catalog: Catalog, own: Int) {
  spec wanted = catalog.compounds.filter(compound => compound.role is :reference(_))

  require searches.size == wanted.size
  require every at, search in searches { identical(search.reference, wanted[at]) }
  require catalog.has_own_time(own)

  claim has_one_search_at_most(searches, catalog.compounds[own].time)

  time = catalog.compounds[own].time

  // The references are some of the catalog's compounds.
  prove count_at(catalog.compounds, time) <= 1
  prove count_at(wanted, time) <= 1
  two_at_least(wanted, time)
}
