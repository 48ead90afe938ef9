// Ties the reach, which is worked out from the anchors, to the searches that they came from.
part of drift

// The anchors are in order, so the first and the last are the outermost found references.
proof fn ends_set_reach(correction: Correction, searches: [Search], time: Time, margin: Time) {
  spec anchors = correction.anchors

  require every anchor in anchors {
    any search in searches {
      search.is_found() and search.reference.time == anchor.expected
    }
  }

  require every search in searches {
    not search.is_found() or any anchor in anchors { search.reference.time == anchor.expected }
  }

  claim correction.reaches(time, margin) == not is_beyond_reach(searches, time, margin)

  prove every i in 0..anchors.size {
    every j in i + 1..anchors.size { anchors[i].expected < anchors[j].expected }
  }
}
