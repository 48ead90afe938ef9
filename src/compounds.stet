// The compounds that the table has columns for, and when each is expected to arrive.
import unicode
import ./quantities { Area, Time, format_time }
import ./sheets { InvalidSheet, Row }

// The table's first columns, which no compound can share a name with.
pub const reserved_names: List<Text> = ["sample", "references_lacking"]

// A listed compound is still an unknown until someone gives it a name that doesn't start with this.
pub const unknown_prefix = "unknown_"

// A reference is in every sample, and shows how far a run has drifted. A peak that's smaller than
// its `min_area` is never taken for it.
pub type Role = reference(min_area: Area?) | analyte | unknown

// `time` is when it's expected. That's called its listed time, even for a new unknown.
pub data Compound { name: Text, time: Time, role: Role }

pub fn Compound.describe(self) -> Text { "{@name} ({format_time(@time)})" }

pub fn Compound.is_reference(self) -> Bool { @role is :reference(_) }

// A min_area of 0 rules out no peak, so it's the same as none.
pub fn Compound.has_min_area(self) -> Bool {
  @role is :reference(some(least)) and not least.is_zero()
}

// A `listed` catalog is just the user's list. Any other may have the batch's new unknowns too.
pub type Catalog { pub readonly compounds: List<Compound> }
  claim every i in 0..@compounds.size {
    every j in i..@compounds.size { @compounds[i].time <= @compounds[j].time }
  }

pub fn Catalog.new(compounds: [Compound]) -> Catalog {
  claim is_permutation(result.compounds, compounds)

  Catalog { compounds: compounds.sorted_by(compound => compound.time) }
}

pub fn Catalog.references(self) -> List<Compound> {
  @compounds.filter(compound => compound.is_reference())
}

pub fn Catalog.without(self, positions: Set<Int>) -> Catalog {
  claim every at, compound in @compounds {
    positions.has(at) or any kept in result.compounds { identical(kept, compound) }
  }

  kept = List.filled_by(@compounds.size, at => at).filter(at => not positions.has(at))
  Catalog(kept.map(at => @compounds[at]))
}

// No other compound is listed at the same time as this one, apart from the `confirmed` ones.
pub spec fn Catalog.has_own_time(self, at: Int, confirmed: Set<Int>) -> Bool {
  0 <= at < @compounds.size and every other, neighbor in @compounds {
    other == at or confirmed.has(other) or neighbor.time != @compounds[at].time
  }
}

// Returns the positions of the compounds that are expected within `distance` of `time`.
pub fn Catalog.near(self, time: Time, distance: Time) -> List<Int> {
  claim every at in result { 0 <= at < @compounds.size }
  claim every i, at in result { at == result[0] + i }
  claim every at, compound in @compounds {
    result.has(at) == (time - distance <= compound.time <= time + distance)
  }

  first = @compounds.partition_point(compound => compound.time < time - distance)
  end = @compounds.partition_point(compound => compound.time <= time + distance)
  prove if first < @compounds.size { @compounds[first].time >= time - distance }
  prove if end < @compounds.size { @compounds[end].time > time + distance }
  var positions = List<Int>()
  for at in first..end {
    invariant every other: Int { positions.has(other) == (first <= other < at) }

    positions.push(at)
  }

  positions
}

// Returns the position of a compound that has to be in the catalog.
pub fn Catalog.position(self, compound: Compound) -> Int {
  claim 0 <= result < @compounds.size and @compounds[result] == compound

  @near(compound.time, 0).first_where(at => @compounds[at] == compound)
    else panic("a compound never leaves the catalog")
}

fn parse_role(row: Row) -> Role {
  has_min_area = not row.text("min_area").is_empty()
  match row.text("reference").lower_ascii() {
    "yes" => :reference(if has_min_area { row.area("min_area") } else { none })
    "no" | "" if has_min_area => fail row.invalid_cell("min_area", "empty, except for a reference")
    "no" | "" => if row.text("name").starts_with(unknown_prefix) { :unknown } else { :analyte }
    else => fail row.invalid_cell("reference", "yes, no or empty")
  }
}

pub fn parse(text: Str) -> Catalog {
  var names = Set.of(reserved_names)
  min_area = sheets.OptionalColumn { name: "min_area", keyword: "area" }
  rows = sheets.read_rows(text, ["name", "time", "reference"], optional: [min_area])
  compounds = rows.map(row => {
    name = row.text("name")
    if name.is_empty() { fail row.invalid_cell("name", "filled in") }
    if not names.add(unicode.name_key(name)) {
      fail InvalidSheet { line: row.line, message: "there's already a column called \"{name}\"" }
    }

    Compound { name, time: row.time("time"), role: parse_role(row) }
  })

  if not compounds.any(compound => compound.is_reference()) {
    fail InvalidSheet { line: 1, message: "no compound has \"yes\" in the reference column" }
  }

  Catalog(compounds)
}
