fn parse_rows(rows: Str) -> Catalog { parse("name,time,reference,min_area\n{rows}") }

test "compounds are put in order of time" {
  catalog = parse_rows("\"1,4-dioxane\",5,,\nIS2,8,YES,500\nIS1,2,yes,\nbenzene,4,no,")
  expect catalog.compounds.map(compound => compound.name)
    == ["IS1", "benzene", "1,4-dioxane", "IS2"]
  expect catalog.references().map(compound => compound.role)
    == [Role.reference(none), Role.reference(quantities.parse_area("500"))]
}

expect parse("name,time,reference\nIS,2,yes").references().size == 1

test "a mistake is refused, with its line" {
  row = each(
    ",3,no,",
    "is,3,no,",
    "Sample,3,no,",
    "A,,no,",
    "A,3,maybe,",
    "A,3,no,5",
    "A,3,yes,big",
  )
  expect parse_rows("IS,2,yes,\n{row}") fails InvalidSheet { line: 3, .. }
}

expect parse_rows(each("", "A,2,no,")) fails InvalidSheet {
  message: `no compound has "yes" in the reference column`,
  ..,
}

table Fragment | text: Str {
  min          | "min"
  capitals     | "MIN"
  underscore   | "_"
  space        | " "
  hard_space   | "\u{a0}"
  unit         | "(µV·s)"
}

test "a list's only column about areas is obeyed or refused, whatever it's called" (
  before: List<Fragment>,
  after: List<Fragment>,
) {
  word = each("area", "Area", "AREA", "aReA", "Min_Area")
  heading = before.map(part => part.text).join("") + word + after.map(part => part.text).join("")
  catalog = parse("name,{heading},time,reference,note\nIS,500,2,yes,") catch e {
    expect e.line == 1
      and e.message.contains("\"{heading.trim()}\"")
      and e.message.contains("\"min_area\"")
    return
  }

  expect catalog.compounds[0].has_min_area()
}

expect parse("name,time,reference,{each("MIN_AREA", " Min_Area ")}\nIS,2,yes,5").compounds[0]
  .has_min_area()

expect not parse("name,time,reference,{each("min_aera", "minimum", "")}\nIS,2,yes,5").compounds[0]
  .has_min_area()
