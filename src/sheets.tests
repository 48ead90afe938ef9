table Heading | text: Str {
  empty       | ""
  percent     | "%"
  unit        | "unit"
  capital     | " Unit"
  quoted      | `"time, s"`
}

fn row_of(before: [Heading], used: Str, after: [Heading]) -> Text {
  before.map(each => "{each.text},").join("") + used + after.map(each => ",{each.text}").join("")
}

test "other columns are ignored, wherever they are and whatever they're called" (
  before: List<Heading>,
  after: List<Heading>,
) {
  text = "{row_of(before, "time,area", after)}\n{row_of(before, "2,15", after)}\n"
  expect read_rows(text, ["time", "area"]).map(row => "{row.text("time")} {row.text("area")}")
    == ["2 15"]
}

const min_area = OptionalColumn { name: "min_area", keyword: "area" }

test "each heading that could be a misspelling is named, even if there are no rows" {
  expect read_rows("Typical Area,time,MinArea\n", ["time"], optional: [
    min_area,
  ]) fails InvalidSheet {
    line: 1,
    message: `the header has "Typical Area" and "MinArea", but no "min_area" column`,
  }
}

test "a column that's used can't be there twice" {
  text = "time,min_area,{each("Time", " min_area")}\n1,2,3\n"
  expect read_rows(text, ["time"], optional: [min_area]) fails InvalidSheet {
    line: 1,
    message: "two columns have the same name",
  }
}
