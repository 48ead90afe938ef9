table Heading | text: Str {
  empty       | ""
  percent     | "%"
  unit        | "unit"
  capital     | " Unit"
  quoted      | `"time, s"`
}

fn row_of(before: [Heading], used: Str, after: [Heading]) -> Text {
  before.map(each => "{each.text},").join("") + used + after.map(each => ",{each.text}").join("")
}

test "other columns are ignored, wherever they are and whatever they're called" (
  before: List<Heading>,
  after: List<Heading>,
) {
  text = "{row_of(before, "time,area", after)}\n{row_of(before, "2,15", after)}\n"
  expect read_rows(text, ["time", "area"]).map(row => "{row.text("time")} {row.text("area")}")
    == ["2 15"]
}
