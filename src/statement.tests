fn parsed(text: Str) -> Statement { Statement.parse(text, 7) else panic("the line isn't blank") }

fn mistake_in(text: Str) -> Text {
  _ = Statement.parse(text, 7) catch mistake { return "{mistake.line}: {mistake.message}" }
  "none"
}

expect Statement.parse(each("", " \t", "# it's \"only\" a=comment"), 1) is none

test "quotes protect spaces, equals signs and number signs" {
  var statement = parsed(` bed  "Lease #4 = Smith's"  reach="Río Alto" x=1 #note`)
  expect statement.keyword == "bed" and statement.names == ["Lease #4 = Smith's"]
  expect statement.take_field("reach") == "Río Alto"
  expect statement.take_field("x") == "1"
  statement.finish()
}

test "missing and unknown fields are refused" {
  var statement = parsed("bed A raech=B")
  expect statement.take_field("reach") fails Mistake { message: "this bed line needs reach=", .. }
  expect statement.finish() fails Mistake { message: "raech= isn't a field of bed lines", .. }
}

expect mistake_in(`bed "A`) == "7: a quote isn't closed"
expect mistake_in(`bed ""`) == "7: a name can't be blank"
expect mistake_in("bed A x=1 x=2") == "7: x= is given twice"
expect mistake_in("x=1") == "7: a line can't begin with a field, such as x="
expect mistake_in("bed A\u{1b}[2J") == "7: control characters are only allowed in comments"

test "any text is parsed or refused without a panic" (text: Text) { _ = mistake_in(text) }
