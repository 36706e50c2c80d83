fn two_days(keys: [Text]) -> Phrase? {
  if keys is ["two", "days", ..] { Phrase { size: 2, days: 2 } } else { none }
}

test "a word's key is in lowercase, and loses one closing mark unless that's all it has" {
  expect Words(" Tea,  4.50!! , ").keys == ["tea", "4.50!", ","]
  expect sides_of('+', "A b+ +c").map(side => side.written.join("/")) == ["A/b", "", "c"]
}

test "a phrase is looked for only from the place that's given" {
  var words = Words("Two days, tea two DAYS. two days")
  expect words.keys_without(two_days, from: 1) == ["two", "days", "tea"]
  expect words.take_days(two_days, from: 1) == 2
  expect words.written == ["Two", "days,", "tea", "two", "days"]
  expect words.has(two_days) and not Words("two, three days").has(two_days)
}
