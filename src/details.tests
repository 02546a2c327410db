import ./samples { king, king_of_unknown_view, roll_in_king, twin }

expect agree_fully(king, king)
expect compare(king, twin, :beds) == :conflict
expect compare(king, twin, :view) == :agree
expect compare(king, roll_in_king, :roll_in_shower) == :conflict

test "a missing detail is neither agreement nor conflict" {
  expect compare(king, king_of_unknown_view, :view) == :missing
  expect compare(king_of_unknown_view, king_of_unknown_view, :view) == :missing
  expect not agree_fully(Details {}, Details {})
}

test "a feature that's left out isn't a feature that's absent" {
  silent = json.decode<Details>(`{"accessibility":{"step_free":false,"grab_bars":null}}`)
  expect compare(king, silent, :step_free) == :agree
  expect compare(king, silent, each(Detail.grab_bars, Detail.wide_doors)) == :missing
}

test "beds are the same however they're written" {
  expect json.decode<Beds>(`{"sofa_bed":1,"king":1,"single":0}`) == Beds { king: 1, sofa_bed: 1 }
}

test "an empty set of beds is refused, so that two of them can't agree" {
  expect json.try_decode<Details>(each(`{"beds":{}}`, `{"beds":{"king":0}}`)) is none
}
