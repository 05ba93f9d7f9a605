pub fn only(kinds: [Kind]) -> Style { Style { kinds } }

test "any kind can be unticked and ticked again, but for the last" {
  var ticked = copy any_style
  for kind in Kind.all { ticked = ticked.with_tick(kind, false) }
  expect ticked.kinds == [:chain] and ticked.with_tick(:given, true).kinds == [:given, :chain]
}
