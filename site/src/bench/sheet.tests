import test_tabs
import /site/src/driving { description_of, open_bench }
import /site/src/rules/notation { cage, given }

with test_tabs

test "a screen reader hears each cell's clues, and what the solver made of it" {
  tab = open_bench([cage(3, "A1 B1"), given(1, "A1")])
  expect description_of(tab, "A1") == "the 3 cage at A1, the 1 at A1"
  expect description_of(tab, "B1") == "the 3 cage at A1, found to be 2 in wave 1"
  expect description_of(tab, "C1") == "undecided, 3, 4, 5 or 6"
}
