// The claims on grades and skills take this order and these levels as given.
test "each skill adds the techniques that the README lists, from the easiest" {
  gentle = "Naked single, Hidden single, Cage remainder, Chain squeeze"
  steady = "{gentle}, Cage combinations, Pointing digit, Naked pair"
  tricky = "{steady}, Hidden pair, Rule of 21, Naked triple"
  fiendish = "{tricky}, X-wing, Y-wing"
  known = Level.all.map(
    skill => Technique.all.filter(it => skill.knows(it)).map(it => it.label).join(", ")
  )
  expect known == [gentle, steady, tricky, fiendish]
}
