import ./notation { cage, cells, chain, region }

test "regions and cages join at edges, and chains may also go through corners" {
  expect suits(:region, cells("A1 C1 B2 B1"))
  expect not suits(:region, cells("A1 B2"))
  expect not suits(:cage, cells("A1 B1 D1 E1"))
  expect suits(:chain, cells("A1 B2 C2"))
  expect not suits(:chain, cells("A1 C1 B1"))
}

test "a drawn clue has from two to six different cells" {
  kind = each(Kind.region, Kind.cage, Kind.chain)
  expect suits(kind, cells(each("A1 B1", "A1 B1 C1 D1 E1 F1")))
  expect not suits(kind, cells(each("", "A1", "A1 B1 A1", "F1 A2", "A1 B1 C1 D1 E1 F1 F2")))
}

test "a cage's totals are exactly those that some set of digits makes" {
  size = each(2..=6)
  var sums = Set<Int>()
  for bits in 0..64 {
    digits = grid.all_digits.filter(digit => (bits >> (digit - 1)) & 1 == 1)
    if digits.size == size { sums.add(digits.sum(digit => Int(digit))) }
  }

  expect Set.of(totals_for(size).map(total => Int(total))) == sums
  expect is_well_formed(cage(3, "A1 B1")) and not is_well_formed(cage(12, "A1 B1"))
}
