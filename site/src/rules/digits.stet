import json { Json }
import ./grid { Digit, all_digits }

// A set of digits, such as a cell's pencil marks.
pub type Digits { bits: u8 = 0 }
pub Digits is Json

pub const no_digits = Digits {}
pub const every_digit = Digits { bits: 0b111_1110 }

pub fn only(digit: Digit) -> Digits {
  claim every other: Digit { result.has(other) == (other == digit) }

  Digits { bits: u8(1) << digit }
}

pub fn those(is_wanted: fn(Digit) -> Bool) -> Digits {
  var wanted = no_digits
  for digit in all_digits {
    if is_wanted(digit) { wanted = wanted.union(only(digit)) }
  }

  wanted
}

pub fn Digits.has(self, digit: Digit) -> Bool { (@bits >> digit) & 1 == 1 }
pub fn Digits.count(self) -> Int { @bits.count_ones() }
pub fn Digits.list(self) -> List<Digit> { all_digits.filter(digit => @has(digit)) }

pub fn Digits.without(self, digit: Digit) -> Digits {
  claim every other: Digit { result.has(other) == (@has(other) and other != digit) }

  Digits { bits: @bits & ~only(digit).bits }
}

pub fn Digits.union(self, other: Digits) -> Digits { Digits { bits: @bits | other.bits } }
pub fn Digits.shared_with(self, other: Digits) -> Digits { Digits { bits: @bits & other.bits } }

expect every_digit.list() == [1, 2, 3, 4, 5, 6] and every_digit.count() == 6
expect only(2).union(only(6)).shared_with(every_digit.without(2)).list() == [6]
