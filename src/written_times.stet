// Reads times in the digits that they're written in, so that they're subtracted before any
// rounding.
must only panic explicitly

import ./fourier { Reading }

// A time keeps 36 significant digits, so that the difference of two fits in an i128.
const full_digits: i128 = 100_000_000_000_000_000_000_000_000_000_000_000
const ten_to_the_18 = 1_000_000_000_000_000_000

type Digits = i128 where -10 * full_digits < it < 10 * full_digits

// This covers 36 digits of any reading that isn't 0, from 5e-324 to 1e12.
type Exponent = Int where -360 <= it <= 12

// A time as it's written, which is `digits` times 10^`exponent` seconds. A float would lose a short
// step on a clock that reads far from 0.
pub type WrittenTime { digits: Digits, exponent: Exponent }

// `text` is a number, and `nearest` is the float that it reads as.
pub fn parse(text: Str, nearest: Reading) -> WrittenTime {
  // A zero's exponent can be too large for an Int, and so can that of a number which reads as zero.
  if nearest == 0.0 { return WrittenTime { digits: 0, exponent: 0 } }

  var digits: Digits = 0, shift = 0, power = 0, is_fraction = false
  for at, byte in text.bytes {
    if byte.to_digit(10) is some(digit) {
      if digits < full_digits { digits = 10 * digits + digit } else { shift += 1 }
      if is_fraction { shift -= 1 }
    } else if byte == '.' {
      is_fraction = true
    } else if byte is 'e' | 'E' {
      power = text.bytes[at + 1..].to_int() else panic("only a zero has a huge exponent")
      break
    }
  }

  exponent = Exponent.of(i128(power) + shift) else panic("the text is that of a reading")
  WrittenTime { digits: if nearest < 0.0 { -digits } else { digits }, exponent }
}

// Subtracts the digits, and only then rounds to a float.
pub fn seconds_between(start: WrittenTime, end: WrittenTime) -> F64 {
  if start.exponent < end.exponent { return -seconds_between(end, start) }

  var coarse = start, fine = end
  while coarse.exponent > fine.exponent and coarse.digits.abs() < full_digits {
    coarse = WrittenTime { digits: coarse.digits * 10, exponent: coarse.exponent - 1 }
  }

  // Digits that are beyond the larger time's 36 are dropped.
  while fine.exponent < coarse.exponent and fine.digits != 0 {
    fine = WrittenTime { digits: fine.digits / 10, exponent: fine.exponent + 1 }
  }

  // F64.from_decimal takes an Int, so it gets 18 digits at a time.
  difference = fine.digits - coarse.digits
  F64.from_decimal(Int(difference / ten_to_the_18), coarse.exponent + 18)
    + F64.from_decimal(Int(difference % ten_to_the_18), coarse.exponent)
}
