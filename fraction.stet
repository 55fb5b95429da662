// An exact fraction from 0 to 1. A float could round a row that's just on the limit either way.

pub data Fraction { numerator: Size, denominator: Size }
  where numerator <= denominator and denominator > 0

pub fn Fraction.new(numerator: Size, denominator: Size) -> Fraction {
  require numerator <= denominator, denominator > 0

  Fraction { numerator, denominator }
}

// Returns the fewest items that make up at least this fraction of `total`.
internal fn Fraction.least_of(self, total: Size) -> Size {
  claim result * @denominator >= total * @numerator
  claim (result - 1) * @denominator < total * @numerator

  Size((i128(total) * @numerator + @denominator - 1) / @denominator)
}

// Whether `count` is at least this fraction of `total`.
internal fn Fraction.is_met_by(self, count: Size, total: Size) -> Bool {
  i128(count) * @denominator >= i128(total) * @numerator
}

// Whether `count` is more than this fraction of `total`.
internal fn Fraction.is_exceeded_by(self, count: Size, total: Size) -> Bool {
  i128(count) * @denominator > i128(total) * @numerator
}

internal fn Fraction.times(self, amount: F64) -> F64 {
  amount * F64(@numerator) / F64(@denominator)
}
