// Exact fractions. Floats would round two equal lifts apart, or two different ones together.
import big { Nat, NatDivision }
import server/store

// It isn't reduced, so compare two with `compare` or `is_above`, and not `==`.
pub type Fraction { numerator: Nat, denominator: Nat } where not denominator.is_zero()

// An older version saved each kept lift as a float, which was positive and finite. This is that
// float's exact value.
pub Fraction is store.Row {
  version = 2

  fn upgrade(take old: F64) -> Fraction {
    (exponent, digits) = (Int(old.bits() >> 52), old.bits() % (1 << 52) + (1 << 52))
    Fraction { numerator: Nat.from_u64(digits).shl(exponent), denominator: natural(1).shl(1_075) }
  }
}

pub fn of(numerator: Int, denominator: Int = 1) -> Fraction {
  require numerator >= 0, denominator > 0
  claim result.value() == Ratio { top: numerator, bottom: denominator }

  Fraction { numerator: natural(numerator), denominator: natural(denominator) }
}

fn natural(number: Int) -> Nat {
  require number >= 0

  Nat.from_u64(u64(number))
}

pub fn Fraction.is_zero(self) -> Bool {
  claim result == (@value().top == 0)

  @numerator.is_zero()
}

pub fn Fraction.is_above(self, other: Fraction) -> Bool {
  claim result == @value().is_above(other.value())

  compare(self, other) > 0
}

// Returns 1 if the first is higher, -1 if it's lower, or 0 if they're equal.
pub fn compare(one: Fraction, other: Fraction) -> Int {
  one.numerator.mul(other.denominator).compare(other.numerator.mul(one.denominator))
}

pub fn Fraction.plus(self, other: Fraction) -> Fraction {
  claim result.value() == @value().plus(other.value())

  Fraction {
    numerator: @numerator.mul(other.denominator).add(other.numerator.mul(@denominator)),
    denominator: @denominator.mul(other.denominator),
  }
}

pub fn Fraction.times(take self, factor: Int) -> Fraction {
  require factor >= 0
  claim result.value() == Ratio { top: @value().top * factor, bottom: @value().bottom }

  Fraction { numerator: @numerator.mul(natural(factor)), denominator: @denominator }
}

// Returns none if it's zero.
pub fn Fraction.inverse(self) -> Fraction? {
  claim (result is none) == (@value().top == 0)
  claim if result is some(inverse) {
    inverse.value() == Ratio { top: @value().bottom, bottom: @value().top }
  }

  if @is_zero() {
    none
  } else {
    Fraction { numerator: @denominator, denominator: @numerator }
  }
}

pub fn higher(take one: Fraction, take other: Fraction) -> Fraction {
  claim result.value() == one.value().or_higher(other.value())

  if other.is_above(one) { other } else { one }
}

pub fn lower(take one: Fraction, take other: Fraction) -> Fraction {
  claim result.value() == one.value().or_lower(other.value())

  if one.is_above(other) { other } else { one }
}

// Rounds up. Unlike `to_float`, this says exactly what it gives, for a test that a claim describes.
pub fn Fraction.in_millionths(self) -> i128 {
  claim result == @value().in_millionths()

  NatDivision { quotient, remainder } =
    @numerator.mul(natural(1_000_000)).div_rem(@denominator) else panic("the denominator isn't 0")
  whole = quotient.to_integer().to_i128() else panic("no figure is that large")
  whole + Int(not remainder.is_zero())
}

// Returns the nearest float, so equal fractions give the same one.
pub fn Fraction.to_float(self) -> F64 {
  @numerator.to_integer().divide_to_float(@denominator.to_integer())
    else panic("no figure is too large for a float")
}

// ## For the claims

pub spec data Ratio { top: Int, bottom: Int } where top >= 0 and bottom > 0

pub spec fn Fraction.value(self) -> Ratio {
  Ratio { top: @numerator.value(), bottom: @denominator.value() }
}

pub spec fn Ratio.is_above(self, other: Ratio) -> Bool { @top * other.bottom > other.top * @bottom }

pub spec fn Ratio.plus(self, other: Ratio) -> Ratio {
  Ratio { top: @top * other.bottom + other.top * @bottom, bottom: @bottom * other.bottom }
}

pub spec fn Ratio.or_higher(self, other: Ratio) -> Ratio {
  if other.is_above(self) { other } else { self }
}

pub spec fn Ratio.or_lower(self, other: Ratio) -> Ratio {
  if @is_above(other) { other } else { self }
}

pub spec fn Ratio.in_millionths(self) -> Int {
  1_000_000 * @top / @bottom + Int(1_000_000 * @top % @bottom != 0)
}
