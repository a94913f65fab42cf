// Exact fractions of any size, kept in lowest terms.
//
// A parent's denominator grows with the number of different totals below it, while the change that
// one report makes is always a short fraction. So `add` is written to take linear time when one of
// its two sides is short.
import big { Integer }

pub type Fraction { pub readonly numerator: Integer, pub readonly denominator: Integer }
  claim @denominator.value() > 0

pub fn Fraction.of(numerator: Int, denominator: Int) -> Fraction {
  require denominator > 0
  claim result.numerator.value() * denominator == numerator * result.denominator.value()

  reduced(Integer.from_int(numerator), Integer.from_int(denominator))
}

pub fn Fraction.negated(self) -> Fraction {
  claim result.numerator.value() == -@numerator.value()
  claim result.denominator.value() == @denominator.value()

  Fraction { numerator: @numerator.neg(), denominator: copy @denominator }
}

// This is Knuth's method, which never takes the gcd of two long numbers unless both denominators
// are long.
pub fn Fraction.add(self, other: Fraction) -> Fraction {
  claim result.numerator.value() * (@denominator.value() * other.denominator.value())
    == (
      @numerator.value() * other.denominator.value()
        + other.numerator.value() * @denominator.value()
    ) * result.denominator.value()

  common = factor_out(@denominator, other.denominator)
  sum = @numerator.mul(common.right).add(other.numerator.mul(common.left))
  rest = factor_out(sum, common.factor)
  Fraction { numerator: rest.left, denominator: common.left.mul(common.right.mul(rest.right)) }
}

// Returns this fraction times part / whole.
pub fn Fraction.scaled(self, part: Int, whole: Int) -> Fraction {
  require whole > 0
  claim result.numerator.value() * (@denominator.value() * whole)
    == @numerator.value() * part * result.denominator.value()

  reduced(@numerator.mul_int(part), @denominator.mul_int(whole))
}

// Does the same in linear time, since it never takes the gcd of two long numbers. On a short
// fraction, it's slower.
pub fn Fraction.scaled_long(self, part: Int, whole: Int) -> Fraction {
  require whole > 0
  claim result.numerator.value() * (@denominator.value() * whole)
    == @numerator.value() * part * result.denominator.value()

  ratio = Fraction.of(part, whole)
  first = reduced(@numerator, ratio.denominator)
  second = reduced(ratio.numerator, @denominator)
  Fraction {
    numerator: first.numerator.mul(second.numerator),
    denominator: first.denominator.mul(second.denominator),
  }
}

// Returns this fraction times `scale`, rounded down, or none if that doesn't fit in an Int.
pub fn Fraction.floor_times(self, scale: Int) -> Int? {
  claim if result is some(n) {
    n * @denominator.value() <= @numerator.value() * scale < (n + 1) * @denominator.value()
  }

  division =
    @numerator.mul_int(scale).div_rem_floor(@denominator) else panic("a denominator isn't 0")
  division.quotient.to_int()
}

fn reduced(numerator: Integer, denominator: Integer) -> Fraction {
  proved require denominator.value() > 0
  claim result.numerator.value() * denominator.value()
    == numerator.value() * result.denominator.value()

  common = factor_out(numerator, denominator)
  Fraction { numerator: common.left, denominator: common.right }
}

// The greatest common divisor of two numbers, and what's left of each without it.
data Factored { factor: Integer, left: Integer, right: Integer }

fn factor_out(left: Integer, right: Integer) -> Factored {
  proved require right.value() > 0
  claim result.factor.value() > 0 and result.right.value() > 0
  claim result.left.value() * result.factor.value() == left.value()
  claim result.right.value() * result.factor.value() == right.value()

  factor = left.magnitude.gcd(right.magnitude).to_integer()
  Factored { left: divide_exactly(left, factor), right: divide_exactly(right, factor), factor }
}

// The library's gcd isn't proved, so each of its answers is checked here.
fn divide_exactly(number: Integer, divisor: Integer) -> Integer {
  claim divisor.value() != 0 and result.value() * divisor.value() == number.value()

  division = number.div_rem_floor(divisor) else panic("a gcd isn't 0")
  if not division.remainder.is_zero() { panic("a gcd divides both numbers") }
  division.quotient
}
