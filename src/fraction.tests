type Denominator = Int where 1 <= it <= 1_000_000_000

test "thirds add up to exactly one" {
  third = Fraction.of(1, 3)
  expect third.add(third).floor_times(100) == 66
  expect third.add(third).add(third) == Fraction.of(1, 1)
}

test "a fraction is kept in lowest terms" {
  expect "{Fraction.of(6, 8).numerator}/{Fraction.of(6, 8).denominator}" == "3/4"
  expect Fraction.of(0, 8) == Fraction.of(0, 1)
  expect Fraction.of(2, 3).scaled(3, 4) == Fraction.of(1, 2)
}

test "a sum is the schoolbook one" (a: i32, b: Denominator, c: i32, d: Denominator) {
  expect Fraction.of(a, b).add(Fraction.of(c, d)) == Fraction.of(a * d + c * b, b * d)
}

test "a long sum shrinks again as its terms are taken away" {
  terms = List.filled_by(100, i => Fraction.of(1, 999_999_999_000 + i))
  var sum = Fraction.of(0, 1)
  for term in terms { sum = sum.add(term) }
  expect sum.denominator.magnitude.bit_length() > 3000

  for term in terms { sum = sum.add(term.negated()) }
  expect sum == Fraction.of(0, 1)
}

test "scaling a long fraction keeps it in lowest terms" {
  for numerator in -12..=12 {
    for denominator in 1..=12 {
      for (part, whole) in [(0, 3), (1, 1), (5, 5), (3, 4), (4, 6), (6, 10), (12, 35)] {
        expect Fraction.of(numerator, denominator).scaled_long(part, whole)
          == Fraction.of(numerator * part, denominator * whole)
      }
    }
  }
}
