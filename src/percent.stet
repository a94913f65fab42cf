// Percentages as watchers see them, with two decimal places.
import ./fraction { Fraction }

pub const whole = 10_000

// In hundredths of a percent.
pub type Percent = Int where 0 <= it <= whole

pub spec fn is_rounded_down(shown: Int, progress: Fraction) -> Bool {
  bottom = progress.denominator.value()
  shown * bottom <= progress.numerator.value() * 10_000 < (shown + 1) * bottom
}

// This rounds down, so that nothing is shown at 100% before it's finished.
pub fn of(progress: Fraction) -> Percent {
  claim is_rounded_down(result, progress)

  progress.floor_times(whole) else panic("progress is between 0 and 1")
}

type Written = Decimal(2)

// Reads a number such as 5 or 0.25.
pub fn parse(word: Str) -> Percent? { Percent.of((try Written.read(word)).units) }

pub fn text(percent: Percent) -> Text { "{percent / 100}.{(percent % 100).zero_pad(2)}%" }

expect text(of(Fraction.of(0, 1))) == "0.00%"
expect text(of(Fraction.of(2, 3))) == "66.66%"
expect text(of(Fraction.of(101, 2000))) == "5.05%"
expect text(of(Fraction.of(999_999_999, 1_000_000_000))) == "99.99%"
expect text(of(Fraction.of(1, 1))) == "100.00%"
