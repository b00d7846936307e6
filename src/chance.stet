// Chances, as exact fractions.
import big { Nat }

pub data Chance { ways: Nat, out_of: Nat } where not out_of.is_zero() and ways.compare(out_of) <= 0

// Returns -1, 0 or 1 as this chance is less than, equal to or greater than `other`.
pub fn Chance.compare(self, other: Chance) -> Int {
  @ways.mul(other.out_of).compare(other.ways.mul(@out_of))
}

// The chance as a fraction in its lowest terms, such as 3/40.
pub fn Chance.fraction(self) -> Text {
  common = @ways.gcd(@out_of)
  "{quotient(@ways, common)}/{quotient(@out_of, common)}"
}

// The chance in hundredths of a percent, with a half rounded up.
fn Chance.basis_points(self) -> Nat {
  doubled = @ways.mul(Nat.from_u64(20_000))
  quotient(doubled.add(@out_of), @out_of.add(@out_of))
}

// How a chance is shown to people. Rounding mustn't make it look impossible or certain.
type Rounded = impossible | tiny | about(Nat) | nearly_certain | certain

fn Chance.rounded(self) -> Rounded {
  claim (result is :impossible) == (@ways.value() == 0)
  claim (result is :certain) == (@ways.value() == @out_of.value())
  claim if result is :about(points) { 0 < points.value() < 10_000 }

  if @ways.is_zero() { return :impossible }
  if @ways.compare(@out_of) == 0 { return :certain }
  points = @basis_points()
  if points.is_zero() { return :tiny }
  if points.compare(Nat.from_u64(10_000)) >= 0 { return :nearly_certain }
  :about(points)
}

pub fn Chance.percent(self) -> Text {
  match @rounded() {
    :impossible => "0%"
    :tiny => "<0.01%"
    :about(points) => {
      digits = points.decimal().pad_start(3, '0')
      "{digits[..digits.size - 2]}.{digits[digits.size - 2..]}%"
    }
    :nearly_certain => ">99.99%"
    :certain => "100%"
  }
}

fn quotient(dividend: Nat, divisor: Nat) -> Nat {
  require not divisor.is_zero()

  (dividend.div_rem(divisor) else panic("the divisor isn't zero")).quotient
}
