// Chances, as exact fractions.
import big { Nat }

pub data Chance { ways: Nat, out_of: Nat } where not out_of.is_zero() and ways.compare(out_of) <= 0

// Reads a percentage such as 5% or 2.5%, or a fraction such as 1/3. Returns none above 100%.
pub fn Chance.read(text: Str) -> Chance? {
  (ways, out_of) = try read_fraction(text)
  if out_of.is_zero() or ways.compare(out_of) > 0 { return none }
  Chance { ways, out_of }
}

fn read_fraction(text: Str) -> (Nat, Nat)? {
  if text.cut('/') is (top, some(bottom)) {
    return (try Nat.parse_decimal(top), try Nat.parse_decimal(bottom))
  }

  (whole, after_point) = (try text.strip_suffix("%")).cut('.')
  decimals = after_point else "0"
  if whole.is_empty() or decimals.is_empty() { return none }
  (try Nat.parse_decimal("{whole}{decimals}"), Nat.from_u64(10).pow(decimals.size + 2))
}

// Returns the smallest whole numbers that are in the same proportions as the chances, or none
// unless the chances add up to exactly 100%.
pub fn shares_of_whole(chances: [Chance]) -> List<Nat>? {
  var whole = Nat.from_u64(1)
  for chance in chances {
    out_of = chance.in_lowest_terms().out_of
    whole = whole.mul(quotient(out_of, whole.gcd(out_of)))
  }

  shares = chances.map(chance => quotient(chance.ways.mul(whole), chance.out_of))
  var total = Nat.zero()
  for share in shares { total = total.add(share) }
  if total == whole { shares } else { none }
}

pub spec fn Chance.is_below(self, other: Chance) -> Bool {
  @ways.value() * other.out_of.value() < other.ways.value() * @out_of.value()
}

// Returns -1, 0 or 1 as this chance is less than, equal to or greater than `other`.
pub fn Chance.compare(self, other: Chance) -> Int {
  claim (result < 0) == @is_below(other) and (result > 0) == other.is_below(self)

  @ways.mul(other.out_of).compare(other.ways.mul(@out_of))
}

fn Chance.in_lowest_terms(self) -> Chance {
  common = @ways.gcd(@out_of)
  Chance { ways: quotient(@ways, common), out_of: quotient(@out_of, common) }
}

// The chance as a fraction in its lowest terms, such as 3/40.
pub fn Chance.fraction(self) -> Text {
  lowest = @in_lowest_terms()
  "{lowest.ways}/{lowest.out_of}"
}

// The chance in hundredths of a percent, with a half rounded up.
fn Chance.basis_points(self) -> Nat {
  doubled = @ways.mul(Nat.from_u64(20_000))
  quotient(doubled.add(@out_of), @out_of.add(@out_of))
}

// How a chance is shown to people. Rounding mustn't make it look impossible or certain.
type Rounded = impossible | tiny | about(Nat) | nearly_certain | certain

fn Chance.rounded(self) -> Rounded {
  claim (result is :impossible) == (@ways.value() == 0)
  claim (result is :certain) == (@ways.value() == @out_of.value())
  claim if result is :about(points) { 0 < points.value() < 10_000 }

  // A figure is the nearest hundredth of a percent, with a half rounded up.
  claim if result is :about(points) {
    (2 * points.value() - 1) * @out_of.value()
      <= 20_000 * @ways.value()
      < (2 * points.value() + 1) * @out_of.value()
  }

  claim (result is :tiny) == (0 < 20_000 * @ways.value() < @out_of.value())
  claim (result is :nearly_certain)
    == (0 < 20_000 * (@out_of.value() - @ways.value()) <= @out_of.value())

  if @ways.is_zero() { return :impossible }
  if @ways.compare(@out_of) == 0 { return :certain }
  points = @basis_points()
  if points.is_zero() { return :tiny }
  if points.compare(Nat.from_u64(10_000)) >= 0 { return :nearly_certain }
  :about(points)
}

pub fn Chance.percent(self) -> Text {
  // We're never shown 0% for something that can happen, or 100% for something that might not.
  claim (result == "0%") == (@ways.value() == 0) and result != "0.00%"
  claim (result == "100%") == (@ways.value() == @out_of.value()) and result != "100.00%"

  match @rounded() {
    :impossible => "0%"
    :tiny => "<0.01%"
    :about(points) => {
      digits = points.decimal().pad_start(3, '0')
      "{digits[..digits.size - 2]}.{digits[digits.size - 2..]}%"
    }
    :nearly_certain => ">99.99%"
    :certain => "100%"
  }
}

fn quotient(dividend: Nat, divisor: Nat) -> Nat {
  require not divisor.is_zero()

  (dividend.div_rem(divisor) else panic("the divisor isn't zero")).quotient
}
