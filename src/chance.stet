// Chances, as exact fractions.
import big { Nat }
import ./arithmetic { quotient }
import ./room { digit_bytes }

pub data Chance { ways: Nat, out_of: Nat } where not out_of.is_zero() and ways.compare(out_of) <= 0

pub fn Chance.bytes(self) -> Size { digit_bytes(@ways) + digit_bytes(@out_of) }

// Reads a percentage such as 5% or 2.5%, or a fraction such as 1/3. Returns none above 100%.
pub fn Chance.read(text: Str) -> Chance? {
  (ways, out_of) = try read_fraction(text)
  if out_of.is_zero() or ways.compare(out_of) > 0 { return none }
  Chance { ways, out_of }
}

fn read_fraction(text: Str) -> (Nat, Nat)? {
  if text.cut('/') is (top, some(bottom)) {
    return (try Nat.parse_decimal(top), try Nat.parse_decimal(bottom))
  }

  (whole, after_point) = (try text.strip_suffix("%")).cut('.')
  decimals = after_point else "0"
  if whole.is_empty() or decimals.is_empty() { return none }
  (try Nat.parse_decimal("{whole}{decimals}"), Nat.from_u64(10).pow(decimals.size + 2))
}

// Returns the smallest whole of which each chance is a whole number of shares, or none unless the
// chances add up to exactly 100%.
pub fn common_whole(chances: [Chance]) -> Nat? {
  var whole = Nat.from_u64(1)
  for chance in chances {
    out_of = chance.in_lowest_terms().out_of
    whole = whole.mul(quotient(out_of, whole.gcd(out_of)))
  }

  var total = Nat.zero()
  for chance in chances { total = total.add(chance.share_of(whole)) }
  if total == whole { whole } else { none }
}

pub fn Chance.share_of(self, whole: Nat) -> Nat { quotient(@ways.mul(whole), @out_of) }

pub spec fn Chance.is_below(self, other: Chance) -> Bool {
  @ways.value() * other.out_of.value() < other.ways.value() * @out_of.value()
}

// Returns -1, 0 or 1 as this chance is less than, equal to or greater than `other`.
pub fn Chance.compare(self, other: Chance) -> Int {
  claim (result < 0) == @is_below(other) and (result > 0) == other.is_below(self)

  @ways.mul(other.out_of).compare(other.ways.mul(@out_of))
}

fn Chance.in_lowest_terms(self) -> Chance {
  common = @ways.gcd(@out_of)
  Chance { ways: quotient(@ways, common), out_of: quotient(@out_of, common) }
}

// The chance as a fraction in its lowest terms, such as 3/40.
pub fn Chance.fraction(self) -> Text {
  lowest = @in_lowest_terms()
  "{lowest.ways}/{lowest.out_of}"
}

// The chance in hundredths of a percent, with a half rounded up.
fn Chance.basis_points(self) -> Nat {
  doubled = @ways.mul(Nat.from_u64(20_000))
  quotient(doubled.add(@out_of), @out_of.add(@out_of))
}

// How a chance is shown to people. Rounding mustn't make it look impossible or certain.
type Rounded = impossible | tiny | about(Nat) | nearly_certain | certain

fn Chance.rounded(self) -> Rounded {
  claim (result is :impossible) == (@ways.value() == 0)
  claim (result is :certain) == (@ways.value() == @out_of.value())
  claim if result is :about(points) { 0 < points.value() < 10_000 }

  // A figure is the nearest hundredth of a percent, with a half rounded up.
  claim if result is :about(points) {
    (2 * points.value() - 1) * @out_of.value()
      <= 20_000 * @ways.value()
      < (2 * points.value() + 1) * @out_of.value()
  }

  claim (result is :tiny) == (0 < 20_000 * @ways.value() < @out_of.value())
  claim (result is :nearly_certain)
    == (0 < 20_000 * (@out_of.value() - @ways.value()) <= @out_of.value())

  if @ways.is_zero() { return :impossible }
  if @ways.compare(@out_of) == 0 { return :certain }
  points = @basis_points()
  if points.is_zero() { return :tiny }
  if points.compare(Nat.from_u64(10_000)) >= 0 { return :nearly_certain }
  :about(points)
}

// What a text such as 7.25% or 12.50% says, in hundredths of a percent.
pub spec fn hundredths_in(text: [u8]) -> Int? {
  (tens, ones, tenths, last) = match text {
    [ones, '.', tenths, last, '%'] => (u8('0'), ones, tenths, last)
    [tens, ones, '.', tenths, last, '%'] => (tens, ones, tenths, last)
    else => return none
  }

  1000 * Int(try tens.to_digit(10))
    + 100 * Int(try ones.to_digit(10))
    + 10 * Int(try tenths.to_digit(10))
    + Int(try last.to_digit(10))
}

pub fn Chance.percent(self) -> Text {
  // We're never shown 0% for something that can happen, or 100% for something that might not.
  claim (result == "0%") == (@ways.value() == 0) and result != "0.00%"
  claim (result == "100%") == (@ways.value() == @out_of.value()) and result != "100.00%"

  // One that would round to either of those says so.
  claim (result == "<0.01%") == (0 < 20_000 * @ways.value() < @out_of.value())
  claim (result == ">99.99%") == (0 < 20_000 * (@out_of.value() - @ways.value()) <= @out_of.value())

  // Any other reads as the nearest hundredth of a percent, with a half rounded up.
  claim if @out_of.value() <= 20_000 * @ways.value() < 19_999 * @out_of.value() {
    hundredths_in(result.bytes) is some(shown)
      and (2 * shown - 1) * @out_of.value()
        <= 20_000 * @ways.value()
        < (2 * shown + 1) * @out_of.value()
  }

  match @rounded() {
    :impossible => "0%"
    :tiny => "<0.01%"
    :about(points) => {
      digits = points.decimal().pad_start(3, '0')
      spec n = points.value()
      proof digits_of_hundredths(n)
      prove digits.size == if n < 1000 { 3 } else { 4 }
      "{digits[..digits.size - 2]}.{digits[digits.size - 2..]}%"
    }
    :nearly_certain => ">99.99%"
    :certain => "100%"
  }
}

// How many digits a number below 10,000 has, and what each is. 48 is the code of '0'.
proof fn digits_of_hundredths(n: Int) {
  require 0 < n < 10_000
  claim decimal(n).size == if n < 10 { 1 } else if n < 100 { 2 } else if n < 1000 { 3 } else { 4 }
  claim Int(decimal(n)[decimal(n).size - 1]) == 48 + n % 10
  claim if n >= 10 { Int(decimal(n)[decimal(n).size - 2]) == 48 + n / 10 % 10 }
  claim if n >= 100 { Int(decimal(n)[decimal(n).size - 3]) == 48 + n / 100 % 10 }
  claim if n >= 1000 { Int(decimal(n)[0]) == 48 + n / 1000 }
}
