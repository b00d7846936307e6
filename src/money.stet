// Sums of money as people write them. Everywhere else they're whole cents.
type Dollars = Decimal(2)

// Reads 1250, 1,250.5 or -$1,250.50. A fraction of a cent is refused, and so is a comma that
// doesn't mark thousands, since 12,50 may mean 12.50.
pub fn read(text: Str) -> Int? {
  (whole, decimals) = text.trim_prefix("-").trim_prefix("$").cut('.')
  cents = decimals else "00"
  if not (is_whole_number(whole) and is_digits(cents) and cents.size <= 2) { return none }

  size = (try Dollars.read("{whole.replace(",", "")}.{cents}")).units
  if text.starts_with("-") { -size } else { size }
}

fn is_whole_number(text: Str) -> Bool {
  (first, some(rest)) = text.cut(',') else return is_digits(text)
  is_digits(first)
    and first.size <= 3
    and not first.starts_with("0")
    and rest.split(',').all(group => is_digits(group) and group.size == 3)
}

fn is_digits(text: Str) -> Bool {
  not text.is_empty() and text.bytes.all(byte => byte.is_digit())
}

pub fn show(cents: Int) -> Text {
  digits = Dollars.units(cents).text().with_commas()
  if digits.strip_prefix("-") is some(size) { "-${size}" } else { "${digits}" }
}
