// Amounts of money. All arithmetic is in whole cents.

// A total has to share a 64-bit word with its set while a table is sorted.
pub const max_cents = 999_999_999_999

pub type Cents = Int where -max_cents <= it <= max_cents

// What an error message says of text that `parse` refuses.
pub const expected_form = "must be an amount such as 1,234.50, in whole cents and below ten billion"

type Dollars = Decimal(2)

// Reads an amount such as 1234.5, $1,234.50 or -80. It refuses 1.500 and 12,50, which mean
// different amounts in different countries.
pub fn parse(text: Str) -> Cents? {
  number = text.trim_prefix("-").trim_prefix("$")
  (whole, fraction) = number.cut('.')
  if not is_whole_number(whole) { return none }
  if fraction is some(digits) and not (is_digits(digits) and digits.size <= 2) { return none }

  cents = (try Dollars.read(number.replace(",", ""))).units
  Cents.of(if text.starts_with("-") { -cents } else { cents })
}

pub fn format(cents: Int) -> Text { Dollars.units(cents).text().with_commas() }

// Accepts plain digits, or digits with a comma before every group of three.
fn is_whole_number(text: Str) -> Bool {
  (first, rest) = text.cut(',')
  some(groups) = rest else return is_digits(first)
  is_digits(first)
    and first.size <= 3
    and not first.starts_with("0")
    and groups.split(',').all(group => is_digits(group) and group.size == 3)
}

fn is_digits(text: Str) -> Bool {
  not text.is_empty() and text.bytes.all(byte => byte.is_digit())
}

// An amount on the command line.
pub data Amount { cents: Cents }

pub Amount is Shown {
  fn text(self) -> Text { format(@cents) }
}

pub Amount is FromText {
  misfit = expected_form

  fn read(text: Str) -> Amount? { Amount { cents: try parse(text) } }
}
