// What a cell looks like as a number. These only raise doubts, and no value is read with them.
import unicode

// Whether a comma between these would look just like the one in 1,500.
pub fn make_thousands(before: Str, after: Str) -> Bool {
  1 <= before.size <= 3 and after.size == 3 and is_digits(before) and is_digits(after)
}

// The digits of a whole number that's alone or before a unit, without its thousands marks or any
// zeros in front. It may be of any size, since 1,500 isn't meant as 1 even where it's over a limit.
pub fn whole_number(cell: Str) -> Text? {
  (first, after_first) = cut_digits(cell)
  var digits = Text(first), rest = after_first
  while rest.strip_prefix(",").map(cut_digits) is some((group, after))
      and make_thousands(first, group) {
    digits.add(group)
    rest = after
  }

  if first.is_empty() or not may_be_unit(rest) { return none }
  significant = unicode.split_prefix_where(digits, c => c == '0').1
  if significant.is_empty() { "0" } else { significant }
}

fn cut_digits(text: Str) -> (Str, Str) { unicode.split_prefix_where(text, c => c.is_digit()) }

// Whatever follows a number may be its unit, unless it makes that a price, or goes on with it as
// in 12.50, 3/4 or 2027-01-09.
fn may_be_unit(rest: Str) -> Bool {
  goes_on = rest.size > 1 and rest[0] is '.' | ',' | '/' | '-' | ':' and rest[1].is_digit()
  not goes_on and rest.trim_start().chars.first().map(is_currency_sign) != true
}

pub fn is_currency_sign(c: Char) -> Bool { unicode.category(c) is :currency_symbol }

pub fn is_digits(text: Str) -> Bool { text.parse_digits(10) is not none }
