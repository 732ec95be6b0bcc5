// Tells a number that's too large from one that's mistyped, so that a refusal gives the true
// reason.

pub const too_large: Text = "too large: the limit is {Int.max_value()}"

fn is_digits(text: Str) -> Bool { text != "" and text.bytes.all(byte => byte.is_digit()) }

// Whether a number is plain digits, but more than an Int can hold.
pub fn is_too_large(number: Str) -> Bool { is_digits(number) and number.parse_digits(10) is none }

// Whether an entry is two numbers, of which at least one is too large.
pub fn has_too_large_number(entry: Str) -> Bool {
  (size, some(count)) = entry.cut('=') else return false
  is_digits(size) and is_digits(count) and (is_too_large(size) or is_too_large(count))
}
