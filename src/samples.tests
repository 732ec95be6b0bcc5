// The inputs that tests in several files share, and the ranges that generated ones are drawn from.
import ./applications { Applications, Entry }
import ./odds { Day }

pub fn entries_of(text: Str) -> List<Entry> {
  text.words().map(word => Entry.read(word) else panic("a test's entries are valid"))
}

pub fn day_of(quota: Int, entries: Str) -> Day {
  applications = Applications(entries_of(entries)) catch _ { panic("a test's day is valid") }
  Day { quota, applications }
}

pub type SmallSize = Int where 1 <= it <= 9
pub type SmallQuota = Int where 1 <= it <= 16
pub type SmallOverrun = Int where 0 <= it <= 4
pub type FewParties = List<SmallSize> where 1 <= it.size <= 5
pub type Hundredths = Int where 0 <= it <= 10_000

// How many people a party has beyond the highest cap.
pub type Excess = Int where 1 <= it <= 30

// A whole number that's beyond an Int, by a little or by many digits.
pub data Huge { leading_zeros: u8, beyond: u32, more_digits: List<u8> }

pub fn Huge.digits(self) -> Text {
  more = @more_digits.map(digits => "{digits}").join("")
  "{"0".repeat(@leading_zeros)}{i128(Int.max_value()) + 1 + @beyond}{more}"
}
