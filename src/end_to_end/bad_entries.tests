// How a mistyped SIZE=COUNT entry is refused.
import shlex
import server/scenarios
import ../applications { Entry }
import ../main { with_tool }
import ../samples { FewParties }
import ./helpers { expect_bad_entry }

test "the first mistyped entry is quoted" with scenarios {
  with_tool(() => {
    expect_bad_entry("-q 10 1=5 2=5 4-3 6=1", "4-3")
    expect_bad_entry("-q 10 1=5 0=7 2=x", "0=7")
  })
}

const typing: List<Text> = ["0", "4", "9", "=", "-", "+", ".", ",", "x", " ", "\\", "\"", "'", "–"]

type Key = Int where 0 <= it < typing.size
type Keys = List<Key> where it.size <= 30

test "whatever is mistyped, and wherever, the first bad entry is quoted as it was typed" (
  before: FewParties,
  keys: Keys,
  later_keys: Keys,
) with scenarios {
  typed = keys.map(key => typing[key]).join("")
  if Entry.read(typed) is not none { return }

  good = before.map(size => "{size}=1").join(" ")
  bad = shlex.join([typed])
  later = shlex.join([later_keys.map(key => typing[key]).join("")])
  with_tool(() => {
    expect_bad_entry("-q 10 {good} -- {bad} {later}", typed)

    // Without the --, a leading dash could make it an option. It's never the first word, since
    // run_command would take x=4 there for an environment variable.
    if not typed.starts_with("-") {
      expect_bad_entry("-e {bad} {good} -q 10 -- {later}", typed)
      expect_bad_entry("-eq10 {good} --target=50 -o 1 {bad} {good}", typed)
    }
  })
}
