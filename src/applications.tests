import ./samples { entries_of }

test "an entry is a size and a count" {
  expect Entry.read("4=12") == Entry { size: 4, count: 12 }
  expect Entry.read("4=0") == Entry { size: 4, count: 0 }
}

test "any entry is read back as it's written" (entry: Entry) {
  expect Entry.read("{entry}") == entry
}

test "anything else isn't an entry" {
  text = each("", "4", "4=", "=4", "0=3", "-1=3", "4=-1", "4=1.5", "4=1=1", "1=9223372036854775808")
  expect Entry.read(text) is none
}

test "entries are sorted, added up by size, and dropped if they're empty" {
  applications = Applications(entries_of("4=1 2=3 9=0 4=2 1=1"))
  expect applications.by_size == entries_of("1=1 2=3 4=3")
  expect applications.parties() == 7
  expect applications.people == 19
}

test "a day needs a party, and a number of people that can be counted" {
  expect Applications(entries_of(each("", "3=0"))) fails :no_parties
  expect Applications(entries_of("2=9223372036854775807")) fails :too_many_people
  expect Applications(entries_of("1=9223372036854775807 1=1")) fails :too_many_people
}
