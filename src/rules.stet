// The rules for the last places: what happens to a party when its name is drawn.

pub type PartySize = Int where it >= 1
pub type Places = Int where it >= 0

pub type Rule = skip | stop | overrun(Places)

// The rules of every report, in the order of its columns.
pub fn compared_rules(overrun: Places) -> List<Rule> { [:skip, :stop, :overrun(overrun)] }

// There's no verdict that admits part of a party.
pub type Verdict = admit | pass_over | end_draw

// How many people the rule may admit beyond the quota.
pub fn Rule.allowance(self) -> Places {
  claim result == if self is :overrun(extra) { extra } else { 0 }

  match self {
    :skip | :stop => 0
    :overrun(extra) => extra
  }
}

// Whether a party is larger than the rule's cap, and so takes no part in its draw. Which sizes
// count in a gap, make a day busy or get a warning all follows from this.
pub fn Rule.sets_aside(self, quota: Places, size: PartySize) -> Bool {
  claim result == (size > quota + @allowance())

  size - quota > @allowance()
}

// Decides on a party that's drawn while `places_left` of the quota are free. After an overrun,
// `places_left` is negative.
pub fn Rule.verdict(self, places_left: Int, size: PartySize) -> Verdict {
  // Nobody is admitted beyond the cap, or once the quota is full.
  claim if result is :admit { places_left > 0 and size <= places_left + @allowance() }

  // Nobody is turned away who could be admitted.
  claim if places_left > 0 and size <= places_left + @allowance() { result is :admit }

  // Only the stop rule ends the draw while places are free, and it passes over nobody.
  claim if result is :end_draw { places_left <= 0 or self is :stop }
  claim if result is :pass_over { places_left > 0 and self is not :stop }

  if places_left <= 0 { return :end_draw }
  if size - places_left <= @allowance() { return :admit }
  if self is :stop { :end_draw } else { :pass_over }
}

pub fn Rule.admits(self, places_left: Int, size: PartySize) -> Bool {
  claim result == (places_left > 0 and size <= places_left + @allowance())

  @verdict(places_left, size) is :admit
}

// How many people a rule admits when parties come up in this order. The program never follows a
// single order, so a test in draw.tests checks that its odds are the average of this.
pub spec fn people_admitted(rule: Rule, quota: Places, order: [PartySize]) -> Int {
  people_drawn(rule, quota, order.filter(size => not rule.sets_aside(quota, size)))
}

spec fn people_drawn(rule: Rule, places_left: Int, order: [PartySize]) -> Int {
  size = order.first() else return 0
  match rule.verdict(places_left, size) {
    :admit => size + people_drawn(rule, places_left - size, order[1..])
    :pass_over => people_drawn(rule, places_left, order[1..])
    :end_draw => 0
  }
}

// Whatever the order, a whole draw stays within the cap.
pub proof fn no_draw_exceeds_the_cap(rule: Rule, quota: Places, order: [PartySize]) {
  claim people_admitted(rule, quota, order) <= quota + rule.allowance()

  the_rest_is_within_the_cap(rule, quota, order.filter(size => not rule.sets_aside(quota, size)))
}

proof fn the_rest_is_within_the_cap(rule: Rule, places_left: Places, order: [PartySize]) {
  claim people_drawn(rule, places_left, order) <= places_left + rule.allowance()

  if order.first() is some(size) {
    the_rest_is_within_the_cap(rule, places_left, order[1..])
    if size <= places_left {
      the_rest_is_within_the_cap(rule, places_left - size, order[1..])
    }
  }
}

// A party that doesn't fit now never will, and nor will a larger one. So the draw can forget them.
pub proof fn a_misfit_stays_one(
  rule: Rule,
  left: Int,
  size: PartySize,
  later: Int,
  larger: PartySize,
) {
  require later <= left, larger >= size
  claim if not rule.admits(left, size) { not rule.admits(later, larger) }
}

test "a party of 4 is drawn with 3 places left" {
  expect Rule.skip.verdict(3, 4) == :pass_over
  expect Rule.stop.verdict(3, 4) == :end_draw
  expect Rule.overrun(1).verdict(3, 4) == :admit
}

test "a party that's too large for the overrun is passed over" {
  expect Rule.overrun(1).verdict(3, 5) == :pass_over
}

test "a party may take the very last place, and then the draw is over" {
  rule = each(Rule.skip, Rule.stop, Rule.overrun(2))
  expect rule.verdict(3, 3) == :admit
  expect rule.verdict(0, 1) == :end_draw
}
