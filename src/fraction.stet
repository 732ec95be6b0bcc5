// Exact fractions of any size, none of them negative.
import big { Nat }

// It needn't be in lowest terms, so compare values with `is_less` and not with `==`.
pub data Fraction { numerator: Nat, denominator: Nat } where not denominator.is_zero()

pub fn natural(number: Int) -> Nat {
  require number >= 0
  claim result.value() == number

  Nat.from_u64(u64(number))
}

pub fn Fraction.new(numerator: Int, denominator: Int) -> Fraction {
  require numerator >= 0, denominator > 0
  claim result.numerator.value() == numerator and result.denominator.value() == denominator

  Fraction { numerator: natural(numerator), denominator: natural(denominator) }
}

pub spec fn at_most(a: Fraction, b: Fraction) -> Bool {
  a.numerator.value() * b.denominator.value() <= b.numerator.value() * a.denominator.value()
}

pub proof fn at_most_is_transitive(a: Fraction, b: Fraction, c: Fraction) {
  claim if at_most(a, b) and at_most(b, c) { at_most(a, c) }
}

// Whether `difference` is `high` minus `low`.
pub spec fn is_difference(difference: Fraction, high: Fraction, low: Fraction) -> Bool {
  difference.denominator.value() == high.denominator.value() * low.denominator.value()
    and difference.numerator.value()
      == high.numerator.value() * low.denominator.value()
        - low.numerator.value() * high.denominator.value()
}

pub fn Fraction.is_less(self, other: Fraction) -> Bool {
  claim result == not at_most(other, self)

  @numerator.mul(other.denominator).compare(other.numerator.mul(@denominator)) < 0
}

pub fn Fraction.minus(self, other: Fraction) -> Fraction {
  proved require at_most(other, self)
  claim is_difference(result, self, other)

  numerator = @numerator.mul(other.denominator).checked_sub(other.numerator.mul(@denominator))
    else panic("the second fraction is the smaller")
  Fraction { numerator, denominator: @denominator.mul(other.denominator) }
}

// Whether the fraction is `numerator` over `denominator`, in any terms.
pub spec fn has_value(fraction: Fraction, numerator: Int, denominator: Int) -> Bool {
  fraction.numerator.value() * denominator == numerator * fraction.denominator.value()
}

// This uses the least common denominator. Days' denominators share most of their factors, so their
// product over a season would be far longer.
pub fn Fraction.plus(self, other: Fraction) -> Fraction {
  claim has_value(
    result,
    @numerator.value() * other.denominator.value() + other.numerator.value() * @denominator.value(),
    @denominator.value() * other.denominator.value(),
  )

  common = @denominator.gcd(other.denominator)
  own_factor = divide_exactly(other.denominator, common)
  other_factor = divide_exactly(@denominator, common)
  Fraction {
    numerator: @numerator.mul(own_factor).add(other.numerator.mul(other_factor)),
    denominator: @denominator.mul(own_factor),
  }
}

// A sum of fractions as it's done by hand, over the product of their denominators.
pub spec fn sum_denominator(values: [Fraction]) -> Int {
  claim result > 0

  last = values.last() else return 1
  sum_denominator(values[..values.size - 1]) * last.denominator.value()
}

pub spec fn sum_numerator(values: [Fraction]) -> Int {
  last = values.last() else return 0
  rest = values[..values.size - 1]
  sum_numerator(rest) * last.denominator.value() + last.numerator.value() * sum_denominator(rest)
}

pub fn total(values: [Fraction]) -> Fraction {
  claim has_value(result, sum_numerator(values), sum_denominator(values))

  var sum = Fraction(0, 1)
  for done, value in values {
    invariant has_value(sum, sum_numerator(values[..done]), sum_denominator(values[..done]))

    sum = sum.plus(value)
  }

  sum
}

pub data Weighted { value: Fraction, weight: Int } where weight > 0

fn Weighted.product(self) -> Fraction {
  claim result.numerator.value() == @value.numerator.value() * @weight
  claim result.denominator == @value.denominator

  Fraction { ..@value, numerator: @value.numerator.mul(natural(@weight)) }
}

pub spec fn is_equal(a: Fraction, b: Fraction) -> Bool { at_most(a, b) and at_most(b, a) }

pub fn average(terms: [Weighted]) -> Fraction {
  require terms.size > 0
  claim if terms.map(term => term.product()) returns products {
    has_value(
      result,
      sum_numerator(products),
      sum_denominator(products) * terms.sum(term => term.weight),
    )
  }

  claim if terms.size == 1 { is_equal(result, terms[0].value) }

  var weights = Nat.zero()
  for done, term in terms {
    invariant weights.value() == terms[..done].sum(earlier => earlier.weight)

    weights = weights.add(natural(term.weight))
  }

  sum = total(terms.map(term => term.product()))
  Fraction { ..sum, denominator: sum.denominator.mul(weights) }
}

// Divides by a number that's known to be a factor.
pub fn divide_exactly(dividend: Nat, factor: Nat) -> Nat {
  claim result.value() * factor.value() == dividend.value()

  division = dividend.div_rem(factor) else panic("a factor isn't zero")
  if not division.remainder.is_zero() { panic("a factor leaves no remainder") }
  division.quotient
}

// Writes the fraction in lowest terms, as in 5/12, or as a whole number if it is one.
pub fn Fraction.exact_text(self) -> Text {
  common = @numerator.gcd(@denominator)
  numerator = divide_exactly(@numerator, common)
  denominator = divide_exactly(@denominator, common)
  if denominator == natural(1) { "{numerator}" } else { "{numerator}/{denominator}" }
}

test "a fraction is written in lowest terms" {
  expect Fraction(10, 24).exact_text() == "5/12"
  expect Fraction(0, 7).exact_text() == "0"
  expect Fraction(21, 7).exact_text() == "3"
}

test "fractions that a float couldn't tell apart are compared and subtracted exactly" {
  third = Fraction(1, 3)
  nearly = Fraction(333_333_333_333_333_333, 1_000_000_000_000_000_000)
  expect nearly.is_less(third) and not third.is_less(nearly)
  expect not third.is_less(Fraction(2, 6))
  expect third.minus(nearly).exact_text() == "1/3000000000000000000"
}

test "a total is exact, and its denominator doesn't grow with each term" {
  expect total([Fraction(1, 6), Fraction(3, 10), Fraction(0, 7)]).exact_text() == "7/15"
  expect total(List.filled(100, Fraction(1, 6))) == Fraction(100, 6)
}

test "an average goes by weights, which may add up to more than an Int holds" {
  step = each(1, Int.max_value() / 3)
  light = Weighted { value: Fraction(1, 2), weight: step }
  heavy = Weighted { value: Fraction(1, 3), weight: 3 * step }
  expect average([light, heavy]).exact_text() == "3/8"
}
