// Exact positive fractions, which may have a whole part. A fraction stays as it was written,
// because 2/6 and 1/3 are different things to show a learner, as are 4 7/6 and 5 1/6. So compare
// values with `equals`, and not with `==`.
import json { Json }

// No method, right or wrong, makes a larger number from a problem's two fractions.
const largest = 100_000

pub type Part = Int where 1 <= it <= largest
pub type Count = Int where 0 <= it <= largest

// With a top of 0 it's just its whole part, whatever the bottom.
pub data Fraction { whole: Count = 0, top: Count, bottom: Part }
  where 1 <= whole * bottom + top <= largest

pub Fraction is Json

pub Fraction is Shown {
  fn text(self) -> Text {
    if @top == 0 { return "{@whole}" }
    if @whole > 0 { return "{@whole} {@top}/{@bottom}" }
    if @bottom == 1 { "{@top}" } else { "{@top}/{@bottom}" }
  }
}

pub fn Fraction.new(top: Part, bottom: Part) -> Fraction { Fraction { top, bottom } }

// Returns how many pieces there are once the wholes are cut up too.
pub fn Fraction.pieces(self) -> Part { @whole * @bottom + @top }

pub fn Fraction.equals(self, other: Fraction) -> Bool {
  @pieces() * other.bottom == other.pieces() * @bottom
}

pub proof fn both_equal(value: Fraction, one: Fraction, other: Fraction) {
  require value.equals(one)
  claim value.equals(other) == one.equals(other)

  same_ratio(value.pieces(), value.bottom, one, other)
}

pub proof fn same_ratio(top: Int, bottom: Int, first: Fraction, second: Fraction) {
  require bottom > 0 and first.pieces() * bottom == top * first.bottom
  claim (second.pieces() * bottom == top * second.bottom) == second.equals(first)
}

pub fn Fraction.exceeds(self, other: Fraction) -> Bool {
  @pieces() * other.bottom > other.pieces() * @bottom
}

pub fn Fraction.flipped(self) -> Fraction { Fraction(@bottom, @pieces()) }

pub spec fn have_no_factor(top: Int, bottom: Int) -> Bool {
  every factor in 2..=bottom { top % factor != 0 or bottom % factor != 0 }
}

// It's a whole number, a proper fraction in lowest terms, or a whole number with such a fraction.
pub spec fn Fraction.is_simplest(self) -> Bool {
  @top == 0 or (@whole == 0 and @bottom == 1) or (@top < @bottom and have_no_factor(@top, @bottom))
}

pub fn Fraction.in_lowest_terms(self) -> Fraction {
  claim result.equals(self)
  claim result.top == 0 or have_no_factor(result.top, result.bottom)

  if @top == 0 { return self }
  factor = @top.gcd(@bottom)
  prove every other in 2..=@bottom / factor {
    (@top / factor) % other != 0 or (@bottom / factor) % other != 0
  } by {
    no_factor_is_left(@top, @bottom, other)
  }

  Fraction { whole: @whole, top: @top / factor, bottom: @bottom / factor }
}

proof fn no_factor_is_left(top: Part, bottom: Part, other: Int) {
  spec factor = top.gcd(bottom)

  require other >= 2

  claim (top / factor) % other != 0 or (bottom / factor) % other != 0

  if (top / factor) % other == 0 and (bottom / factor) % other == 0 {
    // A factor that's left would make a larger common divisor.
    prove top % (factor * other) == 0 and bottom % (factor * other) == 0

    // Then a larger number would divide the greatest common divisor, which can't be.
    prove factor % (factor * other) == 0
  }
}

// Makes as many wholes as it can from the pieces.
pub fn Fraction.carried(self) -> Fraction {
  claim result.equals(self) and result.top < result.bottom
  claim if @top == 0 or have_no_factor(@top, @bottom) { result.is_simplest() }

  Fraction { whole: @whole + @top / @bottom, top: @top % @bottom, bottom: @bottom }
}

// Cuts one whole into pieces.
pub fn Fraction.borrowed(self) -> Fraction {
  require @whole > 0
  claim result.equals(self)

  Fraction { whole: @whole - 1, top: @top + @bottom, bottom: @bottom }
}

// Cuts all the wholes into pieces.
pub fn Fraction.converted(self) -> Fraction {
  claim result.equals(self) and result.whole == 0

  Fraction(@pieces(), @bottom)
}

pub fn Fraction.without_whole(self) -> Fraction {
  require @top > 0

  Fraction(@top, @bottom)
}

expect Fraction(2, 6).equals(Fraction(1, 3))
expect not Fraction(33_333, 100_000).equals(Fraction(1, 3))
expect Fraction(1, 2).exceeds(Fraction(1, 3)) and not Fraction(1, 2).exceeds(Fraction(2, 4))
expect Fraction(18, 24).in_lowest_terms() == Fraction(3, 4)
expect "{Fraction(2, 6)} and {Fraction(3, 1)}" == "2/6 and 3"
