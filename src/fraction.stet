// Exact positive fractions, which may have a whole part. A fraction stays as it was written,
// because 2/6 and 1/3 are different things to show a learner, as are 4 7/6 and 5 1/6. So compare
// values with `equals`, and not with `==`.
import json { Json }

// No method, right or wrong, makes a larger number from a problem's two fractions.
const largest = 100_000

pub type Part = Int where 1 <= it <= largest
pub type Count = Int where 0 <= it <= largest

// With a top of 0 it's just its whole part, whatever the bottom.
pub data Fraction { whole: Count = 0, top: Count, bottom: Part }
  where 1 <= whole * bottom + top <= largest

pub Fraction is Json

pub Fraction is Shown {
  fn text(self) -> Text {
    if @top == 0 { return "{@whole}" }
    if @whole > 0 { return "{@whole} {@top}/{@bottom}" }
    if @bottom == 1 { "{@top}" } else { "{@top}/{@bottom}" }
  }
}

pub fn Fraction.new(top: Part, bottom: Part) -> Fraction { Fraction { top, bottom } }

// Returns how many pieces there are once the wholes are cut up too.
pub fn Fraction.pieces(self) -> Part { @whole * @bottom + @top }

pub fn Fraction.equals(self, other: Fraction) -> Bool {
  @pieces() * other.bottom == other.pieces() * @bottom
}

pub fn Fraction.exceeds(self, other: Fraction) -> Bool {
  @pieces() * other.bottom > other.pieces() * @bottom
}

pub fn Fraction.flipped(self) -> Fraction { Fraction(@bottom, @pieces()) }

pub fn Fraction.in_lowest_terms(self) -> Fraction {
  claim result.equals(self)

  if @top == 0 { return self }
  factor = @top.gcd(@bottom)
  Fraction { whole: @whole, top: @top / factor, bottom: @bottom / factor }
}

// Makes as many wholes as it can from the pieces.
pub fn Fraction.carried(self) -> Fraction {
  claim result.equals(self) and result.top < result.bottom

  Fraction { whole: @whole + @top / @bottom, top: @top % @bottom, bottom: @bottom }
}

// Cuts one whole into pieces.
pub fn Fraction.borrowed(self) -> Fraction {
  require @whole > 0
  claim result.equals(self)

  Fraction { whole: @whole - 1, top: @top + @bottom, bottom: @bottom }
}

// Cuts all the wholes into pieces.
pub fn Fraction.converted(self) -> Fraction {
  claim result.equals(self) and result.whole == 0

  Fraction(@pieces(), @bottom)
}

pub fn Fraction.without_whole(self) -> Fraction {
  require @top > 0

  Fraction(@top, @bottom)
}

expect Fraction(2, 6).equals(Fraction(1, 3))
expect not Fraction(33_333, 100_000).equals(Fraction(1, 3))
expect Fraction(1, 2).exceeds(Fraction(1, 3)) and not Fraction(1, 2).exceeds(Fraction(2, 4))
expect Fraction(18, 24).in_lowest_terms() == Fraction(3, 4)
expect "{Fraction(2, 6)} and {Fraction(3, 1)}" == "2/6 and 3"
