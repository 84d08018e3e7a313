// Exact positive fractions. A fraction stays as it was written, because 2/6 and 1/3 are different
// things to show a learner. So compare values with `equals`, and not with `==`.
import json { Json }

// No method, right or wrong, makes a larger number from a problem's two fractions.
pub type Part = Int where 1 <= it <= 100_000

pub data Fraction { top: Part, bottom: Part }

pub Fraction is Json

pub Fraction is Shown {
  fn text(self) -> Text {
    if @bottom == 1 { "{@top}" } else { "{@top}/{@bottom}" }
  }
}

pub fn Fraction.new(top: Part, bottom: Part) -> Fraction { Fraction { top, bottom } }

pub fn Fraction.equals(self, other: Fraction) -> Bool { @top * other.bottom == other.top * @bottom }

pub fn Fraction.exceeds(self, other: Fraction) -> Bool { @top * other.bottom > other.top * @bottom }

pub fn Fraction.flipped(self) -> Fraction { Fraction(@bottom, @top) }

pub fn Fraction.in_lowest_terms(self) -> Fraction {
  claim result.equals(self)

  factor = @top.gcd(@bottom)
  Fraction(@top / factor, @bottom / factor)
}

expect Fraction(2, 6).equals(Fraction(1, 3))
expect not Fraction(33_333, 100_000).equals(Fraction(1, 3))
expect Fraction(1, 2).exceeds(Fraction(1, 3)) and not Fraction(1, 2).exceeds(Fraction(2, 4))
expect Fraction(18, 24).in_lowest_terms() == Fraction(3, 4)
expect "{Fraction(2, 6)} and {Fraction(3, 1)}" == "2/6 and 3"
