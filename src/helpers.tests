// Shorthand for the tests.
import ./fraction { Fraction }
import ./problem { Operation, Problem }

// Reads a fraction such as "2/6".
pub fn fraction_of(text: Str) -> Fraction {
  (top, some(bottom)) = text.cut('/') else panic("no slash in {text}")
  Fraction(top.to_int() else panic("bad top"), bottom.to_int() else panic("bad bottom"))
}

// Reads a problem such as "1/2 + 1/3".
pub fn problem_of(text: Str) -> Problem {
  [left, sign, right] = text.words().list() else panic("not a problem: {text}")
  operation = Operation.all.first_where(it => it.sign == sign) else panic("bad sign in {text}")
  Problem { left: fraction_of(left), operation, right: fraction_of(right) }
}
