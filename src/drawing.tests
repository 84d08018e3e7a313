import ./fraction { Part }
import ./helpers { fraction_of, problem_of }
import ./problem { every_problem }

test "fractions are stacked, and a mixed number has its whole beside it" {
  var line = Line.of_problem(problem_of("3/4 + 5/6"))
  line.add_equal(:single(Fraction(19, 12)))
  line.add_equal(:single(fraction_of("1 7/12")))
  expect line.rows
    == [" 3     5     19        7 ", "─── + ─── = ──── = 1 ────", " 4     6     12       12 "]
}

test "a choice is also shown in lowest terms" {
  expect Line.of_choice(:add, Fraction(2, 5)).rows == [" 2 ", "───", " 5 "]
  expect Line.of_choice(:add, Fraction(2, 6)).rows == [" 2     1 ", "─── = ───", " 6     3 "]
  expect Line.of_choice(:add, Fraction(6, 2)).rows == [" 6     ", "─── = 3", " 2     "]
}

test "a number with no pieces is drawn as its whole part" {
  expect Line.of_choice(:add, Fraction { whole: 4, top: 0, bottom: each(1, 2) }).rows
    == [" ", "4", " "]
}

fn words_in(row: Str) -> Text { row.words().list().join(" ") }

test "any problem is drawn with its own numbers and sign" {
  (topic, sign): (Topic, Str) =
    each((:add, "+"), (:subtract, "-"), (:multiply, "×"), (:divide, "÷"))
  for problem in every_problem(topic) {
    [tops, middle, bottoms] = Line.of_problem(problem).rows
    expect words_in(tops) == "{problem.left.top} {problem.right.top}"
    expect words_in(middle.replace("─", "")) == sign
    expect words_in(bottoms) == "{problem.left.bottom} {problem.right.bottom}"
  }
}

test "any problem with mixed numbers is drawn with each whole part beside its fraction" {
  for problem in every_problem(each(Topic.all.filter(it => it.is_mixed()))) {
    (left, right) = (problem.left, problem.right)
    stacked = [left, right].filter(it => it.top > 0)
    [tops, middle, bottoms] = Line.of_problem(problem).rows
    expect words_in(tops) == stacked.map(it => "{it.top}").join(" ")
    expect words_in(bottoms) == stacked.map(it => "{it.bottom}").join(" ")
    expect middle
      == "{left.whole}{if left.top > 0 { " ───" } else { "" }} {problem.topic.operation.sign} {right.whole} ───"
  }
}

test "a step's work is drawn with its own sign, and not the problem's" {
  var line = Line.of_problem(problem_of("3/4 ÷ 1/8"))
  line.add_equal(:pair(Fraction(3, 4), :multiply, Fraction(8, 1)))
  expect line.rows == [" 3     1     3     8 ", "─── ÷ ─── = ─── × ───", " 4     8     4     1 "]
}

test "any choice is drawn with its own numbers, and then in lowest terms" (
  top: Part,
  bottom: Part,
) {
  choice = Fraction(top, bottom)
  var factor = min(choice.top, choice.bottom)
  while choice.top % factor != 0 or choice.bottom % factor != 0 { factor -= 1 }
  lowest = Fraction(choice.top / factor, choice.bottom / factor)
  stacked =
    (if factor > 1 { [choice, lowest][..] } else { [choice][..] }).filter(it => it.bottom > 1)

  [tops, middle, bottoms] = Line.of_choice(:add, choice).rows
  expect words_in(tops) == stacked.map(it => "{it.top}").join(" ")
  expect words_in(bottoms) == stacked.map(it => "{it.bottom}").join(" ")
  expect words_in(middle.replace("─", "").replace("=", ""))
    == if lowest.bottom == 1 { "{lowest.top}" } else { "" }
}

test "the bars for any problem are as long as each other, and have the right pieces filled" {
  for problem in every_problem(:add) {
    (left, right) = problem.renamed()
    whole = bar(left, left.bottom).char_count()
    for value in [problem.left, problem.right, left, right] {
      drawn = bar(value, problem.common_bottom())
      pieces = drawn.words().list()
      expect pieces.size == value.bottom and pieces.count(it => it.contains("█")) == value.top
      expect drawn.char_count() == whole
    }
  }
}

test "a renamed fraction fills as much of its bar, in smaller pieces" {
  expect bar(Fraction(1, 4), 12) == "███████████ ░░░░░░░░░░░ ░░░░░░░░░░░ ░░░░░░░░░░░"
  expect bar(Fraction(3, 12), 12) == "███ ███ ███ ░░░ ░░░ ░░░ ░░░ ░░░ ░░░ ░░░ ░░░ ░░░"
}

test "a whole is as long as its pieces, and has the same left over beside it" {
  bottom = each(2..=40)
  for left_over in 0..bottom {
    cut = two_bars(Fraction(bottom + left_over, bottom))
    joined = two_bars(Fraction { whole: 1, top: left_over, bottom })
    ((pieces, cut_rest), (whole, rest)) = (cut.cut_text("   "), joined.cut_text("   "))
    expect whole == "█".repeat(pieces.char_count()) and filled_pieces(pieces) == bottom
    expect rest == cut_rest and filled_pieces(rest else "") == left_over
    expect rest.map(it => it.char_count()) == if left_over > 0 { whole.char_count() } else { none }
  }
}

fn filled_pieces(drawn: Str) -> Int {
  drawn.count("▌") + drawn.words().list().count(piece => piece.contains("█"))
}

test "work that's too wide for one line goes on to the next" {
  works: List<Work> = [:single(fraction_of("4 7/6")), :single(fraction_of("5 1/6"))]
  middles = lines_of_work(problem_of("3 1/2 + 1 2/3"), works, 28).map(line => line.rows[1])
  expect middles == ["3 ─── + 1 ─── = 4 ───", " = 5 ───"]
  expect lines_of_work(problem_of("3 1/2 + 1 2/3"), works, 29).size == 1
}
