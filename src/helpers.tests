// Shorthand for the tests.
import ./fraction { Fraction }
import ./mistake { Mistake, habit_of, mistakes_in }
import ./problem { Topic, Problem }
import ./question { Answer, Question }

// Reads a number such as "2/6", "4 7/6" or "5".
pub fn fraction_of(text: Str) -> Fraction {
  match text.replace("/", " ").words().map(word => word.to_int() else panic("bad number: {text}")) {
    [whole] => Fraction { whole, top: 0, bottom: 1 }
    [top, bottom] => Fraction(top, bottom)
    [whole, top, bottom] => Fraction { whole, top, bottom }
    else => panic("bad number: {text}")
  }
}

// Reads a problem such as "1/2 + 1/3" or "3 1/2 + 1 2/3".
pub fn problem_of(text: Str) -> Problem {
  for topic in Topic.all {
    if text.cut_text(" {topic.operation.sign} ") is (left, some(right))
        and topic.is_mixed() == right.contains(" ") {
      return Problem { left: fraction_of(left), topic, right: fraction_of(right) }
    }
  }

  panic("not a problem: {text}")
}

// Works out simplest form the slow way, with none of the program's arithmetic.
pub fn simplest_form(number: Fraction) -> Fraction {
  var whole = number.whole, top = number.top, bottom = number.bottom
  while top >= bottom { (whole, top) = (whole + 1, top - bottom) }
  for factor in reverse 2..top + 1 {
    if top % factor == 0 and bottom % factor == 0 {
      (top, bottom) = (top / factor, bottom / factor)
    }
  }

  Fraction { whole, top, bottom }
}

// Offers the answers of the first mistakes in the table, with the correct choice first.
pub fn question_of(text: Str) -> Question {
  problem = problem_of(text)
  Question.of(problem, mistakes_in(problem.topic)) else panic("too few choices for {text}")
}

// Reads an answer such as "1/2 + 1/3 = 2/5", or "1/2 + 1/3 = ?" for none of the choices.
pub fn answer_of(text: Str) -> Answer {
  (problem, some(value)) = text.cut_text(" = ") else panic("no answer in {text}")
  question = question_of(problem)
  if value == "?" { return Answer { question, picked: none } }
  picked = question.choices.find_where(choice => choice.equals(fraction_of(value)))
  Answer { question, picked: picked else panic("not a choice: {text}") }
}

// What doesn't fit on a screen gets an ellipsis or a scroll bar.
pub fn is_cut_off(screen: Str) -> Bool { screen.contains("…") or screen.contains("┃") }

pub fn names_a_mistake(shown: Str) -> Bool {
  Mistake.all.any(mistake => shown.contains(habit_of(mistake)))
}
