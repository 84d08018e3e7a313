// A question is a problem with its choices, and an answer is what the learner did with one.
import json { Json }
import ./fraction { Fraction }
import ./mistake { Mistake }
import ./problem { Problem }

pub const choice_count = 4
pub const wrong_count = choice_count - 1

pub type Position = Int where 0 <= it < choice_count

pub type Question { pub readonly problem: Problem, pub readonly choices: [Fraction; choice_count] }
  // Exactly one choice has the correct value.
  claim @choices.count(choice => @problem.has_value(choice)) == 1
  // No two choices are equal, however they're written.
  claim every i in 0..choice_count {
    every j in 0..i { not @choices[i].equals(@choices[j]) }
  }

pub Question is Json

// Makes the wrong choices from the first of `mistakes` that give different answers. Returns none if
// they give too few.
pub fn Question.of(problem: Problem, mistakes: [Mistake], correct_at: Position) -> Question? {
  claim if result is some(question) { question.problem == problem }

  answers = mistakes.filter_map(mistake => mistake.wrong_answer(problem))
  first = try answers.first()
  second = try answers.first_where(it => not it.equals(first))
  third = try answers.first_where(it => not it.equals(first) and not it.equals(second))

  solution = problem.solution()
  var choices = [solution, first, second, third]
  choices.swap(0, correct_at)
  Question { problem, choices }
}

// Returns the choice that someone who makes this mistake would pick, if it's there and it's wrong.
pub fn Question.choice_for(self, mistake: Mistake) -> Position? {
  try @choices.find_where(choice => mistake.gives(@problem, choice))
}

// `picked` is none if the learner's answer wasn't among the choices, or they weren't sure.
pub data Answer { question: Question, picked: Position? }

pub fn Answer.value(self) -> Fraction? { @question.choices[try @picked] }

pub fn Answer.is_correct(self) -> Bool {
  @value() is some(value) and @question.problem.has_value(value)
}

// Returns whether the learner picked the wrong answer that this mistake gives.
pub fn Answer.fits(self, mistake: Mistake) -> Bool {
  @value() is some(value) and mistake.gives(@question.problem, value)
}

// Returns whether this mistake's wrong answer was among the choices, and wasn't picked.
pub fn Answer.passes_over(self, mistake: Mistake) -> Bool {
  @question.choice_for(mistake) is not none and not @fits(mistake)
}
