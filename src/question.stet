// A question is a problem with its choices, and an answer is what the learner did with one.
import json { Json }
import random
import ./fraction { Fraction }
import ./mistake { Mistake, gives_one_value }
import ./problem { Problem, value_is_unique }

pub const choice_count = 4
pub const wrong_count = choice_count - 1

pub type Position = Int where 0 <= it < choice_count

pub type Question { pub readonly problem: Problem, pub readonly choices: [Fraction; choice_count] }
  // Exactly one choice has the correct value.
  claim @choices.count(choice => @problem.has_value(choice)) == 1
  // No two choices are equal, however they're written.
  claim every i in 0..choice_count {
    every j in 0..i { not @choices[i].equals(@choices[j]) }
  }

pub Question is Json

// Each of these mistakes has a wrong answer to this problem, which no other mistake gives.
pub spec fn have_own_answers(problem: Problem, mistakes: [Mistake]) -> Bool {
  every mistake in mistakes { mistake.has_own_answer(problem) }
}

pub spec fn has_three_different(mistakes: [Mistake]) -> Bool {
  any a in mistakes {
    any b in mistakes {
      any c in mistakes { a != b and b != c and a != c }
    }
  }
}

// Makes the wrong choices from the first of `mistakes` that give different answers. Returns none if
// they give too few. The correct choice comes first, so shuffle a question before it's asked.
pub fn Question.of(problem: Problem, mistakes: [Mistake]) -> Question? {
  claim if result is some(question) { question.problem == problem }

  // Every choice but the correct one is written just as some mistake leaves it.
  claim if result is some(question) {
    every position, choice in question.choices {
      if position == 0 {
        problem.has_value(choice)
      } else {
        any mistake in mistakes { mistake.wrong_answer(problem) == choice }
      }
    }
  }

  // Given three mistakes whose answers differ, there's a question, and it offers those of the first
  // three.
  claim if have_own_answers(problem, mistakes) {
    if has_three_different(mistakes) { result is not none }
  }

  claim if have_own_answers(problem, mistakes) and result is some(question) {
    every mistake in mistakes.first_items(wrong_count) {
      mistake.wrong_answer(problem) is some(answer) and question.choices.has(answer)
    }
  }

  answers = mistakes.filter_map(mistake => mistake.wrong_answer(problem))
  prove if have_own_answers(problem, mistakes) { answers.size == mistakes.size }
  prove if have_own_answers(problem, mistakes) {
    every i in 0..mistakes.size { mistakes[i].wrong_answer(problem) == answers[i] }
  }

  prove if have_own_answers(problem, mistakes) {
    every i in 0..mistakes.size {
      every j in 0..mistakes.size {
        answers[i].equals(answers[j]) == (mistakes[i] == mistakes[j])
      }
    }
  }

  first = try answers.first()
  second = try answers.first_where(it => not it.equals(first))
  third = try answers.first_where(it => not it.equals(first) and not it.equals(second))

  solution = problem.solution()
  proof value_is_unique(problem, solution, first)
  proof value_is_unique(problem, solution, second)
  proof value_is_unique(problem, solution, third)
  prove not first.equals(solution) and not second.equals(solution) and not third.equals(solution)
  Question { problem, choices: [solution, first, second, third] }
}

// Every order is equally likely, so a choice's letter says nothing about it.
pub fn Question.shuffled(self, edit rng: random.Rng) -> Question {
  claim result.problem == @problem and is_permutation(result.choices, @choices)

  var choices = @choices
  rng.shuffle(edit choices)
  Question { problem: @problem, choices }
}

// Returns the choice that someone who makes this mistake would pick, if it's there and it's wrong.
pub fn Question.choice_for(self, mistake: Mistake) -> Position? {
  claim if result is some(position) { not @problem.has_value(@choices[position]) }
  claim every position, choice in @choices {
    (result == position) == mistake.gives(@problem, choice)
  }

  found = try @choices.find_where(choice => mistake.gives(@problem, choice))
  prove every position, choice in @choices {
    mistake.gives(@problem, choice) == (position == found)
  } by {
    gives_one_value(mistake, @problem, @choices[found], choice)
  }

  found
}

// `picked` is none if the learner's answer wasn't among the choices, or they weren't sure.
pub data Answer { question: Question, picked: Position? }

pub fn Answer.value(self) -> Fraction? { @question.choices[try @picked] }

// Returns the choice that was picked, as its method leaves it, or "none".
pub fn Answer.picked_text(self) -> Text {
  if @value() is some(value) { "{value}" } else { "none" }
}

pub fn Answer.is_correct(self) -> Bool {
  claim result
    == (@picked is some(position) and @question.problem.has_value(@question.choices[position]))

  @value() is some(value) and @question.problem.has_value(value)
}

// Returns whether the learner picked the wrong answer that this mistake gives.
pub fn Answer.fits(self, mistake: Mistake) -> Bool {
  claim result == (@picked is not none and @picked == @question.choice_for(mistake))

  // A correct answer is never held against anyone.
  claim if result { not @is_correct() }

  // Nor does it count for a habit of another lesson, even one with the same name.
  claim if result { mistake.topic == @question.problem.topic }

  @value() is some(value) and mistake.gives(@question.problem, value)
}

// Returns whether this mistake's wrong answer was among the choices, and wasn't picked.
pub fn Answer.passes_over(self, mistake: Mistake) -> Bool {
  claim result == (@question.choice_for(mistake) is some(offered) and @picked != offered)
  claim if result { mistake.topic == @question.problem.topic }

  @question.choice_for(mistake) is not none and not @fits(mistake)
}

// Returns a text such as "2 of 3 right".
pub fn score(answers: [Answer]) -> Text {
  "{answers.count(answer => answer.is_correct())} of {answers.size} right"
}
