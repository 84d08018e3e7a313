// Builds the next question from the answers so far.
part builder_proofs

import random
import ./diagnosis { suspects }
import ./fraction { Fraction }
import ./mistake { Mistake, mistakes_in }
import ./problem { Operation, Problem, every_problem }
import ./question { Answer, Question, has_three_different, wrong_count }

// This keeps the arithmetic easy, so that a wrong answer comes from the method and not the numbers.
const max_common_bottom = 24

// Taking the best of a few questions, and not the best of all, gives classmates different ones.
const sample_size = 12

// In subtracting mixed numbers, about one problem in this many starts with a whole number.
const whole_start_odds = 5

pub fn is_friendly(problem: Problem) -> Bool {
  problem.common_bottom() <= max_common_bottom
    and problem.left != problem.right
    and [problem.left, problem.right].all(
      it => it == it.in_lowest_terms() and it.bottom is not 7 | 11
    )
}

// It has easy numbers, and would separate any suspects.
pub spec fn tells_all_apart(problem: Problem) -> Bool {
  is_friendly(problem) and every mistake: Mistake {
    if mistake.operation == problem.operation { mistake.has_own_answer(problem) }
  }
}

// Returns whether this mistake has a wrong choice to itself, which no other mistake gives.
fn singles_out(question: Question, mistake: Mistake) -> Bool {
  position = question.choice_for(mistake) else return false
  choice = question.choices[position]
  Mistake.all.all(other => other.gives(question.problem, choice) == (other == mistake))
}

// Returns the position of the latest answer whose choices had this mistake's, or -1 if none did.
fn last_offered(answers: [Answer], mistake: Mistake) -> Int {
  claim (result < 0) == every answer in answers { answer.question.choice_for(mistake) is none }

  answers.find_last_where(answer => answer.question.choice_for(mistake) is not none) else -1
}

// There's a wrong choice for each of `leading`, and `others` can fill any that are left. A mistake
// that's owed a choice is next in line for one.
spec fn fills_choices(
  operation: Operation,
  leading: [Mistake],
  others: [Mistake],
  owed: Mistake?,
) -> Bool {
  leading.size <= wrong_count
    and has_three_different(others)
    and (owed is none or (leading.size < wrong_count and owed == others.first()))
    and (every mistake in leading { mistake.operation == operation })
    and (every mistake in others { mistake.operation == operation })
}

// Returns none unless the question singles out all of `leading`, and offers the answer of `owed`.
// Any choices that are left go to the first of `others`.
fn question_separating(
  problem: Problem,
  leading: [Mistake],
  others: [Mistake],
  owed: Mistake?,
) -> Question? {
  claim if result is some(question) and owed is some(mistake) {
    question.choice_for(mistake) is not none
  }

  claim if result is some(question) {
    question.problem == problem and every mistake in leading { singles_out(question, mistake) }
  }

  claim if tells_all_apart(problem) and fills_choices(problem.operation, leading, others, owed) {
    result is not none
  }

  mistakes = leading + others
  spec is_sure =
    tells_all_apart(problem) and fills_choices(problem.operation, leading, others, owed)
  question = try Question.of(problem, mistakes)
  prove every mistake in leading {
    if is_sure { singles_out(question, mistake) }
  } by {
    own_answer_singles_out(question, mistake)
  }

  if owed is some(mistake) and question.choice_for(mistake) is none { return none }
  if leading.all(mistake => singles_out(question, mistake)) { question } else { none }
}

// Returns every question with easy numbers that singles out all of `leading` and offers `owed`.
fn questions_separating(
  operation: Operation,
  leading: [Mistake],
  others: [Mistake],
  owed: Mistake? = none,
) -> List<Question> {
  claim every question in result {
    if owed is some(mistake) { question.choice_for(mistake) is not none }
  }

  claim every question in result {
    question.problem.operation == operation and is_friendly(question.problem)
  }

  claim every question in result {
    every mistake in leading { singles_out(question, mistake) }
  }

  claim if fills_choices(operation, leading, others, owed) { result.size > 0 }
  claim every problem: Problem {
    if fills_choices(operation, leading, others, owed)
        and problem.operation == operation
        and tells_all_apart(problem) {
      any question in result { question.problem == problem }
    }
  }

  var questions = List<Question>()
  problems = every_problem(operation)
  spec telling = telling_problem(operation)
  for at, problem in problems {
    invariant if fills_choices(operation, leading, others, owed) and problems[..at].has(telling) {
      questions.size > 0
    }

    invariant every done in problems[..at] {
      if fills_choices(operation, leading, others, owed) and tells_all_apart(done) {
        any question in questions { question.problem == done }
      }
    }

    if not is_friendly(problem) { continue }
    if question_separating(problem, leading, others, owed) is some(question) {
      questions.push(question)
    }
  }

  questions
}

// Returns the operation's mistakes, starting with those that have gone longest without a choice.
// Going by how often they've had one would shut out a habit that was suspected for a long time.
fn longest_waiting_first(
  operation: Operation,
  answers: [Answer],
  edit rng: random.Rng,
) -> List<Mistake> {
  claim every mistake: Mistake { result.has(mistake) == (mistake.operation == operation) }
  claim every mistake in result {
    last_offered(answers, result[0]) <= last_offered(answers, mistake)
  }

  var mistakes = mistakes_in(operation)
  rng.shuffle(edit mistakes)
  mistakes.sort_by(mistake => last_offered(answers, mistake))
  mistakes
}

// The first three suspects each have a wrong choice that no other mistake would pick. That leaves
// no room for the rest, so the answer can count neither for them nor against them.
pub spec fn separates(question: Question, suspected: [Mistake]) -> Bool {
  every rank, mistake in suspected {
    if rank < 3 {
      question.choice_for(mistake) is some(own)
        and every other: Mistake { other == mistake or question.choice_for(other) != own }
    } else {
      question.choice_for(mistake) is none
    }
  }
}

// It's one of the lesson's mistakes, and none of these questions has offered its answer.
spec fn is_untried(mistake: Mistake, operation: Operation, answers: [Answer]) -> Bool {
  mistake.operation == operation
    and every answer in answers { answer.question.choice_for(mistake) is none }
}

// `answers` are those since the latest check began. `asked` has all of the lesson's problems in
// order, including those from before that.
pub fn next_question(
  operation: Operation,
  answers: [Answer],
  asked: [Problem],
  edit rng: random.Rng,
) -> Question {
  proved require every answer in answers { answer.question.problem.operation == operation }

  // There's always such a question, whatever has been answered.
  claim never panics

  // Each of the leading suspects has a choice to itself, so the answer tells them apart.
  claim every mistake in suspects(answers).first_items(wrong_count) { singles_out(result, mistake) }
  claim result.problem.operation == operation and is_friendly(result.problem)

  // However many suspects there are, no two would pick alike unless both have to wait their turn.
  claim separates(result, suspects(answers))

  // However many problems have been used up, a choice that the suspects leave free tests a habit
  // that hasn't been tested since the check began, while there is one.
  claim if suspects(answers).size < 3
      and any mistake: Mistake { is_untried(mistake, operation, answers) } {
    any mistake: Mistake {
      is_untried(mistake, operation, answers) and result.choice_for(mistake) is not none
    }
  }

  claim if asked.has(result.problem) {
    every problem: Problem {
      if problem.operation == operation and tells_all_apart(problem) { asked.has(problem) }
    }
  }

  suspected = suspects(answers)
  leading = suspected.first_items(wrong_count)
  others = longest_waiting_first(operation, answers, edit rng)
  untried = others.filter(mistake => last_offered(answers, mistake) < 0)
  overdue = others[0]

  // The new problems that are left may all be ones where a habit happens to be right. So one that
  // hasn't been tried is owed a free choice, even if that takes an old problem.
  owed = if leading.size < wrong_count and last_offered(answers, overdue) < 0 {
    some(overdue)
  } else {
    none
  }

  prove every mistake: Mistake {
    if is_untried(mistake, operation, answers) { is_untried(overdue, operation, answers) }
  } by {
    if is_untried(mistake, operation, answers) {
      prove others.has(mistake) and last_offered(answers, mistake) < 0
    }
  }

  prove has_three_different(others)
  prove fills_choices(operation, leading, others, owed)
  candidates = questions_separating(operation, leading, others, owed)
  spec all_candidates = candidates
  suitable = preferred(operation, candidates, asked, overdue, edit rng)
  best = best_of(suitable, asked, untried, edit rng)
  prove all_candidates.has(best)
  question = best.shuffled(edit rng)
  prove every mistake in leading { singles_out(question, mistake) } by {
    singles_out_in_any_order(best, question, mistake)
  }

  prove if owed is not none { question.choice_for(overdue) is not none } by {
    offered_in_any_order(best, question, overdue)
  }

  proof singling_out_separates(question, suspected)
  question
}

// With mixed numbers, a habit may have no answer to half of the problems, and could go unseen by
// chance. So those lessons keep to new problems in which `overdue` has one, while there are any.
// Whether it starts with a whole number is drawn here too, since those would always be easiest.
fn preferred(
  operation: Operation,
  take candidates: List<Question>,
  asked: [Problem],
  overdue: Mistake,
  edit rng: random.Rng,
) -> List<Question> {
  claim result == old candidates
    or (result.size > 0 and every question in result {
      (old candidates).has(question) and not asked.has(question.problem)
    })

  if not operation.is_mixed() { return candidates }
  starts_whole = operation is :subtract_mixed and rng.below(whole_start_odds) == 0
  suitable = candidates.filter(
    question => (question.problem.left.top == 0) == starts_whole
      and overdue.wrong_answer(question.problem) is not none
      and not asked.has(question.problem)
  )
  if suitable.is_empty() { candidates } else { suitable }
}

// Best is a new problem, or else the one that was asked longest ago. Among new ones, it's one that
// tries the most untried mistakes, and then an easy one.
fn best_of(
  take candidates: List<Question>,
  asked: [Problem],
  untried: [Mistake],
  edit rng: random.Rng,
) -> Question {
  require candidates.size > 0
  claim (old candidates).has(result)
  claim every other in old candidates {
    last_asked(asked, result.problem) <= last_asked(asked, other.problem)
  }

  rng.shuffle(edit candidates)
  candidates.sort_by_int(question => last_asked(asked, question.problem))
  best = candidates.first_items(sample_size).min_by(
    question => (
      last_asked(asked, question.problem),
      untried.count(mistake => question.choice_for(mistake) is none),
      question.problem.left.bottom * question.problem.right.bottom,
    )
  )
  best else never
}

// Returns -1 for a new problem.
fn last_asked(asked: [Problem], problem: Problem) -> Int {
  claim (result >= 0) == asked.has(problem)

  asked.find_last_where(it => it == problem) else -1
}
