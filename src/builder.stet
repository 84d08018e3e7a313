// Builds the next question from the answers so far. `Turns` says which habits come first,
// `Turns.allow` has what's required of a question, and `most_preferred` has the rest, in order.
part builder_proofs

import random
import ./diagnosis { suspects }
import ./fraction { Fraction }
import ./mistake { Mistake, mistakes_in }
import ./problem { Topic, Problem, every_problem }
import ./question { Answer, Question, has_three_different, wrong_count }

// This keeps the arithmetic easy, so that a wrong answer comes from the method and not the numbers.
const max_common_bottom = 24

// Taking the best of a few questions, and not the best of all, gives classmates different ones.
const sample_size = 12

// In subtracting mixed numbers, about one problem in this many starts with a whole number.
const whole_start_odds = 5

pub fn is_friendly(problem: Problem) -> Bool {
  problem.common_bottom() <= max_common_bottom
    and problem.left != problem.right
    and [problem.left, problem.right].all(
      it => it == it.in_lowest_terms() and it.bottom is not 7 | 11
    )
}

// It has easy numbers, and would separate any suspects.
pub spec fn tells_all_apart(problem: Problem) -> Bool {
  is_friendly(problem) and every mistake: Mistake {
    if mistake.topic == problem.topic { mistake.has_own_answer(problem) }
  }
}

// The first three suspects each have a wrong choice that no other mistake would pick. That leaves
// no room for the rest, so the answer can count neither for them nor against them.
pub spec fn separates(question: Question, suspected: [Mistake]) -> Bool {
  every rank, mistake in suspected {
    if rank < 3 {
      question.choice_for(mistake) is some(own)
        and every other: Mistake { other == mistake or question.choice_for(other) != own }
    } else {
      question.choice_for(mistake) is none
    }
  }
}

// It's one of the lesson's mistakes, and none of these questions has offered its answer.
spec fn is_untried(mistake: Mistake, topic: Topic, answers: [Answer]) -> Bool {
  mistake.topic == topic and every answer in answers { answer.question.choice_for(mistake) is none }
}

// `answers` are those since the latest check began. `asked` has all of the lesson's problems in
// order, including those from before that.
pub fn next_question(
  topic: Topic,
  answers: [Answer],
  asked: [Problem],
  edit rng: random.Rng,
) -> Question {
  proved require every answer in answers { answer.question.problem.topic == topic }

  // There's always such a question, whatever has been answered.
  claim never panics
  claim result.problem.topic == topic and is_friendly(result.problem)

  // However many suspects there are, no two would pick alike unless both have to wait their turn.
  claim separates(result, suspects(answers))

  // However many problems have been used up, a choice that the suspects leave free tests a habit
  // that hasn't been tested since the check began, while there is one.
  claim if suspects(answers).size < 3
      and any mistake: Mistake { is_untried(mistake, topic, answers) } {
    any mistake: Mistake {
      is_untried(mistake, topic, answers) and result.choice_for(mistake) is not none
    }
  }

  claim if asked.has(result.problem) {
    every problem: Problem {
      if problem.topic == topic and tells_all_apart(problem) { asked.has(problem) }
    }
  }

  turns = Turns(topic, answers, edit rng)

  // This is drawn, since a problem that starts with a whole number would always be the easiest.
  starts_whole = topic is :subtract_mixed and rng.below(whole_start_odds) == 0
  best = most_preferred(allowed_questions(turns), turns, starts_whole, asked, edit rng)
  question = best.shuffled(edit rng)
  proof allowed_in_any_order(turns, best, question, suspects(answers))
  question
}

// The order in which a lesson's mistakes get the wrong choices.
type Turns {
  topic: Topic,
  // The suspects that fit the most answers go first.
  leading: List<Mistake>,
  // Any choices that are left go to these: all of the lesson's mistakes, starting with the one that
  // has gone longest without a choice.
  waiting: List<Mistake>,
  // Those at the front of `waiting` that haven't had a choice since the check began.
  untried: List<Mistake>,
}

fn Turns.new(topic: Topic, answers: [Answer], edit rng: random.Rng) -> Turns {
  proved require every answer in answers { answer.question.problem.topic == topic }
  claim result.topic == topic and result.can_fill_choices()
  claim result.leading == suspects(answers).first_items(wrong_count)
  claim if any mistake: Mistake { is_untried(mistake, topic, answers) } {
    result.untried.size > 0 and is_untried(result.waiting[0], topic, answers)
  }

  waiting = longest_waiting_first(topic, answers, edit rng)
  proof untried_come_first(topic, answers, waiting)
  Turns {
    topic,
    leading: suspects(answers).first_items(wrong_count),
    waiting,
    untried: waiting.filter(mistake => last_offered(answers, mistake) < 0),
  }
}

// Going by how often each has had a choice would shut out a habit that was suspected for long.
fn longest_waiting_first(topic: Topic, answers: [Answer], edit rng: random.Rng) -> List<Mistake> {
  claim every mistake: Mistake { result.has(mistake) == (mistake.topic == topic) }
  claim every mistake in result {
    last_offered(answers, result[0]) <= last_offered(answers, mistake)
  }

  var mistakes = mistakes_in(topic)
  rng.shuffle(edit mistakes)
  mistakes.sort_by(mistake => last_offered(answers, mistake))
  mistakes
}

// Returns the position of the latest answer whose choices had this mistake's, or -1 if none did.
fn last_offered(answers: [Answer], mistake: Mistake) -> Int {
  claim (result < 0) == every answer in answers { answer.question.choice_for(mistake) is none }

  answers.find_last_where(answer => answer.question.choice_for(mistake) is not none) else -1
}

// What's required, even if that takes an old problem. The new ones that are left may all be ones
// where an untried habit happens to be right.
fn Turns.allow(self, question: Question) -> Bool {
  require @waiting.size > 0

  // If the suspects leave a choice free and the next in line is untried, its answer is offered.
  has_untried_turn = @leading.size < wrong_count and not @untried.is_empty()
  if has_untried_turn and question.choice_for(@waiting[0]) is none { return false }

  // The answer tells the leading suspects apart.
  @leading.all(mistake => singles_out(question, mistake))
}

// Returns whether this mistake has a wrong choice to itself, which no other mistake gives.
fn singles_out(question: Question, mistake: Mistake) -> Bool {
  position = question.choice_for(mistake) else return false
  choice = question.choices[position]
  Mistake.all.all(other => other.gives(question.problem, choice) == (other == mistake))
}

// Returns every question with easy numbers that the turns allow.
fn allowed_questions(turns: Turns) -> List<Question> {
  proved require turns.can_fill_choices()
  claim result.size > 0
  claim every question in result {
    question.problem.topic == turns.topic
      and is_friendly(question.problem)
      and turns.allow(question)
  }

  claim every problem: Problem {
    if problem.topic == turns.topic and tells_all_apart(problem) {
      any question in result { question.problem == problem }
    }
  }

  var questions = List<Question>()
  problems = every_problem(turns.topic)
  spec telling = telling_problem(turns.topic)
  for at, problem in problems {
    invariant if problems[..at].has(telling) { questions.size > 0 }
    invariant every done in problems[..at] {
      if tells_all_apart(done) {
        any question in questions { question.problem == done }
      }
    }

    if not is_friendly(problem) { continue }
    if allowed_question(problem, turns) is some(question) { questions.push(question) }
  }

  questions
}

fn allowed_question(problem: Problem, turns: Turns) -> Question? {
  proved require turns.can_fill_choices() and problem.topic == turns.topic
  claim if result is some(question) { question.problem == problem and turns.allow(question) }
  claim if tells_all_apart(problem) { result is not none }

  question = try Question.of(problem, turns.leading + turns.waiting)
  prove every mistake in turns.leading {
    if tells_all_apart(problem) { singles_out(question, mistake) }
  } by {
    own_answer_singles_out(question, mistake)
  }

  if turns.allow(question) { question } else { none }
}

// What's only preferred, starting with what counts most.
fn most_preferred(
  take candidates: List<Question>,
  turns: Turns,
  starts_whole: Bool,
  asked: [Problem],
  edit rng: random.Rng,
) -> Question {
  require candidates.size > 0, turns.waiting.size > 0
  claim (old candidates).has(result)
  claim every other in old candidates {
    last_asked(asked, result.problem) <= last_asked(asked, other.problem)
  }

  // 1. With mixed numbers, it's a new problem that starts as was drawn, and the habit that's next
  // in line has an answer to it. Otherwise one that has none to half of them could go unseen.
  if turns.topic.is_mixed() {
    suitable = candidates.filter(
      question => (question.problem.left.top == 0) == starts_whole
        and turns.waiting[0].wrong_answer(question.problem) is not none
        and not asked.has(question.problem)
    )
    if not suitable.is_empty() { candidates = suitable }
  }

  // 2. It's a new problem, or else the one that was asked longest ago.
  rng.shuffle(edit candidates)
  candidates.sort_by_int(question => last_asked(asked, question.problem))

  // 3. Among a few of those, it leaves out the fewest untried habits, and then it's the easiest.
  best = candidates.first_items(sample_size).min_by(
    question => (
      last_asked(asked, question.problem),
      turns.untried.count(mistake => question.choice_for(mistake) is none),
      question.problem.left.bottom * question.problem.right.bottom,
    )
  )
  best else never
}

// Returns -1 for a new problem.
fn last_asked(asked: [Problem], problem: Problem) -> Int {
  claim (result >= 0) == asked.has(problem)

  asked.find_last_where(it => it == problem) else -1
}
