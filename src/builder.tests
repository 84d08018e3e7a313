// Simulated learners take whole checks.
import ./diagnosis { Finding, finding_from, is_check_over, longest_check }
import ./helpers { answer_of, problem_of }
import ./player { Method, Player, Pupil, methods_in }
import ./question { Position, choice_count }

fn question_after(topic: Topic, answers: [Answer], edit rng: random.Rng) -> Question {
  next_question(topic, answers, answers.map(answer => answer.question.problem), edit rng)
}

// Returns every question with easy numbers that singles out these mistakes.
fn questions_separating(topic: Topic, leading: [Mistake]) -> List<Question> {
  allowed_questions(Turns { topic, leading, waiting: mistakes_in(topic), untried: [] })
}

fn times_asked(answers: [Answer], problem: Problem) -> Int {
  answers.count(answer => answer.question.problem == problem)
}

// Returns the answers of a whole check. `method` gets each question and the number before it.
fn check_by(topic: Topic, seed: Int, method: fn(Question, Int) -> Method) -> List<Answer> {
  var pupil = Pupil(topic, seed)
  while pupil.lesson().stage is :checking(question) {
    expect question.problem.topic == topic
    expect times_asked(pupil.lesson().check, question.problem) == 0
    pupil.answer(method(question, pupil.lesson().check.size))
  }

  pupil.lesson().check
}

test "any three mistakes can be separated, by enough problems for a whole check" {
  topic = each(Topic.all)
  mistakes = mistakes_in(topic)
  for i in 0..mistakes.size {
    for j in 0..i {
      for k in 0..j {
        leading = [mistakes[i], mistakes[j], mistakes[k]]
        expect questions_separating(topic, leading).size >= longest_check
      }
    }
  }
}

test "two mistakes that shared an answer get different choices next" {
  var rng = random.new(each(0..20))
  question = question_after(:add, [answer_of("1/2 + 1/4 = 2/4")], edit rng)
  larger = question.choice_for(:add_larger_bottom)
  unchanged = question.choice_for(:add_unchanged_tops)
  expect larger is not none and unchanged is not none and larger != unchanged
}

test "two habits with mixed numbers that give one value share a choice, and get different ones next" {
  (crosswise, converting) = (Mistake.multiply_mixed_crosswise, Mistake.multiply_mixed_converting)
  answer = answer_of("2 1/2 × 1 2/3 = 3/2")
  problem = answer.question.problem
  expect crosswise.wrong_answer(problem) == Fraction(15, 10)
  expect converting.wrong_answer(problem) == Fraction(9, 6)
  expect answer.question.choices.count(choice => choice.equals(Fraction(3, 2))) == 1
  expect suspects([answer]) == [crosswise, converting]

  var rng = random.new(each(0..20))
  question = question_after(:multiply_mixed, [answer], edit rng)
  (one, other) = (question.choice_for(crosswise), question.choice_for(converting))
  expect one is not none and other is not none and one != other
}

// Picks the answer of the first of these mistakes, on a problem where all their answers differ.
fn answer_among(offered: [Mistake]) -> Answer {
  question = Question.of(problem_of("3/4 + 1/6"), offered) else panic("too few choices")
  Answer { question, picked: question.choice_for(offered[0]) }
}

// The first three of these leave four suspects, and the last adds a fifth.
fn scattered_answers() -> List<Answer> {
  [
    answer_of("1/2 + 1/4 = 2/4"),
    answer_of("1/2 + 1/3 = 2/6"),
    answer_among([:add_across, :add_common_bottoms, :add_unchanged_tops]),
    answer_among([:add_common_bottoms, :add_across, :add_multiplied_bottoms]),
  ]
}

test "four suspects would each give a different answer to the next problem" {
  var rng = random.new(each(0..20))
  answers = scattered_answers()[..3]
  question = question_after(:add, answers, edit rng)
  picks = suspects(answers).map(mistake => Method.habit(mistake).pick(question))
  expect picks.size == 4 and picks.all(pick => picks.count(other => other == pick) == 1)
}

test "each of five suspects gets its turn, and stays under suspicion until then" {
  habit = each(mistakes_in(:add))
  var rng = random.new(each(0..10)), answers = scattered_answers()
  expect suspects(answers).size == 5
  for _ in 0..3 {
    question = question_after(:add, answers, edit rng)
    answers.push(Answer { question, picked: Method.habit(habit).pick(question) })
    expect suspects(answers).has(habit)
  }

  expect answers.last_items(3).any(answer => answer.fits(habit))
}

// Tries every answer to every question, until each of `waiting` has been offered.
fn expect_turns(answers: [Answer], waiting: [Mistake], problems_left: Int, edit rng: random.Rng) {
  if waiting.is_empty() { return }
  expect problems_left > 0 and waiting.all(mistake => suspects(answers).has(mistake))

  question = question_after(:add, answers, edit rng)
  still_waiting = waiting.filter(mistake => question.choice_for(mistake) is none)
  for picked in 0..=choice_count {
    answer = Answer { question, picked: Position.of(picked) }
    expect_turns(answers + [answer], still_waiting, problems_left - 1, edit rng)
  }
}

test "however the learner answers, each of five suspects is offered within five problems" {
  var rng = random.new(0)
  expect_turns(scattered_answers(), mistakes_in(:add), 5, edit rng)
}

test "each mistake is found within six answers" {
  mistake = each(Mistake.all)
  for seed in 0..20 {
    answers = check_by(mistake.topic, seed, (_, _) => :habit(mistake))
    expect finding_from(answers) == :confirmed(mistake) and answers.size <= 6
  }
}

test "whichever problems have been used, and in whatever order, each mistake is found within six" {
  set_time_limit(120s)
  mistake = each(Mistake.all)
  var rng = random.new(0), problems = every_problem(mistake.topic).filter(it => is_friendly(it))
  for round in 0..20 {
    // In half of the rounds, the problems that say nothing of this mistake are the first in line.
    rng.shuffle(edit problems)
    if round % 2 == 0 {
      problems.sort_by(problem => mistake.wrong_answer(problem) is not none)
    }

    var asked = copy problems[if round < 4 { 0 } else { rng.below(12) }..], answers = List<Answer>()
    while not is_check_over(answers) {
      question = next_question(mistake.topic, answers, asked, edit rng)
      answers.push(Answer { question, picked: Method.habit(mistake).pick(question) })
      asked.push(question.problem)
    }

    expect finding_from(answers) == :confirmed(mistake) and answers.size <= 6
  }
}

test "with mixed numbers, a habit that the first problem leaves out is offered by the second" {
  topic = each(Topic.all.filter(it => it.is_mixed()))
  answers = check_by(topic, each(0..20), (_, _) => :unsure)
  for mistake in mistakes_in(topic) {
    expect answers[..2].any(answer => answer.question.choice_for(mistake) is not none)
  }
}

test "a learner who picks at random when their answer isn't offered is still understood" {
  mistake = each(Mistake.all)
  var rng = random.new(1)
  for seed in 0..20 {
    answers = check_by(
      mistake.topic,
      seed,
      (question, _) => :letter(Method.habit(mistake).pick(question) else rng.below(choice_count)),
    )
    expect finding_from(answers) == :confirmed(mistake)
  }
}

test "a learner who knows the method is done in three, and has seen every mistake's answer" {
  topic = each(Topic.all)
  answers = check_by(topic, each(0..20), (_, _) => :right)
  expect finding_from(answers) == :no_mistake and answers.size == 3
  for mistake in mistakes_in(topic) {
    expect answers.any(answer => answer.question.choice_for(mistake) is not none)
  }
}

test "one slip by a learner who knows the method is never reported" {
  (slip_at, slip) = (each(0..3), each(0..choice_count))
  answers = check_by(each(Topic.all), 0, (_, number) => {
    if number == slip_at { :letter(slip) } else { :right }
  })

  expect finding_from(answers) == :no_mistake
}

fn has_easy_numbers(problem: Problem) -> Bool {
  (left, right) = (problem.left, problem.right)
  var common = left.bottom
  while common % right.bottom != 0 { common += left.bottom }
  common <= 24
    and not left.equals(right)
    and [left, right].all(
      it => it.top == 0 or (it.bottom is 2..=6 | 8..=10 | 12 and it.top.gcd(it.bottom) == 1)
    )
}

test "the problems that may be set are just those with easy numbers" {
  for problem in every_problem(each(Topic.all)) {
    expect is_friendly(problem) == has_easy_numbers(problem)
  }
}

test "a problem is repeated only when no new one would separate the suspects" {
  var rng = random.new(0), answers = List<Answer>(), repeats = 0
  habit = Mistake.subtract_unchanged_tops
  for _ in 0..100 {
    question = question_after(:subtract, answers, edit rng)
    if times_asked(answers, question.problem) > 0 {
      repeats += 1
      possible = questions_separating(:subtract, suspects(answers))
      expect possible.all(other => times_asked(answers, other.problem) > 0)

      // Each of the others has been asked since this one last was.
      latest = answers.find_last_where(it => it.question.problem == question.problem)
        else panic("it's a repeat")
      expect possible.all(other => times_asked(answers[latest..], other.problem) > 0)
    }

    answers.push(Answer { question, picked: Method.habit(habit).pick(question) })
  }

  expect repeats > 0
}

test "about one mixed subtraction in five starts with a whole number, whatever the habit" {
  method = each(methods_in(:subtract_mixed))
  var answers = List<Answer>()
  for seed in 0..60 { answers += check_by(:subtract_mixed, seed, (_, _) => method) }

  percent = 100 * answers.count(answer => answer.question.problem.left.top == 0) / answers.size
  expect 14 <= percent <= 26
}

test "pure guessing seldom confirms a mistake" {
  set_time_limit(120s)
  first = each(0, 4)  // The lessons on fractions, and those on mixed numbers.
  var rng = random.new(1), confirmed = 0
  for seed in 0..200 {
    answers =
      check_by(Topic.all[first + seed % 4], seed, (_, _) => :letter(rng.below(choice_count)))
    if finding_from(answers) is :confirmed(_) { confirmed += 1 }
  }

  expect confirmed <= 10
}

test "keeping to one letter confirms a mistake in at most 50 checks of 1,000" {
  set_time_limit(120s)
  letter = each(0..choice_count)
  var confirmed = 0
  for seed in 0..1000 {
    answers = check_by(Topic.all[seed % 8], seed, (_, _) => :letter(letter))
    if finding_from(answers) is :confirmed(_) { confirmed += 1 }
  }

  expect confirmed <= 50
}

test "a learner who adds the bottoms finds that answer, and the correct one, under every letter" {
  var questions = List<Question>()
  for seed in 0..250 {
    answers = check_by(:add, seed, (_, _) => :habit(:add_across))
    questions += answers.filter(answer => answer.fits(:add_across)).map(answer => answer.question)
  }

  expect questions.size == 1000
  for method in [Method.habit(:add_across), :right] {
    for letter in 0..choice_count {
      expect 200 <= questions.count(question => method.pick(question) == letter) <= 300
    }
  }
}
