import ./helpers { answer_by, checked_lesson, practice_by }
import ./mistake { mistakes_in }
import ./question { choice_count }

test "a check leads to its result, the steps for a missed problem, and an offer of practice" {
  var rng = random.new(0), lesson = checked_lesson(:add, :add_across, edit rng)
  expect lesson.stage == :showing_result and lesson.finding() == :confirmed(:add_across)

  missed = lesson.check[lesson.check.size - 1].question.problem
  for shown in 1..=steps_for(missed).size {
    lesson.apply(:go_on, edit rng)
    expect lesson.stage == :showing_steps(missed, shown)
  }

  lesson.apply(:go_on, edit rng)
  expect lesson.stage == :offering_practice
}

test "the steps after a check are for its last miss, though later answers were right" {
  var rng = random.new(0), lesson = Lesson(:add, edit rng)
  for _ in 0..2 { lesson.apply(:answer(none), edit rng) }
  while lesson.stage is :checking(_) { answer_by(none, edit lesson, edit rng) }
  lesson.apply(:go_on, edit rng)
  expect lesson.stage == :showing_steps(lesson.check[1].question.problem, 1)
}

test "a check can't be skipped, and has no finding until it's over" {
  var rng = random.new(0), lesson = Lesson(:divide, edit rng)
  for _ in 0..2 { answer_by(:divide_flip_first, edit lesson, edit rng) }
  before = lesson
  lesson.apply(each(:go_on, :see_steps, :see_result, :check_again), edit rng)
  expect lesson == before and lesson.finding() is none
}

test "practice offers the learner's mistake, and a miss leads to that problem's steps" {
  var rng = random.new(0), lesson = checked_lesson(:add, :add_across, edit rng)
  practice_by(:add_across, edit lesson, edit rng)
  expect lesson.practice[0].fits(:add_across)
  lesson.apply(:go_on, edit rng)
  expect lesson.stage == :showing_steps(lesson.practice[0].question.problem, 1)

  practice_by(none, edit lesson, edit rng)
  lesson.apply(:go_on, edit rng)
  expect lesson.stage is :practicing(_)
}

test "practice can confirm another mistake, but not from one answer" {
  var rng = random.new(0), lesson = checked_lesson(:divide, :divide_without_flip, edit rng)
  while not lesson.practice.any(answer => answer.fits(:divide_flip_first)) {
    practice_by(:divide_flip_first, edit lesson, edit rng)
  }

  expect lesson.confirmed_mistakes() == [:divide_without_flip]
  for _ in 0..3 { practice_by(:divide_flip_first, edit lesson, edit rng) }
  expect lesson.confirmed_mistakes() == [:divide_without_flip, :divide_flip_first]
}

test "checking again starts afresh, and keeps the earlier answers" {
  var rng = random.new(0), lesson = checked_lesson(:add, :add_across, edit rng)
  practice_by(none, edit lesson, edit rng)
  earlier = [copy lesson.check, copy lesson.practice]
  lesson.apply(:check_again, edit rng)
  expect lesson.check.is_empty() and lesson.practice.is_empty() and lesson.earlier_rounds == earlier
}

test "practice goes on after every problem has been used" {
  var rng = random.new(0), lesson = checked_lesson(:subtract, none, edit rng)
  for _ in 0..100 { practice_by(:subtract_unchanged_tops, edit lesson, edit rng) }
  expect lesson.confirmed_mistakes() == [:subtract_unchanged_tops]
}

test "a habit that took a lot of practice to break is noticed when it comes back" {
  var rng = random.new(0), lesson = checked_lesson(:add, :add_across, edit rng)
  for _ in 0..30 { practice_by(:add_across, edit lesson, edit rng) }
  for _ in 0..2 { practice_by(none, edit lesson, edit rng) }

  for _ in 0..8 { practice_by(:add_across, edit lesson, edit rng) }
  expect current_habit(lesson.practice) == :add_across
}

test "whatever practice came before, a habit's answer is offered within three problems" {
  set_time_limit(120s)
  operation = each(Operation.all)
  mistakes = mistakes_in(operation)
  var rng = random.new(each(0..3)), lesson = checked_lesson(operation, none, edit rng)
  for _ in 0..20 {
    // A run of one habit, of right answers, or of a different method each time.
    methods = mistakes.map(mistake => some(mistake)) + [none, none]
    (usual, is_mixed) = (methods[rng.below(methods.size)], rng.below(4) == 0)
    for _ in 0..1 + rng.below(16) {
      practice_by(
        if is_mixed { methods[rng.below(methods.size)] } else { usual },
        edit lesson,
        edit rng,
      )
    }

    // It doesn't count if the habit happens to be right, or to have no answer.
    for habit in mistakes {
      var relapsed = copy lesson
      for _ in 0..3 { practice_by(habit, edit relapsed, edit rng) }
      expect relapsed.practice.last_items(3).any(answer => answer.fits(habit))
    }
  }
}

test "a new check doesn't ask a problem whose answer the learner has just been shown" {
  var rng = random.new(each(0..5)), lesson = checked_lesson(:subtract, :subtract_across, edit rng)
  for _ in 0..5 { practice_by(none, edit lesson, edit rng) }
  seen = (lesson.check + lesson.practice).map(answer => answer.question.problem)

  lesson.apply(:check_again, edit rng)
  while lesson.stage is :checking(_) { answer_by(none, edit lesson, edit rng) }
  expect lesson.check.filter(answer => seen.has(answer.question.problem)).is_empty()
}

// Says what a choice is to the tutor, in ways that its letter mustn't give away.
fn roles_of(position: Position, question: Question, answers: [Answer]) -> List<Text> {
  if question.problem.has_value(question.choices[position]) { return ["correct"] }
  giving = Mistake.all.filter(mistake => question.choice_for(mistake) == position)
  rank = suspects(answers).find_where(mistake => giving.has(mistake))
  giving.map(mistake => "{mistake}") + [rank.map(it => "suspect {it}") else "not suspected"]
}

// A fair deal goes over this chi-square about once in 700,000 times.
fn is_lopsided(counts: [Int; choice_count]) -> Bool {
  total = counts.sum()
  counts.sum(count => (choice_count * count - total).pow(2)) > 30 * choice_count * total
}

test "in checks and practice, a letter says nothing of whether a choice is correct or suspected" {
  set_time_limit(120s)
  (operation, in_practice) = (each(Operation.all), each(false, true))
  methods = mistakes_in(operation).map(mistake => some(mistake)) + [none]
  var rng = random.new(0), counts = Map<Text, [Int; choice_count]>()
  for _ in 0..150 {
    var lesson = if in_practice {
      checked_lesson(operation, none, edit rng)
    } else {
      Lesson(operation, edit rng)
    }

    for _ in 0..5 {
      while lesson.stage is not :checking(_) | :practicing(_) { lesson.apply(:go_on, edit rng) }
      (:checking(question) | :practicing(question)) = lesson.stage else panic("no question")
      for position in 0..choice_count {
        for role in roles_of(position, question, lesson.check + lesson.practice) {
          counts.get_or_insert(role, [0; choice_count])[position] += 1
        }
      }

      answer_by(methods[rng.below(methods.size)], edit lesson, edit rng)
    }
  }

  expect ["correct", "suspect 0", "suspect 1", "not suspected"].all(role => counts.has(role))
  expect mistakes_in(operation).all(mistake => counts.has("{mistake}"))
  expect counts.entry_list().first_where(entry => is_lopsided(entry.value)) is none
}

// Starts a new check, and answers all of it by this habit.
fn expect_found_by_new_check(habit: Mistake, edit lesson: Lesson, edit rng: random.Rng) {
  while not lesson.is_between_problems() { lesson.apply(:go_on, edit rng) }
  lesson.apply(:check_again, edit rng)
  while lesson.stage is :checking(_) { answer_by(habit, edit lesson, edit rng) }
  expect lesson.finding() == :confirmed(habit) and lesson.check.size <= 6
}

test "each of 60 checks in a row confirms a habit that's right on many problems" {
  habit = Mistake.subtract_multiplied_bottoms
  var rng = random.new(each(0..3)), lesson = checked_lesson(:subtract, habit, edit rng)
  for _ in 1..60 { expect_found_by_new_check(habit, edit lesson, edit rng) }
}

test "so does a check after 105 practice problems, about half of them right" {
  habit = Mistake.subtract_multiplied_bottoms
  var rng = random.new(each(0..10)), lesson = checked_lesson(:subtract, habit, edit rng)
  for _ in 0..105 {
    practice_by(if rng.below(2) == 0 { habit } else { none }, edit lesson, edit rng)
  }

  expect_found_by_new_check(habit, edit lesson, edit rng)
}

test "after 800 answers in subtracting mixed numbers, a check confirms any of its habits" {
  set_time_limit(120s)
  habits = mistakes_in(:subtract_mixed)
  usual = each(habits.map(habit => some(habit)) + [none])
  var rng = random.new(0), lesson = checked_lesson(:subtract_mixed, usual, edit rng)
  while lesson.check.size + lesson.practice.size < 800 { practice_by(usual, edit lesson, edit rng) }
  for habit in habits {
    var later = copy lesson
    expect_found_by_new_check(habit, edit later, edit rng)
  }
}
