import ./mistake { mistakes_in }
import ./player { Player, Pupil, methods_in }
import ./question { choice_count }

test "a check leads to its result, the steps for a missed problem, and an offer of practice" {
  var pupil = Pupil.after_check(:add, :habit(:add_across))
  checked = pupil.lesson()
  expect checked.stage == :showing_result and checked.finding() == :confirmed(:add_across)

  missed = checked.check[checked.check.size - 1].question.problem
  for shown in 1..=steps_for(missed).size {
    pupil.act(:go_on)
    expect pupil.lesson().stage == :showing_steps(missed, shown)
  }

  pupil.act(:go_on)
  expect pupil.lesson().stage == :offering_practice
}

test "the steps after a check are for its last miss, though later answers were right" {
  var pupil = Pupil(:add)
  pupil.answer(:unsure, times: 2)
  pupil.finish_check(:right)
  pupil.act(:go_on)
  expect pupil.lesson().stage == :showing_steps(pupil.lesson().check[1].question.problem, 1)
}

test "a check can't be skipped, and has no finding until it's over" {
  var pupil = Pupil(:divide)
  pupil.answer(:habit(:divide_flip_first), times: 2)
  before = copy pupil.lesson()
  pupil.act(each(:go_on, :see_steps, :see_result, :check_again))
  expect pupil.lesson() == before and pupil.lesson().finding() is none
}

test "practice offers the learner's mistake, and a miss leads to that problem's steps" {
  var pupil = Pupil.after_check(:add, :habit(:add_across))
  pupil.answer(:habit(:add_across))
  expect pupil.lesson().practice[0].fits(:add_across)
  pupil.act(:go_on)
  expect pupil.lesson().stage == :showing_steps(pupil.lesson().practice[0].question.problem, 1)

  pupil.answer(:right)
  pupil.act(:go_on)
  expect pupil.lesson().stage is :practicing(_)
}

test "practice can confirm another mistake, but not from one answer" {
  var pupil = Pupil.after_check(:divide, :habit(:divide_without_flip))
  while not pupil.lesson().practice.any(answer => answer.fits(:divide_flip_first)) {
    pupil.answer(:habit(:divide_flip_first))
  }

  expect pupil.lesson().confirmed_in_check_or_practice() == [:divide_without_flip]
  pupil.answer(:habit(:divide_flip_first), times: 3)
  expect pupil.lesson().confirmed_in_check_or_practice()
    == [:divide_without_flip, :divide_flip_first]
}

test "checking again starts afresh, and keeps the earlier answers" {
  var pupil = Pupil.after_check(:add, :habit(:add_across))
  pupil.answer(:right)
  before = copy pupil.lesson()
  pupil.act(:check_again)
  expect pupil.lesson().check.is_empty() and pupil.lesson().practice.is_empty()
  expect pupil.lesson().past_rounds() == [Round { check: before.check, practice: before.practice }]
}

test "a file has the earlier rounds in one list, with each check followed by its practice" {
  var pupil = Pupil(:add), lists = List<Text>()
  for practice_size in [0, 2] {
    pupil.finish_check(:right)
    pupil.answer(:right, times: practice_size)
    saved = json.parse(json.encode(pupil.lesson()))
    lists += [saved.at("check").json(), saved.at("practice").json()]
    pupil.choose(:check_again)
  }

  expect json.parse(json.encode(pupil.lesson())).at("earlier_rounds").json()
    == "[{lists.join(",")}]"
}

test "practice goes on after every problem has been used" {
  var pupil = Pupil.after_check(:subtract, :right)
  pupil.answer(:habit(:subtract_unchanged_tops), times: 100)
  expect pupil.lesson().confirmed_in_check_or_practice() == [:subtract_unchanged_tops]
}

test "a habit that took a lot of practice to break is noticed when it comes back" {
  var pupil = Pupil.after_check(:add, :habit(:add_across))
  pupil.answer(:habit(:add_across), times: 30)
  pupil.answer(:right, times: 2)

  pupil.answer(:habit(:add_across), times: 8)
  expect confirmed_in_practice(pupil.lesson().practice) == :add_across
}

test "whatever practice came before, a habit's answer is offered within three problems" {
  set_time_limit(120s)
  topic = each(Topic.all)
  methods = methods_in(topic) + [:right]
  var pupil = Pupil.after_check(topic, :right, each(0..3))
  for _ in 0..20 {
    // A run of one habit, of right answers, or of a different method each time.
    (usual, is_mixed) = (pupil.any_of(methods), pupil.rng.below(4) == 0)
    for _ in 0..1 + pupil.rng.below(16) {
      method = if is_mixed { pupil.any_of(methods) } else { usual }
      pupil.answer(method)
    }

    // It doesn't count if the habit happens to be right, or to have no answer.
    before = copy pupil.learner
    for habit in mistakes_in(topic) {
      pupil.answer(:habit(habit), times: 3)
      expect pupil.lesson().practice.last_items(3).any(answer => answer.fits(habit))
      pupil.learner = before
    }
  }
}

test "a new check doesn't ask a problem whose answer the learner has just been shown" {
  var pupil = Pupil.after_check(:subtract, :habit(:subtract_across), each(0..5))
  pupil.answer(:right, times: 5)
  seen = (pupil.lesson().check + pupil.lesson().practice).map(answer => answer.question.problem)

  pupil.act(:check_again)
  pupil.finish_check(:right)
  expect pupil.lesson().check.filter(answer => seen.has(answer.question.problem)).is_empty()
}

// Says what a choice is to the tutor, in ways that its letter mustn't give away.
fn roles_of(position: Position, question: Question, answers: [Answer]) -> List<Text> {
  if question.problem.has_value(question.choices[position]) { return ["correct"] }
  giving = Mistake.all.filter(mistake => question.choice_for(mistake) == position)
  rank = suspects(answers).find_where(mistake => giving.has(mistake))
  giving.map(mistake => "{mistake}") + [rank.map(it => "suspect {it}") else "not suspected"]
}

// A fair deal goes over this chi-square about once in 700,000 times.
fn is_lopsided(counts: [Int; choice_count]) -> Bool {
  total = counts.sum()
  counts.sum(count => (choice_count * count - total).pow(2)) > 30 * choice_count * total
}

test "in checks and practice, a letter says nothing of whether a choice is correct or suspected" {
  set_time_limit(120s)
  (topic, in_practice) = (each(Topic.all), each(false, true))
  var pupil = Pupil(topic), counts = Map<Text, [Int; choice_count]>()
  for _ in 0..150 {
    if in_practice { pupil.finish_check(:right) }
    for _ in 0..5 {
      question = pupil.go_to_question()
      for position in 0..choice_count {
        for role in roles_of(position, question, pupil.lesson().check + pupil.lesson().practice) {
          counts.get_or_insert(role, [0; choice_count])[position] += 1
        }
      }

      method = pupil.any_of(methods_in(topic))
      pupil.answer(method)
    }

    pupil.start_over(topic)
  }

  expect ["correct", "suspect 0", "suspect 1", "not suspected"].all(role => counts.has(role))
  expect mistakes_in(topic).all(mistake => counts.has("{mistake}"))
  expect counts.entry_list().first_where(entry => is_lopsided(entry.value)) is none
}

// Starts a new check, and answers all of it by this habit.
fn expect_found_by_new_check(habit: Mistake, edit pupil: Pupil) {
  pupil.choose(:check_again)
  pupil.finish_check(:habit(habit))
  expect pupil.lesson().finding() == :confirmed(habit) and pupil.lesson().check.size <= 6
}

test "each of 60 checks in a row confirms a habit that's right on many problems" {
  habit = Mistake.subtract_multiplied_bottoms
  var pupil = Pupil.after_check(:subtract, :habit(habit), each(0..3))
  for _ in 1..60 { expect_found_by_new_check(habit, edit pupil) }
}

test "a check confirms a habit after 105 practice problems, about half of them right" {
  habit = Mistake.subtract_multiplied_bottoms
  var pupil = Pupil.after_check(:subtract, :habit(habit), each(0..10))
  for _ in 0..105 {
    method = pupil.any_of([:habit(habit), :right])
    pupil.answer(method)
  }

  expect_found_by_new_check(habit, edit pupil)
}

test "after 800 answers in subtracting mixed numbers, a check confirms any of its habits" {
  set_time_limit(120s)
  usual = each(methods_in(:subtract_mixed))
  var pupil = Pupil(:subtract_mixed)
  pupil.answer(usual, times: 800)
  before = copy pupil.learner
  for habit in mistakes_in(:subtract_mixed) {
    expect_found_by_new_check(habit, edit pupil)
    pupil.learner = before
  }
}
