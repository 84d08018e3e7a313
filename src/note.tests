import ./fraction { Fraction }
import ./helpers { answer_of, simplest_form }
import ./mistake { mistakes_in }
import ./player { Method, Player, Pupil, methods_in }
import ./problem { Topic, Problem, every_problem }
import ./question { Question }

const today = time.Date { year: 2027, month: 1, day: 7 }

test "a note gives the mistake, its evidence, the practice and the place" {
  var pupil = Pupil(:add)
  pupil.answer(:habit(:add_across), times: 5)
  pupil.answer(:right, times: 2)
  pupil.open(:multiply)
  pupil.answer(:right, times: 3)
  pupil.open(:divide)
  pupil.answer(:habit(:divide_without_flip))
  expect note_on(pupil.learner, today) == [
    "Ann, last worked on 2027-01-07",
    "  Adding: 0 of 4 right in the check.",
    "    Mistake: adding the bottom numbers together.",
    "    It fits 4 of the answers, such as 1/2 + 2/3 = 3/5.",
    "    Practice: 2 of 3 right.",
    "    Last missed: 7/8 + 1/2, picked 8/10, correct 11/8.",
    "    Habit behind it: adding the bottom numbers together.",
    "  Multiplying: 3 of 3 right in the check.",
    "    No pattern of mistakes.",
    "  Dividing: the check isn't finished.",
    "    Last missed: 1/2 ÷ 5/6, picked 5/12, correct 3/5.",
    "  Place: Dividing, problem 2 of the check.",
  ]
}

test "a note has the lessons on mixed numbers after the others, whichever were started first" {
  var pupil = Pupil(:divide_mixed)
  for topic in [Topic.multiply, :add_mixed, :add] { pupil.open(topic) }
  expect note_on(pupil.learner, today)[1..] == [
    "  Multiplying: the check isn't finished.",
    "  Adding: the check isn't finished.",
    "  Dividing mixed numbers: the check isn't finished.",
    "  Adding mixed numbers: the check isn't finished.",
    "  Place: Adding, problem 1 of the check.",
  ]
}

test "a note keeps an earlier check's mistake, and adds one that practice confirms" {
  var pupil = Pupil(:add)
  pupil.answer(:habit(:add_across), times: 4)
  pupil.answer(:right)
  pupil.act(:check_again)
  pupil.answer(:right, times: 3)
  pupil.answer(:habit(:add_common_bottoms), times: 6)
  expect note_on(pupil.learner, today)[1..6] == [
    "  Adding: 3 of 3 right in the check.",
    "    No pattern of mistakes.",
    "    Practice: 0 of 6 right.",
    "    Mistake in practice: finding a common bottom, then adding the bottoms too.",
    "    Before this check: adding the bottom numbers together.",
  ]

  pupil.act(:check_again)
  expect note_on(pupil.learner, today)[1..4] == [
    "  Adding: the check isn't finished.",
    "    Before this check: adding the bottom numbers together.",
    "    Before this check: finding a common bottom, then adding the bottoms too.",
  ]
}

test "two mistakes that give the same answers are both only possible" {
  check = [answer_of("1/2 + 1/4 = 2/4"), answer_of("1/3 + 1/6 = 2/6")]
  expect check_lines(check) == [
    "No mistake was confirmed. Ask to see a problem worked on paper.",
    "Possible: adding the tops and keeping the larger bottom.",
    "It fits 2 of the answers, such as 1/3 + 1/6 = 2/6.",
    "Possible: finding a common bottom but not changing the tops.",
    "It fits 2 of the answers, such as 1/3 + 1/6 = 2/6.",
  ]
}

test "a new check keeps two possible mistakes in their order, until the note names one otherwise" {
  var pupil = Pupil(:multiply)
  habits: List<Mistake> = [:multiply_common_bottom, :multiply_crosswise]
  while pupil.lesson().finding() != :unclear(habits) {
    pupil.start_over(:multiply)
    while pupil.lesson().stage is :checking(_) {
      method = pupil.any_of(habits.map(habit => Method.habit(habit)))
      pupil.answer(method)
    }
  }

  pupil.answer(:right)
  pupil.act(:check_again)
  first = "Possible before this check: finding a common bottom, then multiplying only the tops."
  expect describe(pupil.lesson()).1 == [first, "Possible before this check: cross-multiplying."]

  pupil.finish_check(:right)
  pupil.answer(:habit(:multiply_crosswise), times: 8)
  expect describe(pupil.lesson()).1[2..] == [
    "Mistake in practice: cross-multiplying.",
    first,
    "Last missed: 7/10 × 1/2, picked 14/10, correct 7/20.",
    "Habit behind it: cross-multiplying.",
  ]
}

type RightAnswers = Int where 0 <= it <= 40

test "no number of right answers hides a habit from the learner or the teacher" (
  habit: Mistake,
  right_before: RightAnswers,
  seed: u8,
) {
  set_time_limit(120s)
  run_as_written()
  var pupil = Pupil.after_check(habit.topic, :right, seed)
  pupil.answer(:right, times: right_before)

  // Until the habit is suspected, a problem may not offer its answer.
  while not pupil.lesson().practice.any(answer => answer.fits(habit)) {
    expect pupil.lesson().practice.size < right_before + 8
    pupil.answer(:habit(habit))
  }

  pupil.answer(:habit(habit), times: 5)
  expect pupil.lesson().confirmed_in_check_or_practice() == [habit]
  expect describe(pupil.lesson()).1.has("Mistake in practice: {habit_of(habit)}.")

  pupil.act(:check_again)
  expect describe(pupil.lesson()).1 == ["Before this check: {habit_of(habit)}."]
}

// What NOTES.md says that a note holds, worked out the slow way, with none of the diagnosis.
data Tally { mistake: Mistake, fits: Int = 0, sole_fits: Int = 0, passes: Int = 0, lives: Int = 0 }

// Those that fit the most answers come first.
fn tallies(answers: [Answer]) -> List<Tally> {
  Mistake.all
    .map(mistake => {
      var tally = Tally { mistake }
      for answer in answers {
        if answer.fits(mistake) {
          (tally.fits, tally.lives) = (tally.fits + 1, 2)
          if Mistake.all.count(it => answer.fits(it)) == 1 { tally.sole_fits += 1 }
        } else if answer.passes_over(mistake) {
          (tally.passes, tally.lives) = (tally.passes + 1, tally.lives - 1)
        }
      }

      tally
    })
    .sorted_by(tally => -tally.fits)
}

fn model_confirmed(answers: [Answer]) -> Tally? {
  tallies(answers.last_items(8))
    .first_where(it => it.lives > 0 and it.fits - it.passes >= 4 and it.sole_fits >= 2)
}

// An N that's given while the practice confirms a habit is left out.
fn model_practice_habit(practice: [Answer]) -> Tally? {
  var judged = List<Answer>()
  for answer in practice {
    if answer.picked is not none or model_confirmed(judged) is none { judged.push(answer) }
  }

  model_confirmed(judged)
}

fn model_naming(label: Str, tally: Tally, check: [Answer]) -> List<Text> {
  example = check.filter(answer => answer.fits(tally.mistake))[tally.fits - 1]
  picked = example.question.choices[example.picked else panic("it fits nothing")]
  [
    "{label}: {habit_of(tally.mistake)}.",
    "It fits {tally.fits} of the answers, such as {example.question.problem} = {picked}.",
  ]
}

fn model_finding(check: [Answer]) -> List<Text> {
  if model_confirmed(check) is some(tally) { return model_naming("Mistake", tally, check) }
  if check.last_items(3).all(answer => answer.is_correct())
      and tallies(check).all(it => it.lives <= 0 and it.fits < 2) {
    return ["No pattern of mistakes."]
  }

  possible = tallies(check).filter(it => it.fits >= 2 and it.fits >= it.passes)
  ["No mistake was confirmed. Ask to see a problem worked on paper."]
    + possible.flat_map(tally => model_naming("Possible", tally, check))
}

// Works out the correct answer with none of the program's arithmetic.
fn model_correct(problem: Problem) -> Text {
  (b, d) = (problem.left.bottom, problem.right.bottom)
  (a, c) = (problem.left.whole * b + problem.left.top, problem.right.whole * d + problem.right.top)
  Fraction { whole, top, bottom } = simplest_form(match problem.topic.operation {
    :add => Fraction(a * d + c * b, b * d)
    :subtract => Fraction(a * d - c * b, b * d)
    :multiply => Fraction(a * c, b * d)
    :divide => Fraction(a * d, b * c)
  })

  if top == 0 { return "{whole}" }
  if whole > 0 and problem.topic.is_mixed() { return "{whole} {top}/{bottom}" }
  "{whole * bottom + top}/{bottom}"
}

// `details` are the lesson's other lines.
fn model_miss(lesson: Lesson, details: [Text]) -> List<Text> {
  miss = (lesson.check + lesson.practice).filter(it => not it.is_correct()).last() else return []
  problem = miss.question.problem
  picked = if miss.picked is some(at) { "{miss.question.choices[at]}" } else { "none" }
  ["Last missed: {problem}, picked {picked}, correct {model_correct(problem)}."]
    + model_habits_behind(miss, lesson, details)
      .first_items(1)
      .map(habit => "Habit behind it: {habit_of(habit)}.")
}

fn model_habits_behind(miss: Answer, lesson: Lesson, details: [Text]) -> List<Mistake> {
  giving = mistakes_in(lesson.topic()).filter(mistake => miss.fits(mistake))
  ["Mistake", "Mistake in practice"].flat_map(
    label => giving.filter(it => details.has("{label}: {habit_of(it)}."))
  )
}

test "whichever problem is missed, the note has its correct answer, simplified" {
  topic = each(Topic.all)
  for problem in every_problem(topic) {
    question = Question.of(problem, mistakes_in(topic)) else continue
    expect last_missed_line(Answer { question, picked: none })
      == "Last missed: {problem}, picked none, correct {model_correct(problem)}."
  }
}

expect last_missed_line(answer_of("1/2 + 1/6 = 2/8"))
  == "Last missed: 1/2 + 1/6, picked 2/8, correct 2/3."

// `replaced` has the lesson as it was just before each new check.
fn model_note(lesson: Lesson, replaced: [Lesson]) -> List<Text> {
  (check, practice) = (lesson.check, lesson.practice)
  var summary: Text = "the check isn't finished.", details = List<Text>()
  if lesson.stage is not :checking(_) {
    summary = "{check.count(it => it.is_correct())} of {check.size} right in the check."
    details = model_finding(check)
  }

  if practice.size > 0 {
    details.push("Practice: {practice.count(it => it.is_correct())} of {practice.size} right.")
  }

  if model_practice_habit(practice) is some(tally) {
    details.push("Mistake in practice: {habit_of(tally.mistake)}.")
  }

  for earlier in replaced {
    for found in [model_confirmed(earlier.check), model_practice_habit(earlier.practice)] {
      if found is some(tally) {
        details.push_unique("Before this check: {habit_of(tally.mistake)}.")
      }
    }
  }

  for line in model_finding(replaced.last()?.check else []) {
    if line.strip_prefix("Possible: ") is some(habit)
        and not details.any(it => it.ends_with(": {habit}")) {
      details.push("Possible before this check: {habit}")
    }
  }

  details += model_miss(lesson, details)
  ["  {lesson.topic().title}: {summary}"] + details.map(detail => "    {detail}")
}

// Plays a learner who changes method about once in `run` moves, and holds each note to the model.
// Returns all the notes.
fn notes_of_mixed_lesson(edit pupil: Pupil, moves: Size, run: Size) -> Text {
  methods = methods_in(pupil.lesson().topic()) + [:right]
  var usual: Method = :right, replaced = List<Lesson>(), notes = ""
  for _ in 0..moves {
    if pupil.rng.below(run) == 0 { usual = pupil.any_of(methods) }
    is_unusual = pupil.rng.below(6) == 0
    if pupil.lesson().stage is :checking(_) | :practicing(_) {
      method: Method = if is_unusual { :letter(pupil.rng.below(4)) } else { usual }
      pupil.answer(method)
    } else {
      before = copy pupil.lesson()
      pupil.act(if is_unusual { :check_again } else { :go_on })
      if pupil.lesson().check.is_empty() { replaced.push(before) }
    }

    note = note_on(pupil.learner, today)
    expect note[1..note.size - 1] == model_note(pupil.lesson(), replaced)
    notes.add(note.join("\n"))
  }

  notes
}

test "a learner who mixes habits, right answers and guesses has the note that the rules give" {
  set_time_limit(120s)
  topic = each(Topic.all)
  var pupil = Pupil(topic), notes = notes_of_mixed_lesson(edit pupil, 2000, 12)

  // The steps after a miss take up to six moves, so practice seldom confirms a habit in runs of 12.
  pupil.start_over(topic)
  notes.add(notes_of_mixed_lesson(edit pupil, 400, 60))
  for kind in ["Mistake:", "Possible:", "No pattern", "in practice:", "Before this check:"] {
    expect notes.contains(kind)
  }

  expect notes.contains("Habit behind it:")
}

// A long lesson soon confirms every mistake, and then has none left to be only possible.
test "in short lessons, the possible mistakes from before a check are those that the rules give" {
  set_time_limit(120s)
  topic = each(Topic.all)
  var pupil = Pupil(topic), notes = ""
  for _ in 0..10 {
    notes.add(notes_of_mixed_lesson(edit pupil, 150, 4))
    pupil.start_over(topic)
  }

  expect notes.contains("Possible before this check:")
}

test "a learner who is often unsure in practice has the note that the rules give" {
  set_time_limit(120s)
  topic = each(Topic.all)
  var pupil = Pupil.after_check(topic, :right), outlasted = 0
  for _ in 0..20 {
    usual = pupil.any_of(methods_in(topic))
    for move in 0..1 + pupil.rng.below(12) {
      _ = pupil.go_to_question()
      is_unsure = pupil.rng.below(12) < move
      pupil.answer(if is_unsure { :unsure } else { usual })

      lesson = pupil.lesson()
      if is_unsure and model_practice_habit(lesson.practice) is not none { outlasted += 1 }
      expect describe(lesson).1 == model_note(lesson, [])[1..].map(line => copy line.trim())
    }
  }

  expect outlasted > 0
}

test "a note gives the place at each stage" {
  var pupil = Pupil(:multiply), places = List<Text>()
  places.push(place(Learner("Ann")))
  while pupil.lesson().practice.is_empty() {
    places.push(place(pupil.learner))
    if pupil.lesson().stage is :checking(_) | :practicing(_) {
      pupil.answer(:right)
    } else {
      pupil.act(:go_on)
    }
  }

  expect places + [place(pupil.learner)] == [
    "the menu",
    "Multiplying, problem 1 of the check",
    "Multiplying, problem 2 of the check",
    "Multiplying, problem 3 of the check",
    "Multiplying, the check's result",
    "Multiplying, step 1 of 4/5 × 3/5",
    "Multiplying, step 2 of 4/5 × 3/5",
    "Multiplying, ready to practice",
    "Multiplying, practice",
    "Multiplying, practice",
  ]
}
