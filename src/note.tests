import random
import ./diagnosis { finding_from }
import ./helpers { answer_of, checked_lesson, pick_by, practice_by }

const today = time.Date { year: 2027, month: 1, day: 7 }

// Answers this many problems by this method, and presses Enter at every other screen.
fn Learner.work(edit self, method: Mistake?, count: Int, edit rng: random.Rng) {
  var answered = 0
  while answered < count {
    if @current_lesson()?.stage is some(:checking(question) | :practicing(question)) {
      @apply(:answer(pick_by(method, question)), edit rng)
      answered += 1
    } else {
      @apply(:go_on, edit rng)
    }
  }
}

test "a note gives the mistake, its evidence, the practice and the place" {
  var rng = random.new(0), learner = Learner("Ann")
  learner.open(:add, edit rng)
  learner.work(:add_across, 5, edit rng)
  learner.work(none, 2, edit rng)
  learner.open(:multiply, edit rng)
  learner.work(none, 3, edit rng)
  learner.open(:divide, edit rng)
  learner.work(:divide_flip_both, 1, edit rng)
  expect note_on(learner, today) == [
    "Ann, last worked on 2027-01-07",
    "  Adding: 0 of 4 right in the check.",
    "    Mistake: adding the bottom numbers together.",
    "    It fits 4 of the answers, such as 2/3 + 1/4 = 3/7.",
    "    Practice: 2 of 3 right.",
    "  Multiplying: 3 of 3 right in the check.",
    "    No pattern of mistakes.",
    "  Dividing: the check isn't finished.",
    "  Place: Dividing, problem 2 of the check.",
  ]
}

test "a note keeps an earlier check's mistake, and adds one that practice confirms" {
  var rng = random.new(0), learner = Learner("Ann")
  learner.open(:add, edit rng)
  learner.work(:add_across, 4, edit rng)
  learner.work(none, 1, edit rng)
  learner.apply(:check_again, edit rng)
  learner.work(none, 3, edit rng)
  learner.work(:add_common_bottoms, 6, edit rng)
  expect note_on(learner, today)[1..6] == [
    "  Adding: 3 of 3 right in the check.",
    "    No pattern of mistakes.",
    "    Practice: 0 of 6 right.",
    "    Mistake in practice: finding a common bottom, then adding the bottoms too.",
    "    Before this check: adding the bottom numbers together.",
  ]

  learner.apply(:check_again, edit rng)
  expect note_on(learner, today)[1..4] == [
    "  Adding: the check isn't finished.",
    "    Before this check: adding the bottom numbers together.",
    "    Before this check: finding a common bottom, then adding the bottoms too.",
  ]
}

test "two mistakes that give the same answers are both only possible" {
  check = [answer_of("1/2 + 1/4 = 2/4"), answer_of("1/3 + 1/6 = 2/6")]
  expect finding_lines(finding_from(check), check) == [
    "No mistake was confirmed. Ask to see a problem worked on paper.",
    "Possible: adding the tops and keeping the larger bottom.",
    "It fits 2 of the answers, such as 1/3 + 1/6 = 2/6.",
    "Possible: finding a common bottom but not changing the tops.",
    "It fits 2 of the answers, such as 1/3 + 1/6 = 2/6.",
  ]
}

type RightAnswers = Int where 0 <= it <= 40

test "no number of right answers hides a habit from the learner or the teacher" (
  habit: Mistake,
  right_before: RightAnswers,
  seed: u8,
) {
  set_time_limit(120s)
  run_as_written()
  var rng = random.new(seed), lesson = checked_lesson(habit.operation, none, edit rng)
  for _ in 0..right_before { practice_by(none, edit lesson, edit rng) }

  // Until the habit is suspected, a problem may not offer its answer.
  while not lesson.practice.any(answer => answer.fits(habit)) {
    expect lesson.practice.size < right_before + 8
    practice_by(habit, edit lesson, edit rng)
  }

  for _ in 0..5 { practice_by(habit, edit lesson, edit rng) }
  expect lesson.confirmed_mistakes() == [habit]
  expect describe(lesson).1.has("Mistake in practice: {habit_of(habit)}.")

  lesson.apply(:check_again, edit rng)
  expect describe(lesson).1 == ["Before this check: {habit_of(habit)}."]
}
