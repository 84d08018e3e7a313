// What the learner and the teacher are told of a habit that shows in practice.
import system { FakeDisk }
import ./computer { Computer, ann_answers, records, saved_note }
import ./helpers { is_cut_off, names_a_mistake }
import ./learner { Learner }
import ./mistake { Mistake, habit_of, mistakes_in }
import ./player { Player, Pupil, methods_in }

with Fs, Disk, FileInfo, FileControl = FakeDisk.new()

// A check that's all right, and then 20 practice problems right.
fn good_start() -> Text { "R".repeat(3 + 20) }

test "three wrong answers after a good start in practice name no mistake" {
  shown = ann_answers(good_start() + "WWW").history
  expect not names_a_mistake(shown)
}

test "a habit that comes back in practice is named, and is dropped after two correct answers" {
  var computer = ann_answers(good_start() + "WWWWWW")
  expect computer.screen().contains("adding the bottom numbers together")
  expect saved_note("Ann").contains("Practice: 20 of 26 right")
  expect saved_note("Ann").contains("Mistake in practice: adding the bottom numbers together")

  computer.answer(:right, times: 2)
  expect saved_note("Ann").contains("Practice: 22 of 28 right")
    and not saved_note("Ann").contains("Mistake in practice")
}

test "a habit that came back in practice stays in the note after a new check is started" {
  var computer = ann_answers(good_start() + "WWWWWW")
  computer.choose(:check_again)
  expect computer.screen().contains("problem 1 of")
  expect saved_note("Ann").contains("Before this check: adding the bottom numbers together")
}

const practice_line = "Mistake in practice: adding the bottom numbers together."

fn names_the_habit(result: Str) -> Bool {
  result.contains("adding the bottom numbers together") and not result.contains("looks right")
}

test "not being sure doesn't erase a habit that practice has confirmed" {
  var computer = ann_answers("RRR" + "WWWWWWNN")
  expect saved_note("Ann")
    .contains("Practice: 0 of 8 right.\n    {practice_line}\n    Last missed: ")
  expect saved_note("Ann").contains("picked none")
    and not saved_note("Ann").contains("Habit behind it")
  computer.choose(:see_result)
  expect names_the_habit(computer.screen())

  computer.answer(:unsure, times: 10)
  computer = Computer()
  _ = computer.press("Ann\ry")
  computer.choose(:see_result)
  expect names_the_habit(computer.screen())
  expect saved_note("Ann").contains("Practice: 0 of 18 right.\n    {practice_line}")

  computer.choose(:check_again)
  expect saved_note("Ann").contains("Before this check: adding the bottom numbers together.")
}

test "right answers still clear a habit that was kept through not being sure" {
  _ = ann_answers("RRR" + "WWWWWWNN" + "RRRRR")
  expect not saved_note("Ann").contains("Mistake in practice")
}

test "not being sure still counts against a habit that isn't confirmed yet" {
  shown = ann_answers("RRR" + "WWWNNW").history
  expect not shown.contains("Mistake in practice")
}

test "after a good check, the result names a habit for as long as the practice shows it" {
  var computer = ann_answers("RRR")
  all_clear = computer.screen()
  expect all_clear.contains("Your method looks right. I found no pattern of mistakes.")
  while not computer.screen().contains(habit_of(:add_across)) {
    expect computer.lesson().practice.size < 12
    computer.answer(:habit(:add_across))
  }

  expect saved_note("Ann").contains("Mistake in practice: adding the bottom numbers together")

  computer.choose(:see_result)
  screen = computer.screen()
  expect not screen.contains("looks right") and not screen.contains("no pattern")
  expect screen.contains("in practice") and screen.contains("adding the bottom numbers together")
  for answer in computer.lesson().check { expect screen.contains("{answer.question.problem}") }
  expect screen.count("That's right") == 3

  computer.answer(:right, times: 8)
  expect computer.press("r") == all_clear and not names_a_mistake(all_clear)
}

test "the result names both the check's habit and the practice's, or names it once if they agree" {
  var computer = ann_answers("WWWW")
  in_practice: Mistake = each(:add_larger_bottom, :add_across)
  while not saved_note("Ann").contains("Mistake in practice") {
    expect computer.lesson().practice.size < 12
    computer.answer(:habit(in_practice))
  }

  expect computer.screen().contains(habit_of(in_practice))
  computer.choose(:see_result)
  screen = computer.screen()
  expect screen.count("adding the bottom numbers together") == 1 and screen.contains("in practice")
  expect screen.count(habit_of(in_practice)) == 1
}

// Returns a learner for each way that a check can end: all right, unsure, or with any one habit.
// Two right answers before the habit make the longest table.
fn Pupil.checked_learners(edit self) -> List<Learner> {
  start = copy @learner
  @finish_check(:unsure)
  var learners: List<Learner> = [@learner]
  for method in methods_in(@lesson().topic()) {
    @learner = start
    @answer(:right, times: 2)
    @finish_check(method)
    learners.push(@learner)
  }

  learners
}

test "after any check and any habit in practice, the result names what the note does, once" {
  set_time_limit(120s)
  run_as_written()
  habit = each(Mistake.all)
  var pupil = Pupil(habit.topic)
  for checked in pupil.checked_learners() {
    pupil.learner = checked
    pupil.answer(:habit(habit), times: 8)
    var computer = Computer()
    var (file, _) = records().open("Ann")
    file.save(pupil.learner)
    expect saved_note("Ann").contains("Mistake in practice: {habit_of(habit)}.")

    _ = computer.press("Ann\ry")
    computer.choose(:see_result)
    screen = computer.screen()
    expect ["looks right", "no pattern", "point to"].all(words => not screen.contains(words))
    expect screen.contains("in practice") and not is_cut_off(screen)
    for mistake in mistakes_in(habit.topic) {
      is_noted = mistake == habit or saved_note("Ann").contains("Mistake: {habit_of(mistake)}.")
      expect screen.count(habit_of(mistake)) == if is_noted { 1 } else { 0 }
    }

    for answer in pupil.lesson().check { expect screen.contains("{answer.question.problem}") }
  }
}
