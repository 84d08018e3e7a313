// Learners at the computer: what its screens show, and what it saves.
import io
import random
import system { FakeDisk }
import time
import ./computer { Computer, ann_answers, file_of, keys_for, records, saved_lines, saved_note }
import ./helpers { is_cut_off, names_a_mistake, problem_of }
import ./mistake { Mistake, habit_of, mistakes_in }
import ./note { note_on }
import ./player { Method, Player, Pupil, methods_in }
import ./question { Question }

with Fs, Disk, FileInfo, FileControl = FakeDisk.new()

test "a learner signs in, picks a lesson and goes back to the menu" {
  var computer = Computer()
  expect computer.press("Quinn May\r").contains("Hello, Quinn May")
  expect computer.press("y").contains("What would you like to work on?")
  expect computer.press("3").contains("Multiplying fractions: problem 1 of")
  expect computer.press("a\rm").contains("Multiplying fractions       on problem 2")
}

test "something that isn't a name is refused with what's wrong, and makes no file" {
  (typed, message) = each(
    ("Ann #4821", `A name can't have "#" in it.`),
    ("../x", `A name can't have "/" in it.`),
    ("Ann\u{a0}Lee", "A name can't have the hidden character U+00A0 in it."),
    ("a".repeat(41), "That name is too long. Use up to 40 characters."),
    (",,,", "A name needs a letter or a digit."),
    ("", "A name needs a letter or a digit."),
  )
  var computer = Computer()
  welcome = computer.screen()
  expect computer.press("{typed}\r").contains(message)
  expect computer.press("y1").contains(message) and Fs.files.is_empty()
  expect computer.press("\x1b") == welcome
}

test "the next learner sees nothing of the last one" {
  var computer = Computer()
  welcome = computer.screen()
  expect computer.press(each("Ann\rn", "Ann\ry1bq")) == welcome
  expect not computer.press("Bo\ry1").contains("You picked")
}

test "a learner's screens are the same whoever else is in the class" {
  var screens = List<Text>()
  for classmates_keys in ["", "Ann\ry1n\rn\rn\rqBob\ry2a\rq"] {
    io.remove("class/bo.json")
    var earlier = Computer(), computer = Computer()
    _ = earlier.press(classmates_keys)
    keys = ["", "Bo", "\r", "y", "1", "n\rn\rn\r", "\r", "m", "q", "Bo\r", "y"]
    screens.push(keys.map(it => computer.press(it)).join("\n"))
  }

  expect screens[0] == screens[1] and io.exists("class/ann.json") and io.exists("class/bob.json")
}

test "a mark doesn't follow the learner to another lesson" {
  var computer = Computer()
  expect computer.press("Ann\ry1bm2\r").contains("Subtracting fractions: problem 1 of")
}

test "a learner is signed out ten minutes after their last key, and keeps their place" {
  var computer = Computer()
  welcome = computer.screen()
  place = computer.press("Ann\ry1a\r")
  expect computer.wait(9m) == place
  expect computer.press("z") == place and computer.wait(9m) == place
  expect computer.wait(1m) == welcome
  expect computer.press("Ann\ry") == place
}

test "a name that's left unconfirmed is cleared after ten minutes" {
  var computer = Computer()
  welcome = computer.screen()
  expect computer.press("Ann\r").contains("Hello, Ann") and computer.wait(10m) == welcome
}

test "a learner whose work isn't saved stays signed in until it is" {
  var computer = Computer()
  welcome = computer.screen()
  Fs.free_bytes = 0
  place = computer.press("Ann\ry1")
  expect place.contains("isn't saved") and computer.wait(1h) == place

  Fs.free_bytes = 1_000_000
  expect not computer.wait(5s).contains("isn't saved") and computer.wait(10m) == welcome
}

test "Q saves the work and signs the learner out as soon as there's room" {
  var computer = Computer()
  welcome = computer.screen()
  Fs.free_bytes = 0
  expect computer.press("Ann\ry1a\rq").contains("isn't saved")

  Fs.free_bytes = 1_000_000
  expect computer.press("q") == welcome and computer.press("Ann\ry").contains("problem 2 of")
}

// `by_habit` picks what a learner with one of two mistakes would, since random letters seldom
// confirm anything.
type Move = key(u8) | by_habit(Bool) | go_on

// Each key that a lesson or the menu has a use for.
const any_keys = "abcdnsrtm12345678"

fn keys_of(move: Move, learner: Learner) -> Text {
  match move {
    :key(number) => "{Char(any_keys[number % any_keys.size])}\r"
    :go_on => "\r\r\r"
    :by_habit(is_first) => {
      some(:checking(question) | :practicing(question)) =
        learner.current_lesson()?.stage else return "\r"
      habit = methods_in(question.problem.operation)[if is_first { 1 } else { 2 }]
      keys_for(:answer(habit.pick(question)))
    }
  }
}

// Two mistakes can share their wording, so this looks at every mistake that has these words.
fn has_two_answers_for(learner: Learner, habit: Str) -> Bool {
  answers = learner.lessons.flat_map(
    lesson => lesson.check + lesson.practice + lesson.earlier_rounds.flat_map(round => copy round)
  )
  Mistake.all.any(
    mistake => habit_of(mistake) == habit and answers.count(answer => answer.fits(mistake)) >= 2
  )
}

test "whatever is typed, it fits the screen, it's saved, and one answer names no mistake" (
  start: u8,
  moves: List<Move>,
) {
  set_time_limit(120s)
  run_as_written()
  var computer = Computer.in_lesson("Ann", start % 8 + 1)
  for move in moves {
    screen = computer.press(keys_of(move, computer.learner()))
    learner = computer.learner()
    expect not is_cut_off(screen)
    expect records().load("Ann") == learner
    expect saved_lines("Ann") == note_on(learner, time.date(Clock.now()))

    shown = screen + saved_note("Ann")
    for mistake in Mistake.all {
      if shown.contains(habit_of(mistake)) {
        expect has_two_answers_for(learner, habit_of(mistake))
      }
    }
  }
}

test "a long result fits the screen" {
  mistake = each(Mistake.all)
  var computer = Computer.in_lesson("Ann", Int(mistake.operation) + 1)
  computer.answer(:right, times: 2)
  computer.finish_check(:habit(mistake))
  expect computer.screen().contains("what your answers show") and not is_cut_off(computer.screen())
}

test "a habit that comes and goes in the check is possible, though later answers cleared it" {
  (script, score, fits) = each(("WWWRRR", "3 of 6", 3), ("WWRWWRRR", "4 of 8", 4))
  computer = ann_answers(script)
  shown = computer.history
  expect computer.lesson().stage == :showing_result and computer.lesson().check.size == script.size
  expect shown.contains("Your answers don't point to one habit")
  expect not shown.contains("Your method looks right") and not shown.contains("No pattern")
  expect saved_note("Ann").contains("{score} right in the check.\n    No mistake was confirmed")
  expect saved_note("Ann")
    .contains("Possible: adding the bottom numbers together.\n    It fits {fits} of the answers")
}

test "two answers that fit one habit are enough to withhold the all-clear" {
  computer = ann_answers("WWRRR")
  shown = computer.history
  expect computer.lesson().stage == :showing_result and computer.lesson().check.size == 5
  expect not shown.contains("Your method looks right")
  expect saved_note("Ann").contains("No mistake was confirmed")
}

test "one slip in the check is no pattern" {
  computer = ann_answers("WRRR")
  shown = computer.history
  expect computer.lesson().stage == :showing_result and computer.lesson().check.size == 4
  expect shown.contains("Your method looks right")
    and saved_note("Ann").contains("No pattern of mistakes")
  expect not names_a_mistake(shown)
}

test "the menu says how far each lesson has got" {
  var computer = ann_answers("RRR")
  expect computer.press("m").contains("Adding fractions            ready to practice")
  _ = computer.press("1")
  computer.answer(:right, times: 3)
  screen = computer.press("\rn\rm")
  expect screen.contains("Adding fractions            practice: 3 of 4 right")
  expect screen.contains("Dividing fractions          not started")
}

// An earlier release saved this after the check W W W R R R.
const old_file: [u8] = embed "../test/old_learner.json"

test "an older file opens at its place, and its note follows today's rules from its next save" {
  var computer = Computer()
  io.save("class/ann.json", old_file)
  screen = computer.press("Ann\ry")
  expect screen.contains("what your answers show") and screen.contains("don't point to one habit")
  _ = computer.press("\r")
  expect saved_note("Ann").contains("Possible: adding the bottom numbers together")
}

// The release before the lessons on mixed numbers saved this.
const file_before_mixed: [u8] = embed "../test/learner_before_mixed_numbers.json"

test "a file from before mixed numbers opens at its problem, with the new lessons not started" {
  var computer = Computer()
  io.save("class/di.json", file_before_mixed)
  old_note = saved_lines("Di")
  screen = computer.press("Di\ry")
  expect screen.contains("Multiplying fractions: problem 2 of")
  expect computer.lesson().stage is :checking(question)
    and "{question.problem} {question.choices}" == "1/5 × 2/3 [2/5, 3/10, 2/15, 2/8]"

  menu = computer.press("m")
  expect not is_cut_off(menu) and menu.contains("[1 to 8] choose")
  expect menu.lines().map(row => row.trim()).filter(row => row.size > 0)[3..11] == [
    "1   Adding fractions            not started",
    "2   Subtracting fractions       not started",
    "3   Multiplying fractions       on problem 2",
    "4   Dividing fractions          not started",
    "5   Adding mixed numbers        not started",
    "6   Subtracting mixed numbers   not started",
    "7   Multiplying mixed numbers   not started",
    "8   Dividing mixed numbers      not started",
  ]
  expect computer.press("3") == screen
  expect saved_lines("Di")[1..]
    == [old_note[1], "    Last missed: 1/5 × 4/5, picked 5/20, correct 4/25.", old_note[2]]
}

test "each habit with mixed numbers is named within six answers, on the screen and in the note" {
  habit = each(Mistake.all.filter(mistake => mistake.operation.is_mixed()))
  var computer = Computer.in_lesson("Ann", Int(habit.operation) + 1, each(0..5))
  computer.finish_check(:habit_only(habit))
  screen = computer.screen()
  check = computer.lesson().check
  expect check.size <= 6
    and screen.contains("one habit, which you can change:\n  {habit_of(habit)}.")

  last = check[check.size - 1]
  expect saved_lines("Ann")[1..4] == [
    "  {habit.operation.title}: 0 of {check.size} right in the check.",
    "    Mistake: {habit_of(habit)}.",
    "    It fits 4 of the answers, such as {last.question.problem} = {last.value() else panic("it's N")}.",
  ]
}

test "a habit in adding fractions isn't held against adding mixed numbers" {
  var computer = Computer.in_lesson("Bo", 1, each(0..5))
  computer.finish_check(:habit_only(:add_across))
  expect computer.screen().contains("adding the bottom numbers together")
  expect computer.press("m5").contains("Adding mixed numbers: problem 1 of")
  computer.finish_check(:right)
  screen = computer.screen()
  expect screen.contains("Your method looks right") and not names_a_mistake(screen)

  lines = saved_lines("Bo")
  expect lines[1].starts_with("  Adding: 0 of")
  expect lines[2] == "    Mistake: adding the bottom numbers together."
  expect lines[4].starts_with("    Last missed: ")
  expect lines[5] == "    Habit behind it: adding the bottom numbers together."
  expect lines[6..8]
    == ["  Adding mixed numbers: 3 of 3 right in the check.", "    No pattern of mistakes."]
}

test "the note ends a lesson with its last miss, through right answers and until a new check" {
  var computer = Computer.in_lesson("Ann", 1)
  computer.give(["1/2 + 1/3 = 2/5", "1/2 + 1/5 = 2/7", "1/3 + 1/4 = 2/7", "2/3 + 1/4 = 3/7"])

  check: List<Text> = [
    "  Adding: 0 of 4 right in the check.",
    "    Mistake: adding the bottom numbers together.",
    "    It fits 4 of the answers, such as 2/3 + 1/4 = 3/7.",
  ]
  miss: List<Text> = [
    "    Last missed: 2/3 + 1/4, picked 3/7, correct 11/12.",
    "    Habit behind it: adding the bottom numbers together.",
  ]
  expect saved_lines("Ann")[1..] == check + miss + ["  Place: Adding, the check's result."]

  computer.answer(:right, times: 3)
  expect saved_lines("Ann")[1..]
    == check + ["    Practice: 3 of 3 right."] + miss + ["  Place: Adding, practice."]

  _ = computer.press("t")
  new_check: List<Text> = [
    "  Adding: the check isn't finished.",
    "    Before this check: adding the bottom numbers together.",
  ]
  expect saved_lines("Ann")[1..] == new_check + ["  Place: Adding, problem 1 of the check."]

  computer.give(["1/2 + 1/6 = ?"])
  _ = computer.press("q")
  expect saved_lines("Ann")[1..]
    == new_check + [
      "    Last missed: 1/2 + 1/6, picked none, correct 2/3.",
      "  Place: Adding, problem 2 of the check.",
    ]
}

test "a learner who has missed nothing has no missed problem in the note" {
  var computer = Computer.in_lesson("Bo", 3)
  computer.finish_check(:right)
  computer.give(["2/3 × 1/4 = 2/12", "1/2 × 3/5 = 3/10"])
  expect saved_lines("Bo")[1..] == [
    "  Multiplying: 3 of 3 right in the check.",
    "    No pattern of mistakes.",
    "    Practice: 2 of 2 right.",
    "  Place: Multiplying, practice.",
  ]
}

test "a miss in practice takes the place of the check's in the note" {
  var computer = Computer.in_lesson("Cy", 6)
  computer.finish_check(:habit_only(:subtract_mixed_borrowed_ten))
  computer.give(["3 1/2 - 1 2/3 = 1 9/6"])
  lines = saved_lines("Cy")
  expect lines[2] == "    Mistake: borrowing ten instead of a whole."
  expect lines[4..] == [
    "    Practice: 0 of 1 right.",
    "    Last missed: 3 1/2 - 1 2/3, picked 1 9/6, correct 1 5/6.",
    "    Habit behind it: borrowing ten instead of a whole.",
    "  Place: Subtracting mixed numbers, practice.",
  ]
}

test "each lesson has its own last miss in the note" {
  var computer = Computer.in_lesson("Di", 5)
  computer.give(["3 1/2 + 1 2/3 = ?"])
  _ = computer.press("m4")
  for (problem, correct) in [("3/4 ÷ 1/2", "3/2"), ("2/3 ÷ 1/6", "4")] {
    computer.give(["{problem} = ?"])
    expect saved_lines("Di")[1..5] == [
      "  Dividing: the check isn't finished.",
      "    Last missed: {problem}, picked none, correct {correct}.",
      "  Adding mixed numbers: the check isn't finished.",
      "    Last missed: 3 1/2 + 1 2/3, picked none, correct 5 1/6.",
    ]
  }
}

const behind_it = "Habit behind it: adding the bottom numbers together."

test "the habit behind a miss is named once it's confirmed, and not before" {
  var computer = Computer.in_lesson("Ann", 1)
  for answer in ["2/3 + 1/4 = 3/7", "1/2 + 1/3 = 2/5", "1/2 + 1/5 = 2/7"] {
    computer.give([answer])
    expect saved_note("Ann").contains("Last missed")
      and not names_a_mistake(saved_note("Ann") + computer.screen())
  }

  computer.give(["1/3 + 1/4 = 2/7"])
  expect saved_note("Ann").contains("picked 2/7, correct 7/12.\n    {behind_it}\n  Place")

  // A new check doesn't count the answers before it.
  computer.choose(:check_again)
  computer.give(["2/3 + 1/4 = 3/7"])
  expect saved_note("Ann").contains("picked 3/7, correct 11/12.\n  Place")
}

test "a miss isn't put down to a confirmed habit that doesn't give it, nor to a new one" {
  var computer = ann_answers("WWWW")
  computer.give([each("2/3 + 1/4 = 3/4", "2/3 + 1/4 = ?")])
  expect saved_note("Ann").contains("correct 11/12.\n  Place")
    and not saved_note("Ann").contains("the larger bottom")
}

test "of two habits that give the missed answer, the note names neither unless it's confirmed" {
  var computer = Computer.in_lesson("Ann", 1)
  computer.give(["1/2 + 1/3 = 2/3", "1/3 + 1/6 = 2/6"])
  expect saved_note("Ann").contains("picked 2/6, correct 1/2.\n  Place")
    and not names_a_mistake(saved_note("Ann"))

  computer = Computer.in_lesson("Ann", 1)
  computer.finish_check(:habit_only(:add_unchanged_tops))
  computer.give(["1/3 + 1/6 = 2/6"])
  habit = "finding a common bottom but not changing the tops"
  expect computer.screen().contains(habit)
    and saved_note("Ann").contains("Habit behind it: {habit}.")
}

test "no habit is behind a miss in practice while the result says that the method looks right" {
  var computer = ann_answers("RRR")
  for answer in ["2/3 + 1/4 = 3/7", "1/2 + 1/3 = 2/5", "1/2 + 1/5 = 2/7"] {
    computer.give([answer])
    computer.choose(:see_result)
    expect computer.screen().contains("Your method looks right")
    expect saved_note("Ann").contains("Last missed") and not names_a_mistake(saved_note("Ann"))
  }

  computer.give(["1/3 + 1/4 = 2/7"])
  computer.choose(:see_result)
  expect not computer.screen().contains("looks right") and saved_note("Ann").contains(behind_it)

  computer.answer(:right, times: 2)
  expect computer.press("r").contains("Your method looks right")
  expect saved_note("Ann").contains("Last missed: 1/3 + 1/4")
    and not names_a_mistake(saved_note("Ann"))
}

const larger_bottom = "multiplying the tops and keeping the larger bottom"
const missed_two_fourths = "Last missed: 2/3 × 1/4, picked 2/4, correct 1/6."

test "no habit is behind the last miss of a check that confirms nothing, even a possible one" {
  is_possible = each(false, true)
  other: Mistake = if is_possible { :multiply_common_bottom } else { :multiply_larger_bottom }
  offered = [:multiply_crosswise, :multiply_added_bottoms, other]
  question = Question.of(problem_of("1/4 × 1/6"), offered) else panic("too few choices")

  var computer = Computer.in_lesson("Cy", 3)
  computer.give(["1/2 × 3/5 = 3/5"])
  for method in [Method.right, :unsure, :right, :unsure, :right, :unsure] {
    computer.set_question(question)
    computer.answer(method)
  }

  computer.give(["2/3 × 1/4 = 2/4"])

  lines = saved_lines("Cy").map(line => line.trim())
  expect lines[2].starts_with("No mistake was confirmed")
  expect lines.has("Possible: {larger_bottom}.") == is_possible
  expect lines.last_items(2) == [missed_two_fourths, "Place: Multiplying, the check's result."]
}

test "the habit that a check confirms is behind its last miss" {
  var computer = Computer.in_lesson("Di", 3)
  computer.give(["1/2 × 3/5 = 3/5", "1/2 × 1/3 = 1/3", "3/4 × 1/5 = 3/5", "2/3 × 1/4 = 2/4"])

  lines = saved_lines("Di").map(line => line.trim())
  expect lines[2] == "Mistake: {larger_bottom}."
  expect lines[4..6] == [missed_two_fourths, "Habit behind it: {larger_bottom}."]
}

// The release before notes had a missed problem saved this, after N for 2/3 + 1/4.
const file_before_last_missed: [u8] = embed "../test/learner_before_last_missed.json"

test "an older file's note gains its last miss at the next save" {
  var computer = Computer()
  io.save("class/ed.json", file_before_last_missed)
  expect computer.press("Ed\ry").contains("Adding fractions: problem 2 of")
  expect not saved_lines("Ed").any(line => line.contains("Last missed"))

  _ = computer.press("m")
  expect saved_lines("Ed")[1..] == [
    "  Adding: the check isn't finished.",
    "    Last missed: 2/3 + 1/4, picked none, correct 11/12.",
    "  Place: the menu.",
  ]
}

// A check that's all right, and then 20 practice problems right.
fn good_start() -> Text { "R".repeat(3 + 20) }

test "a habit that comes back in practice is named, and is dropped after two correct answers" {
  var computer = ann_answers(good_start() + "WWWWWW")
  expect computer.screen().contains("adding the bottom numbers together")
  expect saved_note("Ann").contains("Practice: 20 of 26 right")
  expect saved_note("Ann").contains("Mistake in practice: adding the bottom numbers together")

  computer.answer(:right, times: 2)
  expect saved_note("Ann").contains("Practice: 22 of 28 right")
    and not saved_note("Ann").contains("Mistake in practice")
}

test "a habit that came back in practice stays in the note after a new check is started" {
  var computer = ann_answers(good_start() + "WWWWWW")
  computer.choose(:check_again)
  expect computer.screen().contains("problem 1 of")
  expect saved_note("Ann").contains("Before this check: adding the bottom numbers together")
}

const practice_line = "Mistake in practice: adding the bottom numbers together."

fn names_the_habit(result: Str) -> Bool {
  result.contains("adding the bottom numbers together") and not result.contains("looks right")
}

test "not being sure doesn't erase a habit that practice has confirmed" {
  var computer = ann_answers("RRR" + "WWWWWWNN")
  expect saved_note("Ann")
    .contains("Practice: 0 of 8 right.\n    {practice_line}\n    Last missed: ")
  expect saved_note("Ann").contains("picked none")
    and not saved_note("Ann").contains("Habit behind it")
  computer.choose(:see_result)
  expect names_the_habit(computer.screen())

  computer.answer(:unsure, times: 10)
  computer = Computer()
  _ = computer.press("Ann\ry")
  computer.choose(:see_result)
  expect names_the_habit(computer.screen())
  expect saved_note("Ann").contains("Practice: 0 of 18 right.\n    {practice_line}")

  computer.choose(:check_again)
  expect saved_note("Ann").contains("Before this check: adding the bottom numbers together.")
}

test "right answers still clear a habit that was kept through not being sure" {
  _ = ann_answers("RRR" + "WWWWWWNN" + "RRRRR")
  expect not saved_note("Ann").contains("Mistake in practice")
}

test "not being sure still counts against a habit that isn't confirmed yet" {
  shown = ann_answers("RRR" + "WWWNNW").history
  expect not shown.contains("Mistake in practice")
}

test "after a good check, the result names a habit for as long as the practice shows it" {
  var computer = ann_answers("RRR")
  all_clear = computer.screen()
  expect all_clear.contains("Your method looks right. I found no pattern of mistakes.")
  while not computer.screen().contains(habit_of(:add_across)) {
    expect computer.lesson().practice.size < 12
    computer.answer(:habit(:add_across))
  }

  expect saved_note("Ann").contains("Mistake in practice: adding the bottom numbers together")

  computer.choose(:see_result)
  screen = computer.screen()
  expect not screen.contains("looks right") and not screen.contains("no pattern")
  expect screen.contains("in practice") and screen.contains("adding the bottom numbers together")
  for answer in computer.lesson().check { expect screen.contains("{answer.question.problem}") }
  expect screen.count("That's right") == 3

  computer.answer(:right, times: 8)
  expect computer.press("r") == all_clear and not names_a_mistake(all_clear)
}

test "the result names both the check's habit and the practice's, or names it once if they agree" {
  var computer = ann_answers("WWWW")
  in_practice: Mistake = each(:add_larger_bottom, :add_across)
  while not saved_note("Ann").contains("Mistake in practice") {
    expect computer.lesson().practice.size < 12
    computer.answer(:habit(in_practice))
  }

  expect computer.screen().contains(habit_of(in_practice))
  computer.choose(:see_result)
  screen = computer.screen()
  expect screen.count("adding the bottom numbers together") == 1 and screen.contains("in practice")
  expect screen.count(habit_of(in_practice)) == 1
}

// Returns a learner for each way that a check can end: all right, unsure, or with any one habit.
// Two right answers before the habit make the longest table.
fn Pupil.checked_learners(edit self) -> List<Learner> {
  start = copy @learner
  @finish_check(:unsure)
  var learners: List<Learner> = [@learner]
  for method in methods_in(@lesson().operation) {
    @learner = start
    @answer(:right, times: 2)
    @finish_check(method)
    learners.push(@learner)
  }

  learners
}

test "after any check and any habit in practice, the result names what the note does, once" {
  set_time_limit(120s)
  run_as_written()
  habit = each(Mistake.all)
  var pupil = Pupil(habit.operation)
  for checked in pupil.checked_learners() {
    pupil.learner = checked
    pupil.answer(:habit(habit), times: 8)
    var computer = Computer()
    io.remove("class/ann.json")
    records().save(pupil.learner)
    expect saved_note("Ann").contains("Mistake in practice: {habit_of(habit)}.")

    _ = computer.press("Ann\ry")
    computer.choose(:see_result)
    screen = computer.screen()
    expect ["looks right", "no pattern", "point to"].all(words => not screen.contains(words))
    expect screen.contains("in practice") and not is_cut_off(screen)
    for mistake in mistakes_in(habit.operation) {
      is_noted = mistake == habit or saved_note("Ann").contains("Mistake: {habit_of(mistake)}.")
      expect screen.count(habit_of(mistake)) == if is_noted { 1 } else { 0 }
    }

    for answer in pupil.lesson().check { expect screen.contains("{answer.question.problem}") }
  }
}

// The habit is possible only if the last problem doesn't offer its answer, to be passed over again.
fn ann_with_a_possible_mistake() -> Computer {
  for seed in 0..20 {
    computer = ann_answers("WWRRR", seed)
    if not computer.lesson().check[4].passes_over(:add_across) { return computer }
  }

  panic("every seed offers the habit's answer")
}

const possible_before = "Possible before this check: adding the bottom numbers together."

test "a possible mistake stays in the note through the next check, and the learner isn't shown it" {
  var computer = ann_with_a_possible_mistake()
  expect saved_note("Ann").contains("Possible: adding the bottom numbers together.")
  computer.choose(:check_again)
  expect not names_a_mistake(computer.screen())
  expect saved_note("Ann").contains("the check isn't finished.\n    {possible_before}\n")

  computer.answer(:right, times: 3)
  expect saved_note("Ann").contains("3 of 3 right in the check")
    and saved_note("Ann").contains(possible_before)
  expect computer.screen().contains("looks right") and not names_a_mistake(computer.screen())

  computer.choose(:check_again)
  expect not names_a_mistake(saved_note("Ann"))
}

test "a possible mistake that the next check confirms is named only as confirmed" {
  var computer = ann_with_a_possible_mistake()
  computer.choose(:check_again)
  while computer.lesson().stage is :checking(_) {
    expect saved_note("Ann").contains(possible_before)
    computer.answer(:habit(:add_across))
  }

  expect saved_note("Ann").contains("Mistake: adding the bottom numbers together.")
  expect not saved_note("Ann").contains("Possible before this check")
}

test "three wrong answers after a good start in practice name no mistake" {
  shown = ann_answers(good_start() + "WWW").history
  expect not names_a_mistake(shown)
}

test "a learner whose file can't be opened doesn't leave their name for the next one" {
  var computer = Computer()
  io.save("class/ann.json", "shopping list")
  Fs.denied = each([], ["class/ann.json"])
  welcome = computer.screen()
  expect computer.press("Ann\r").contains("I can't open the work for that name")
  if each(true, false) {
    expect computer.wait(10m) == welcome
  } else {
    expect not computer.press("Bo").lower_ascii().contains("ann")
  }
}

// Ann's file is damaged, and Bo is new.
const stray_keys = ["Ann", "Bo", "/", "\r", "y", "n", "1", "a", "m", "q"]

test "whatever is left on the screen, ten minutes later it's the plain welcome" (picks: List<u8>) {
  run_as_written()
  var computer = Computer()
  io.save("class/ann.json", "shopping list")
  welcome = computer.screen()
  for pick in picks { _ = computer.press(stray_keys[pick % stray_keys.size]) }
  expect computer.wait(10m) == welcome
}

test "in a small terminal, a learner sees the name that they type, and why it's refused" {
  var computer = Computer(size: (40, 12))
  expect computer.press("Ann/").contains("Ann/")
  expect computer.press("\r").contains(`A name can't have "/" in it.`)
}

// Returns each run of letters and digits, so a fraction is the same whether or not it's stacked.
fn words_on(screen: Str) -> List<Text> {
  screen.bytes
    .split_where(it => not it.is_letter() and not it.is_digit())
    .filter(run => run.size > 0)
    .map(run => run.utf8_lossy())
}

// Signs in at the second try, and goes through a check, its steps and a practice problem.
fn tour(lesson_key: Str, columns: Size, rows: Size) -> List<Text> {
  io.remove("class/ann.json")
  var computer = Computer(size: (columns, rows)), screens = List<Text>()
  for keys in [
    "",
    "Ann/\r",
    "\x7f\r",
    "y",
    lesson_key,
    "b",
    "n\rn\rn\r",
    "\r",
    "\r",
    "\r",
    "\r",
    "\r",
    "n\r",
    "m",
  ] {
    var seen = computer.press(keys)
    for arrow in ["\x1b[B", "\x1b[A"] {
      for _ in 0..24 { seen.add("\n" + computer.press(arrow)) }
    }

    screens.push(seen)
  }

  screens
}

test "in a small terminal, the arrow keys reach every word of every screen" {
  set_time_limit(120s)
  run_as_written()
  (columns, rows) = each((80, 12), (80, 16), (64, 12))
  lesson_key = each("1", "5", "6", "8")
  small = tour(lesson_key, columns, rows)
  for at, screen in tour(lesson_key, 80, 24) {
    reached = Set.of(words_on(small[at]))
    expect words_on(screen).first_where(word => not reached.has(word)) is none
  }
}

// Ann takes the checks in lessons 1 and 4, and signs out. Returns the screen that she left.
fn Computer.ann_takes_two_checks(edit self) -> Text {
  _ = @press("Ann\ry1")
  @finish_check(:habit_only(:add_across))
  _ = @press("m4")
  @finish_check(:right)
  place = @screen()
  _ = @press("q")
  place
}

fn is_sent_to_teacher(screen: Str) -> Bool {
  screen.contains("Type your first and last name") and screen.contains("show your teacher")
}

test "nobody is signed in while the class folder is away" {
  var computer = Computer()
  place = computer.ann_takes_two_checks()
  io.rename("class", "away")
  expect is_sent_to_teacher(computer.press("Ann\r")) and is_sent_to_teacher(computer.press("Bo\r"))
  expect not io.exists("class")

  io.rename("away", "class")
  expect computer.press("Ann\ry") == place
  expect computer.press("qBo\r").contains("Is this your first time here?")
}

test "nor is anyone signed in if the folder goes away before they press Y" {
  var computer = Computer()
  _ = computer.ann_takes_two_checks()
  _ = computer.press(each("Ann\r", "Bo\r"))
  io.rename("class", "away")
  expect is_sent_to_teacher(computer.press("y"))
}

test "a file that turns up after its learner signed in as new is left alone, and opens next time" {
  (before_it_is_back, after) = each(("y", "2"), ("", "y2"), ("y2a\r", "a\r"), ("y2a\r", "q"))
  var computer = Computer()
  place = computer.ann_takes_two_checks()
  file = io.read("class/ann.json")
  io.rename("class/ann.json", "ann.away")
  expect computer.press("Ann\r").contains("Is this your first time here?")
  _ = computer.press(before_it_is_back)

  io.rename("ann.away", "class/ann.json")
  expect computer.press(after).contains("Your latest work isn't saved")
  expect computer.wait(10s).contains("Your latest work isn't saved")
  expect computer.press("q").contains("Your latest work isn't saved")
  expect computer.press("xAnn\ry") == place and io.read("class/ann.json") == file
  expect computer.learner().lessons.map(lesson => lesson.operation) == [:add, :divide]
}

test "work that was done while the folder was away is saved once it's back" {
  var computer = Computer()
  _ = computer.press("Bo\ry1a\r")
  io.rename("class", "away")
  expect computer.press("a\r").contains("isn't saved")

  io.rename("away", "class")
  expect not computer.wait(5s).contains("isn't saved")
  expect saved_lines("Bo").last() == "  Place: Adding, problem 3 of the check."
}

// What Ann may do at the computer, and what may happen to her work on the disk meanwhile.
type Event = sign_in | work | leave | wait | move_folder | move_file | back_up | restore

// Moves it away, or back if it's away.
fn move(home: Path, away: Path) {
  if io.exists(away) { io.rename(away, home) } else if io.exists(home) { io.rename(home, away) }
}

fn anns_file() -> List<u8>? {
  io.read("class/ann.json") catch io.Error { reason: :missing, .. } { none }
}

fn Computer.undergo(edit self, event: Event) {
  is_working = @is_signed_in()
  match event {
    :sign_in => if not is_working { _ = @press("Ann\r") + @press("y") + @press("\x1b") }
    :work => if is_working { _ = @press("m2a\r\r") }
    :leave => if is_working { _ = @press("q") }
    :wait => _ = @wait(5s)
    :move_folder => move("class", "away")
    :move_file => if io.exists("class") { move("class/ann.json", "ann.away") }
    :back_up => if anns_file() is some(file) { io.save("backup", file) }
    :restore => if io.exists("class") { io.copy_file("backup", "class/ann.json") }
  }

  if event is :leave and @is_signed_in() { _ = @press("x") }
}

test "however files come and go, the tutor replaces just the work that it has read or written" (
  seed: u8,
) {
  set_time_limit(120s)
  run_as_written()
  var rng = random.new(seed), computer = Computer(), seen = List<List<u8>?>()
  _ = computer.press("Ann\ry4a\rq")
  computer.undergo(:back_up)
  for _ in 0..60 {
    event = Event.all[rng.below(Event.all.size)]
    (before, was_working) = (anns_file(), computer.is_signed_in())
    computer.undergo(event)
    if event is :move_folder | :move_file | :back_up | :restore { continue }

    if event is :sign_in and not was_working {
      expect computer.is_signed_in() == io.exists("class")
      seen = [none, before]
    }

    if seen.has(before) { seen.push(anns_file()) } else { expect anns_file() == before }

    // Nor does it refuse a save that would lose nothing, or keep quiet about one that it refuses.
    if event is :work and was_working {
      is_saved = io.exists("class") and seen.has(before)
      expect computer.screen().contains("isn't saved") != is_saved
      if is_saved { expect records().load("Ann") == computer.learner() }
    }
  }
}
