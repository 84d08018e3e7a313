// A Session runs the view with no terminal.
import io
import json
import random
import system { FakeDisk }
import time
import zone { Zone }
import ./helpers { answer_of, is_cut_off, pick_by, problem_of }
import ./mistake { Mistake, habit_of, mistakes_in }
import ./note { note_on }
import ./question { Answer, Question, choice_count }
import ./records { Records, read_note }

with Fs, Disk, FileInfo, FileControl = FakeDisk.new()

fn records(folder: Path = ".") -> Records { Records(folder, Zone.new_utc()) }

type Computer { state: State, session: ui.Session }

fn Computer.new(seed: Int = 0) -> Computer {
  Computer { state: State(App(records(), random.new(seed))), session: ui.Session.new((80, 24)) }
}

// Types the keys, and returns what's then on the screen.
fn Computer.press(edit self, keys: Str) -> Text {
  @session.send_keys(keys)
  @session.render((edit provider) => with ui.View = edit provider { show(edit @state) }).text()
}

test "a learner signs in, picks a lesson and goes back to the menu" {
  var computer = Computer()
  expect computer.press("Quinn May\r").contains("Hello, Quinn May")
  expect computer.press("y").contains("What would you like to work on?")
  expect computer.press("3").contains("Multiplying fractions: problem 1 of")
  expect computer.press("a\rm").contains("Multiplying fractions       on problem 2")
}

test "something that isn't a name is refused with what's wrong, and makes no file" {
  (typed, message) = each(
    ("Ann #4821", `A name can't have "#" in it.`),
    ("../x", `A name can't have "/" in it.`),
    ("Ann\u{a0}Lee", "A name can't have the hidden character U+00A0 in it."),
    ("a".repeat(41), "That name is too long. Use up to 40 characters."),
    (",,,", "A name needs a letter or a digit."),
    ("", "A name needs a letter or a digit."),
  )
  var computer = Computer()
  welcome = computer.press("")
  expect computer.press("{typed}\r").contains(message)
  expect computer.press("y1").contains(message) and Fs.files.is_empty()
  expect computer.press("\x1b") == welcome
}

test "the next learner sees nothing of the last one" {
  var computer = Computer()
  welcome = computer.press("")
  expect computer.press(each("Ann\rn", "Ann\ry1bq")) == welcome
  expect not computer.press("Bo\ry1").contains("You picked")
}

test "a learner's screens are the same whoever else is in the class" {
  var screens = List<Text>()
  for classmates_keys in ["", "Ann\ry1n\rn\rn\rqBob\ry2a\rq"] {
    io.remove("bo.json")
    var earlier = Computer(), computer = Computer()
    _ = earlier.press(classmates_keys)
    keys = ["", "Bo", "\r", "y", "1", "n\rn\rn\r", "\r", "m", "q", "Bo\r", "y"]
    screens.push(keys.map(it => computer.press(it)).join("\n"))
  }

  expect screens[0] == screens[1] and io.exists("ann.json") and io.exists("bob.json")
}

test "a mark doesn't follow the learner to another lesson" {
  var computer = Computer()
  expect computer.press("Ann\ry1bm2\r").contains("Subtracting fractions: problem 1 of")
}

fn Computer.wait(edit self, time: Duration) -> Text {
  @session.advance(time)
  @press("")
}

test "a learner is signed out ten minutes after their last key, and keeps their place" {
  var computer = Computer()
  welcome = computer.press("")
  place = computer.press("Ann\ry1a\r")
  expect computer.wait(9m) == place
  expect computer.press("z") == place and computer.wait(9m) == place
  expect computer.wait(1m) == welcome
  expect computer.press("Ann\ry") == place
}

test "a name that's left unconfirmed is cleared after ten minutes" {
  var computer = Computer()
  welcome = computer.press("")
  expect computer.press("Ann\r").contains("Hello, Ann") and computer.wait(10m) == welcome
}

test "a learner whose work isn't saved stays signed in until it is" {
  var computer = Computer()
  welcome = computer.press("")
  Fs.free_bytes = 0
  place = computer.press("Ann\ry1")
  expect place.contains("isn't saved") and computer.wait(1h) == place

  Fs.free_bytes = 1_000_000
  expect not computer.wait(5s).contains("isn't saved") and computer.wait(10m) == welcome
}

test "Q saves the work and signs the learner out as soon as there's room" {
  var computer = Computer()
  welcome = computer.press("")
  Fs.free_bytes = 0
  expect computer.press("Ann\ry1a\rq").contains("isn't saved")

  Fs.free_bytes = 1_000_000
  expect computer.press("q") == welcome and computer.press("Ann\ry").contains("problem 2 of")
}

// `by_habit` picks what a learner with one of two mistakes would, since random letters seldom
// confirm anything.
type Move = key(u8) | by_habit(Bool) | go_on

const letter_keys = "abcdnsrtm12345678"

fn keys_for(move: Move, learner: Learner) -> Text {
  match move {
    :key(number) => "{Char(letter_keys[number % letter_keys.size])}\r"
    :go_on => "\r\r\r"
    :by_habit(is_first) => {
      some(:checking(question) | :practicing(question)) =
        learner.current_lesson()?.stage else return "\r"
      position =
        pick_by(mistakes_in(question.problem.operation)[if is_first { 1 } else { 2 }], question)
      "{Char(letter_keys[position else choice_count])}\r"
    }
  }
}

fn Computer.learner(self) -> Learner {
  :working(learner) = @state.app.sitting else panic("nobody is signed in")
  learner
}

// Two mistakes can share their wording, so this looks at every mistake that has these words.
fn has_two_answers_for(learner: Learner, habit: Str) -> Bool {
  answers = learner.lessons.flat_map(
    lesson => lesson.check + lesson.practice + lesson.earlier_rounds.flat_map(round => copy round)
  )
  Mistake.all.any(
    mistake => habit_of(mistake) == habit and answers.count(answer => answer.fits(mistake)) >= 2
  )
}

test "whatever is typed, it fits the screen, it's saved, and one answer names no mistake" (
  start: u8,
  moves: List<Move>,
) {
  set_time_limit(120s)
  run_as_written()
  var computer = Computer()
  _ = computer.press("Ann\ry{start % 8 + 1}")
  for move in moves {
    screen = computer.press(keys_for(move, computer.learner()))
    learner = computer.learner()
    expect not is_cut_off(screen)
    expect records().load("Ann") == learner
    expect read_note("ann.json") == note_on(learner, time.date(Clock.now()))

    shown = screen + read_note("ann.json").join("\n")
    for mistake in Mistake.all {
      if shown.contains(habit_of(mistake)) {
        expect has_two_answers_for(learner, habit_of(mistake))
      }
    }
  }
}

test "a long result fits the screen" {
  mistake = each(Mistake.all)
  var computer = Computer(), screen = computer.press("Ann\ry{Int(mistake.operation) + 1}")
  while computer.learner().current_lesson() is some(lesson)
      and lesson.stage is :checking(question) {
    position = pick_by(if lesson.check.size < 2 { none } else { mistake }, question)
    screen = computer.press("{Char(letter_keys[position else choice_count])}\r")
  }

  expect screen.contains("what your answers show") and not is_cut_off(screen)
}

fn Computer.lesson(self) -> Lesson {
  @learner().current_lesson() else panic("the learner is at the menu")
}

fn note() -> Text { read_note("ann.json").join("\n") }

fn names_a_mistake(shown: Str) -> Bool {
  Mistake.all.any(mistake => shown.contains(habit_of(mistake)))
}

// Goes on to each problem in turn. R picks the correct choice, W the one that only adding the
// bottoms gives, and N none. Returns every screen and note on the way, or none if a W had no such
// choice.
fn Computer.answer(edit self, script: Str) -> Text? {
  var shown = ""
  for letter in script.chars {
    while @lesson().stage is not :checking(_) | :practicing(_) { shown.add(@press("\r")) }
    (:checking(question) | :practicing(question)) = @lesson().stage else panic("no question")
    position = match letter {
      'W' => some(try question.choice_for(:add_across))
      'N' => none
      else => pick_by(none, question)
    }

    answer = Answer { question, picked: position }
    if Mistake.all.count(mistake => answer.fits(mistake)) > 1 { return none }
    shown.add(@press("{Char(letter_keys[position else choice_count])}\r") + note())
  }

  shown
}

// Ann starts Adding and answers as the script says, with the first seed whose problems allow that.
fn ann_answers(script: Str, first_seed: Size = 0) -> (Computer, Text) {
  for seed in first_seed..20 {
    io.remove("ann.json")
    var computer = Computer(seed)
    _ = computer.press("Ann\ry1")
    if computer.answer(script) is some(shown) { return (computer, shown) }
  }

  panic("no seed allows {script}")
}

test "a habit that comes and goes in the check is possible, though later answers cleared it" {
  (script, score, fits) = each(("WWWRRR", "3 of 6", 3), ("WWRWWRRR", "4 of 8", 4))
  (computer, shown) = ann_answers(script)
  expect computer.lesson().stage == :showing_result and computer.lesson().check.size == script.size
  expect shown.contains("Your answers don't point to one habit")
  expect not shown.contains("Your method looks right") and not shown.contains("No pattern")
  expect note().contains("{score} right in the check.\n    No mistake was confirmed")
  expect note()
    .contains("Possible: adding the bottom numbers together.\n    It fits {fits} of the answers")
}

test "two answers that fit one habit are enough to withhold the all-clear" {
  (computer, shown) = ann_answers("WWRRR")
  expect computer.lesson().stage == :showing_result and computer.lesson().check.size == 5
  expect not shown.contains("Your method looks right")
  expect note().contains("No mistake was confirmed")
}

test "one slip in the check is no pattern" {
  (computer, shown) = ann_answers("WRRR")
  expect computer.lesson().stage == :showing_result and computer.lesson().check.size == 4
  expect shown.contains("Your method looks right") and note().contains("No pattern of mistakes")
  expect not names_a_mistake(shown)
}

test "the menu says how far each lesson has got" {
  var (computer, _) = ann_answers("RRR")
  expect computer.press("m").contains("Adding fractions            ready to practice")
  _ = computer.press("1")
  _ = computer.answer("RRR")
  screen = computer.press("\rn\rm")
  expect screen.contains("Adding fractions            practice: 3 of 4 right")
  expect screen.contains("Dividing fractions          not started")
}

// An earlier release saved this after the check W W W R R R.
const old_file: [u8] = embed "../test/old_learner.json"

test "an older file opens at its place, and its note follows today's rules from its next save" {
  io.save("ann.json", old_file)
  var computer = Computer()
  screen = computer.press("Ann\ry")
  expect screen.contains("what your answers show") and screen.contains("don't point to one habit")
  _ = computer.press("\r")
  expect note().contains("Possible: adding the bottom numbers together")
}

// The release before the lessons on mixed numbers saved this.
const file_before_mixed: [u8] = embed "../test/learner_before_mixed_numbers.json"

test "a file from before mixed numbers opens at its problem, with the new lessons not started" {
  io.save("di.json", file_before_mixed)
  old_note = read_note("di.json")
  var computer = Computer()
  screen = computer.press("Di\ry")
  expect screen.contains("Multiplying fractions: problem 2 of")
  expect computer.lesson().stage is :checking(question)
    and "{question.problem} {question.choices}" == "1/5 × 2/3 [2/5, 3/10, 2/15, 2/8]"

  menu = computer.press("m")
  expect not is_cut_off(menu) and menu.contains("[1 to 8] choose")
  expect menu.lines().map(row => row.trim()).filter(row => row.size > 0)[3..11] == [
    "1   Adding fractions            not started",
    "2   Subtracting fractions       not started",
    "3   Multiplying fractions       on problem 2",
    "4   Dividing fractions          not started",
    "5   Adding mixed numbers        not started",
    "6   Subtracting mixed numbers   not started",
    "7   Multiplying mixed numbers   not started",
    "8   Dividing mixed numbers      not started",
  ]
  expect computer.press("3") == screen
  expect read_note("di.json")[1..]
    == [old_note[1], "    Last missed: 1/5 × 4/5, picked 5/20, correct 4/25.", old_note[2]]
}

// Takes a check by this method. With a habit, it's N whenever that habit's answer isn't there.
fn Computer.take_check(edit self, method: Mistake?) -> Text {
  while @lesson().stage is :checking(question) {
    position = if method is some(habit) {
      question.choice_for(habit)
    } else {
      pick_by(none, question)
    }

    _ = @press("{Char(letter_keys[position else choice_count])}\r")
  }

  @press("")
}

test "each habit with mixed numbers is named within six answers, on the screen and in the note" {
  habit = each(Mistake.all.filter(mistake => mistake.operation.is_mixed()))
  var computer = Computer(each(0..5))
  _ = computer.press("Ann\ry{Int(habit.operation) + 1}")
  screen = computer.take_check(habit)
  check = computer.lesson().check
  expect check.size <= 6
    and screen.contains("one habit, which you can change:\n  {habit_of(habit)}.")

  last = check[check.size - 1]
  expect read_note("ann.json")[1..4] == [
    "  {habit.operation.title}: 0 of {check.size} right in the check.",
    "    Mistake: {habit_of(habit)}.",
    "    It fits 4 of the answers, such as {last.question.problem} = {last.value() else panic("it's N")}.",
  ]
}

test "a habit in adding fractions isn't held against adding mixed numbers" {
  var computer = Computer(each(0..5))
  _ = computer.press("Bo\ry1")
  expect computer.take_check(:add_across).contains("adding the bottom numbers together")
  expect computer.press("m5").contains("Adding mixed numbers: problem 1 of")
  screen = computer.take_check(none)
  expect screen.contains("Your method looks right") and not names_a_mistake(screen)

  lines = read_note("bo.json")
  expect lines[1].starts_with("  Adding: 0 of")
  expect lines[2] == "    Mistake: adding the bottom numbers together."
  expect lines[4].starts_with("    Last missed: ")
  expect lines[5] == "    Habit behind it: adding the bottom numbers together."
  expect lines[6..8]
    == ["  Adding mixed numbers: 3 of 3 right in the check.", "    No pattern of mistakes."]
}

// Goes on to the next problem, puts another in its place and answers that, as in "1/2 + 1/3 = 2/5".
fn Computer.answer_given(edit self, text: Str) { @give(answer_of(text)) }

fn Computer.give(edit self, answer: Answer) {
  while @lesson().stage is not :checking(_) | :practicing(_) { _ = @press("\r") }
  (:checking(question) | :practicing(question)) = @lesson().stage else panic("no question")

  // Only a file can set a lesson's question.
  key = if @lesson().stage is :checking(_) { `"checking":` } else { `"practicing":` }
  file =
    json.encode(@learner()).replace(key + json.encode(question), key + json.encode(answer.question))
  given = json.decode<Learner>(file)
  @state.app.change((edit learner, edit _) => learner = given)
  _ = @press("{Char(letter_keys[answer.picked else choice_count])}\r")
}

test "the note ends a lesson with its last miss, through right answers and until a new check" {
  var computer = Computer()
  _ = computer.press("Ann\ry1")
  for answer in ["1/2 + 1/3 = 2/5", "1/2 + 1/5 = 2/7", "1/3 + 1/4 = 2/7", "2/3 + 1/4 = 3/7"] {
    computer.answer_given(answer)
  }

  check: List<Text> = [
    "  Adding: 0 of 4 right in the check.",
    "    Mistake: adding the bottom numbers together.",
    "    It fits 4 of the answers, such as 2/3 + 1/4 = 3/7.",
  ]
  miss: List<Text> = [
    "    Last missed: 2/3 + 1/4, picked 3/7, correct 11/12.",
    "    Habit behind it: adding the bottom numbers together.",
  ]
  expect read_note("ann.json")[1..] == check + miss + ["  Place: Adding, the check's result."]

  _ = computer.answer("RRR")
  expect read_note("ann.json")[1..]
    == check + ["    Practice: 3 of 3 right."] + miss + ["  Place: Adding, practice."]

  _ = computer.press("t")
  new_check: List<Text> = [
    "  Adding: the check isn't finished.",
    "    Before this check: adding the bottom numbers together.",
  ]
  expect read_note("ann.json")[1..] == new_check + ["  Place: Adding, problem 1 of the check."]

  computer.answer_given("1/2 + 1/6 = ?")
  _ = computer.press("q")
  expect read_note("ann.json")[1..]
    == new_check + [
      "    Last missed: 1/2 + 1/6, picked none, correct 2/3.",
      "  Place: Adding, problem 2 of the check.",
    ]
}

test "a learner who has missed nothing has no missed problem in the note" {
  var computer = Computer()
  _ = computer.press("Bo\ry3")
  _ = computer.take_check(none)
  for answer in ["2/3 × 1/4 = 2/12", "1/2 × 3/5 = 3/10"] { computer.answer_given(answer) }
  expect read_note("bo.json")[1..] == [
    "  Multiplying: 3 of 3 right in the check.",
    "    No pattern of mistakes.",
    "    Practice: 2 of 2 right.",
    "  Place: Multiplying, practice.",
  ]
}

test "a miss in practice takes the place of the check's in the note" {
  var computer = Computer()
  _ = computer.press("Cy\ry6")
  _ = computer.take_check(:subtract_mixed_borrowed_ten)
  computer.answer_given("3 1/2 - 1 2/3 = 1 9/6")
  lines = read_note("cy.json")
  expect lines[2] == "    Mistake: borrowing ten instead of a whole."
  expect lines[4..] == [
    "    Practice: 0 of 1 right.",
    "    Last missed: 3 1/2 - 1 2/3, picked 1 9/6, correct 1 5/6.",
    "    Habit behind it: borrowing ten instead of a whole.",
    "  Place: Subtracting mixed numbers, practice.",
  ]
}

test "each lesson has its own last miss in the note" {
  var computer = Computer()
  _ = computer.press("Di\ry5")
  computer.answer_given("3 1/2 + 1 2/3 = ?")
  _ = computer.press("m4")
  for (problem, correct) in [("3/4 ÷ 1/2", "3/2"), ("2/3 ÷ 1/6", "4")] {
    computer.answer_given("{problem} = ?")
    expect read_note("di.json")[1..5] == [
      "  Dividing: the check isn't finished.",
      "    Last missed: {problem}, picked none, correct {correct}.",
      "  Adding mixed numbers: the check isn't finished.",
      "    Last missed: 3 1/2 + 1 2/3, picked none, correct 5 1/6.",
    ]
  }
}

// Ann starts Adding, and gives these answers.
fn ann_gives(answers: [Str]) -> Computer {
  var computer = Computer()
  _ = computer.press("Ann\ry1")
  for answer in answers { computer.answer_given(answer) }
  computer
}

const behind_it = "Habit behind it: adding the bottom numbers together."

test "the habit behind a miss is named once it's confirmed, and not before" {
  var computer = ann_gives([])
  for answer in ["2/3 + 1/4 = 3/7", "1/2 + 1/3 = 2/5", "1/2 + 1/5 = 2/7"] {
    computer.answer_given(answer)
    expect note().contains("Last missed") and not names_a_mistake(note() + computer.press(""))
  }

  computer.answer_given("1/3 + 1/4 = 2/7")
  expect note().contains("picked 2/7, correct 7/12.\n    {behind_it}\n  Place")

  // A new check doesn't count the answers before it.
  _ = computer.choose("t")
  computer.answer_given("2/3 + 1/4 = 3/7")
  expect note().contains("picked 3/7, correct 11/12.\n  Place")
}

test "a miss isn't put down to a confirmed habit that doesn't give it, nor to a new one" {
  var (computer, _) = ann_answers("WWWW")
  computer.answer_given(each("2/3 + 1/4 = 3/4", "2/3 + 1/4 = ?"))
  expect note().contains("correct 11/12.\n  Place") and not note().contains("the larger bottom")
}

test "of two habits that give the missed answer, the note names neither unless it's confirmed" {
  _ = ann_gives(["1/2 + 1/3 = 2/3", "1/3 + 1/6 = 2/6"])
  expect note().contains("picked 2/6, correct 1/2.\n  Place") and not names_a_mistake(note())

  io.remove("ann.json")
  var computer = ann_gives([])
  _ = computer.take_check(:add_unchanged_tops)
  computer.answer_given("1/3 + 1/6 = 2/6")
  habit = "finding a common bottom but not changing the tops"
  expect computer.press("").contains(habit) and note().contains("Habit behind it: {habit}.")
}

test "no habit is behind a miss in practice while the result says that the method looks right" {
  var (computer, _) = ann_answers("RRR")
  for answer in ["2/3 + 1/4 = 3/7", "1/2 + 1/3 = 2/5", "1/2 + 1/5 = 2/7"] {
    computer.answer_given(answer)
    expect computer.choose("r").contains("Your method looks right")
    expect note().contains("Last missed") and not names_a_mistake(note())
  }

  computer.answer_given("1/3 + 1/4 = 2/7")
  expect not computer.choose("r").contains("looks right") and note().contains(behind_it)

  _ = computer.answer("RR")
  expect computer.press("r").contains("Your method looks right")
  expect note().contains("Last missed: 1/3 + 1/4") and not names_a_mistake(note())
}

const larger_bottom = "multiplying the tops and keeping the larger bottom"
const missed_two_fourths = "Last missed: 2/3 × 1/4, picked 2/4, correct 1/6."

test "no habit is behind the last miss of a check that confirms nothing, even a possible one" {
  is_possible = each(false, true)
  other: Mistake = if is_possible { :multiply_common_bottom } else { :multiply_larger_bottom }
  offered = [:multiply_crosswise, :multiply_added_bottoms, other]
  question = Question.of(problem_of("1/4 × 1/6"), offered) else panic("too few choices")

  var computer = Computer()
  _ = computer.press("Cy\ry3")
  computer.answer_given("1/2 × 3/5 = 3/5")
  for picked in [some(0), none, 0, none, 0, none] { computer.give(Answer { question, picked }) }
  computer.answer_given("2/3 × 1/4 = 2/4")

  lines = read_note("cy.json").map(line => line.trim())
  expect lines[2].starts_with("No mistake was confirmed")
  expect lines.has("Possible: {larger_bottom}.") == is_possible
  expect lines.last_items(2) == [missed_two_fourths, "Place: Multiplying, the check's result."]
}

test "the habit that a check confirms is behind its last miss" {
  var computer = Computer()
  _ = computer.press("Di\ry3")
  for answer in ["1/2 × 3/5 = 3/5", "1/2 × 1/3 = 1/3", "3/4 × 1/5 = 3/5", "2/3 × 1/4 = 2/4"] {
    computer.answer_given(answer)
  }

  lines = read_note("di.json").map(line => line.trim())
  expect lines[2] == "Mistake: {larger_bottom}."
  expect lines[4..6] == [missed_two_fourths, "Habit behind it: {larger_bottom}."]
}

// The release before notes had a missed problem saved this, after N for 2/3 + 1/4.
const file_before_last_missed: [u8] = embed "../test/learner_before_last_missed.json"

test "an older file's note gains its last miss at the next save" {
  io.save("ed.json", file_before_last_missed)
  var computer = Computer()
  expect computer.press("Ed\ry").contains("Adding fractions: problem 2 of")
  expect not read_note("ed.json").any(line => line.contains("Last missed"))

  _ = computer.press("m")
  expect read_note("ed.json")[1..] == [
    "  Adding: the check isn't finished.",
    "    Last missed: 2/3 + 1/4, picked none, correct 11/12.",
    "  Place: the menu.",
  ]
}

// A check that's all right, and then 20 practice problems right.
fn good_start() -> Text { "R".repeat(3 + 20) }

test "a habit that comes back in practice is named, and is dropped after two correct answers" {
  var (computer, _) = ann_answers(good_start() + "WWWWWW")
  expect computer.press("").contains("adding the bottom numbers together")
  expect note().contains("Practice: 20 of 26 right")
  expect note().contains("Mistake in practice: adding the bottom numbers together")

  _ = computer.answer("RR")
  expect note().contains("Practice: 22 of 28 right") and not note().contains("Mistake in practice")
}

test "a habit that came back in practice stays in the note after a new check is started" {
  var (computer, _) = ann_answers(good_start() + "WWWWWW")
  while computer.lesson().stage is not :offering_practice { _ = computer.press("\r") }
  expect computer.press("t").contains("problem 1 of")
  expect note().contains("Before this check: adding the bottom numbers together")
}

const practice_line = "Mistake in practice: adding the bottom numbers together."

fn names_the_habit(result: Str) -> Bool {
  result.contains("adding the bottom numbers together") and not result.contains("looks right")
}

test "not being sure doesn't erase a habit that practice has confirmed" {
  var (computer, _) = ann_answers("RRR" + "WWWWWWNN")
  expect note().contains("Practice: 0 of 8 right.\n    {practice_line}\n    Last missed: ")
  expect note().contains("picked none") and not note().contains("Habit behind it")
  expect names_the_habit(computer.choose("r"))

  _ = computer.answer("N".repeat(10))
  computer = Computer()
  _ = computer.press("Ann\ry")
  expect names_the_habit(computer.choose("r"))
  expect note().contains("Practice: 0 of 18 right.\n    {practice_line}")

  _ = computer.choose("t")
  expect note().contains("Before this check: adding the bottom numbers together.")
}

test "right answers still clear a habit that was kept through not being sure" {
  _ = ann_answers("RRR" + "WWWWWWNN" + "RRRRR")
  expect not note().contains("Mistake in practice")
}

test "not being sure still counts against a habit that isn't confirmed yet" {
  (_, shown) = ann_answers("RRR" + "WWWNNW")
  expect not shown.contains("Mistake in practice")
}

// Follows this habit in practice until the feedback names it.
fn Computer.practice_until_named(edit self, habit: Mistake) {
  for _ in 0..12 {
    while @lesson().stage is not :practicing(_) { _ = @press("\r") }
    :practicing(question) = @lesson().stage else panic("no question")
    position = pick_by(habit, question)
    if @press("{Char(letter_keys[position else choice_count])}\r").contains(habit_of(habit)) {
      return
    }
  }

  panic("the feedback didn't name {habit}")
}

// Goes through any steps, and then presses this key.
fn Computer.choose(edit self, key: Str) -> Text {
  while @lesson().stage is not :offering_practice { _ = @press("\r") }
  @press(key)
}

test "after a good check, the result names a habit for as long as the practice shows it" {
  var (computer, _) = ann_answers("RRR")
  all_clear = computer.press("")
  expect all_clear.contains("Your method looks right. I found no pattern of mistakes.")
  computer.practice_until_named(:add_across)
  expect note().contains("Mistake in practice: adding the bottom numbers together")

  screen = computer.choose("r")
  expect not screen.contains("looks right") and not screen.contains("no pattern")
  expect screen.contains("in practice") and screen.contains("adding the bottom numbers together")
  for answer in computer.lesson().check { expect screen.contains("{answer.question.problem}") }
  expect screen.count("That's right") == 3

  _ = computer.answer("R".repeat(8))
  expect computer.press("r") == all_clear and not names_a_mistake(all_clear)
}

test "the result names both the check's habit and the practice's, or names it once if they agree" {
  var (computer, _) = ann_answers("WWWW")
  in_practice: Mistake = each(:add_larger_bottom, :add_across)
  while not note().contains("Mistake in practice") { computer.practice_until_named(in_practice) }
  screen = computer.choose("r")
  expect screen.count("adding the bottom numbers together") == 1 and screen.contains("in practice")
  expect screen.count(habit_of(in_practice)) == 1
}

// Gives the next answer by this method, without drawing the screens on the way.
fn Learner.answer_by(edit self, method: Mistake?, edit rng: random.Rng) {
  while @lessons[0].stage is not :checking(_) | :practicing(_) { @apply(:go_on, edit rng) }
  (:checking(question) | :practicing(question)) = @lessons[0].stage else panic("no question")
  @apply(:answer(pick_by(method, question)), edit rng)
}

// Returns a learner for each way that a check can end: all right, unsure, or with any one habit.
// Two right answers before the habit make the longest table.
fn checked_learners(operation: Operation, edit rng: random.Rng) -> List<Learner> {
  var unsure = Learner("Ann")
  unsure.open(operation, edit rng)
  start = copy unsure
  for _ in 0..3 { unsure.apply(:answer(none), edit rng) }

  var learners: List<Learner> = [unsure]
  for method in mistakes_in(operation).map(mistake => some(mistake)) + [none] {
    var learner = copy start
    while learner.lessons[0].stage is :checking(_) {
      learner.answer_by(if learner.lessons[0].check.size < 2 { none } else { method }, edit rng)
    }

    learners.push(learner)
  }

  learners
}

test "after any check and any habit in practice, the result names what the note does, once" {
  set_time_limit(120s)
  run_as_written()
  habit = each(Mistake.all)
  var rng = random.new(0)
  for checked in checked_learners(habit.operation, edit rng) {
    var learner = copy checked
    for _ in 0..8 { learner.answer_by(habit, edit rng) }
    io.remove("ann.json")
    records().save(learner)
    expect note().contains("Mistake in practice: {habit_of(habit)}.")

    var computer = Computer()
    _ = computer.press("Ann\ry")
    screen = computer.choose("r")
    expect ["looks right", "no pattern", "point to"].all(words => not screen.contains(words))
    expect screen.contains("in practice") and not is_cut_off(screen)
    for mistake in mistakes_in(habit.operation) {
      is_noted = mistake == habit or note().contains("Mistake: {habit_of(mistake)}.")
      expect screen.count(habit_of(mistake)) == if is_noted { 1 } else { 0 }
    }

    for answer in learner.lessons[0].check { expect screen.contains("{answer.question.problem}") }
  }
}

// The habit is possible only if the last problem doesn't offer its answer, to be passed over again.
fn ann_with_a_possible_mistake() -> Computer {
  for seed in 0..20 {
    (computer, _) = ann_answers("WWRRR", seed)
    if not computer.lesson().check[4].passes_over(:add_across) { return computer }
  }

  panic("every seed offers the habit's answer")
}

const possible_before = "Possible before this check: adding the bottom numbers together."

test "a possible mistake stays in the note through the next check, and the learner isn't shown it" {
  var computer = ann_with_a_possible_mistake()
  expect note().contains("Possible: adding the bottom numbers together.")
  expect not names_a_mistake(computer.choose("t"))
  expect note().contains("the check isn't finished.\n    {possible_before}\n")

  _ = computer.answer("RRR")
  expect note().contains("3 of 3 right in the check") and note().contains(possible_before)
  expect computer.press("").contains("looks right") and not names_a_mistake(computer.press(""))

  _ = computer.choose("t")
  expect not names_a_mistake(note())
}

test "a possible mistake that the next check confirms is named only as confirmed" {
  var computer = ann_with_a_possible_mistake()
  _ = computer.choose("t")
  while computer.lesson().stage is :checking(question) {
    expect note().contains(possible_before)
    _ = computer.press("{Char(letter_keys[pick_by(:add_across, question) else choice_count])}\r")
  }

  expect note().contains("Mistake: adding the bottom numbers together.")
  expect not note().contains("Possible before this check")
}

test "three wrong answers after a good start in practice name no mistake" {
  (_, shown) = ann_answers(good_start() + "WWW")
  expect not names_a_mistake(shown)
}

test "a learner whose file can't be opened doesn't leave their name for the next one" {
  io.save("ann.json", "shopping list")
  Fs.denied = each([], ["ann.json"])
  var computer = Computer()
  welcome = computer.press("")
  expect computer.press("Ann\r").contains("I can't open the work for that name")
  if each(true, false) {
    expect computer.wait(10m) == welcome
  } else {
    expect not computer.press("Bo").lower_ascii().contains("ann")
  }
}

// Ann's file is damaged, and Bo is new.
const stray_keys = ["Ann", "Bo", "/", "\r", "y", "n", "1", "a", "m", "q"]

test "whatever is left on the screen, ten minutes later it's the plain welcome" (picks: List<u8>) {
  run_as_written()
  io.save("ann.json", "shopping list")
  var computer = Computer()
  welcome = computer.press("")
  for pick in picks { _ = computer.press(stray_keys[pick % stray_keys.size]) }
  expect computer.wait(10m) == welcome
}

fn Computer.of_size(columns: Size, rows: Size) -> Computer {
  Computer { ..Computer(), session: ui.Session.new((columns, rows)) }
}

test "in a small terminal, a learner sees the name that they type, and why it's refused" {
  var computer = Computer.of_size(40, 12)
  expect computer.press("Ann/").contains("Ann/")
  expect computer.press("\r").contains(`A name can't have "/" in it.`)
}

// Returns each run of letters and digits, so a fraction is the same whether or not it's stacked.
fn words_on(screen: Str) -> List<Text> {
  screen.bytes
    .split_where(it => not it.is_letter() and not it.is_digit())
    .filter(run => run.size > 0)
    .map(run => run.utf8_lossy())
}

// Signs in at the second try, and goes through a check, its steps and a practice problem.
fn tour(lesson_key: Str, columns: Size, rows: Size) -> List<Text> {
  io.remove("ann.json")
  var computer = Computer.of_size(columns, rows), screens = List<Text>()
  for keys in [
    "",
    "Ann/\r",
    "\x7f\r",
    "y",
    lesson_key,
    "b",
    "n\rn\rn\r",
    "\r",
    "\r",
    "\r",
    "\r",
    "\r",
    "n\r",
    "m",
  ] {
    var seen = computer.press(keys)
    for arrow in ["\x1b[B", "\x1b[A"] {
      for _ in 0..24 { seen.add("\n" + computer.press(arrow)) }
    }

    screens.push(seen)
  }

  screens
}

test "in a small terminal, the arrow keys reach every word of every screen" {
  set_time_limit(120s)
  run_as_written()
  (columns, rows) = each((80, 12), (80, 16), (64, 12))
  lesson_key = each("1", "5", "6", "8")
  small = tour(lesson_key, columns, rows)
  for at, screen in tour(lesson_key, 80, 24) {
    reached = Set.of(words_on(small[at]))
    expect words_on(screen).first_where(word => not reached.has(word)) is none
  }
}

// This class has a folder of its own, so that a test can take that away.
fn Computer.in_class() -> Computer {
  io.make_folders("class")
  Computer { ..Computer(), state: State(App(records("class"), random.new(0))) }
}

// Ann takes the checks in lessons 1 and 4, and signs out. Returns the screen that she left.
fn Computer.ann_takes_two_checks(edit self) -> Text {
  _ = @press("Ann\ry1")
  _ = @take_check(:add_across)
  _ = @press("m4")
  place = @take_check(none)
  _ = @press("q")
  place
}

fn is_sent_to_teacher(screen: Str) -> Bool {
  screen.contains("Type your first and last name") and screen.contains("show your teacher")
}

test "nobody is signed in while the class folder is away" {
  var computer = Computer.in_class()
  place = computer.ann_takes_two_checks()
  io.rename("class", "away")
  expect is_sent_to_teacher(computer.press("Ann\r")) and is_sent_to_teacher(computer.press("Bo\r"))
  expect not io.exists("class")

  io.rename("away", "class")
  expect computer.press("Ann\ry") == place
  expect computer.press("qBo\r").contains("Is this your first time here?")
}

test "nor is anyone signed in if the folder goes away before they press Y" {
  var computer = Computer.in_class()
  _ = computer.ann_takes_two_checks()
  _ = computer.press(each("Ann\r", "Bo\r"))
  io.rename("class", "away")
  expect is_sent_to_teacher(computer.press("y"))
}

test "a file that turns up after its learner signed in as new is left alone, and opens next time" {
  (before_it_is_back, after) = each(("y", "2"), ("", "y2"), ("y2a\r", "a\r"), ("y2a\r", "q"))
  var computer = Computer.in_class()
  place = computer.ann_takes_two_checks()
  file = io.read("class/ann.json")
  io.rename("class/ann.json", "ann.away")
  expect computer.press("Ann\r").contains("Is this your first time here?")
  _ = computer.press(before_it_is_back)

  io.rename("ann.away", "class/ann.json")
  expect computer.press(after).contains("Your latest work isn't saved")
  expect computer.wait(10s).contains("Your latest work isn't saved")
  expect computer.press("q").contains("Your latest work isn't saved")
  expect computer.press("xAnn\ry") == place and io.read("class/ann.json") == file
  expect computer.learner().lessons.map(lesson => lesson.operation) == [:add, :divide]
}

test "work that was done while the folder was away is saved once it's back" {
  var computer = Computer.in_class()
  _ = computer.press("Bo\ry1a\r")
  io.rename("class", "away")
  expect computer.press("a\r").contains("isn't saved")

  io.rename("away", "class")
  expect not computer.wait(5s).contains("isn't saved")
  expect read_note("class/bo.json").last() == "  Place: Adding, problem 3 of the check."
}

// What Ann may do at the computer, and what may happen to her work on the disk meanwhile.
type Event = sign_in | work | leave | wait | move_folder | move_file | back_up | restore

// Moves it away, or back if it's away.
fn move(home: Path, away: Path) {
  if io.exists(away) { io.rename(away, home) } else if io.exists(home) { io.rename(home, away) }
}

fn anns_file() -> List<u8>? {
  io.read("class/ann.json") catch io.Error { reason: :missing, .. } { none }
}

fn Computer.undergo(edit self, event: Event) {
  is_working = @state.app.sitting is :working(_)
  match event {
    :sign_in => if not is_working { _ = @press("Ann\r") + @press("y") + @press("\x1b") }
    :work => if is_working { _ = @press("m2a\r\r") }
    :leave => if is_working { _ = @press("q") }
    :wait => _ = @wait(5s)
    :move_folder => move("class", "away")
    :move_file => if io.exists("class") { move("class/ann.json", "ann.away") }
    :back_up => if anns_file() is some(file) { io.save("backup", file) }
    :restore => if io.exists("class") { io.copy_file("backup", "class/ann.json") }
  }

  if event is :leave and @state.app.sitting is :working(_) { _ = @press("x") }
}

test "however files come and go, the tutor replaces just the work that it has read or written" (
  seed: u8,
) {
  set_time_limit(120s)
  run_as_written()
  var rng = random.new(seed), computer = Computer.in_class(), seen = List<List<u8>?>()
  _ = computer.press("Ann\ry4a\rq")
  computer.undergo(:back_up)
  for _ in 0..60 {
    event = Event.all[rng.below(Event.all.size)]
    (before, was_working) = (anns_file(), computer.state.app.sitting is :working(_))
    computer.undergo(event)
    if event is :move_folder | :move_file | :back_up | :restore { continue }

    if event is :sign_in and not was_working {
      expect (computer.state.app.sitting is :working(_)) == io.exists("class")
      seen = [none, before]
    }

    if seen.has(before) { seen.push(anns_file()) } else { expect anns_file() == before }

    // Nor does it refuse a save that would lose nothing, or keep quiet about one that it refuses.
    if event is :work and was_working {
      is_saved = io.exists("class") and seen.has(before)
      expect computer.press("").contains("isn't saved") != is_saved
      if is_saved { expect records("class").load("Ann") == computer.learner() }
    }
  }
}
