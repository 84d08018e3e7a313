// What the learner and the teacher are told after a check, and what a new check keeps of that.
import system { FakeDisk }
import ./computer { Computer, ann_answers, saved_lines, saved_note }
import ./helpers { names_a_mistake }
import ./mistake { Mistake, habit_of }
import ./player { Method, Player }

with Fs, Disk, FileInfo, FileControl = FakeDisk.new()

test "one slip in the check is no pattern" {
  computer = ann_answers("WRRR")
  shown = computer.history
  expect computer.lesson().stage == :showing_result and computer.lesson().check.size == 4
  expect shown.contains("Your method looks right")
    and saved_note("Ann").contains("No pattern of mistakes")
  expect not names_a_mistake(shown)
}

test "three right answers end a check with the all-clear, even after four Ns" {
  var computer = Computer.in_lesson("Bo", 1)
  for method in [Method.unsure, :unsure, :right, :unsure, :unsure, :right, :right, :right] {
    computer.answer(method)
  }

  expect computer.screen().contains("Your method looks right")
  fifth = computer.lesson().check[4].question.problem
  expect saved_lines("Bo")[1..] == [
    "  Adding: 4 of 8 right in the check.",
    "    No pattern of mistakes.",
    "    Last missed: {fifth}, picked none, correct {fifth.solution().in_lowest_terms()}.",
    "  Place: Adding, the check's result.",
  ]
}

test "two answers that fit one habit are enough to withhold the all-clear" {
  computer = ann_answers("WWRRR")
  shown = computer.history
  expect computer.lesson().stage == :showing_result and computer.lesson().check.size == 5
  expect not shown.contains("Your method looks right")
  expect saved_note("Ann").contains("No mistake was confirmed")
}

test "a habit that comes and goes in the check is possible, though later answers cleared it" {
  (script, score, fits) = each(("WWWRRR", "3 of 6", 3), ("WWRWWRRR", "4 of 8", 4))
  computer = ann_answers(script)
  shown = computer.history
  expect computer.lesson().stage == :showing_result and computer.lesson().check.size == script.size
  expect shown.contains("Your answers don't point to one habit")
  expect not shown.contains("Your method looks right") and not shown.contains("No pattern")
  expect saved_note("Ann").contains("{score} right in the check.\n    No mistake was confirmed")
  expect saved_note("Ann")
    .contains("Possible: adding the bottom numbers together.\n    It fits {fits} of the answers")
}

test "each habit with mixed numbers is named within six answers, on the screen and in the note" {
  habit = each(Mistake.all.filter(mistake => mistake.topic.is_mixed()))
  var computer = Computer.in_lesson("Ann", Int(habit.topic) + 1, each(0..5))
  computer.finish_check(:habit_only(habit))
  screen = computer.screen()
  check = computer.lesson().check
  expect check.size <= 6
    and screen.contains("one habit, which you can change:\n  {habit_of(habit)}.")

  last = check[check.size - 1]
  expect saved_lines("Ann")[1..4] == [
    "  {habit.topic.title}: 0 of {check.size} right in the check.",
    "    Mistake: {habit_of(habit)}.",
    "    It fits 4 of the answers, such as {last.question.problem} = {last.value() else panic("it's N")}.",
  ]
}

test "a habit in adding fractions isn't held against adding mixed numbers" {
  var computer = Computer.in_lesson("Bo", 1, each(0..5))
  computer.finish_check(:habit_only(:add_across))
  expect computer.screen().contains("adding the bottom numbers together")
  expect computer.press("m5").contains("Adding mixed numbers: problem 1 of")
  computer.finish_check(:right)
  screen = computer.screen()
  expect screen.contains("Your method looks right") and not names_a_mistake(screen)

  lines = saved_lines("Bo")
  expect lines[1].starts_with("  Adding: 0 of")
  expect lines[2] == "    Mistake: adding the bottom numbers together."
  expect lines[4].starts_with("    Last missed: ")
  expect lines[5] == "    Habit behind it: adding the bottom numbers together."
  expect lines[6..8]
    == ["  Adding mixed numbers: 3 of 3 right in the check.", "    No pattern of mistakes."]
}

// The habit is possible only if the last problem doesn't offer its answer, to be passed over again.
fn ann_with_a_possible_mistake() -> Computer {
  for seed in 0..20 {
    computer = ann_answers("WWRRR", seed)
    if not computer.lesson().check[4].passes_over(:add_across) { return computer }
  }

  panic("every seed offers the habit's answer")
}

const possible_before = "Possible before this check: adding the bottom numbers together."

test "a possible mistake stays in the note through the next check, and the learner isn't shown it" {
  var computer = ann_with_a_possible_mistake()
  expect saved_note("Ann").contains("Possible: adding the bottom numbers together.")
  computer.choose(:check_again)
  expect not names_a_mistake(computer.screen())
  expect saved_note("Ann").contains("the check isn't finished.\n    {possible_before}\n")

  computer.answer(:right, times: 3)
  expect saved_note("Ann").contains("3 of 3 right in the check")
    and saved_note("Ann").contains(possible_before)
  expect computer.screen().contains("looks right") and not names_a_mistake(computer.screen())

  computer.choose(:check_again)
  expect not names_a_mistake(saved_note("Ann"))
}

test "a possible mistake that the next check confirms is named only as confirmed" {
  var computer = ann_with_a_possible_mistake()
  computer.choose(:check_again)
  while computer.lesson().stage is :checking(_) {
    expect saved_note("Ann").contains(possible_before)
    computer.answer(:habit(:add_across))
  }

  expect saved_note("Ann").contains("Mistake: adding the bottom numbers together.")
  expect not saved_note("Ann").contains("Possible before this check")
}
