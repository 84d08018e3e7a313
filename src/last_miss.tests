// The note's last miss, and the habit behind it.
import system { FakeDisk }
import ./computer { Computer, ann_answers, saved_lines, saved_note }
import ./helpers { names_a_mistake, problem_of }
import ./mistake { Mistake }
import ./player { Method, Player }
import ./question { Question }

with Fs, Disk, FileInfo, FileControl = FakeDisk.new()

test "the note ends a lesson with its last miss, through right answers and until a new check" {
  var computer = Computer.in_lesson("Ann", 1)
  computer.give(["1/2 + 1/3 = 2/5", "1/2 + 1/5 = 2/7", "1/3 + 1/4 = 2/7", "2/3 + 1/4 = 3/7"])

  check: List<Text> = [
    "  Adding: 0 of 4 right in the check.",
    "    Mistake: adding the bottom numbers together.",
    "    It fits 4 of the answers, such as 2/3 + 1/4 = 3/7.",
  ]
  miss: List<Text> = [
    "    Last missed: 2/3 + 1/4, picked 3/7, correct 11/12.",
    "    Habit behind it: adding the bottom numbers together.",
  ]
  expect saved_lines("Ann")[1..] == check + miss + ["  Place: Adding, the check's result."]

  computer.answer(:right, times: 3)
  expect saved_lines("Ann")[1..]
    == check + ["    Practice: 3 of 3 right."] + miss + ["  Place: Adding, practice."]

  _ = computer.press("t")
  new_check: List<Text> = [
    "  Adding: the check isn't finished.",
    "    Before this check: adding the bottom numbers together.",
  ]
  expect saved_lines("Ann")[1..] == new_check + ["  Place: Adding, problem 1 of the check."]

  computer.give(["1/2 + 1/6 = ?"])
  _ = computer.press("q")
  expect saved_lines("Ann")[1..]
    == new_check + [
      "    Last missed: 1/2 + 1/6, picked none, correct 2/3.",
      "  Place: Adding, problem 2 of the check.",
    ]
}

test "a learner who has missed nothing has no missed problem in the note" {
  var computer = Computer.in_lesson("Bo", 3)
  computer.finish_check(:right)
  computer.give(["2/3 × 1/4 = 2/12", "1/2 × 3/5 = 3/10"])
  expect saved_lines("Bo")[1..] == [
    "  Multiplying: 3 of 3 right in the check.",
    "    No pattern of mistakes.",
    "    Practice: 2 of 2 right.",
    "  Place: Multiplying, practice.",
  ]
}

test "a miss in practice takes the place of the check's in the note" {
  var computer = Computer.in_lesson("Cy", 6)
  computer.finish_check(:habit_only(:subtract_mixed_borrowed_ten))
  computer.give(["3 1/2 - 1 2/3 = 1 9/6"])
  lines = saved_lines("Cy")
  expect lines[2] == "    Mistake: borrowing ten instead of a whole."
  expect lines[4..] == [
    "    Practice: 0 of 1 right.",
    "    Last missed: 3 1/2 - 1 2/3, picked 1 9/6, correct 1 5/6.",
    "    Habit behind it: borrowing ten instead of a whole.",
    "  Place: Subtracting mixed numbers, practice.",
  ]
}

test "each lesson has its own last miss in the note" {
  var computer = Computer.in_lesson("Di", 5)
  computer.give(["3 1/2 + 1 2/3 = ?"])
  _ = computer.press("m4")
  for (problem, correct) in [("3/4 ÷ 1/2", "3/2"), ("2/3 ÷ 1/6", "4")] {
    computer.give(["{problem} = ?"])
    expect saved_lines("Di")[1..5] == [
      "  Dividing: the check isn't finished.",
      "    Last missed: {problem}, picked none, correct {correct}.",
      "  Adding mixed numbers: the check isn't finished.",
      "    Last missed: 3 1/2 + 1 2/3, picked none, correct 5 1/6.",
    ]
  }
}

const behind_it = "Habit behind it: adding the bottom numbers together."

test "the habit behind a miss is named once it's confirmed, and not before" {
  var computer = Computer.in_lesson("Ann", 1)
  for answer in ["2/3 + 1/4 = 3/7", "1/2 + 1/3 = 2/5", "1/2 + 1/5 = 2/7"] {
    computer.give([answer])
    expect saved_note("Ann").contains("Last missed")
      and not names_a_mistake(saved_note("Ann") + computer.screen())
  }

  computer.give(["1/3 + 1/4 = 2/7"])
  expect saved_note("Ann").contains("picked 2/7, correct 7/12.\n    {behind_it}\n  Place")

  // A new check doesn't count the answers before it.
  computer.choose(:check_again)
  computer.give(["2/3 + 1/4 = 3/7"])
  expect saved_note("Ann").contains("picked 3/7, correct 11/12.\n  Place")
}

test "a miss isn't put down to a confirmed habit that doesn't give it, nor to a new one" {
  var computer = ann_answers("WWWW")
  computer.give([each("2/3 + 1/4 = 3/4", "2/3 + 1/4 = ?")])
  expect saved_note("Ann").contains("correct 11/12.\n  Place")
    and not saved_note("Ann").contains("the larger bottom")
}

test "of two habits that give the missed answer, the note names neither unless it's confirmed" {
  var computer = Computer.in_lesson("Ann", 1)
  computer.give(["1/2 + 1/3 = 2/3", "1/3 + 1/6 = 2/6"])
  expect saved_note("Ann").contains("picked 2/6, correct 1/2.\n  Place")
    and not names_a_mistake(saved_note("Ann"))

  computer = Computer.in_lesson("Ann", 1)
  computer.finish_check(:habit_only(:add_unchanged_tops))
  computer.give(["1/3 + 1/6 = 2/6"])
  habit = "finding a common bottom but not changing the tops"
  expect computer.screen().contains(habit)
    and saved_note("Ann").contains("Habit behind it: {habit}.")
}

test "no habit is behind a miss in practice while the result says that the method looks right" {
  var computer = ann_answers("RRR")
  for answer in ["2/3 + 1/4 = 3/7", "1/2 + 1/3 = 2/5", "1/2 + 1/5 = 2/7"] {
    computer.give([answer])
    computer.choose(:see_result)
    expect computer.screen().contains("Your method looks right")
    expect saved_note("Ann").contains("Last missed") and not names_a_mistake(saved_note("Ann"))
  }

  computer.give(["1/3 + 1/4 = 2/7"])
  computer.choose(:see_result)
  expect not computer.screen().contains("looks right") and saved_note("Ann").contains(behind_it)

  computer.answer(:right, times: 2)
  expect computer.press("r").contains("Your method looks right")
  expect saved_note("Ann").contains("Last missed: 1/3 + 1/4")
    and not names_a_mistake(saved_note("Ann"))
}

const larger_bottom = "multiplying the tops and keeping the larger bottom"
const missed_two_fourths = "Last missed: 2/3 × 1/4, picked 2/4, correct 1/6."

test "no habit is behind the last miss of a check that confirms nothing, even a possible one" {
  is_possible = each(false, true)
  other: Mistake = if is_possible { :multiply_common_bottom } else { :multiply_larger_bottom }
  offered = [:multiply_crosswise, :multiply_added_bottoms, other]
  question = Question.of(problem_of("1/4 × 1/6"), offered) else panic("too few choices")

  var computer = Computer.in_lesson("Cy", 3)
  computer.give(["1/2 × 3/5 = 3/5"])
  for method in [Method.right, :unsure, :right, :unsure, :right, :unsure] {
    computer.set_question(question)
    computer.answer(method)
  }

  computer.give(["2/3 × 1/4 = 2/4"])

  lines = saved_lines("Cy").map(line => line.trim())
  expect lines[2].starts_with("No mistake was confirmed")
  expect lines.has("Possible: {larger_bottom}.") == is_possible
  expect lines.last_items(2) == [missed_two_fourths, "Place: Multiplying, the check's result."]
}

test "the habit that a check confirms is behind its last miss" {
  var computer = Computer.in_lesson("Di", 3)
  computer.give(["1/2 × 3/5 = 3/5", "1/2 × 1/3 = 1/3", "3/4 × 1/5 = 3/5", "2/3 × 1/4 = 2/4"])

  lines = saved_lines("Di").map(line => line.trim())
  expect lines[2] == "Mistake: {larger_bottom}."
  expect lines[4..6] == [missed_two_fourths, "Habit behind it: {larger_bottom}."]
}
