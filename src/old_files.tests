// Files that earlier releases saved.
import io
import system { FakeDisk }
import ./computer { Computer, saved_lines, saved_note }
import ./helpers { is_cut_off }
import ./player { Player }

with Fs, Disk, FileInfo, FileControl = FakeDisk.new()

// The first release saved this after three answers that add the bottoms and three right ones. A
// habit that later answers had cleared didn't count then, so its note has the all-clear.
const file_before_cleared_habits: [u8] = embed "../test/learner_before_cleared_habits_counted.json"

test "an older file opens at its place, and its note follows today's rules from its next save" {
  var computer = Computer()
  io.save("class/ann.json", file_before_cleared_habits)
  screen = computer.press("Ann\ry")
  expect screen.contains("what your answers show") and screen.contains("don't point to one habit")
  _ = computer.press("\r")
  expect saved_note("Ann").contains("Possible: adding the bottom numbers together")
}

// The release before the lessons on mixed numbers saved this.
const file_before_mixed: [u8] = embed "../test/learner_before_mixed_numbers.json"

test "a file from before mixed numbers opens at its problem, with the new lessons not started" {
  var computer = Computer()
  io.save("class/di.json", file_before_mixed)
  old_note = saved_lines("Di")
  screen = computer.press("Di\ry")
  expect screen.contains("Multiplying fractions: problem 2 of")
  expect computer.lesson().stage is :checking(question)
    and "{question.problem} {question.choices}" == "1/5 × 2/3 [2/5, 3/10, 2/15, 2/8]"

  menu = computer.press("m")
  expect not is_cut_off(menu) and menu.contains("[1 to 8] choose")
  expect menu.lines().map(row => row.trim()).filter(row => row.size > 0)[3..11] == [
    "1   Adding fractions            not started",
    "2   Subtracting fractions       not started",
    "3   Multiplying fractions       on problem 2",
    "4   Dividing fractions          not started",
    "5   Adding mixed numbers        not started",
    "6   Subtracting mixed numbers   not started",
    "7   Multiplying mixed numbers   not started",
    "8   Dividing mixed numbers      not started",
  ]
  expect computer.press("3") == screen
  expect saved_lines("Di")[1..]
    == [old_note[1], "    Last missed: 1/5 × 4/5, picked 5/20, correct 4/25.", old_note[2]]
}

// The release before notes had a missed problem saved this, after N for 2/3 + 1/4.
const file_before_last_missed: [u8] = embed "../test/learner_before_last_missed.json"

test "an older file's note gains its last miss at the next save" {
  var computer = Computer()
  io.save("class/ed.json", file_before_last_missed)
  expect computer.press("Ed\ry").contains("Adding fractions: problem 2 of")
  expect not saved_lines("Ed").any(line => line.contains("Last missed"))

  _ = computer.press("m")
  expect saved_lines("Ed")[1..] == [
    "  Adding: the check isn't finished.",
    "    Last missed: 2/3 + 1/4, picked none, correct 11/12.",
    "  Place: the menu.",
  ]
}
