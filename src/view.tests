// The menu, and what holds of every screen.
import io
import system { FakeDisk }
import time
import ./computer { Computer, ann_answers, keys_for, saved_learner, saved_lines, saved_note }
import ./helpers { is_cut_off }
import ./mistake { Mistake, habit_of }
import ./note { note_on }
import ./player { Player, methods_in }

with Fs, Disk, FileInfo, FileControl = FakeDisk.new()

test "a learner signs in, picks a lesson and goes back to the menu" {
  var computer = Computer()
  expect computer.press("Quinn May\r").contains("Hello, Quinn May")
  expect computer.press("y").contains("What would you like to work on?")
  expect computer.press("3").contains("Multiplying fractions: problem 1 of")
  expect computer.press("a\rm").contains("Multiplying fractions       on problem 2")
}

test "the menu says how far each lesson has got" {
  var computer = ann_answers("RRR")
  expect computer.press("m").contains("Adding fractions            ready to practice")
  _ = computer.press("1")
  computer.answer(:right, times: 3)
  screen = computer.press("\rn\rm")
  expect screen.contains("Adding fractions            practice: 3 of 4 right")
  expect screen.contains("Dividing fractions          not started")
}

test "with Caps Lock on, each key does what its small letter does" {
  var runs = List<List<Text>>()
  for is_on in [false, true] {
    var computer = Computer(), screens = List<Text>()
    io.remove("class/ann.json")
    for (name, keys, shown) in [
      ("Bo\r", "n", "Type your first and last name"),
      ("Ann\r", "y", "What would you like to work on?"),
      ("", "1n\rn\rn\r", "what your answers show"),
      ("", "s", "the steps"),
      ("", "r", "what your answers show"),
      ("", "t", "problem 1 of"),
      ("", "m", "What would you like to work on?"),
      ("", "q", "Type your first and last name"),
    ] {
      // Only the offer of practice takes these three.
      if keys is "s" | "r" | "t" {
        while computer.lesson().stage is not :offering_practice { computer.act(:go_on) }
      }

      screen = computer.press(name + if is_on { keys.upper_ascii() } else { keys })
      expect screen.contains(shown)
      screens.push(screen)
    }

    runs.push(screens)
  }

  expect runs[0] == runs[1]
}

test "0 and 9 change nothing at the menu, and nor does X anywhere while the work is saved" {
  var computer = Computer()
  menu = computer.press("Ann\ry")
  for key in ["0", "9", "x", "X"] { expect computer.press(key) == menu }

  problem = computer.press("1")
  for key in ["x", "X"] { expect computer.press(key) == problem }
}

test "a mark doesn't follow the learner to another lesson" {
  var computer = Computer()
  expect computer.press("Ann\ry1bm2\r").contains("Subtracting fractions: problem 1 of")
}

// `by_habit` picks what a learner with one of two mistakes would, since random letters seldom
// confirm anything.
type Move = key(u8) | by_habit(Bool) | go_on

// Each key that a lesson or the menu has a use for.
const any_keys = "abcdnsrtm12345678"

fn keys_of(move: Move, learner: Learner) -> Text {
  match move {
    :key(number) => "{Char(any_keys[number % any_keys.size])}\r"
    :go_on => "\r\r\r"
    :by_habit(is_first) => {
      some(:checking(question) | :practicing(question)) =
        learner.current_lesson()?.stage else return "\r"
      habit = methods_in(question.problem.topic)[if is_first { 1 } else { 2 }]
      keys_for(:answer(habit.pick(question)))
    }
  }
}

// Two mistakes can share their wording, so this looks at every mistake that has these words.
fn has_two_answers_for(learner: Learner, habit: Str) -> Bool {
  answers = learner.lessons.flat_map(
    lesson => lesson.check
      + lesson.practice
      + lesson.past_rounds().flat_map(round => round.check + round.practice)
  )
  Mistake.all.any(
    mistake => habit_of(mistake) == habit and answers.count(answer => answer.fits(mistake)) >= 2
  )
}

test "whatever is typed, it fits the screen, it's saved, and one answer names no mistake" (
  start: u8,
  moves: List<Move>,
) {
  set_time_limit(120s)
  run_as_written()
  var computer = Computer.in_lesson("Ann", start % 8 + 1)
  for move in moves {
    screen = computer.press(keys_of(move, computer.learner()))
    learner = computer.learner()
    expect not is_cut_off(screen)
    expect saved_learner("Ann") == learner
    expect saved_lines("Ann") == note_on(learner, time.date(Clock.now()))

    shown = screen + saved_note("Ann")
    for mistake in Mistake.all {
      if shown.contains(habit_of(mistake)) {
        expect has_two_answers_for(learner, habit_of(mistake))
      }
    }
  }
}

test "a long result fits the screen" {
  mistake = each(Mistake.all)
  var computer = Computer.in_lesson("Ann", Int(mistake.topic) + 1)
  computer.answer(:right, times: 2)
  computer.finish_check(:habit(mistake))
  expect computer.screen().contains("what your answers show") and not is_cut_off(computer.screen())
}

test "in a small terminal, a learner sees the name that they type, and why it's refused" {
  var computer = Computer(size: (40, 12))
  expect computer.press("Ann/").contains("Ann/")
  expect computer.press("\r").contains(`A name can't have "/" in it.`)
}

// Returns each run of letters and digits, so a fraction is the same whether or not it's stacked.
fn words_on(screen: Str) -> List<Text> {
  screen.bytes
    .split_where(it => not it.is_letter() and not it.is_digit())
    .filter(run => run.size > 0)
    .map(run => run.utf8_lossy())
}

// Signs in at the second try, and goes through a check, its steps and a practice problem.
fn tour(lesson_key: Str, columns: Size, rows: Size) -> List<Text> {
  io.remove("class/ann.json")
  var computer = Computer(size: (columns, rows)), screens = List<Text>()
  for keys in [
    "",
    "Ann/\r",
    "\x7f\r",
    "y",
    lesson_key,
    "b",
    "n\rn\rn\r",
    "\r",
    "\r",
    "\r",
    "\r",
    "\r",
    "n\r",
    "m",
  ] {
    var seen = computer.press(keys)
    for arrow in ["\x1b[B", "\x1b[A"] {
      for _ in 0..24 { seen.add("\n" + computer.press(arrow)) }
    }

    screens.push(seen)
  }

  screens
}

test "in a small terminal, the arrow keys reach every word of every screen" {
  set_time_limit(120s)
  run_as_written()
  (columns, rows) = each((80, 12), (80, 16), (64, 12))
  lesson_key = each("1", "5", "6", "8")
  small = tour(lesson_key, columns, rows)
  for at, screen in tour(lesson_key, 80, 24) {
    reached = Set.of(words_on(small[at]))
    expect words_on(screen).first_where(word => not reached.has(word)) is none
  }
}
