import random
import ./builder { is_friendly }
import ./helpers { checked_lesson, is_cut_off, practice_by }
import ./mistake { mistakes_in }
import ./problem { Operation, every_problem }

// Types the keys, and returns what's then on the screen.
fn press(edit lesson: Lesson, keys: Str) -> Text {
  var session = ui.Session.new((80, 24)), marked: Marked = :nothing, rng = random.new(0)
  session.send_keys(keys)
  frame = session.render((edit provider) => with ui.View = edit provider {
    if show(lesson, edit marked) is some(action) { lesson.apply(action, edit rng) }
  })

  frame.text()
}

fn new_lesson() -> Lesson {
  var rng = random.new(0)
  Lesson(:add, edit rng)
}

fn names_a_mistake(screen: Str) -> Bool {
  Mistake.all.any(mistake => screen.contains(habit_of(mistake)))
}

test "a letter in either case marks a choice, and Enter gives it as the answer" {
  var lesson = new_lesson()
  expect press(edit lesson, "\rabbbb").contains("You picked B") and lesson.check.is_empty()
  expect press(edit lesson, "aD\r\r\r").contains("problem 2 of")
  _ = press(edit lesson, "n\r")
  expect lesson.check.map(answer => answer.picked) == [3, none]
}

test "each letter's box holds the choice that it picks" {
  position = each(0..choice_count)
  var lesson = new_lesson(), session = ui.Session.new((80, 24)), marked: Marked = :nothing
  :checking(question) = lesson.stage else panic("a lesson starts with a question")
  session.send_keys("{letters[position]}")
  frame = session.render((edit provider) => with ui.View = edit provider {
    _ = show(lesson, edit marked)
  })

  expect ui.highlighted_text(frame).words().list()
    == Line.of_choice(question.choices[position]).rows.join(" ").words().list()
}

test "the result names a confirmed mistake, and says why it fails" {
  var rng = random.new(0), lesson = checked_lesson(:add, :add_across, edit rng)
  screen = press(edit lesson, "")
  expect screen.contains("4 of your 4 answers")
    and screen.contains("adding the bottom numbers together")
  expect screen.contains("The bottom number is the size of the pieces")
}

test "a learner who isn't sure is taken to the steps, one at a time" {
  var lesson = new_lesson()
  expect press(edit lesson, "n\rn\rn\r").contains("don't point to one habit")
  expect not press(edit lesson, "\r").contains("2. ")
  expect press(edit lesson, "\r").contains("2. ")
}

test "one wrong practice answer is put down to a mistake only if that's confirmed" {
  var rng = random.new(0), lesson = checked_lesson(:add, :add_across, edit rng)
  practice_by(:add_across, edit lesson, edit rng)
  expect press(edit lesson, "").contains("adding the bottom numbers together")

  lesson = checked_lesson(:add, none, edit rng)
  while not lesson.practice.any(answer => answer.fits(:add_across)) {
    practice_by(:add_across, edit lesson, edit rng)
  }

  screen = press(edit lesson, "")
  expect screen.contains("Not this time") and not names_a_mistake(screen)
}

test "after a correct practice answer, the learner chooses what's next" {
  var rng = random.new(0), lesson = checked_lesson(:add, none, edit rng)
  practice_by(none, edit lesson, edit rng)
  expect press(edit lesson, "").contains("1 of 1 right")
  (key, title) = each(
    ("\r", "practice 2"),
    ("s", "the steps"),
    ("r", "your answers show"),
    ("t", "problem 1 of"),
  )
  expect press(edit lesson, key).contains(title)
}

test "a narrow terminal lists the choices, so that none is cut off" {
  lesson = new_lesson()
  :checking(question) = lesson.stage else panic("a lesson starts with a question")
  var session = ui.Session.new((40, 20)), marked: Marked = :nothing
  frame = session.render((edit provider) => with ui.View = edit provider {
    _ = show(lesson, edit marked)
  })

  for position, choice in question.choices {
    expect frame.text().contains("[{letters[position]}] {choice}")
  }
}

test "the choices and the steps of every problem that's set fit a standard terminal" {
  set_time_limit(120s)
  operation = each(Operation.all)
  for problem in every_problem(operation).filter(problem => is_friendly(problem)) {
    for mistake in mistakes_in(operation) {
      choice = mistake.wrong_answer(problem) else problem.solution()
      expect choice_count * (Line.of_choice(choice).rows[1].char_count() + 3) <= columns_for_boxes
    }

    // This is the room that's left inside the frame around every screen.
    var session = ui.Session.new((76, 21))
    frame = session.render((edit provider) => with ui.View = edit provider {
      _ = show_steps("The steps", problem, steps_for(problem).size)
    })

    expect not is_cut_off(frame.text())
  }
}
