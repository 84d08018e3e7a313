import random
import extra/tui { Frame }
import ./builder { is_friendly }
import ./helpers { fraction_of, is_cut_off, names_a_mistake, problem_of, simplest_form }
import ./mistake { mistakes_in }
import ./player { Player, Pupil, methods_in }
import ./problem { every_problem }

// Types the keys at the lesson's screen, and returns what's then drawn.
fn Pupil.frame_after(edit self, keys: Str, size: (Int, Int) = (80, 24)) -> Frame {
  var session = ui.Session.new(size), marked: Marked = :nothing
  session.send_keys(keys)
  session.render((edit provider) => with ui.View = edit provider {
    if show(@lesson(), edit marked) is some(action) { @act(action) }
  })
}

fn Pupil.press(edit self, keys: Str) -> Text { @frame_after(keys).text() }

// A part of a screen that's drawn with no lesson, so that a test can choose what's on it.
type Part = question(Question) | steps(Problem, shown: Size) | reason(Mistake)

fn drawn(part: Part, size: (Int, Int)) -> Text {
  var session = ui.Session.new(size), marked: Marked = :nothing
  frame = session.render((edit provider) => with ui.View = edit provider {
    match part {
      :question(question) => _ = ask("A problem", question, edit marked)
      :steps(problem, shown) => _ = show_steps("The steps", problem, shown)
      :reason(mistake) => paragraph(why_it_fails(mistake))
    }
  })

  frame.text()
}

test "a letter in either case marks a choice, and Enter gives it as the answer" {
  var pupil = Pupil(:add)
  expect pupil.press("\rabbbb").contains("You picked B") and pupil.lesson().check.is_empty()
  expect pupil.press("aD\r\r\r").contains("problem 2 of")
  _ = pupil.press("n\r")
  expect pupil.lesson().check.map(answer => answer.picked) == [3, none]
}

test "each letter's box holds the choice that it picks" {
  position = each(0..choice_count)
  var pupil = Pupil(:add)
  question = pupil.go_to_question()
  frame = pupil.frame_after("{letters[position]}")
  expect ui.highlighted_text(frame).words().list()
    == Line.of_choice(:add, question.choices[position]).rows.join(" ").words().list()

  // Each box's letter is on its top border, with the choices' top numbers in the row below.
  rows = frame.text().lines()
  border = rows.find_where(row => row.contains("A") and row.contains("──"))
    else panic("there are no boxes")
  expect rows[border].bytes.filter(it => it.is_letter()) == "ABCD"
  expect rows[border + 1].replace("│", " ").words().list()
    == question.choices.map(it => Line.of_choice(:add, it).rows[0]).join(" ").words().list()
}

// Returns a screen's rows with single spaces, so that a test needn't know the layout.
fn squeezed(screen: Str) -> Text {
  screen.lines().map(row => row.words().list().join(" ")).join("\n")
}

fn draws(screen: Str, line: Line) -> Bool {
  "\n{squeezed(screen)}\n".contains("\n{squeezed(line.rows.join("\n"))}\n")
}

fn correct_choice(question: Question) -> Fraction {
  question.choices.first_where(it => question.problem.has_value(it)) else panic("none is correct")
}

// The keys that pick each choice, and then none of them.
const answer_keys = ["a\r", "b\r", "c\r", "d\r", "n\r"]

test "a check draws each problem, and says the same whatever was picked before" {
  var pupil = Pupil(each(Topic.all))
  first = pupil.press("")
  second = pupil.press(each(answer_keys))
  expect second.bytes.filter(it => it.is_letter()) == first.bytes.filter(it => it.is_letter())

  :checking(question) = pupil.lesson().stage else panic("one answer doesn't end a check")
  var line = Line.of_problem(question.problem)
  line.add_text(" = ?")
  expect draws(second, line)
}

// Returns the rows that it found on the screen.
fn expect_result_rows(seed: Int) -> Text {
  var pupil = Pupil(:add, seed), screen = ""
  while pupil.lesson().stage is :checking(_) {
    screen = pupil.press(answer_keys[pupil.lesson().check.size % answer_keys.size])
  }

  var rows = "Problem You picked Correct answer\n"
  for index, answer in pupil.lesson().check {
    (question, picked) = (answer.question, answer.question.choices.get(index % answer_keys.size))
    correct = correct_choice(question)
    rows.add("{question.problem} {picked.map(it => "{it}") else "none"} ")
    rows.add(if picked == correct { "That's right" } else { "{correct}" })
    if picked != correct and correct.top.gcd(correct.bottom) > 1 {
      rows.add(" = {correct.in_lowest_terms()}")
    }

    rows.add("\n")
  }

  expect squeezed(screen).contains(rows)
  rows
}

test "the result lists each problem with what was picked and what was correct" {
  rows = [0, 1, 2, 3, 4].map(seed => expect_result_rows(seed)).join("")
  expect rows.contains("right") and rows.contains("none") and rows.contains(" = ")
}

test "the feedback says whether the choice was right, and draws the correct answer" {
  var pupil = Pupil.after_check(each(Topic.all), :right, each(0..3))
  question = pupil.go_to_question()
  position = each(0..answer_keys.size)
  screen = pupil.press(answer_keys[position])

  picked = question.choices.get(position)
  is_right = picked is some(value) and question.problem.has_value(value)
  expect screen.contains("That's right") == is_right
  expect screen.contains("Practice so far: {if is_right { 1 } else { 0 }} of 1 right")
  if picked is some(value) and not is_right { expect screen.contains("You picked {value}.") }

  correct = correct_choice(question)
  var line = Line.of_problem(question.problem)
  line.add_equal(:single(correct))
  simpler = if pupil.lesson().topic().is_mixed() {
    simplest_form(correct)
  } else {
    correct.in_lowest_terms()
  }

  if simpler != correct { line.add_equal(:single(simpler)) }
  expect draws(screen, line)
}

fn steps_screen(problem: Str, shown: Size) -> Text {
  squeezed(drawn(:steps(problem_of(problem), shown), (80, 24)))
}

test "the steps' screen draws the work so far, and cuts the bars when the fractions are renamed" {
  expect steps_screen("5/6 + 1/2", 1).starts_with("""
    The steps

    5 1
    ─── + ───
    6 2

    5/6 ███████ ███████ ███████ ███████ ███████ ░░░░░░░

    1/2 ███████████████████████ ░░░░░░░░░░░░░░░░░░░░░░░

    1. The pieces must be the same size, so find a common bottom. The smallest
    number that both 6 and 2 go into is 6.


    """)
  expect steps_screen("5/6 + 1/2", 5).starts_with("""
    The steps

    5 1 5 3 8 4 1
    ─── + ─── = ─── + ─── = ─── = ─── = 1 ───
    6 2 6 6 6 3 3

    5/6 ███████ ███████ ███████ ███████ ███████ ░░░░░░░

    3/6 ███████ ███████ ███████ ░░░░░░░ ░░░░░░░ ░░░░░░░

    1. The pieces must be the same size, so find a common bottom. The smallest
    number that both 6 and 2 go into is 6.
    2. 5/6 already has 6 on the bottom.
    Multiply the top and bottom of 1/2 by 3 to get 3/6.
    3. Add the tops: 5 + 3 = 8. The bottom stays 6.
    4. Simplify. Divide the top and bottom by 2 to get 4/3.
    5. 4 ÷ 3 is 1 with 1 left over, so you can also write 1 1/3.
    """)
}

test "the bars show the fraction parts, and then the whole that's carried beside its pieces" {
  expect steps_screen("3 1/2 + 1 2/3", 3).contains("""
    3/6 ███████ ███████ ███████ ░░░░░░░ ░░░░░░░ ░░░░░░░

    4/6 ███████ ███████ ███████ ███████ ░░░░░░░ ░░░░░░░
    """)
  expect steps_screen("3 1/2 + 1 2/3", 4).starts_with("""
    The steps

    1 2 3 4 7 1
    3 ─── + 1 ─── = 3 ─── + 1 ─── = 4 ─── = 5 ───
    2 3 6 6 6 6

    7/6 ███ ███ ███ ███ ███ ███ ███ ░░░ ░░░ ░░░ ░░░ ░░░

    1 1/6 ███████████████████████ ███ ░░░ ░░░ ░░░ ░░░ ░░░
    """)
}

test "the bars show the whole that's borrowed beside its pieces" {
  expect steps_screen("3 1/2 - 1 2/3", 3).contains("""
    1 3/6 ███████████████████████ ███ ███ ███ ░░░ ░░░ ░░░

    9/6 ███ ███ ███ ███ ███ ███ ███ ███ ███ ░░░ ░░░ ░░░
    """)
  expect steps_screen("5 - 2 1/3", 2).starts_with("""
    The steps

    1 3 1
    5 - 2 ─── = 4 ─── - 2 ───
    3 3 3

    1 ███████████████████████

    3/3 ███████ ███████ ███████

    """)
}

test "the steps after each practice problem are for that problem, right or wrong" {
  var pupil = Pupil.after_check(each(Topic.all), :right)
  for method in methods_in(pupil.lesson().topic()) {
    pupil.answer(method)
    answer = copy pupil.lesson().practice[pupil.lesson().practice.size - 1]
    screen = pupil.press(if answer.is_correct() { "s" } else { "\r" })

    problem = answer.question.problem
    first = steps_for(problem)[0]
    var line = Line.of_problem(problem)
    if first.work is some(work) { line.add_equal(work) }
    expect screen.contains("the steps") and draws(screen, line)
  }
}

test "the result names a confirmed mistake, and says why it fails" {
  var pupil = Pupil.after_check(:add, :habit(:add_across))
  screen = pupil.press("")
  expect screen.contains("4 of your 4 answers")
    and screen.contains("adding the bottom numbers together")
  expect screen.contains("The bottom number is the size of the pieces")
}

test "each reason takes two rows at most, which is all that the longest result leaves it" {
  expect drawn(:reason(each(Mistake.all)), (75, 24)).trim_end().lines().size <= 2
}

test "the result counts only the answers that match the habit" {
  var pupil = Pupil(:add)
  pupil.answer(:right)
  pupil.finish_check(:habit(:add_across))
  matching = pupil.lesson().check.count(answer => answer.fits(:add_across))
  expect matching < pupil.lesson().check.size
  expect pupil.press("").contains("{matching} of your {pupil.lesson().check.size} answers match")
}

test "a learner who isn't sure is taken to the steps, one at a time" {
  var pupil = Pupil(:add)
  expect pupil.press("n\rn\rn\r").contains("don't point to one habit")
  expect not pupil.press("\r").contains("2. ")
  expect pupil.press("\r").contains("2. ")
}

test "one wrong practice answer is put down to a mistake only if that's confirmed" {
  var pupil = Pupil.after_check(:add, :habit(:add_across))
  pupil.answer(:habit(:add_across))
  expect pupil.press("").contains("adding the bottom numbers together")
  expect pupil.press("").contains("The bottom number is the size of the pieces")

  pupil.start_over(:add)
  pupil.finish_check(:right)
  while not pupil.lesson().practice.any(answer => answer.fits(:add_across)) {
    pupil.answer(:habit(:add_across))
  }

  screen = pupil.press("")
  expect screen.contains("Not this time") and not names_a_mistake(screen)
}

test "after a correct practice answer, the learner chooses what's next" {
  var pupil = Pupil.after_check(:add, :right)
  pupil.answer(:right)
  expect pupil.press("").contains("1 of 1 right")
  (key, title) = each(
    ("\r", "practice 2"),
    ("s", "the steps"),
    ("r", "your answers show"),
    ("t", "problem 1 of"),
  )
  expect pupil.press(key).contains(title)
}

test "a choice with mixed numbers reads as its method leaves it, and then in simplest form" {
  (text, correct, converting) = each(
    ("3 1/2 + 1 2/3", "4 7/6 = 5 1/6", "18/6 = 3"),
    ("3 1/2 - 1 2/3", "1 5/6", "6/6 = 1"),
    ("3 1/2 × 1 2/3", "35/6 = 5 5/6", "12/6 = 2"),
    ("3 1/2 ÷ 1 2/3", "21/10 = 2 1/10", "12/6 = 2"),
    ("5 - 2 1/3", "2 2/3", "12/3 = 4"),
  )
  problem = problem_of(text)
  expect both_ways(problem.topic, problem.solution()) == correct
  expect mistakes_in(problem.topic)[3].wrong_answer(problem) is some(answer)
    and both_ways(problem.topic, answer) == converting
}

expect both_ways(:subtract_mixed, fraction_of("2 9/3")) == "2 9/3 = 5"

test "any choice with mixed numbers is also in simplest form just when that reads differently" {
  topic = each(Topic.all.filter(it => it.is_mixed()))
  for problem in every_problem(topic) {
    wrong = mistakes_in(topic).filter_map(mistake => mistake.wrong_answer(problem))
    for choice in wrong + [problem.solution()] {
      simplest = simplest_form(choice)
      forms: List<Text> = if "{simplest}" == "{choice}" {
        ["{choice}"]
      } else {
        ["{choice}", "{simplest}"]
      }

      expect both_ways(topic, choice) == forms.join(" = ")
      expect unstacked(Line.of_choice(topic, choice)) == forms.join(" = ")
    }
  }
}

// Reads a drawing from left to right, as a line of text.
fn unstacked(line: Line) -> Text {
  var tops = line.rows[0].words(), bottoms = line.rows[2].words(), words = List<Text>()
  for word in line.rows[1].words() {
    words.push(
      if word.contains("─") { "{tops.next() else "?"}/{bottoms.next() else "?"}" } else { word }
    )
  }

  words.join(" ")
}

test "a narrow terminal lists the choices, so that none is cut off" {
  var pupil = Pupil(:add)
  question = pupil.go_to_question()
  frame = pupil.frame_after("", (40, 20))
  for position, choice in question.choices {
    in_lowest_terms = if choice.top.gcd(choice.bottom) > 1 {
      " = {choice.in_lowest_terms()}"
    } else {
      ""
    }

    expect squeezed(frame.text()).contains("[{letters[position]}] {choice}{in_lowest_terms}\n")
  }

  expect question.choices.any(choice => choice.top.gcd(choice.bottom) > 1)
}

test "the widest choice is boxed in a standard terminal, and is never cut off in a narrower one" {
  in_order =
    Question.of(problem_of("5 7/8 + 5 5/6"), mistakes_in(:add_mixed)) else panic("too few choices")
  correct_at = each(0..choice_count)
  var rng = random.new(0), question = in_order
  while question.choices[correct_at] != in_order.choices[0] {
    question = in_order.shuffled(edit rng)
  }

  columns = each(40..=80)
  screen = drawn(:question(question), (columns, 24))
  expect not is_cut_off(screen)
  expect screen.contains("10 ──── = 11 ────")
    or (columns < 76 and screen.contains("10 41/24 = 11 17/24"))
}

test "the choices and the steps of every problem that's set fit a standard terminal" {
  set_time_limit(120s)
  topic = each(Topic.all)
  for problem in every_problem(topic).filter(problem => is_friendly(problem)) {
    choices = mistakes_in(topic).map(it => it.wrong_answer(problem) else problem.solution())
    widths = choices.map(choice => Line.of_choice(topic, choice).width() + 3).sorted()
    if topic.is_mixed() {
      // Any three of the wrong choices go with the correct one, beside the scroll bar's column.
      expect widths[1..].sum() + Line.of_choice(topic, problem.solution()).width() + 3 <= 76
    } else {
      expect widths.all(width => choice_count * width <= columns_for_boxes)
    }

    // This is the room that's left inside the frame around every screen.
    expect not is_cut_off(last_step_screen(problem, 76, 21))
  }
}

fn last_step_screen(problem: Problem, columns: Size, rows: Size) -> Text {
  drawn(:steps(problem, steps_for(problem).size), (columns, rows))
}

test "in a terminal of 64 columns, no step is cut off and no mixed number is split" {
  set_time_limit(120s)
  topic = each(Topic.all.filter(it => it.is_mixed()))
  for problem in every_problem(topic).filter(problem => is_friendly(problem)) {
    screen = last_step_screen(problem, 60, 32)
    expect not is_cut_off(screen)
    for step in steps_for(problem) {
      words = step.instruction.replace("\n", " ").words().list()
      for at in 1..words.size {
        if words[at - 1].to_int() is not none and words[at].contains("/") {
          expect screen.contains("{words[at - 1]} {words[at]}")
        }
      }
    }
  }
}
