// A lesson's screens. Each returns the action that a key asked for, if any.
import extra/term_ui as ui
import extra/tui { Style }
import ./diagnosis { confirmed_in_practice, fit_count, longest_check }
import ./drawing { Line, bar, lines_of_work, two_bars }
import ./fraction { Fraction }
import ./lesson { Action, Lesson }
import ./mistake { Mistake, habit_of, why_it_fails }
import ./problem { Topic, Problem }
import ./question { Answer, Position, Question, choice_count, score }
import ./steps { Step, steps_for }
import ./widgets { arithmetic, caution, good, is_letter_pressed, key_line, page, paragraph, strong }

// A letter only marks a choice, and Enter gives it as the answer. So a key that's held down or hit
// by accident isn't taken as evidence.
pub type Marked = nothing | choice(Position) | none_of_these

const letters: [Char; choice_count] = ['A', 'B', 'C', 'D']

// In fewer columns, a box could cut a digit off its choice.
const columns_for_boxes = 64
const gaps_between_boxes = choice_count - 1

// A terminal of 64 leaves this many. In fewer, a drawing of the steps may be cut off.
const columns_for_steps = 59

pub fn show(lesson: Lesson, edit marked: Marked) -> Action? {
  // A mistake is named or explained only if it's confirmed, and never during a check.
  claim before habit_of(mistake) { lesson.may_name(mistake) }
  claim before why_it_fails(mistake) { lesson.may_name(mistake) }

  // The all-clear is given only after a check in which no mistake fits two answers.
  claim before show_all_clear() {
    lesson.stage is not :checking(_)
      and every mistake: Mistake { fit_count(lesson.check, mistake) < 2 }
  }

  // Nobody is told that all is well, or that no habit showed, while their practice shows one.
  claim before show_all_clear() { confirmed_in_practice(lesson.practice) is none }
  claim before show_no_one_habit() { lesson.confirmed_in_check_or_practice().is_empty() }

  title = lesson.topic().heading()
  match lesson.stage {
    :checking(question) => ask(
      "{title}: problem {lesson.check.size + 1} of at most {longest_check}",
      question,
      edit marked,
    )
    :showing_result => show_result("{title}: what your answers show", lesson)
    :showing_steps(problem, shown) => show_steps("{title}: the steps", problem, shown)
    :offering_practice => {
      page(
        "{title}: your turn",
        () => ui.text(
          "Would you like to practice? You'll see right away whether each answer is correct, and you can stop at any time."
        ),
      )
      offer_more("practice")
    }
    :practicing(question) =>
      ask("{title}: practice {lesson.practice.size + 1}", question, edit marked)
    :giving_feedback(answer) =>
      show_feedback("{title}: practice {lesson.practice.size}", lesson, answer)
  }
}

fn enter_to(meaning: Str) -> Action? {
  key_line([("Enter", meaning)])
  if ui.is_pressed(:enter) { :go_on } else { none }
}

fn offer_more(next: Str) -> Action? {
  key_line([("Enter", next), ("S", "steps"), ("R", "my result"), ("T", "take a new check")])
  if ui.is_pressed(:enter) { return :go_on }
  if is_letter_pressed('S') { return :see_steps }
  if is_letter_pressed('R') { return :see_result }
  if is_letter_pressed('T') { return :check_again }
  none
}

fn ask(title: Str, question: Question, edit marked: Marked) -> Action? {
  page(title, () => {
    ui.text("Work it out your usual way. Then pick the choice that equals your answer.")
    var line = Line.of_problem(question.problem)
    line.add_text(" = ?")
    arithmetic(line)
    ui.with_size(height: :fit, (columns, _) => {
      if columns >= max(columns_for_boxes, box_widths(question).sum() + gaps_between_boxes) {
        choice_boxes(question, marked, columns)
      } else {
        choice_list(question, marked)
      }
    })

    match marked {
      :nothing => {}
      :choice(position) =>
        ui.text("You picked {letters[position]}. Press Enter, or pick again.", style: strong)
      :none_of_these =>
        ui.text("You picked none of these. Press Enter, or pick again.", style: strong)
    }
  })

  key_line([("A B C D", "pick"), ("N", "none of these, or not sure"), ("Enter", "answer")])
  for position in 0..choice_count {
    if is_letter_pressed(letters[position]) { marked = :choice(position) }
  }

  if is_letter_pressed('N') { marked = :none_of_these }
  if not ui.is_pressed(:enter) { return none }

  match replace(edit marked, :nothing) {
    :nothing => none
    :choice(position) => :answer(position)
    :none_of_these => :answer(none)
  }
}

// Returns how wide each choice's box has to be, with its border.
fn box_widths(question: Question) -> List<Int> {
  question.choices.map(choice => Line.of_choice(question.problem.topic, choice).width() + 2)
}

fn choice_boxes(question: Question, marked: Marked, columns: Size) {
  // The boxes are all one size, unless a long mixed number needs more than its share.
  share = (columns - gaps_between_boxes) / choice_count
  width: ui.Length = if box_widths(question).all(it => it <= share) { :fill } else { :fit }
  ui.row(gap: 1, () => {
    for position in 0..choice_count {
      style = Style { reverse: marked == :choice(position) }
      line = Line.of_choice(question.problem.topic, question.choices[position])
      ui.panel("{letters[position]}", width: width, () => {
        ui.column(style: style, () => arithmetic(line))
      })
    }
  })
}

fn choice_list(question: Question, marked: Marked) {
  for position in 0..choice_count {
    style = Style { reverse: marked == :choice(position) }
    ui.label(
      "[{letters[position]}] {both_ways(question.problem.topic, question.choices[position])}",
      style: style,
    )
  }
}

fn show_result(title: Str, lesson: Lesson) -> Action? {
  page(title, () => {
    show_habits(lesson)
    ui.column(() => {
      ui.label(result_row("Problem", "You picked", "Correct answer"), style: strong)
      for answer in lesson.check {
        problem = answer.question.problem
        correct = if answer.is_correct() {
          "That's right"
        } else {
          both_ways(problem.topic, problem.solution())
        }

        ui.label(result_row("{problem}", answer.picked_text(), correct))
      }
    })
  })

  enter_to("see the steps")
}

// Says what the check and the practice have confirmed. At 80 by 24, the longest table leaves room
// to explain only one habit.
fn show_habits(lesson: Lesson) {
  finding = lesson.finding() else panic("a result is shown only after a check")
  in_practice = confirmed_in_practice(lesson.practice)

  // This is for the claims of `show`.
  prove if in_practice is some(mistake) { fit_count(lesson.practice, mistake) >= 2 }
  if finding is :confirmed(mistake) {
    ui.text(
      "{fit_count(lesson.check, mistake)} of your {lesson.check.size} answers match one habit, which you can change:\n{habit_of(mistake)}.",
      style: caution,
    )
    paragraph(why_it_fails(mistake))
    if in_practice == mistake {
      ui.text("This habit showed in practice too.", style: caution)
    } else if in_practice is some(other) {
      show_practice_habit(other)
    }
  } else if in_practice is some(mistake) {
    show_practice_habit(mistake)
    paragraph(why_it_fails(mistake))
  } else if finding is :no_mistake {
    show_all_clear()
  } else {
    show_no_one_habit()
  }
}

fn show_practice_habit(mistake: Mistake) {
  ui.text(
    "After the check below, this habit showed in practice. You can change it:\n{habit_of(mistake)}.",
    style: caution,
  )
}

fn show_all_clear() {
  ui.text("Your method looks right. I found no pattern of mistakes.", style: good)
}

fn show_no_one_habit() {
  ui.text(
    "Your answers don't point to one habit. Let's go through the steps together.",
    style: caution,
  )
}

fn result_row(problem: Str, picked: Str, correct: Str) -> Text {
  problem.pad_end(18) + picked.pad_end(14) + correct
}

fn both_ways(topic: Topic, value: Fraction) -> Text {
  simplified = topic.simplified(value)
  if simplified == value { "{value}" } else { "{value} = {simplified}" }
}

fn show_steps(title: Str, problem: Problem, shown: Size) -> Action? {
  all_steps = steps_for(problem)
  steps = all_steps.first_items(shown)
  page(title, () => {
    ui.with_size(height: :fit, (columns, _) => {
      works = steps.filter_map(step => step.work)
      for line in lines_of_work(problem, works, max(columns, columns_for_steps)) {
        arithmetic(line, align: :left)
      }
    })

    if problem.topic.operation is :add | :subtract { show_bars(problem, steps) }
    ui.column(
      () => for index, step in steps {
        ui.row(gap: 1, () => {
          ui.label("{index + 1}.", width: :fixed(2))
          paragraph(step.instruction, style: Style { bold: index + 1 == steps.size })
        })
      }
    )
  })

  enter_to(if shown < all_steps.size { "next step" } else { "go on" })
}

// The bars are cut into smaller pieces at the step that renames the fractions. From a step that
// carries or borrows, they show that whole beside its pieces.
fn show_bars(problem: Problem, steps: [Step]) {
  style = Style { color: :cyan }
  if steps.filter_map(step => step.trade).first() is some((before, after)) {
    for value in [before, after] {
      ui.label("{value}".pad_end(8) + two_bars(value), style: style)
    }

    return
  }

  is_renamed = steps.any(step => step.work is some(:pair(_, _, _)))
  (left, right) = if is_renamed { problem.renamed() } else { (problem.left, problem.right) }
  for number in [left, right] {
    if number.top == 0 { continue }
    value = number.without_whole()
    ui.label("{value}".pad_end(7) + bar(value, problem.common_bottom()), style: style)
  }
}

fn show_feedback(title: Str, lesson: Lesson, answer: Answer) -> Action? {
  problem = answer.question.problem
  page(title, () => {
    if answer.is_correct() {
      ui.text("That's right.", style: good)
    } else if answer.value() is some(value) {
      paragraph("Not this time. You picked {value}. Here is the correct answer.", style: caution)
    } else {
      ui.text("Here is the correct answer.", style: caution)
    }

    var line = Line.of_problem(problem)
    solution = problem.solution()
    line.add_equal(:single(solution))
    simplified = problem.topic.simplified(solution)
    if simplified != solution { line.add_equal(:single(simplified)) }
    arithmetic(line)

    if lesson.habit_behind(answer) is some(mistake) {
      ui.text("Your answer matches this habit:\n{habit_of(mistake)}.", style: strong)
      paragraph(why_it_fails(mistake))
    }

    ui.text("Practice so far: {score(lesson.practice)}.")
  })

  if answer.is_correct() { offer_more("another problem") } else { enter_to("see the steps") }
}
