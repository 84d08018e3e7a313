// The short note for the teacher.
import time
import ./diagnosis { Finding, current_habit, fit_count }
import ./learner { Learner }
import ./lesson { Lesson }
import ./mistake { Mistake }
import ./question { Answer }

// Returns the note's lines.
pub fn note_on(learner: Learner, today: time.Date) -> List<Text> {
  var lines: List<Text> = ["{learner.name}, last worked on {today}"]
  for lesson in learner.lessons {
    (summary, details) = describe(lesson)
    lines.push("  {lesson.operation.title}: {summary}")
    for detail in details { lines.push("    {detail}") }
  }

  lines.push("  Place: {place(learner)}.")
  lines
}

fn describe(lesson: Lesson) -> (Text, List<Text>) {
  var details = List<Text>()
  if lesson.finding() is some(finding) { details.append(finding_lines(finding, lesson.check)) }
  if not lesson.practice.is_empty() { details.push("Practice: {score(lesson.practice)}.") }
  if current_habit(lesson.practice) is some(mistake) {
    details.push("Mistake in practice: {mistake.habit}.")
  }

  for answers in lesson.earlier_rounds {
    if current_habit(answers) is some(mistake) {
      details.push_unique("Before this check: {mistake.habit}.")
    }
  }

  summary = if lesson.finding() is none {
    "the check isn't finished."
  } else {
    "{score(lesson.check)} in the check."
  }

  (summary, details)
}

fn score(answers: [Answer]) -> Text {
  "{answers.count(answer => answer.is_correct())} of {answers.size} right"
}

fn finding_lines(finding: Finding, check: [Answer]) -> List<Text> {
  match finding {
    :no_mistake => ["No pattern of mistakes."]
    :confirmed(mistake) => ["Mistake: {mistake.habit}.", evidence(mistake, check)]
    :unclear(possible) => ["No mistake was confirmed. Ask to see a problem worked on paper."]
      + possible.flat_map(mistake => ["Possible: {mistake.habit}.", evidence(mistake, check)])
  }
}

fn evidence(mistake: Mistake, check: [Answer]) -> Text {
  example =
    check.last_where(answer => answer.fits(mistake)) else panic("a named mistake fits some answer")
  picked = example.value() else panic("an answer that fits has a value")
  "It fits {fit_count(check, mistake)} of the answers, such as {example.question.problem} = {picked}."
}

fn place(learner: Learner) -> Text {
  lesson = learner.current_lesson() else return "the menu"
  stage = match lesson.stage {
    :checking(_) => "problem {lesson.check.size + 1} of the check"
    :showing_result => "the check's result"
    :showing_steps(problem, shown) => "step {shown} of {problem}"
    :offering_practice => "ready to practice"
    :practicing(_) | :giving_feedback(_) => "practice"
  }

  "{lesson.operation.title}, {stage}"
}
