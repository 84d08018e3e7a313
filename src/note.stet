// The short note for the teacher.
import time
import ./diagnosis { confirmed_in_practice, finding_from, fit_count }
import ./fraction { Fraction }
import ./learner { Learner }
import ./lesson { Lesson, Round }
import ./mistake { Mistake, habit_of }
import ./question { Answer, score }

const all_clear = "No pattern of mistakes."

// Returns the note's lines.
pub fn note_on(learner: Learner, today: time.Date) -> List<Text> {
  // Work is saved with its note, so it would be lost if the note couldn't be written.
  claim never panics

  var lines: List<Text> = ["{learner.name}, last worked on {today}"]
  for is_mixed in [false, true] {
    for lesson in learner.lessons {
      if lesson.topic().is_mixed() != is_mixed { continue }
      (summary, details) = describe(lesson)
      lines.push("  {lesson.topic().title}: {summary}")
      for detail in details { lines.push("    {detail}") }
    }
  }

  lines.push("  Place: {place(learner)}.")
  lines
}

fn describe(lesson: Lesson) -> (Text, List<Text>) {
  // A mistake is named only if it fits two answers of one check, or of one run of practice.
  claim before habit_of(mistake) {
    fit_count(lesson.check, mistake) >= 2
      or fit_count(lesson.practice, mistake) >= 2
      or any round in lesson.past_rounds() {
        fit_count(round.check, mistake) >= 2 or fit_count(round.practice, mistake) >= 2
      }
  }

  // The all-clear is given only after a check in which no mistake fits two answers.
  claim if result.1.has(all_clear) {
    lesson.stage is not :checking(_)
      and every mistake: Mistake { fit_count(lesson.check, mistake) < 2 }
  }

  // The teacher hears of each mistake that was confirmed.
  claim if lesson.finding() is some(:confirmed(mistake)) {
    result.1.has("Mistake: {habit_of(mistake)}.")
  }

  claim if confirmed_in_practice(lesson.practice) is some(mistake) {
    result.1.has("Mistake in practice: {habit_of(mistake)}.")
  }

  claim every round in lesson.past_rounds() {
    every mistake in round.confirmed_habits() {
      result.1.has("Before this check: {habit_of(mistake)}.")
    }
  }

  // A new check doesn't wipe a possible mistake, which is still named in one line or another.
  claim every mistake: Mistake {
    if was_possible(lesson, mistake) {
      result.1.has("Possible before this check: {habit_of(mistake)}.")
        or result.1.has("Before this check: {habit_of(mistake)}.")
        or result.1.has("Mistake in practice: {habit_of(mistake)}.")
        or result.1.has("Mistake: {habit_of(mistake)}.")
        or result.1.has("Possible: {habit_of(mistake)}.")
    }
  }

  // The lesson's lines end with its last miss.
  claim result.1.last_items(closing_lines(lesson).size) == closing_lines(lesson)

  (summary, findings): (Text, List<Text>) = if lesson.stage is :checking(_) {
    ("the check isn't finished.", [])
  } else {
    ("{score(lesson.check)} in the check.", check_lines(lesson.check))
  }

  details = findings
    + practice_lines(lesson.practice)
    + earlier_lines(lesson.past_rounds())
    + possible_before_lines(lesson)
  prove if confirmed_in_practice(lesson.practice) is some(mistake) {
    details.has("Mistake in practice: {habit_of(mistake)}.")
  }

  prove every mistake: Mistake {
    if lesson.finding() is some(:unclear(possible)) and possible.has(mistake) {
      details.has("Possible: {habit_of(mistake)}.")
    }
  }

  prove every mistake: Mistake {
    if lesson.past_rounds().any(round => round.confirmed_habits().has(mistake)) {
      details.has("Before this check: {habit_of(mistake)}.")
    }
  }

  prove every mistake: Mistake {
    if was_possible(lesson, mistake) and not is_named(lesson, mistake) {
      details.has("Possible before this check: {habit_of(mistake)}.")
    }
  }

  (summary, details + closing_lines(lesson))
}

// These are for a check that's over.
fn check_lines(check: [Answer]) -> List<Text> {
  claim result.has(all_clear) == (finding_from(check) is :no_mistake)
  claim if finding_from(check) is :confirmed(mistake) {
    result.has("Mistake: {habit_of(mistake)}.")
  }

  claim if finding_from(check) is :unclear(possible) {
    every mistake in possible { result.has("Possible: {habit_of(mistake)}.") }
  }

  finding = finding_from(check)
  prove every mistake: Mistake {
    if finding.names(mistake) { fit_count(check, mistake) >= 2 }
  }

  match finding {
    :no_mistake => [all_clear]
    :confirmed(mistake) => ["Mistake: {habit_of(mistake)}.", evidence(mistake, check)]
    :unclear(possible) => {
      var lines: List<Text> = ["No mistake was confirmed. Ask to see a problem worked on paper."]
      for at, mistake in possible {
        invariant not lines.has(all_clear)
        invariant every done in possible[..at] { lines.has("Possible: {habit_of(done)}.") }

        lines.push("Possible: {habit_of(mistake)}.")
        lines.push(evidence(mistake, check))
      }

      lines
    }
  }
}

fn evidence(mistake: Mistake, check: [Answer]) -> Text {
  proved require fit_count(check, mistake) >= 2
  claim result != all_clear

  example =
    check.last_where(answer => answer.fits(mistake)) else panic("a named mistake fits some answer")
  picked = example.value() else panic("an answer that fits has a value")
  "It fits {fit_count(check, mistake)} of the answers, such as {example.question.problem} = {picked}."
}

fn practice_lines(practice: [Answer]) -> List<Text> {
  claim not result.has(all_clear)
  claim if confirmed_in_practice(practice) is some(mistake) {
    result.has("Mistake in practice: {habit_of(mistake)}.")
  }

  var lines = List<Text>()
  if not practice.is_empty() { lines.push("Practice: {score(practice)}.") }
  if confirmed_in_practice(practice) is some(mistake) {
    lines.push("Mistake in practice: {habit_of(mistake)}.")
  }

  lines
}

fn earlier_lines(rounds: [Round]) -> List<Text> {
  claim not result.has(all_clear)
  claim every round in rounds {
    every mistake in round.confirmed_habits() {
      result.has("Before this check: {habit_of(mistake)}.")
    }
  }

  var lines = List<Text>()
  for at, round in rounds {
    invariant not lines.has(all_clear)
    invariant every done in rounds[..at] {
      every mistake in done.confirmed_habits() {
        lines.has("Before this check: {habit_of(mistake)}.")
      }
    }

    for mistake in round.confirmed_habits() {
      lines.push_unique("Before this check: {habit_of(mistake)}.")
    }
  }

  lines
}

spec fn was_possible(lesson: Lesson, mistake: Mistake) -> Bool {
  lesson.past_rounds().last() is some(previous)
    and finding_from(previous.check) is :unclear(possible)
    and possible.has(mistake)
}

fn possible_before_lines(lesson: Lesson) -> List<Text> {
  claim not result.has(all_clear)
  claim every mistake: Mistake {
    if was_possible(lesson, mistake) and not is_named(lesson, mistake) {
      result.has("Possible before this check: {habit_of(mistake)}.")
    }
  }

  previous = lesson.past_rounds().last() else return []
  :unclear(possible) = finding_from(previous.check) else return []
  possible
    .filter(mistake => not is_named(lesson, mistake))
    .map(mistake => "Possible before this check: {habit_of(mistake)}.")
}

// Returns whether the lines on the check, the practice or the earlier rounds name this mistake.
fn is_named(lesson: Lesson, mistake: Mistake) -> Bool {
  (lesson.finding() is some(finding) and finding.names(mistake))
    or confirmed_in_practice(lesson.practice) == mistake
    or lesson.past_rounds().any(round => round.confirmed_habits().has(mistake))
}

// A lesson's lines close with its last miss, if it has one, and any habit that's behind that.
fn closing_lines(lesson: Lesson) -> List<Text> {
  // A habit here reads as a finding, so it has to be one that the check or the practice confirmed.
  claim before habit_of(habit) {
    lesson.finding() == :confirmed(habit) or confirmed_in_practice(lesson.practice) == habit
  }

  claim not result.has(all_clear)
  claim if lesson.last_miss() is some(miss) {
    result.first() == last_missed_line(miss)
      and if lesson.habit_behind(miss) is some(habit) {
        result.size == 2 and result[1] == "Habit behind it: {habit_of(habit)}."
      } else {
        result.size == 1
      }
  } else {
    result.is_empty()
  }

  miss = lesson.last_miss() else return []
  habit = lesson.habit_behind(miss) else return [last_missed_line(miss)]
  [last_missed_line(miss), "Habit behind it: {habit_of(habit)}."]
}

fn last_missed_line(miss: Answer) -> Text {
  // It has the choice that was picked, as that was offered, and an answer that's really correct.
  spec asked = miss.question.problem
  claim any correct: Fraction {
    asked.has_value(correct)
      and if miss.picked is some(at) {
        result == "Last missed: {asked}, picked {miss.question.choices[at]}, correct {correct}."
      } else {
        result == "Last missed: {asked}, picked none, correct {correct}."
      }
  }

  problem = miss.question.problem
  correct = problem.topic.simplified(problem.solution())
  "Last missed: {problem}, picked {miss.picked_text()}, correct {correct}."
}

fn place(learner: Learner) -> Text {
  lesson = learner.current_lesson() else return "the menu"
  stage = match lesson.stage {
    :checking(_) => "problem {lesson.check.size + 1} of the check"
    :showing_result => "the check's result"
    :showing_steps(problem, shown) => "step {shown} of {problem}"
    :offering_practice => "ready to practice"
    :practicing(_) | :giving_feedback(_) => "practice"
  }

  "{lesson.topic().title}, {stage}"
}
