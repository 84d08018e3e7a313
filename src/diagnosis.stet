// Works out, from a learner's answers, which mistakes to suspect and what may be reported.
part diagnosis_proofs

import ./mistake { Mistake }
import ./question { Answer }

// A suspect is dropped when the learner has passed over its answer this often since picking it.
const passes_to_clear = 2

// A mistake that fits this many answers is more than a slip. It's named as possible if it was also
// picked at least as often as it was passed over.
const fits_for_pattern = 2

// To be confirmed, it has to be picked this many more times than it's passed over, and some of
// those answers have to fit no other mistake. A smaller lead is often reached by guessing.
const lead_to_confirm = 4
const sole_fits_to_confirm = 2

// A check ends after this many correct answers in a row, or as many with no choice picked.
const streak_to_end = 3

// Sittings are short, so a check ends here even if it hasn't found anything.
pub const longest_check = 8

// Practice has no end, so it's judged on this many of its latest answers.
const answers_in_view = 8

pub type Finding =
  | no_mistake
  | confirmed(Mistake)
  // The list has the mistakes that are possible, and may be empty.
  | unclear(List<Mistake>)

pub fn Finding.names(self, mistake: Mistake) -> Bool {
  match self {
    :no_mistake => false
    :confirmed(found) => found == mistake
    :unclear(possible) => possible.has(mistake)
  }
}

pub fn fit_count(answers: [Answer], mistake: Mistake) -> Int {
  answers.count(answer => answer.fits(mistake))
}

fn lead(answers: [Answer], mistake: Mistake) -> Int {
  claim result
    == answers.count(answer => answer.fits(mistake))
      - answers.count(answer => answer.passes_over(mistake))

  fit_count(answers, mistake) - answers.count(answer => answer.passes_over(mistake))
}

fn fits_only(answer: Answer, mistake: Mistake) -> Bool {
  claim result == every other: Mistake { answer.fits(other) == (other == mistake) }

  Mistake.all.all(other => answer.fits(other) == (other == mistake))
}

fn is_suspected(answers: [Answer], mistake: Mistake) -> Bool {
  // It's suspected from an answer that it gives until it's been passed over twice since.
  claim result == any i in 0..answers.size {
    answers[i].fits(mistake) and answers[i + 1..].count(later => later.passes_over(mistake)) < 2
  }

  latest = answers.find_last_where(answer => answer.fits(mistake)) else return false
  prove every i in 0..=latest {
    answers[i + 1..].count(later => later.passes_over(mistake))
      >= answers[latest + 1..].count(later => later.passes_over(mistake))
  }

  answers[latest + 1..].count(answer => answer.passes_over(mistake)) < passes_to_clear
}

// Returns the mistakes under suspicion, starting with those that fit the most answers. These steer
// the next problem, and aren't for showing: one answer is enough to put a mistake here.
pub fn suspects(answers: [Answer]) -> List<Mistake> {
  // Every mistake that gives the latest answer is suspected, whatever came before it.
  claim every mistake: Mistake {
    if answers.last() is some(latest) and latest.fits(mistake) { result.has(mistake) }
  }

  // Those that fit the most answers come first, and none comes twice.
  claim every i in 0..result.size {
    every j in 0..i {
      fit_count(answers, result[j]) >= fit_count(answers, result[i])
    }
  }

  claim every mistake: Mistake { result.count_of(mistake) <= 1 }
  claim every mistake: Mistake { result.has(mistake) == is_suspected(answers, mistake) }
  claim every mistake in result { answers.any(answer => answer.fits(mistake)) }

  // This step only shortens the search for the first claim's proof.
  prove every mistake: Mistake {
    if answers.last() is some(latest) and latest.fits(mistake) { is_suspected(answers, mistake) }
  }

  most_fitting_first(answers, suspected_mistakes(answers))
}

fn suspected_mistakes(answers: [Answer]) -> List<Mistake> {
  claim every mistake: Mistake { result.has(mistake) == is_suspected(answers, mistake) }
  claim every mistake: Mistake { result.count_of(mistake) <= 1 }

  Mistake.all.filter(mistake => is_suspected(answers, mistake))
}

fn most_fitting_first(answers: [Answer], mistakes: [Mistake]) -> List<Mistake> {
  claim is_permutation(result, mistakes)
  claim every mistake: Mistake { result.has(mistake) == mistakes.has(mistake) }
  claim every i in 0..result.size {
    every j in 0..i {
      fit_count(answers, result[j]) >= fit_count(answers, result[i])
    }
  }

  mistakes.sorted_by(mistake => -fit_count(answers, mistake))
}

// Each mistake that gives an answer stays under suspicion, whatever else gives that answer and
// whatever is picked later, until two later answers have counted against it.
pub proof fn stays_suspected(answers: [Answer], at: Size, mistake: Mistake) {
  require at < answers.size,
    answers[at].fits(mistake),
    answers[at + 1..].count(later => later.passes_over(mistake)) < 2
  claim suspects(answers).has(mistake)
}

// Of two mistakes that gave the same answer, one is never cleared and the other kept unless a later
// answer tells them apart.
pub proof fn suspected_alike(answers: [Answer], shared_at: Size, one: Mistake, other: Mistake) {
  require shared_at < answers.size,
    answers[shared_at].fits(one),
    answers[shared_at].fits(other),
    every later in answers[shared_at + 1..] {
      later.fits(one) == later.fits(other) and later.passes_over(one) == later.passes_over(other)
    }

  claim suspects(answers).has(one) == suspects(answers).has(other)

  // If either is suspected, so is the other.
  suspicion_is_shared(answers, shared_at, one, other)
  suspicion_is_shared(answers, shared_at, other, one)
}

fn is_confirmed(answers: [Answer], mistake: Mistake) -> Bool {
  // It's been picked four more times than passed over, and twice when no other mistake fit.
  claim result
    == (answers.count(answer => answer.fits(mistake))
        >= answers.count(answer => answer.passes_over(mistake)) + 4
      and answers.count(answer => fits_only(answer, mistake)) >= 2)

  lead(answers, mistake) >= lead_to_confirm
    and answers.count(answer => fits_only(answer, mistake)) >= sole_fits_to_confirm
}

// Returns the suspect that these answers confirm, counting every one of them, as a check does.
fn confirmed_by_all(answers: [Answer]) -> Mistake? {
  claim if result is some(found) {
    is_suspected(answers, found) and is_confirmed(answers, found)
  }

  claim every mistake: Mistake {
    if is_suspected(answers, mistake) and is_confirmed(answers, mistake) { result is not none }
  }

  suspects(answers).first_where(mistake => is_confirmed(answers, mistake))
}

// These needn't be suspects, since a habit can come and go.
fn repeated_mistakes(answers: [Answer]) -> List<Mistake> {
  claim every mistake: Mistake { result.has(mistake) == (fit_count(answers, mistake) >= 2) }

  Mistake.all.filter(mistake => fit_count(answers, mistake) >= fits_for_pattern)
}

fn possible_among(answers: [Answer], repeated: [Mistake]) -> List<Mistake> {
  claim every mistake: Mistake {
    result.has(mistake) == (repeated.has(mistake) and lead(answers, mistake) >= 0)
  }

  repeated.filter(mistake => lead(answers, mistake) >= 0)
}

fn ends_in_streak(answers: [Answer], counts: fn(Answer) -> Bool) -> Bool {
  answers.size >= streak_to_end and answers.last_items(streak_to_end).all(counts)
}

fn ends_well(answers: [Answer]) -> Bool {
  claim result
    == (suspects(answers).size == 0
      and answers.size >= 3
      and every answer in answers.last_items(3) { answer.is_correct() })

  suspects(answers).is_empty() and ends_in_streak(answers, answer => answer.is_correct())
}

// Returns what a check shows.
pub fn finding_from(answers: [Answer]) -> Finding {
  // No mistake is named, even as possible, on the evidence of one answer.
  claim every mistake: Mistake {
    if result.names(mistake) { answers.count(answer => answer.fits(mistake)) >= 2 }
  }

  // Nobody is told that they make one mistake when another explains their answers as well.
  claim if result is :confirmed(found) {
    every other: Mistake {
      if other != found {
        answers.count(answer => answer.fits(found) and not answer.fits(other)) >= 2
      }
    }
  }

  // Nobody is told that there's no pattern when one mistake fits two of their answers.
  claim if result is :no_mistake {
    every mistake: Mistake { answers.count(answer => answer.fits(mistake)) < 2 }
  }

  // A mistake is confirmed, or the all-clear is given, just when the answers have earned it.
  claim (result is :confirmed(_)) == (confirmed_by_all(answers) is not none)
  claim if result is :confirmed(found) { confirmed_by_all(answers) == found }
  claim (result is :no_mistake) == (ends_well(answers) and repeated_mistakes(answers).size == 0)

  // If nothing is confirmed, the teacher hears of just those mistakes that fit two answers and were
  // picked as often as they were passed over, in whatever order the answers came.
  claim if result is :unclear(possible) {
    every mistake: Mistake {
      possible.has(mistake)
        == (answers.count(answer => answer.fits(mistake))
          >= max(2, answers.count(answer => answer.passes_over(mistake))))
    }
  }

  // Those that fit the most answers come first.
  claim if result is :unclear(possible) {
    every i in 1..possible.size {
      fit_count(answers, possible[i - 1]) >= fit_count(answers, possible[i])
    }
  }

  if confirmed_by_all(answers) is some(found) {
    prove fit_count(answers, found) >= 2
    prove answers.count(answer => fits_only(answer, found)) >= 2
    prove every other: Mistake {
      if other != found {
        answers.count(answer => answer.fits(found) and not answer.fits(other)) >= 2
      }
    } by {
      if other != found { sole_fits_rule_out(answers, found, other) }
    }

    return :confirmed(found)
  }

  repeated = repeated_mistakes(answers)
  if repeated.is_empty() and ends_well(answers) { return :no_mistake }
  :unclear(most_fitting_first(answers, possible_among(answers, repeated)))
}

// The answers that practice is judged on: its latest eight, leaving out each "not sure" that was
// given while it confirmed a habit.
spec fn in_view(answers: [Answer]) -> [Answer] {
  claim result.size <= 8

  last = answers.last() else return []
  before = in_view(answers[..answers.size - 1])
  if last.picked is none and confirmed_by_all(before) is not none { return before }
  before.last_items(7) + [last]
}

// Returns the habit that a run of practice shows now, going by just the answers that are in view.
pub fn confirmed_in_practice(answers: [Answer]) -> Mistake? {
  claim result == confirmed_by_all(in_view(answers))

  // No mistake is named on the evidence of one answer.
  claim if result is some(habit) { answers.count(answer => answer.fits(habit)) >= 2 } by {
    if result is some(found) { view_adds_no_fits(answers, found) }
  }

  var latest = List<Answer>()
  for at, answer in answers {
    invariant latest == in_view(answers[..at])

    if answer.picked is none and confirmed_by_all(latest) is not none { continue }
    if latest.size == answers_in_view { latest.remove(0) }
    latest.push(answer)
  }

  confirmed_by_all(latest)
}

// Nothing that came before can hide a mistake that alone fits six answers running.
pub proof fn six_in_a_row_are_found(practice: [Answer], mistake: Mistake) {
  require practice.size >= 6, practice.last_items(6).all(answer => fits_only(answer, mistake))
  claim confirmed_in_practice(practice) == mistake

  picks_stay_in_view(practice, 6)
  six_in_a_row_confirm(in_view(practice), mistake)
}

// Not being sure shows nothing better. While practice confirms a habit, such an answer makes no
// difference to what's found, then or after any later answers.
pub proof fn unsure_is_left_out(practice: [Answer], at: Size) {
  require at < practice.size,
    practice[at].picked is none,
    confirmed_in_practice(practice[..at]) is not none
  claim confirmed_in_practice(practice)
    == confirmed_in_practice(practice[..at] + practice[at + 1..])

  left_out_for_good(practice, at)
}

pub fn is_check_over(answers: [Answer]) -> Bool {
  claim result
    == (finding_from(answers) is :confirmed(_)
      or ends_well(answers)
      or answers.size >= 8
      or (answers.size >= 3 and every answer in answers.last_items(3) { answer.picked is none }))

  // Nobody is judged on fewer than three answers.
  claim if result { answers.size >= 3 }

  confirmed_by_all(answers) is not none
    or ends_well(answers)
    or answers.size >= longest_check
    or ends_in_streak(answers, answer => answer.picked is none)
}
