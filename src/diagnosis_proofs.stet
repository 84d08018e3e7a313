// Lemmas for the claims about the diagnosis.
part of diagnosis

proof fn suspicion_is_shared(answers: [Answer], shared_at: Size, one: Mistake, other: Mistake) {
  require shared_at < answers.size,
    answers[shared_at].fits(one),
    answers[shared_at].fits(other),
    every later in answers[shared_at + 1..] {
      later.fits(one) == later.fits(other) and later.passes_over(one) == later.passes_over(other)
    }

  claim if is_suspected(answers, one) { is_suspected(answers, other) }

  if answers.find_last_where(answer => answer.fits(one)) is some(latest) {
    count_same(
      answers[latest + 1..],
      later => later.passes_over(one),
      later => later.passes_over(other),
    )
  }
}

proof fn sole_fits_rule_out(answers: [Answer], mistake: Mistake, other: Mistake) {
  require other != mistake
  claim answers.count(answer => fits_only(answer, mistake))
    <= answers.count(answer => answer.fits(mistake) and not answer.fits(other))

  if answers.size > 0 {
    sole_fits_rule_out(answers[..answers.size - 1], mistake, other)
  }
}

proof fn counts_after_run(answers: [Answer], run: Size, mistake: Mistake, other: Mistake) {
  require run <= answers.size,
    every i in answers.size - run..answers.size { fits_only(answers[i], mistake) }
  claim fit_count(answers, mistake) >= run
  claim answers.count(answer => fits_only(answer, mistake)) >= run
  claim answers.count(answer => answer.passes_over(mistake)) <= answers.size - run
  claim if other != mistake { fit_count(answers, other) <= answers.size - run }

  if run > 0 {
    prove fits_only(answers[answers.size - 1], mistake)
    counts_after_run(answers[..answers.size - 1], run - 1, mistake, other)
  }
}

proof fn six_in_a_row_confirm(answers: [Answer], mistake: Mistake) {
  require 6 <= answers.size <= 8, answers.last_items(6).all(answer => fits_only(answer, mistake))
  claim confirmed_by_all(answers) == mistake

  counts_after_run(answers, 6, mistake, confirmed_by_all(answers) else mistake)
  prove is_confirmed(answers, mistake)
  prove answers[answers.size - 1].fits(mistake)
  prove is_suspected(answers, mistake)
}

proof fn picks_stay_in_view(answers: [Answer], run: Size) {
  require run <= 8,
    run <= answers.size,
    every i in answers.size - run..answers.size { answers[i].picked is not none }

  spec judged = in_view(answers)
  claim judged.size >= run
    and every back in 1..=run { judged[judged.size - back] == answers[answers.size - back] }

  if run > 0 { picks_stay_in_view(answers[..answers.size - 1], run - 1) }
}

proof fn view_adds_no_fits(answers: [Answer], mistake: Mistake) {
  claim in_view(answers).count(answer => answer.fits(mistake))
    <= answers.count(answer => answer.fits(mistake))

  if answers.size > 0 { view_adds_no_fits(answers[..answers.size - 1], mistake) }
}

proof fn left_out_for_good(answers: [Answer], at: Size) {
  require at < answers.size,
    answers[at].picked is none,
    confirmed_by_all(in_view(answers[..at])) is not none
  claim in_view(answers) == in_view(answers[..at] + answers[at + 1..])

  if at < answers.size - 1 { left_out_for_good(answers[..answers.size - 1], at) }
}
