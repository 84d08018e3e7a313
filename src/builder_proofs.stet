// Why there's always a next question, and why it separates the suspects.
part of builder

// There's a wrong choice for each of the leading suspects, and enough others to fill the rest.
spec fn Turns.can_fill_choices(self) -> Bool {
  @leading.size <= wrong_count
    and has_three_different(@waiting)
    and (every mistake in @leading { mistake.topic == @topic })
    and (every mistake in @waiting { mistake.topic == @topic })
}

proof fn untried_come_first(topic: Topic, answers: [Answer], waiting: [Mistake]) {
  require every mistake: Mistake { waiting.has(mistake) == (mistake.topic == topic) },
    every mistake in waiting {
      last_offered(answers, waiting[0]) <= last_offered(answers, mistake)
    }

  claim has_three_different(waiting)
  claim every mistake: Mistake {
    if is_untried(mistake, topic, answers) { is_untried(waiting[0], topic, answers) }
  } by {
    if is_untried(mistake, topic, answers) {
      prove waiting.has(mistake) and last_offered(answers, mistake) < 0
    }
  }
}

// An allowed question keeps the builder's promises, however its choices are shuffled.
proof fn allowed_in_any_order(
  turns: Turns,
  question: Question,
  shuffled: Question,
  suspected: [Mistake],
) {
  require turns.waiting.size > 0,
    turns.allow(question),
    turns.leading == suspected.first_items(3),
    every mistake: Mistake { suspected.count_of(mistake) <= 1 },
    shuffled.problem == question.problem,
    is_permutation(shuffled.choices, question.choices)
  claim separates(shuffled, suspected)
  claim if suspected.size < 3 and turns.untried.size > 0 {
    shuffled.choice_for(turns.waiting[0]) is not none
  }

  prove every mistake in turns.leading { singles_out(shuffled, mistake) } by {
    singles_out_in_any_order(question, shuffled, mistake)
  }

  singling_out_separates(shuffled, suspected)
}

// With these two numbers, each mistake of the topic gives a different wrong answer.
spec fn telling_numbers(topic: Topic) -> (Fraction, Fraction) {
  if topic.is_mixed() {
    (Fraction { whole: 3, top: 1, bottom: 2 }, Fraction { whole: 1, top: 2, bottom: 3 })
  } else {
    (Fraction(3, 4), Fraction(1, 6))
  }
}

spec fn telling_problem(topic: Topic) -> Problem {
  claim result.topic == topic and tells_all_apart(result)

  (left, right) = telling_numbers(topic)
  problem = Problem { left, topic, right }
  prove every mistake: Mistake {
    if mistake.topic == topic { mistake.has_own_answer(problem) }
  } by {
    if topic.is_mixed() {
      mixed_answers_differ(problem, mistake)
    } else {
      answers_differ(problem, mistake)
    }
  }

  problem
}

proof fn answers_differ(problem: Problem, mistake: Mistake) {
  require problem.left == Fraction(3, 4),
    problem.right == Fraction(1, 6),
    mistake.topic == problem.topic
  claim mistake.has_own_answer(problem)
  prove problem.left.bottom.gcd(problem.right.bottom) % 2 == 0
  prove problem.renamed() == (Fraction(9, 12), Fraction(2, 12))
}

proof fn mixed_answers_differ(problem: Problem, mistake: Mistake) {
  require problem.left == Fraction { whole: 3, top: 1, bottom: 2 },
    problem.right == Fraction { whole: 1, top: 2, bottom: 3 },
    mistake.topic == problem.topic
  claim mistake.has_own_answer(problem)
  prove problem.renamed()
    == (Fraction { whole: 3, top: 3, bottom: 6 }, Fraction { whole: 1, top: 4, bottom: 6 })
}

proof fn own_answer_singles_out(question: Question, mistake: Mistake) {
  require mistake.has_own_answer(question.problem),
    mistake.wrong_answer(question.problem) is some(answer) and question.choices.has(answer)
  claim singles_out(question, mistake)
}

proof fn singles_out_in_any_order(question: Question, shuffled: Question, mistake: Mistake) {
  require singles_out(question, mistake),
    shuffled.problem == question.problem,
    is_permutation(shuffled.choices, question.choices)
  claim singles_out(shuffled, mistake)
}

proof fn singling_out_separates(question: Question, suspected: [Mistake]) {
  require every mistake in suspected.first_items(3) { singles_out(question, mistake) },
    every mistake: Mistake { suspected.count_of(mistake) <= 1 }
  claim separates(question, suspected)

  prove every i in 0..suspected.size {
    every j in 0..i { suspected[i] != suspected[j] }
  }

  prove every rank in 0..min(3, suspected.size) {
    question.choice_for(suspected[rank]) is some(own) and every other: Mistake {
      other == suspected[rank] or question.choice_for(other) != own
    }
  } by {
    has_choice_alone(question, suspected[rank])
  }

  prove every rank in 3..suspected.size { question.choice_for(suspected[rank]) is none } by {
    three_fill_the_choices(question, suspected[0], suspected[1], suspected[2], suspected[rank])
  }
}

proof fn has_choice_alone(question: Question, mistake: Mistake) {
  require singles_out(question, mistake)
  claim question.choice_for(mistake) is some(own)
    and every other: Mistake { other == mistake or question.choice_for(other) != own }
}

proof fn three_fill_the_choices(
  question: Question,
  a: Mistake,
  b: Mistake,
  c: Mistake,
  other: Mistake,
) {
  require question.choice_for(a) is some(at_a)
    and question.choice_for(b) is some(at_b)
    and question.choice_for(c) is some(at_c)
    and at_a != at_b
    and at_b != at_c
    and at_a != at_c
    and question.choice_for(other) != at_a
    and question.choice_for(other) != at_b
    and question.choice_for(other) != at_c
  claim question.choice_for(other) is none
}
