// One learner's work on one topic: a check, its result, the correct steps and then practice.
import json { Json }
import random
import ./builder { next_question, separates, tells_all_apart }
import ./diagnosis {
  Finding, confirmed_in_practice, finding_from, fit_count, is_check_over, suspects,
}
import ./mistake { Mistake }
import ./problem { Topic, Problem }
import ./question { Answer, Position, Question }
import ./steps { steps_for }

pub type Stage =
  | checking(Question)
  | showing_result
  | showing_steps(problem: Problem, shown: Size)
  | offering_practice
  | practicing(Question)
  | giving_feedback(Answer)

pub type Action = answer(Position?) | go_on | see_steps | see_result | check_again

// The fields have the names that they have in a file, since renaming one with `as` would make the
// message for a damaged file vaguer. Other modules read the private two through methods.
pub type Lesson {
  operation: Topic,
  pub readonly stage: Stage,
  pub readonly check: List<Answer> = [],
  pub readonly practice: List<Answer> = [],
  // A new check keeps these, so that it doesn't erase what the teacher was told. They're in the
  // file's form, with each check followed by its practice. `past_rounds` says which is which.
  earlier_rounds: List<List<Answer>> = [],
}
  claim @stage is :checking(_) or @check.size > 0
  // The next question is built from these, so a file that mixes up topics has to be refused.
  claim every answer in @check { answer.question.problem.topic == @operation }
  claim every answer in @practice { answer.question.problem.topic == @operation }
  claim if @stage is :checking(question) | :practicing(question) {
    question.problem.topic == @operation
  }

pub Lesson is Json

// A check that's over, and the practice that followed it, which may have no answers.
pub data Round { check: [Answer], practice: [Answer] }

pub fn Lesson.new(topic: Topic, edit rng: random.Rng) -> Lesson {
  claim result.topic() == topic and result.stage is :checking(_)
  claim result.check.size == 0 and result.practice.size == 0 and result.past_rounds().size == 0

  Lesson { operation: topic, stage: :checking(next_question(topic, [], [], edit rng)) }
}

pub fn Lesson.topic(self) -> Topic { @operation }

// Returns none until the check is over.
pub fn Lesson.finding(self) -> Finding? {
  if @stage is :checking(_) { none } else { finding_from(@check) }
}

// Returns the rounds before the current check, starting with the earliest.
pub fn Lesson.past_rounds(self) -> List<Round> {
  // Only a file that was edited by hand can have a practice with no check before it.
  missing = @earlier_rounds.size % 2
  List.filled_by((@earlier_rounds.size + missing) / 2, at => Round {
    check: if at < missing { [] } else { @earlier_rounds[2 * at - missing] },
    practice: @earlier_rounds[2 * at - missing + 1],
  })
}

// Returns the habit that the check confirmed, and then the one that the practice did at its end.
pub fn Round.confirmed_habits(self) -> List<Mistake> {
  claim every mistake: Mistake {
    result.has(mistake)
      == (finding_from(@check) == :confirmed(mistake)
        or confirmed_in_practice(@practice) == mistake)
  }

  claim every mistake in result {
    (finding_from(@check) == :confirmed(mistake) and fit_count(@check, mistake) >= 2)
      or (confirmed_in_practice(@practice) == mistake and fit_count(@practice, mistake) >= 2)
  }

  var habits = List<Mistake>()
  prove if finding_from(@check) is :confirmed(mistake) {
    finding_from(@check).names(mistake) and fit_count(@check, mistake) >= 2
  }

  if finding_from(@check) is :confirmed(mistake) { habits.push(mistake) }
  if confirmed_in_practice(@practice) is some(mistake) { habits.push_unique(mistake) }
  habits
}

// Returns the latest answer since the check began that wasn't the correct one.
pub fn Lesson.last_miss(self) -> read Answer? {
  // Practice follows its check, so this is the order that they were given in.
  spec answers = @check + @practice
  claim (result is none) == every answer in answers { answer.is_correct() }
  claim if result is some(miss) {
    not miss.is_correct() and any at in 0..answers.size {
      answers[at] == miss and every later in at + 1..answers.size { answers[later].is_correct() }
    }
  }

  @practice.last_where(answer => not answer.is_correct())
    else @check.last_where(answer => not answer.is_correct())
}

// Returns the confirmed habits of the current round. A check confirms none until it's over.
pub fn Lesson.confirmed_in_check_or_practice(self) -> List<Mistake> {
  claim every mistake: Mistake {
    result.has(mistake)
      == (@finding() == :confirmed(mistake) or confirmed_in_practice(@practice) == mistake)
  }

  claim every mistake in result { @stage is :checking(_) or @may_name(mistake) }
  claim every mistake in result { mistake.topic == @topic() }
  claim every mistake in result {
    fit_count(@check, mistake) >= 2 or fit_count(@practice, mistake) >= 2
  }

  if @stage is :checking(_) {
    return Round { check: [], practice: @practice }.confirmed_habits()
  }

  Round { check: @check, practice: @practice }.confirmed_habits()
}

// The check is over, and it or the practice has confirmed this mistake on more than one answer.
pub spec fn Lesson.may_name(self, mistake: Mistake) -> Bool {
  @stage is not :checking(_)
    and ((finding_from(@check) == :confirmed(mistake) and fit_count(@check, mistake) >= 2)
      or (confirmed_in_practice(@practice) == mistake and fit_count(@practice, mistake) >= 2))
}

// One wrong answer is put down to a mistake only if other answers have confirmed it.
pub fn Lesson.habit_behind(self, answer: Answer) -> Mistake? {
  claim if result is some(habit) {
    answer.fits(habit) and @confirmed_in_check_or_practice().has(habit)
  }

  claim if result is some(habit) and @stage is not :checking(_) { @may_name(habit) }
  claim if @confirmed_in_check_or_practice().any(mistake => answer.fits(mistake)) {
    result is not none
  }

  @confirmed_in_check_or_practice().first_where(mistake => answer.fits(mistake))
}

// Returns whether the learner is free to choose what comes next.
pub fn Lesson.is_between_problems(self) -> Bool {
  @stage is :offering_practice | :giving_feedback(_)
}

// Returns the question that's waiting for an answer, if any.
spec fn Lesson.question(self) -> Question? {
  if @stage is :checking(question) | :practicing(question) { question } else { none }
}

spec fn Lesson.has_asked(self, problem: Problem) -> Bool {
  (any answer in @check { answer.question.problem == problem })
    or (any answer in @practice { answer.question.problem == problem })
    or any answers in @earlier_rounds {
      any answer in answers { answer.question.problem == problem }
    }
}

// Each answer in `before` is still in its check or its practice, or has joined the earlier rounds.
pub spec fn Lesson.keeps_answers_of(self, before: Lesson) -> Bool {
  @earlier_rounds == before.earlier_rounds + [before.check, before.practice]
    or (@earlier_rounds == before.earlier_rounds
      and before.check.is_prefix_of(@check)
      and before.practice.is_prefix_of(@practice))
}

// A question that follows an answer has to be chosen afresh, even if it's the same one again.
spec fn Lesson.has_moved_on(self, before: Lesson, action: Action) -> Bool {
  @stage != before.stage or action is :answer(_)
}

// An action that the stage has no use for changes nothing.
pub fn Lesson.apply(edit self, action: Action, edit rng: random.Rng) {
  spec before = old self

  claim @topic() == before.topic() and @keeps_answers_of(before)

  // An answer is recorded once, as it was given, with the question that was on the screen.
  claim if action is :answer(picked) and before.stage is :checking(question) {
    @check == before.check + [Answer { question, picked }] and @practice == before.practice
  }

  claim if action is :answer(picked) and before.stage is :practicing(question) {
    @practice == before.practice + [Answer { question, picked }]
      and @check == before.check
      and @stage == :giving_feedback(Answer { question, picked })
  }

  // Nothing else changes the answers, but for a new check, which puts them with the earlier ones.
  claim if action is :check_again and before.is_between_problems() {
    @earlier_rounds == before.earlier_rounds + [before.check, before.practice]
      and @check.size == 0
      and @practice.size == 0
  } else {
    @earlier_rounds == before.earlier_rounds
      and ((action is :answer(_) and before.question() is not none)
        or (@check == before.check and @practice == before.practice))
  }

  // A new check makes a round of the check and the practice that it replaces, each as what it was.
  claim if action is :check_again and before.is_between_problems() {
    @past_rounds()
      == before.past_rounds() + [Round { check: before.check, practice: before.practice }]
  } else {
    @past_rounds() == before.past_rounds()
  }

  // A check goes on until it's over, and then shows its result.
  claim if before.stage is :checking(_) {
    if action is not :answer(_) {
      @stage == before.stage
    } else if is_check_over(@check) {
      @stage is :showing_result
    } else {
      @stage is :checking(_)
    }
  }

  // Each new question separates the mistakes that this lesson's answers put under suspicion.
  claim if @has_moved_on(before, action) and @stage is :checking(question) {
    separates(question, suspects(@check))
  }

  claim if @has_moved_on(before, action) and @stage is :practicing(question) {
    separates(question, suspects(@check + @practice))
  }

  // No problem comes back, even after a new check, while a new one would tell all mistakes apart.
  claim if @has_moved_on(before, action)
      and @question() is some(question)
      and @has_asked(question.problem) {
    every problem: Problem {
      if problem.topic == @topic() and tells_all_apart(problem) { @has_asked(problem) }
    }
  }

  match action {
    :answer(picked) => @answer(picked, edit rng)
    :go_on => @go_on(edit rng)
    :see_steps => if @is_between_problems() { @start_steps() }
    :see_result => if @is_between_problems() { @stage = :showing_result }
    :check_again => if @is_between_problems() { @check_again(edit rng) }
  }
}

fn Lesson.answer(edit self, picked: Position?, edit rng: random.Rng) {
  if @stage is :checking(question) {
    @check.push(Answer { question, picked })
    @stage = if is_check_over(@check) {
      :showing_result
    } else {
      :checking(next_question(@topic(), @check, @problems_asked(), edit rng))
    }
  } else if @stage is :practicing(question) {
    answer = Answer { question, picked }
    @practice.push(answer)
    @stage = :giving_feedback(answer)
  }
}

fn Lesson.go_on(edit self, edit rng: random.Rng) {
  match @stage {
    :checking(_) | :practicing(_) => {}
    :showing_result => @start_steps()
    :showing_steps(problem, shown) => {
      @stage = if shown < steps_for(problem).size {
        :showing_steps(problem, shown + 1)
      } else {
        :offering_practice
      }
    }
    :giving_feedback(answer) if not answer.is_correct() => @start_steps()
    :giving_feedback(_) | :offering_practice => {
      @stage = :practicing(next_question(@topic(), @check + @practice, @problems_asked(), edit rng))
    }
  }
}

// The steps are for the latest practice problem, or else for one that the learner missed.
fn Lesson.start_steps(edit self) {
  require @check.size > 0

  example =
    @practice.last() else @check.last_where(answer => not answer.is_correct()) else @check[0]
  @stage = :showing_steps(example.question.problem, 1)
}

fn Lesson.check_again(edit self, edit rng: random.Rng) {
  self = Lesson {
    operation: @topic(),
    stage: :checking(next_question(@topic(), [], @problems_asked(), edit rng)),
    earlier_rounds: @earlier_rounds + [@check, @practice],
  }
}

// Returns the problems that have been answered, starting with the earliest.
fn Lesson.problems_asked(self) -> List<Problem> {
  claim every problem: Problem { result.has(problem) == @has_asked(problem) }

  (@earlier_rounds.flat_map(answers => copy answers) + @check + @practice).map(
    answer => answer.question.problem
  )
}
