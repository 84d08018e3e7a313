// How the tests play a learner: a method picks each choice, and a player gives it to the tutor.
import random
import ./learner { Learner }
import ./lesson { Action, Lesson }
import ./mistake { Mistake, mistakes_in }
import ./problem { Topic }
import ./question { Position, Question }

pub type Method =
  | right
  | unsure
  // It's right where the habit gives no wrong answer, and unsure where that answer isn't offered.
  | habit(Mistake)
  // It's unsure in both of those cases, so it's never right.
  | habit_only(Mistake)
  | letter(Position)

// Returns none for N.
pub fn Method.pick(self, question: Question) -> Position? {
  match self {
    :unsure => none
    :letter(position) => position
    :habit_only(mistake) => question.choice_for(mistake)
    :habit(mistake) if mistake.wrong_answer(question.problem) is not none =>
      question.choice_for(mistake)
    :right | :habit(_) =>
      try question.choices.find_where(choice => question.problem.has_value(choice))
  }
}

// Returns each of the lesson's habits, and then the right method.
pub fn methods_in(topic: Topic) -> List<Method> {
  mistakes_in(topic).map(mistake => Method.habit(mistake)) + [:right]
}

// A learner who is in a lesson. A Computer plays one by pressing keys, and a Pupil with no screen.
pub trait Player {
  lesson(self) -> read Lesson
  act(edit self, action: Action)
}

// Goes on past any other screens, and returns the question that's then waiting for an answer.
pub fn Player.go_to_question(edit self) -> Question {
  loop {
    if @lesson().stage is :checking(question) | :practicing(question) { return question }
    @act(:go_on)
  }
}

pub fn Player.answer(edit self, method: Method, times: Size = 1) {
  for _ in 0..times { @act(:answer(method.pick(@go_to_question()))) }
}

pub fn Player.finish_check(edit self, method: Method) {
  while @lesson().stage is :checking(_) { @answer(method) }
}

// Goes through any steps to a screen that offers this action, and takes it.
pub fn Player.choose(edit self, action: Action) {
  loop {
    match @lesson().stage {
      :offering_practice => break
      :giving_feedback(answer) if answer.is_correct() => break
      :checking(_) | :practicing(_) => panic("a question has to be answered first")
      else => @act(:go_on)
    }
  }

  @act(action)
}

pub data Pupil { learner: Learner, rng: random.Rng }

// Ann, at the first problem of this lesson.
pub fn Pupil.new(topic: Topic, seed: Int = 0) -> Pupil {
  var pupil = Pupil { learner: Learner("Ann"), rng: random.new(seed) }
  pupil.open(topic)
  pupil
}

pub fn Pupil.open(edit self, topic: Topic) { @learner.open(topic, edit @rng) }

pub Pupil is Player {
  fn lesson(self) -> read Lesson {
    @learner.current_lesson() else panic("the learner is at the menu")
  }

  fn act(edit self, action: Action) { @learner.apply(action, edit @rng) }
}

// Ann, at the result of a check that she answered throughout by this method.
pub fn Pupil.after_check(topic: Topic, method: Method, seed: Int = 0) -> Pupil {
  var pupil = Pupil(topic, seed)
  pupil.finish_check(method)
  pupil
}

// Drops all her work and starts this lesson again, with other problems.
pub fn Pupil.start_over(edit self, topic: Topic) {
  @learner = Learner("Ann")
  @open(topic)
}

pub fn Pupil.any_of(edit self, methods: [Method]) -> Method { methods[@rng.below(methods.size)] }
