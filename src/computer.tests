// The class's computer: the real screens and files, with no terminal. A test that uses it has to
// provide a FakeDisk.
import io
import json
import random
import zone { Zone }
import extra/term_ui as ui
import ./app { App }
import ./helpers { answer_of }
import ./learner { Learner, Name }
import ./lesson { Action, Lesson }
import ./mistake { Mistake }
import ./player { Player }
import ./question { Question }
import ./records { Records, read_note }
import ./view { State, show }

pub type Computer {
  state: State,
  session: ui.Session,
  // Every screen and note that has followed a Player's action.
  pub readonly history: Text = "",
}

// The class's folder is "class".
pub fn Computer.new(seed: Int = 0, size: (Int, Int) = (80, 24)) -> Computer {
  io.make_folders("class")
  Computer { state: State(App(records(), random.new(seed))), session: ui.Session.new(size) }
}

// Starts this learner afresh, in the lesson that has this number on the menu.
pub fn Computer.in_lesson(name: Str, number: Int, seed: Int = 0) -> Computer {
  var computer = Computer(seed)
  io.remove(file_of(name))
  _ = computer.press("{name}\ry{number}")
  computer
}

// Types the keys, and returns what's then on the screen.
pub fn Computer.press(edit self, keys: Str) -> Text {
  @session.send_keys(keys)
  @session.render((edit provider) => with ui.View = edit provider { show(edit @state) }).text()
}

pub fn Computer.screen(edit self) -> Text { @press("") }

pub fn Computer.wait(edit self, time: Duration) -> Text {
  @session.advance(time)
  @screen()
}

pub fn Computer.is_signed_in(self) -> Bool { @state.app.phase is :working(_) }

pub fn Computer.learner(self) -> read Learner {
  :working(sitting) = @state.app.phase else panic("nobody is signed in")
  sitting.learner
}

pub Computer is Player {
  fn lesson(self) -> read Lesson {
    @learner().current_lesson() else panic("the learner is at the menu")
  }

  fn act(edit self, action: Action) {
    screen = @press(keys_for(action))
    @history.add(screen + saved_note(@learner().name))
  }
}

pub fn keys_for(action: Action) -> Text {
  match action {
    :answer(some(position)) => "{Char(u8('a' + position))}\r"
    :answer(none) => "n\r"
    :go_on => "\r"
    :see_steps => "s"
    :see_result => "r"
    :check_again => "t"
  }
}

// Puts this question in the place of the next one.
pub fn Computer.set_question(edit self, question: Question) {
  drawn = @go_to_question()

  // Only a file can set a lesson's question.
  key = if @lesson().stage is :checking(_) { `"checking":` } else { `"practicing":` }
  file = json.encode(@learner()).replace(key + json.encode(drawn), key + json.encode(question))
  changed = json.decode<Learner>(file)
  @state.app.change((edit learner, edit _) => learner = changed)
}

// Sets each of these problems and answers it, as in "1/2 + 1/3 = 2/5", or "1/2 + 1/3 = ?" for N.
pub fn Computer.give(edit self, answers: [Str]) {
  for text in answers {
    answer = answer_of(text)
    @set_question(answer.question)
    @act(:answer(answer.picked))
  }
}

// Ann starts Adding and answers as the script says, with the first seed whose problems allow that.
// R is right, N is unsure, and W is a choice that only adding the bottoms gives.
pub fn ann_answers(script: Str, first_seed: Size = 0) -> Computer {
  for seed in first_seed..20 {
    var computer = Computer.in_lesson("Ann", 1, seed)
    if computer.follow(script) { return computer }
  }

  panic("no seed allows {script}")
}

// Returns false if a W has no such choice.
fn Computer.follow(edit self, script: Str) -> Bool {
  for letter in script.chars {
    if letter == 'W' and not singles_out(@go_to_question(), :add_across) { return false }
    @answer(match letter {
      'W' => :habit(:add_across)
      'N' => :unsure
      else => :right
    })
  }

  true
}

fn singles_out(question: Question, habit: Mistake) -> Bool {
  own = question.choice_for(habit) else return false
  Mistake.all.count(mistake => question.choice_for(mistake) == own) == 1
}

pub fn records() -> Records { Records("class", Zone.new_utc()) }

pub fn saved_learner(name: Name) -> Learner? { records().open(name).1 }

fn file_of(name: Str) -> Path { "class/{name.lower_ascii()}.json" }

// Returns the note that's in this learner's file.
pub fn saved_lines(name: Str) -> List<Text> {
  read_note(file_of(name)) catch e { panic("{name} has no note: {e}") }
}

pub fn saved_note(name: Str) -> Text { saved_lines(name).join("\n") }
