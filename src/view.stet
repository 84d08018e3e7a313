// The frame around every screen, signing in, and the menu.
import io
import json
import unicode
import extra/term_ui as ui
import extra/tui { Style }
import ./app { App }
import ./learner { Learner, Refusal, longest_name, name_from }
import ./lesson { Lesson }
import ./lesson_view { Marked }
import ./problem { Topic }
import ./question { score }
import ./records { Trouble }
import ./widgets { caution, is_letter_pressed, key_line, page, strong }

const retry_interval = 5s

// This is long enough to work a problem on paper.
const idle_limit = 10m

// The app, and what has been typed but not yet entered.
pub type State {
  pub app: App,
  typed_name: Text = "",
  name_problem: Text = "",
  marked: Marked = :nothing,
  keys_pressed: Int = 0,
}

pub fn State.new(take app: App) -> State { State { app } }

// This runs again after every key or timer, so change the state only inside a handler.
pub fn show(edit state: State) {
  sign_out_when_idle(edit state)

  // Left to the library, Ctrl-C would close the tutor, and Ctrl-Z suspend it with the class locked.
  ui.intercept_keys(event => event is :key(:char('c' | 'z'), :ctrl))

  ui.column(padding: (2, 0), () => {
    ui.row(() => {
      ui.label("Find the Fraction Mistake", style: Style { color: :cyan, bold: true })
      ui.spacer()
      if state.app.phase is :working(sitting) { ui.label(sitting.learner.name, style: strong) }
    })

    ui.separator()

    match state.app.phase {
      :signing_in => ask_name(edit state)
      :confirming(sitting, is_new) => confirm_name(edit state, sitting.learner, is_new)
      :working(sitting) => work(edit state, sitting.learner)
    }
  })
}

// Someone who is called away mustn't come back to find a classmate's answers under their name, nor
// leave that name on the welcome screen.
fn sign_out_when_idle(edit state: State) {
  if state.app.save_failure() is not none { return }
  ui.intercept_keys(_ => {
    state.keys_pressed += 1
    false
  })

  // Each key renames the timer, which starts it again.
  if ui.after("idle {state.keys_pressed}", idle_limit) { sign_out_if_saved(edit state) }
}

fn ask_name(edit state: State) {
  ui.column(height: :fill, () => {
    // In a small terminal the welcome scrolls, so that the name and any message stay in sight.
    ui.scroll("welcome", takes_focus: false, height: :fit, () => ui.column(gap: 1, () => {
      ui.text("Welcome", style: strong)
      ui.text(
        "Wrong answers with fractions often come from one small habit. Try a few problems, and I'll look for yours and show you the steps that work. There's no timer and no grade."
      )
      ui.text("Your place is saved as you go, with a short note for your teacher.")
      ui.text("Type your first and last name, the same way each time.")
    }))

    ui.panel("Name", () => if ui.text_input("name", edit state.typed_name) {
      enter_name(edit state)
    })

    ui.autofocus("name")
    ui.text(state.name_problem, style: caution)
  })

  key_line([("Enter", "sign in"), ("Esc", "clear"), ("Ctrl-Q", "close the program")])
  if ui.is_pressed(:up) { ui.scroll_by("welcome", -1) }
  if ui.is_pressed(:down) { ui.scroll_by("welcome", 1) }
  if ui.is_pressed(:escape) { (state.typed_name, state.name_problem) = ("", "") }
  if ui.is_pressed(:char('q'), mods: :ctrl) { ui.quit() }
}

fn enter_name(edit state: State) {
  name = name_from(state.typed_name) catch refusal {
    state.name_problem = why_refused(refusal)
    return
  }

  (state.typed_name, state.name_problem) = ("", "")
  sign_in_by(edit state, (edit app) => app.sign_in(name))
}

// Takes a step of signing in, and goes back to the welcome if it fails.
fn sign_in_by(edit state: State, step: fn(edit App) fails io.Error | json.Error | Trouble) {
  step(edit state.app) catch e {
    back_to_welcome(edit state)

    // The next learner may see this, so it leaves out the name, and the file's too.
    reason = if e is io.Error(failure) { "{failure.reason}" } else { "{e}" }
    state.name_problem = "I can't open the work for that name. Please show your teacher: {reason}"
  }
}

fn why_refused(refusal: Refusal) -> Text {
  match refusal {
    :not_allowed(char) if unicode.is_printable(char) => "A name can't have \"{char}\" in it."
    :not_allowed(char) =>
      "A name can't have the hidden character U+{Int(char).hex(4).upper_ascii()} in it."
    :too_long => "That name is too long. Use up to {longest_name} characters."
    :no_letter_or_digit => "A name needs a letter or a digit."
  }
}

fn confirm_name(edit state: State, learner: Learner, is_new: Bool) {
  if is_new {
    page(
      "Hello, {learner.name}",
      () => ui.text(
        "Is this your first time here? If you've been here before, press N and check how you spelled your name."
      ),
    )
  } else {
    page(
      "Welcome back, {learner.name}",
      () => ui.text(
        "Is this you? If a classmate has the same name, press N and add a number to yours."
      ),
    )
  }

  key_line([("Y", "yes"), ("N", "no, go back")])
  if is_letter_pressed('Y') { sign_in_by(edit state, (edit app) => app.confirm()) }
  if is_letter_pressed('N') { back_to_welcome(edit state) }
}

fn work(edit state: State, learner: Learner) {
  if state.app.save_failure() is some(reason) {
    ui.text("Your latest work isn't saved. Please show your teacher: {reason}", style: caution)
    ui.text("I'll keep trying. To leave without it, press X.", style: caution)
    if ui.every("retry", retry_interval) { state.app.retry_save() }
    if is_letter_pressed('X') { back_to_welcome(edit state) }
  }

  if learner.current_lesson() is some(lesson) {
    if lesson_view.show(lesson, edit state.marked) is some(action) {
      state.app.change((edit changed, edit rng) => changed.apply(action, edit rng))
    }

    key_line([("M", "menu"), ("Q", "stop for now")])
    if is_letter_pressed('M') {
      state.marked = :nothing
      state.app.change((edit changed, edit _) => changed.go_to_menu())
    }
  } else {
    menu(edit state, learner)
  }

  if is_letter_pressed('Q') { sign_out_if_saved(edit state) }
}

fn sign_out_if_saved(edit state: State) {
  state.app.save_before_leaving()
  if state.app.save_failure() is none { back_to_welcome(edit state) }
}

// Every way out of a sitting ends here, so that nothing of it is left for the next learner.
fn back_to_welcome(edit state: State) {
  state.app.sign_out()
  state = State(state.app)
}

fn menu(edit state: State, learner: Learner) {
  page(
    "What would you like to work on?",
    () => for index, topic in Topic.all {
      status = if learner.lesson_on(topic) is some(lesson) {
        progress(lesson)
      } else {
        "not started"
      }

      ui.label("  {index + 1}   " + topic.heading().pad_end(28) + status)
      if ui.is_pressed(:char(Char(u8('1' + index)))) {
        state.app.change((edit changed, edit rng) => changed.open(topic, edit rng))
      }
    },
  )

  key_line([("1 to {Topic.all.size}", "choose"), ("Q", "stop for now")])
}

fn progress(lesson: Lesson) -> Text {
  if lesson.stage is :checking(_) { return "on problem {lesson.check.size + 1}" }
  if lesson.practice.is_empty() { return "ready to practice" }
  "practice: {score(lesson.practice)}"
}
