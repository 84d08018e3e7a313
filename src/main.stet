// fraction_tutor [--notes] [FOLDER]
//
// A fractions tutor for a class that shares one computer.
import cli
import error
import io
import printf
import random
import screen_io { ScreenIo }
import settings
import system
import terminal
import zone
import extra/term_ui as ui
import ./app { App }
import ./builder
import ./diagnosis
import ./lesson_view
import ./mistake
import ./note
import ./records { LearnerFile, Records, files_in, read_note }
import ./view { State }

// Only these two put a mistake into words, and each has claims that say when it may.
claim never uses mistake.habit_of except [lesson_view.show, note.describe]
claim never uses mistake.why_it_fails except [lesson_view.show]

// One answer is enough to make a suspect, so the suspects only go to choose a question, to confirm
// a habit, or to see that none is left.
claim never uses diagnosis.suspects except [
  builder.next_question,
  diagnosis.confirmed_by_all,
  diagnosis.ends_well,
]

// Only `LearnerFile.save` writes a learner's file, and it has claims that say what it may replace.
claim never uses files except [files.read, io.make_private_folders, io.lock, LearnerFile.save]

// Finds the faulty method behind a learner's wrong answers with fractions.
data Options {
  notes: Bool,        // print the notes for the teacher, and exit
  folder: cli.File?,  // where the class's work is kept
}

Options is cli.Cli { folder as "FOLDER" }

// How long the program has to finish after a signal such as SIGTERM.
const time_to_stop = 5s

// Takes over the terminal, runs the view until it ends, and then puts the terminal back.
fn run_on_screen(edit state: State) -> ui.Ending {
  (ending, received) = terminal.full_screen(time_to_stop, screen => with ScreenIo = screen.io() {
    ui.run(
      edit state,
      ui.Options { uses_mouse: false },
      (edit draft, edit provider) => with ui.View = edit provider { view.show(edit draft) },
    )
  })

  // If a signal stopped the program, it exits by that signal once main has returned.
  if received is some(signal) { Signals.exit_with_signal(signal) }
  ending
}

fn class_folder(options: Options) -> Path {
  options.folder?.path()
    else settings.path("XDG_DATA_HOME/fraction_tutor")
    else settings.path("LOCALAPPDATA/fraction_tutor")
    else settings.path("HOME/.local/share/fraction_tutor")
    else fail error.other("HOME isn't set, so name a folder for the class")
}

fn tutor(folder: Path) -> u8 {
  io.make_private_folders(folder)

  // Two copies could each hold the same learner, and overwrite one another's work.
  _lock = io.lock("{folder}/", 0s) catch io.Error { reason: :busy, .. } {
    return io.report(1, "fraction_tutor: it's already open for this class, in another window")
  }

  records = Records(folder, zone.local(system.time_zone()))
  var state = State(App(records, random.new(Random.bytes(8).load_le64(0))))
  ending = run_on_screen(edit state) catch e {
    return io.report(1, "fraction_tutor: can't use the terminal: {e}")
  }

  state.app.save_before_leaving()
  if state.app.save_failure() is some(reason) {
    return io.report(
      1,
      "fraction_tutor: the latest work isn't saved: {system.unquoted_line(reason)}",
    )
  }

  match ending {
    :quit => 0
    :interrupted => 130  // by a signal, or because the input ended
  }
}

// One damaged file doesn't hide the rest of the class.
fn print_notes(folder: Path) -> u8 {
  files = files_in(folder)
  if files.is_empty() { Console.print("Nobody in this class has started yet.") }

  var exit_code: u8 = 0
  for file in files {
    note = read_note("{folder}/{file}") catch e {
      exit_code = io.report(1, "fraction_tutor: can't read {file}: {e}")
      continue
    }

    for line in note { Console.print(printf.replace_control_chars(line)) }
    Console.print("")
  }

  exit_code
}

fn main() -> u8 {
  options = cli.read<Options>("fraction_tutor") catch e { return cli.report(e) }
  {
    folder = class_folder(options)
    if options.notes { print_notes(folder) } else { tutor(folder) }
  } catch e {
    io.report(1, "fraction_tutor: {e}")
  }
}
