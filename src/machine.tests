// Runs the real main on a simulated machine, which can crash or run out of disk. A test that uses
// this has to say `with scenarios`.
import json
import extra/tui
import server/scenarios { HostProcess, becomes_true, read_file, start_command, wait }
import ./learner { Learner }
import ./main

pub fn on_machine(settings: [Str] = ["HOME=/home/class"], scene: fn()) {
  scenarios.run(main.main, autostart: false, settings: settings, scene)
}

pub fn screen(tutor: HostProcess) -> Text {
  var pane = tui.Pane.new(80, 24, 0)
  _ = pane.push(tutor.terminal_output().bytes)
  pane.frame(0).text()
}

// Types the keys, and returns what's on the screen a moment later.
pub fn press(tutor: HostProcess, keys: Str) -> Text {
  tutor.type_text(keys)
  wait(200ms)
  screen(tutor)
}

pub fn start_tutor(arguments: Str = "class") -> HostProcess {
  tutor = start_command(arguments, has_terminal: true)
  expect becomes_true(1s, () => screen(tutor).contains("Welcome"))
  tutor
}

fn saved_in(file: Str) -> json.Doc { json.parse(read_file(file) else panic("there's no {file}")) }

pub fn note_in(file: Str) -> Text { saved_in(file).at("note").decode<List<Text>>().join("\n") }

pub fn learner_in(file: Str) -> Learner { saved_in(file).at("learner").decode<Learner>() }
