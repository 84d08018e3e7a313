// Runs the built program, PROGRAM, on a terminal of its own. A learner takes a check and stops, and
// a second run puts them back where they were.
import exec
import io
import net
import settings
import tasks
import extra/tui

// Each turn is some keys to type, and a text that the screen should then show.
fn sit_down(folder: Path, turns: [(Str, Str)]) {
  program = settings.program("PROGRAM") else panic("PROGRAM isn't set")
  options = exec.Start {
    input: :terminal,
    output: :terminal,
    rows: 24,
    columns: 80,
    input_permit: exec.any_input(),
  }

  started = exec.start("{program} {exec.any_argument(folder.display())}", options)
  :started(child) = started else panic("it didn't start")
  terminal = Exec.stream(child, :input) else panic("it has no terminal")
  var screen = tui.Pane.new(80, 24, 0)
  wait_for(terminal, edit screen, "Type your first and last name")
  for (keys, expected) in turns {
    terminal.add(keys.bytes)
    wait_for(terminal, edit screen, expected)
  }

  terminal.add("q\x11".bytes)

  // Read to the end, since it can't end while the terminal's buffer is full.
  while tasks.limit_waits(10s, () => terminal.next()) is not none {}
  if not exec.wait_for_end(child) is :exited(0) { panic("it didn't end cleanly") }
}

// Plays the program's output on `screen`, which is a terminal emulator, until that shows `text`.
fn wait_for(terminal: net.Conn, edit screen: tui.Pane, text: Str) {
  while not screen.frame(0).text().contains(text) {
    output = tasks.limit_waits(10s, () => terminal.next()) catch _ { none }
    _ = screen.push(output else panic("it didn't show {text}, but {screen.frame(0).text()}"))
  }
}

fn main() {
  io.with_temp_folder(folder => {
    sit_down(folder, [
      ("Ann\r", "Hello, Ann"),
      ("y4", "Dividing fractions: problem 1"),
      ("\x1a\x03b", "You picked B"),  // Ctrl-Z and Ctrl-C do nothing.
      ("n\rn\rn\r", "what your answers show"),
      ("\r", "Flip the second fraction"),
    ])
    sit_down(folder, [("ann\r", "Welcome back, Ann"), ("y", "Flip the second fraction")])
    sit_down(folder, [
      ("Ann\rym6", "Subtracting mixed numbers: problem 1"),
      ("n\rn\rn\r", "what your answers show"),
      ("\r\r\r", "borrow a whole"),
    ])
  })
}
