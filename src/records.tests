// These tests run the real main on a simulated machine, which can crash or run out of disk.
import extra/tui
import server/scenarios {
  CommandResult, HostProcess, becomes_true, power_loss, read_file, run_command, set_disk_fault,
  start_command, wait, write_file,
}
import ./main

with scenarios

fn on_machine(scene: fn()) {
  scenarios.run(main.main, autostart: false, settings: ["HOME=/home/class"], scene)
}

fn screen(tutor: HostProcess) -> Text {
  var pane = tui.Pane.new(80, 24, 0)
  _ = pane.push(tutor.terminal_output().bytes)
  pane.frame(0).text()
}

// Types the keys, and returns what's on the screen a moment later.
fn press(tutor: HostProcess, keys: Str) -> Text {
  tutor.type_text(keys)
  wait(200ms)
  screen(tutor)
}

fn start_tutor(arguments: Str = "class") -> HostProcess {
  tutor = start_command(arguments, has_terminal: true)
  expect becomes_true(1s, () => screen(tutor).contains("Welcome"))
  tutor
}

fn saved_note(file: Str) -> Text {
  json.decode_saved<Record>(read_file(file) else panic("there's no {file}")).note.join("\n")
}

test "after a power cut at any screen, the learner is back at that screen" {
  on_machine(() => {
    var tutor = start_tutor()
    _ = press(tutor, "Ann Lee\ry")
    for keys in ["4", "n\r", "n\r", "n\r", "\r", "\r", "\r\r\r\r\r", "n\r", "\r", "m", "1", "a\r"] {
      before = press(tutor, keys)
      power_loss()
      tutor = start_tutor()
      expect press(tutor, " ann  LEE\r").contains("Welcome back, Ann Lee")
      expect press(tutor, "y") == before
    }

    expect saved_note("class/ann lee.json").ends_with("Place: Adding, problem 2 of the check.")
  })
}

test "after a power cut in the steps with mixed numbers, the learner is back at that step" {
  on_machine(() => {
    before = press(start_tutor(), "Cy\ry8n\rn\rn\r\r\r")
    expect before.contains("Dividing mixed numbers: the steps")
    expect before.contains("2. Keep the first") and not before.contains("3. ")
    power_loss()
    expect press(start_tutor(), "Cy\ry") == before
    expect saved_note("class/cy.json").lines().last() is some(place)
      and place.starts_with("  Place: Dividing mixed numbers, step 2 of")
  })
}

test "learners who take turns keep their own places" {
  on_machine(() => {
    tutor = start_tutor()
    ann = press(tutor, "Ann\ry1a\r")
    bo = press(tutor, "qBo\ry2a\rb\r")
    expect press(tutor, "qAnn\ry") == ann and press(tutor, "qBo\ry") == bo
  })
}

test "a learner comes back to their place, however they type the same name" {
  (first, again) = each(
    ("Smith, John", "Smith, John"),
    ("राम सिंह", "राम सिंह"),
    ("D'Andre Lee", "d’andre lee"),
    ("D‘Andre Lee", "D'Andre Lee"),
    ("Jos\u{e9}", "Jose\u{301}"),
  )
  on_machine(() => {
    tutor = start_tutor()
    expect press(tutor, "{first}\r").contains("Hello, {first}")
    place = press(tutor, "y1a\r")
    expect press(tutor, "q{again}\r").contains("Welcome back, {first}")
    expect press(tutor, "y") == place and place.contains("problem 2 of")
    expect run_command("--notes class").stdout.starts_with("{first}, last worked on")
  })
}

test "an accent or a comma makes a different learner" {
  (first, other) = each(("Jos\u{e9}", "Jose"), ("Smith, John", "Smith John"), ("राम", "रम"))
  on_machine(() => {
    expect press(start_tutor(), "{first}\ry1a\rq{other}\r").contains("Hello, {other}")
  })
}

test "a name that isn't confirmed leaves no file" {
  on_machine(() => {
    _ = press(start_tutor(), "Anm\rn")
    expect read_file("class/anm.json") is none
  })
}

test "with no folder named, the class is kept under HOME" {
  on_machine(() => {
    _ = press(start_tutor(""), "Ann\ry1")
    expect saved_note("/home/class/.local/share/fraction_tutor/ann.json")
      .starts_with("Ann, last worked on 2027-03-01")
  })
}

test "a second copy for the same class is refused while the first is open" {
  on_machine(() => {
    first = start_tutor()
    second = start_command("class", has_terminal: true)
    expect second.wait_for_exit(1s) == 1 and screen(second).contains("already open")
    expect press(first, "Ann\ry1").contains("problem 1 of")
  })
}

test "Ctrl-Z and Ctrl-C do nothing in a problem or at the welcome, and Ctrl-Q closes the program" {
  on_machine(() => {
    tutor = start_tutor()
    welcome = screen(tutor)
    place = press(tutor, "Di\ry1a\rb")
    expect place.contains("problem 2 of") and place.contains("You picked B")
    for key in ["\x1a", "\x03"] {
      expect press(tutor, key) == place and tutor.exit_code() is none
    }

    expect press(tutor, "q") == welcome
    for key in ["\x1a", "\x03"] {
      expect press(tutor, key) == welcome and tutor.exit_code() is none
    }

    tutor.type_text("\x11")
    expect tutor.wait_for_exit(1s) == 0
  })
}

// A program sends this when it gives the screen back, whether it ends or is suspended.
const leave_screen = "\x1b[?1049l"

// Presses each control key but Enter, alone and with Alt, and checks that the tutor stays put.
fn press_control_keys(tutor: HostProcess) {
  before = screen(tutor)
  for code in 0..32 {
    key = Char(u8(code))
    if key == '\r' or (key == '\x11' and before.contains("[Ctrl-Q]")) { continue }
    for keys in ["{key}", "\x1b{key}"] {
      tutor.type_text(keys)
      wait(200ms)
      expect tutor.exit_code() is none and not tutor.terminal_output().contains(leave_screen)
    }
  }

  expect screen(tutor) == before
}

test "on every screen, no control key gives up the terminal but Ctrl-Q at the welcome" {
  set_time_limit(120s)
  on_machine(() => {
    tutor = start_tutor()
    for (keys, title) in [
      ("", "Welcome"),
      ("Ann\r", "Hello, Ann"),
      ("y", "What would you like"),
      ("3b", "You picked B"),
      ("n\rn\rn\r", "what your answers show"),
      ("\r", "the steps"),
    ] {
      expect press(tutor, keys).contains(title)
      press_control_keys(tutor)
    }

    while not press(tutor, "\r").contains("your turn") {}
    press_control_keys(tutor)
    expect press(tutor, "\r").contains("practice 1")
    press_control_keys(tutor)

    set_disk_fault(:full)
    expect press(tutor, "n\r").contains("isn't saved")
    press_control_keys(tutor)

    tutor.type_text("x\x11")
    expect tutor.wait_for_exit(1s) == 0 and tutor.terminal_output().contains(leave_screen)
  })
}

test "on a full disk the learner is told, can carry on, and is saved once there's room" {
  on_machine(() => {
    tutor = start_tutor()
    _ = press(tutor, "Ann\ry1")
    set_disk_fault(:full)
    shown = press(tutor, "a\rq")
    expect shown.contains("isn't saved") and shown.contains("problem 2 of")
    expect saved_note("class/ann.json").contains("problem 1 of")

    set_disk_fault(:ok)
    wait(6s)
    expect not screen(tutor).contains("isn't saved")
    expect saved_note("class/ann.json").contains("problem 2 of")
  })
}

test "work that can't be saved can be left behind, and closing the program says so" {
  on_machine(() => {
    tutor = start_tutor()
    _ = press(tutor, "Ann\ry1")
    set_disk_fault(:full)
    expect press(tutor, "a\rxAnn\ry").contains("problem 1 of")
    _ = press(tutor, "a\r")
    tutor.close_input()
    expect tutor.wait_for_exit(1s) == 1 and screen(tutor).contains("the latest work isn't saved")
  })
}

test "closing the program saves work that there was no room for a moment before" {
  on_machine(() => {
    tutor = start_tutor()
    _ = press(tutor, "Ann\ry1")
    set_disk_fault(:full)
    expect press(tutor, "a\r").contains("isn't saved")
    set_disk_fault(:ok)
    tutor.close_input()
    expect tutor.wait_for_exit(1s) == 130 and saved_note("class/ann.json").contains("problem 2 of")
  })
}

test "a file that's damaged, or is someone else's, is refused and left alone" {
  on_machine(() => {
    tutor = start_tutor()
    _ = press(tutor, "Ann\ry1a\rq")
    good = read_file("class/ann.json") else panic("Ann wasn't saved")
    bad: Text = each(
      "",
      good[..good.size / 2],
      good.replace(`"name":"Ann"`, `"name":"Bo"`),
      good.replace(`"operation":"add","right"`, `"operation":"multiply","right"`),
      good.replace(`"operation":"add","stage"`, `"operation":"divide","stage"`),
    )
    write_file("class/ann.json", bad)
    expect press(tutor, "Ann\ry1").contains("I can't open the work for that name")
    expect read_file("class/ann.json") == bad
  })
}

// The problems are drawn at random, so this gets the latest from the learner's saved answers.
fn line_after_n(file: Str) -> Text {
  saved = json.decode_saved<Record>(read_file(file) else panic("there's no {file}"))
  problem = saved.learner.lessons[0].check.last()?.question.problem else panic("it has no answer")
  "Last missed: {problem}, picked none, correct {problem.solution().in_lowest_terms()}."
}

test "the teacher can print every note while the tutor is open, even past a damaged file" {
  on_machine(() => {
    tutor = start_tutor()
    expect run_command("--notes class").stdout == "Nobody in this class has started yet.\n"

    _ = press(tutor, "Cy\ry2n\rqAnn\ry1n\rn\rn\r")
    notes = """
      Ann, last worked on 2027-03-01
        Adding: 0 of 3 right in the check.
          No mistake was confirmed. Ask to see a problem worked on paper.
          {line_after_n("class/ann.json")}
        Place: Adding, the check's result.

      Cy, last worked on 2027-03-01
        Subtracting: the check isn't finished.
          {line_after_n("class/cy.json")}
        Place: Subtracting, problem 2 of the check.


      """
    expect run_command("--notes class") == CommandResult { stdout: notes }

    write_file("class/bo.json", "shopping list")
    printed = run_command("--notes class")
    expect printed.exit_code == 1 and printed.stdout == notes and printed.stderr.contains("bo.json")
  })
}

test "the notes of a folder that isn't there are an error" {
  on_machine(() => {
    printed = run_command("--notes clas")
    expect printed.exit_code == 1 and printed.stderr.contains("no such file or folder")
  })
}
