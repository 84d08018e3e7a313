// Which keys can close or suspend the tutor.
import server/scenarios { HostProcess, set_disk_fault, wait }
import ./machine { on_machine, press, screen, start_tutor }

with scenarios

test "Ctrl-Z and Ctrl-C do nothing in a problem or at the welcome, and Ctrl-Q closes the program" {
  on_machine(() => {
    tutor = start_tutor()
    welcome = screen(tutor)
    place = press(tutor, "Di\ry1a\rb")
    expect place.contains("problem 2 of") and place.contains("You picked B")
    for key in ["\x1a", "\x03"] {
      expect press(tutor, key) == place and tutor.exit_code() is none
    }

    expect press(tutor, "q") == welcome
    for key in ["\x1a", "\x03"] {
      expect press(tutor, key) == welcome and tutor.exit_code() is none
    }

    tutor.type_text("\x11")
    expect tutor.wait_for_exit(1s) == 0
  })
}

// A program sends this when it gives the screen back, whether it ends or is suspended.
const leave_screen = "\x1b[?1049l"

// Presses each control key but Enter, alone and with Alt, and checks that the tutor stays put.
fn press_control_keys(tutor: HostProcess) {
  before = screen(tutor)
  for code in 0..32 {
    key = Char(u8(code))
    if key == '\r' or (key == '\x11' and before.contains("[Ctrl-Q]")) { continue }
    for keys in ["{key}", "\x1b{key}"] {
      tutor.type_text(keys)
      wait(200ms)
      expect tutor.exit_code() is none and not tutor.terminal_output().contains(leave_screen)
    }
  }

  expect screen(tutor) == before
}

test "on every screen, no control key gives up the terminal but Ctrl-Q at the welcome" {
  set_time_limit(120s)
  on_machine(() => {
    tutor = start_tutor()
    for (keys, title) in [
      ("", "Welcome"),
      ("Ann\r", "Hello, Ann"),
      ("y", "What would you like"),
      ("3b", "You picked B"),
      ("n\rn\rn\r", "what your answers show"),
      ("\r", "the steps"),
    ] {
      expect press(tutor, keys).contains(title)
      press_control_keys(tutor)
    }

    while not press(tutor, "\r").contains("your turn") {}
    press_control_keys(tutor)
    expect press(tutor, "\r").contains("practice 1")
    press_control_keys(tutor)

    set_disk_fault(:full)
    expect press(tutor, "n\r").contains("isn't saved")
    press_control_keys(tutor)

    tutor.type_text("x\x11")
    expect tutor.wait_for_exit(1s) == 0 and tutor.terminal_output().contains(leave_screen)
  })
}
