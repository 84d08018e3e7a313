// A Session runs the view with no terminal.
import random
import system { FakeDisk }
import zone { Zone }
import ./records { Records }

with Fs, Disk, FileInfo, FileControl = FakeDisk.new()

type Computer { state: State, session: ui.Session }

fn Computer.new() -> Computer {
  records = Records { folder: ".", local_zone: Zone.new_utc() }
  Computer { state: State(App(records, random.new(0))), session: ui.Session.new((80, 24)) }
}

// Types the keys, and returns what's then on the screen.
fn Computer.press(edit self, keys: Str) -> Text {
  @session.send_keys(keys)
  @session.render((edit provider) => with ui.View = edit provider { show(edit @state) }).text()
}

test "a learner signs in, picks a lesson and goes back to the menu" {
  var computer = Computer()
  expect computer.press("Quinn May\r").contains("Hello, Quinn May")
  expect computer.press("y").contains("What would you like to work on?")
  expect computer.press("3").contains("Multiplying fractions: problem 1 of")
  expect computer.press("a\rm").contains("Multiplying fractions     on problem 2")
}

test "something that isn't a name is refused" {
  var computer = Computer()
  expect computer.press(each("\r", "../x\r")).contains("Use letters or numbers")
  expect not computer.press("\x1b").contains("Use letters or numbers")
}

test "the next learner sees nothing of the last one" {
  var computer = Computer()
  welcome = computer.press("")
  expect computer.press(each("Ann\rn", "Ann\ry1bq")) == welcome
  expect not computer.press("Bo\ry1").contains("You picked")
}

test "a mark doesn't follow the learner to another lesson" {
  var computer = Computer()
  expect computer.press("Ann\ry1bm2\r").contains("Subtracting fractions: problem 1 of")
}

fn Computer.wait(edit self, time: Duration) -> Text {
  @session.advance(time)
  @press("")
}

test "a learner is signed out ten minutes after their last key, and keeps their place" {
  var computer = Computer()
  welcome = computer.press("")
  place = computer.press("Ann\ry1a\r")
  expect computer.wait(9m) == place
  expect computer.press("z") == place and computer.wait(9m) == place
  expect computer.wait(1m) == welcome
  expect computer.press("Ann\ry") == place
}

test "a learner whose work isn't saved stays signed in until it is" {
  var computer = Computer()
  welcome = computer.press("")
  Fs.free_bytes = 0
  place = computer.press("Ann\ry1")
  expect place.contains("isn't saved") and computer.wait(1h) == place

  Fs.free_bytes = 1_000_000
  expect not computer.wait(5s).contains("isn't saved") and computer.wait(10m) == welcome
}
