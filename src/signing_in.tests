// A refused sign-in, and that nothing of one learner is left on the screen for the next.
import io
import system { FakeDisk }
import ./computer { Computer }

with Fs, Disk, FileInfo, FileControl = FakeDisk.new()

test "something that isn't a name is refused with what's wrong, and makes no file" {
  (typed, message) = each(
    ("Ann #4821", `A name can't have "#" in it.`),
    ("../x", `A name can't have "/" in it.`),
    ("Ann\u{a0}Lee", "A name can't have the hidden character U+00A0 in it."),
    ("a".repeat(41), "That name is too long. Use up to 40 characters."),
    (",,,", "A name needs a letter or a digit."),
    ("", "A name needs a letter or a digit."),
  )
  var computer = Computer()
  welcome = computer.screen()
  expect computer.press("{typed}\r").contains(message)
  expect computer.press("y1").contains(message) and Fs.files.is_empty()
  expect computer.press("\x1b") == welcome
}

test "the next learner sees nothing of the last one" {
  var computer = Computer()
  welcome = computer.screen()
  expect computer.press(each("Ann\rn", "Ann\ry1bq")) == welcome
  expect not computer.press("Bo\ry1").contains("You picked")
}

test "a learner's screens are the same whoever else is in the class" {
  var screens = List<Text>()
  for classmates_keys in ["", "Ann\ry1n\rn\rn\rqBob\ry2a\rq"] {
    io.remove("class/bo.json")
    var earlier = Computer(), computer = Computer()
    _ = earlier.press(classmates_keys)
    keys = ["", "Bo", "\r", "y", "1", "n\rn\rn\r", "\r", "m", "q", "Bo\r", "y"]
    screens.push(keys.map(it => computer.press(it)).join("\n"))
  }

  expect screens[0] == screens[1] and io.exists("class/ann.json") and io.exists("class/bob.json")
}

test "a learner whose file can't be opened doesn't leave their name for the next one" {
  var computer = Computer()
  io.save("class/ann.json", "shopping list")
  Fs.denied = each([], ["class/ann.json"])
  welcome = computer.screen()
  expect computer.press("Ann\r").contains("I can't open the work for that name")
  if each(true, false) {
    expect computer.wait(10m) == welcome
  } else {
    expect not computer.press("Bo").lower_ascii().contains("ann")
  }
}

test "a learner is signed out ten minutes after their last key, and keeps their place" {
  var computer = Computer()
  welcome = computer.screen()
  place = computer.press("Ann\ry1a\r")
  expect computer.wait(9m) == place
  expect computer.press("z") == place and computer.wait(9m) == place
  expect computer.wait(1m) == welcome
  expect computer.press("Ann\ry") == place
}

test "a name that's left unconfirmed is cleared after ten minutes" {
  var computer = Computer()
  welcome = computer.screen()
  expect computer.press("Ann\r").contains("Hello, Ann") and computer.wait(10m) == welcome
}

// Ann's file is damaged, and Bo is new.
const stray_keys = ["Ann", "Bo", "/", "\r", "y", "n", "1", "a", "m", "q"]

test "whatever is left on the screen, ten minutes later it's the plain welcome" (picks: List<u8>) {
  run_as_written()
  var computer = Computer()
  io.save("class/ann.json", "shopping list")
  welcome = computer.screen()
  for pick in picks { _ = computer.press(stray_keys[pick % stray_keys.size]) }
  expect computer.wait(10m) == welcome
}
