// What happens to a learner's work when the class folder or their file comes and goes.
import io
import random
import system { FakeDisk }
import ./computer { Computer, saved_learner, saved_lines }
import ./player { Player }

with Fs, Disk, FileInfo, FileControl = FakeDisk.new()

// Ann takes the checks in lessons 1 and 4, and signs out. Returns the screen that she left.
fn Computer.ann_takes_two_checks(edit self) -> Text {
  _ = @press("Ann\ry1")
  @finish_check(:habit_only(:add_across))
  _ = @press("m4")
  @finish_check(:right)
  place = @screen()
  _ = @press("q")
  place
}

fn is_sent_to_teacher(screen: Str) -> Bool {
  screen.contains("Type your first and last name") and screen.contains("show your teacher")
}

test "nobody is signed in while the class folder is away" {
  var computer = Computer()
  place = computer.ann_takes_two_checks()
  io.rename("class", "away")
  expect is_sent_to_teacher(computer.press("Ann\r")) and is_sent_to_teacher(computer.press("Bo\r"))
  expect not io.exists("class")

  io.rename("away", "class")
  expect computer.press("Ann\ry") == place
  expect computer.press("qBo\r").contains("Is this your first time here?")
}

test "nobody is signed in if the class folder goes away before they press Y" {
  var computer = Computer()
  _ = computer.ann_takes_two_checks()
  _ = computer.press(each("Ann\r", "Bo\r"))
  io.rename("class", "away")
  expect is_sent_to_teacher(computer.press("y"))
}

test "a file that turns up after its learner signed in as new is left alone, and opens next time" {
  (before_it_is_back, after) = each(("y", "2"), ("", "y2"), ("y2a\r", "a\r"), ("y2a\r", "q"))
  var computer = Computer()
  place = computer.ann_takes_two_checks()
  file = io.read("class/ann.json")
  io.rename("class/ann.json", "ann.away")
  expect computer.press("Ann\r").contains("Is this your first time here?")
  _ = computer.press(before_it_is_back)

  io.rename("ann.away", "class/ann.json")
  expect computer.press(after).contains("Your latest work isn't saved")
  expect computer.wait(10s).contains("Your latest work isn't saved")
  expect computer.press("q").contains("Your latest work isn't saved")
  expect computer.press("xAnn\ry") == place and io.read("class/ann.json") == file
  expect computer.learner().lessons.map(lesson => lesson.topic()) == [:add, :divide]
}

test "an empty folder looks like a new class, and the real work is left alone once it's back" {
  var computer = Computer.in_lesson("Ann", 1)
  _ = computer.press("a\rq")
  file = io.read("class/ann.json")
  io.rename("class", "away")
  io.make_folders("class")
  expect computer.press("Ann\r").contains("Is this your first time here?")
  screen = computer.press("y2")
  expect screen.contains("Subtracting fractions: problem 1 of")
    and not screen.contains("isn't saved")

  io.remove_tree("class")
  io.rename("away", "class")
  expect computer.press("a\r").contains("Your latest work isn't saved")
  expect io.read("class/ann.json") == file
  expect computer.press("xAnn\ry").contains("Adding fractions: problem 2 of")
}

test "a backup that's restored during a sitting is left alone, and the idle learner is told" {
  var computer = Computer.in_lesson("Ann", 1)
  _ = computer.press("a\r")
  backup = io.read("class/ann.json")
  _ = computer.press("a\rqAnn\rya\r")
  io.save("class/ann.json", backup)

  screen = computer.wait(10m).words().list().join(" ")
  expect computer.is_signed_in() and screen.contains("Your latest work isn't saved")
  expect screen.contains("other work has turned up under this name")
  expect io.read("class/ann.json") == backup
  expect computer.press("xAnn\ry").contains("Adding fractions: problem 2 of")
}

test "work that was done while the folder was away is saved once it's back" {
  var computer = Computer()
  _ = computer.press("Bo\ry1a\r")
  io.rename("class", "away")
  expect computer.press("a\r").contains("isn't saved")

  io.rename("away", "class")
  expect not computer.wait(5s).contains("isn't saved")
  expect saved_lines("Bo").last() == "  Place: Adding, problem 3 of the check."
}

// What Ann may do at the computer, and what may happen to her work on the disk meanwhile.
type Event = sign_in | work | leave | wait | move_folder | move_file | back_up | restore

// Moves it away, or back if it's away.
fn move(home: Path, away: Path) {
  if io.exists(away) { io.rename(away, home) } else if io.exists(home) { io.rename(home, away) }
}

fn anns_file() -> List<u8>? {
  io.read("class/ann.json") catch io.Error { reason: :missing, .. } { none }
}

fn Computer.undergo(edit self, event: Event) {
  is_working = @is_signed_in()
  match event {
    :sign_in => if not is_working { _ = @press("Ann\r") + @press("y") + @press("\x1b") }
    :work => if is_working { _ = @press("m2a\r\r") }
    :leave => if is_working { _ = @press("q") }
    :wait => _ = @wait(5s)
    :move_folder => move("class", "away")
    :move_file => if io.exists("class") { move("class/ann.json", "ann.away") }
    :back_up => if anns_file() is some(file) { io.save("backup", file) }
    :restore => if io.exists("class") { io.copy_file("backup", "class/ann.json") }
  }

  if event is :leave and @is_signed_in() { _ = @press("x") }
}

test "however files come and go, the tutor replaces just the work that it has read or written" (
  seed: u8,
) {
  set_time_limit(120s)
  run_as_written()
  var rng = random.new(seed), computer = Computer(), seen = List<List<u8>?>()
  _ = computer.press("Ann\ry4a\rq")
  computer.undergo(:back_up)
  for _ in 0..60 {
    event = Event.all[rng.below(Event.all.size)]
    (before, was_working) = (anns_file(), computer.is_signed_in())
    computer.undergo(event)
    if event is :move_folder | :move_file | :back_up | :restore { continue }

    if event is :sign_in and not was_working {
      expect computer.is_signed_in() == io.exists("class")
      seen = [none, before]
    }

    if seen.has(before) { seen.push(anns_file()) } else { expect anns_file() == before }

    // Nor does it refuse a save that would lose nothing, or keep quiet about one that it refuses.
    if event is :work and was_working {
      is_saved = io.exists("class") and seen.has(before)
      expect computer.screen().contains("isn't saved") != is_saved
      if is_saved { expect saved_learner("Ann") == computer.learner() }
    }
  }
}
