// What happens to a learner's work in a power cut, and on a full disk.
import system { FakeDisk }
import server/scenarios { power_loss, set_disk_fault, wait }
import ./computer { Computer }
import ./machine { note_in, on_machine, press, screen, start_tutor }

test "after a power cut at any screen, the learner is back at that screen" with scenarios {
  on_machine(() => {
    var tutor = start_tutor()
    _ = press(tutor, "Ann Lee\ry")
    for keys in ["4", "n\r", "n\r", "n\r", "\r", "\r", "\r\r\r\r\r", "n\r", "\r", "m", "1", "a\r"] {
      before = press(tutor, keys)
      power_loss()
      tutor = start_tutor()
      expect press(tutor, " ann  LEE\r").contains("Welcome back, Ann Lee")
      expect press(tutor, "y") == before
    }

    expect note_in("class/ann lee.json").ends_with("Place: Adding, problem 2 of the check.")
  })
}

test "after a power cut in the steps with mixed numbers, the learner is back at that step"
    with scenarios {
  on_machine(() => {
    before = press(start_tutor(), "Cy\ry8n\rn\rn\r\r\r")
    expect before.contains("Dividing mixed numbers: the steps")
    expect before.contains("2. Keep the first") and not before.contains("3. ")
    power_loss()
    expect press(start_tutor(), "Cy\ry") == before
    expect note_in("class/cy.json").lines().last() is some(place)
      and place.starts_with("  Place: Dividing mixed numbers, step 2 of")
  })
}

test "on a full disk the learner is told, can carry on, and is saved once there's room"
    with scenarios {
  on_machine(() => {
    tutor = start_tutor()
    _ = press(tutor, "Ann\ry1")
    set_disk_fault(:full)
    shown = press(tutor, "a\rq")
    expect shown.contains("isn't saved") and shown.contains("problem 2 of")
    expect note_in("class/ann.json").contains("problem 1 of")

    set_disk_fault(:ok)
    wait(6s)
    expect not screen(tutor).contains("isn't saved")
    expect note_in("class/ann.json").contains("problem 2 of")
  })
}

test "work that can't be saved can be left behind, and closing the program says so" with scenarios {
  on_machine(() => {
    tutor = start_tutor()
    _ = press(tutor, "Ann\ry1")
    set_disk_fault(:full)
    expect press(tutor, "a\rxAnn\ry").contains("problem 1 of")
    _ = press(tutor, "a\r")
    tutor.close_input()
    expect tutor.wait_for_exit(1s) == 1 and screen(tutor).contains("the latest work isn't saved")
  })
}

test "closing the program saves work that there was no room for a moment before" with scenarios {
  on_machine(() => {
    tutor = start_tutor()
    _ = press(tutor, "Ann\ry1")
    set_disk_fault(:full)
    expect press(tutor, "a\r").contains("isn't saved")
    set_disk_fault(:ok)
    tutor.close_input()
    expect tutor.wait_for_exit(1s) == 130 and note_in("class/ann.json").contains("problem 2 of")
  })
}

test "a learner whose work isn't saved stays signed in until it is"
    with Fs, Disk, FileInfo, FileControl = FakeDisk.new() {
  var computer = Computer()
  welcome = computer.screen()
  Fs.free_bytes = 0
  place = computer.press("Ann\ry1")
  expect place.contains("isn't saved") and computer.wait(1h) == place

  Fs.free_bytes = 1_000_000
  expect not computer.wait(5s).contains("isn't saved") and computer.wait(10m) == welcome
}

test "Q saves the work and signs the learner out as soon as there's room"
    with Fs, Disk, FileInfo, FileControl = FakeDisk.new() {
  var computer = Computer()
  welcome = computer.screen()
  Fs.free_bytes = 0
  expect computer.press("Ann\ry1a\rq").contains("isn't saved")

  Fs.free_bytes = 1_000_000
  expect computer.press("q") == welcome and computer.press("Ann\ry").contains("problem 2 of")
}
