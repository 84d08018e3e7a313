import random
import system { FakeDisk }

with Fs, Disk, FileInfo, FileControl = FakeDisk.new()

fn records() -> Records { Records(".", Zone.new_utc()) }

test "a save that fails halfway isn't taken for someone else's work when it's tried again" {
  var (file, _) = records().open("Ann")
  var learner = Learner("Ann"), rng = random.new(0)
  file.save(learner)
  learner.open(:subtract, edit rng)
  simulate(() => file.save(learner) catch _ {})

  file.save(learner)
  expect records().open("Ann").1 == learner
}

test "a file is displaced only after a save, and by a version that can be read and is unknown" {
  var (file, _) = records().open("Ann")
  io.save("ann.json", "other work")
  expect not file.is_displaced()

  io.remove("ann.json")
  file.save(Learner("Ann"))
  expect not file.is_displaced()

  io.save("ann.json", "other work")
  expect file.is_displaced()

  Fs.denied = ["ann.json"]
  expect not file.is_displaced()
}

test "a note has the classroom's date" {
  // The simulated clock starts on 1 March, just after 09:00 UTC.
  hawaii = zone.parse_posix("HST10") else panic("not a zone")
  var (file, _) = Records(".", hawaii).open("Ann")
  file.save(Learner("Ann"))
  expect read_note("ann.json")[0] == "Ann, last worked on 2027-02-28"
}

const good_file: [u8] = embed "../test/learner_before_last_missed.json"

test "a file that breaks a rule is refused with the names that it has for those fields" {
  (good, bad, fields) = each(
    (`"top":1,"bottom":2}`, `"top":3,"bottom":2}`, `"left", "operation" and "right"`),
    (`[{"operation":"add"`, `[{"operation":"divide"`, `"operation" and "check"`),
  )
  io.save("ed.json", good_file.replace(good, bad))
  reason: Text = {
    _ = records().open("Ed")
    ""
  } catch e {
    "{e}"
  }

  expect reason.ends_with("breaks a rule on {fields}")
}
