import random
import system { FakeDisk }

with Fs, Disk, FileInfo, FileControl = FakeDisk.new()

test "a save that fails halfway isn't taken for someone else's work when it's tried again" {
  var records = Records(".", Zone.new_utc()), learner = Learner("Ann"), rng = random.new(0)
  records.save(learner)
  learner.open(:subtract, edit rng)
  simulate(() => records.save(learner) catch _ {})

  records.save(learner)
  expect records.load("Ann") == learner
}

test "a note has the classroom's date" {
  // The simulated clock starts on 1 March, just after 09:00 UTC.
  hawaii = zone.parse_posix("HST10") else panic("not a zone")
  Records(".", hawaii).save(Learner("Ann"))
  expect read_note("ann.json")[0] == "Ann, last worked on 2027-02-28"
}
