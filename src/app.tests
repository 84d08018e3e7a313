import sim
import system { FakeDisk }
import zone { Zone }
import ./records { read_note }

with Fs, Disk, FileInfo, FileControl = FakeDisk.new()

fn answer_count(learner: Learner) -> Int { learner.lessons.sum(lesson => lesson.check.size) }

fn answer(edit app: App) {
  app.change((edit learner, edit rng) => learner.apply(:answer(0), edit rng))
}

test "whatever the disk does, what's said to be saved is kept, and the note matches the place" {
  var records = Records(".", Zone.new_utc())
  var app = App(records, random.new(0)), said_saved = 0
  app.sign_in("Ann")
  app.confirm()
  app.change((edit learner, edit rng) => learner.open(:subtract, edit rng))

  // One simulation of both saves would be too long to try every fault.
  faulty = each(1, 2)
  for count in 1..=2 {
    if count == faulty { simulate(() => answer(edit app)) } else { answer(edit app) }
    if app.save_failure is none { said_saved = count }
  }

  Disk.restart(Sim.below(9))

  kept = answer_count(records.load("Ann") else panic("the file is gone"))
  expect kept >= said_saved
  expect read_note("ann.json").last() == "  Place: Subtracting, problem {kept + 1} of the check."
}
