// Two saves under simulated disk faults, and then a power cut.
import sim
import system { FakeDisk }
import zone { Zone }
import ./records { read_note }

with Fs, Disk, FileInfo, FileControl = FakeDisk.new()

// Ann's sitting, and how many of her answers the app has said are saved.
type Trial { app: App, said_saved: Int = 0 }

fn records() -> Records { Records(".", Zone.new_utc()) }

fn Trial.new() -> Trial {
  var app = App(records(), random.new(0))
  app.sign_in("Ann")
  app.confirm()
  app.change((edit learner, edit rng) => learner.open(:subtract, edit rng))
  Trial { app }
}

fn Trial.give_answer(edit self, number: Int) {
  @app.change((edit learner, edit rng) => learner.apply(:answer(0), edit rng))
  if @app.save_failure() is none { @said_saved = number }
}

fn Trial.expect_kept_through_power_cut(self) {
  Disk.restart(Sim.below(9))

  learner = records().open("Ann").1 else panic("the file is gone")
  kept = learner.lessons.sum(lesson => lesson.check.size)
  expect kept >= @said_saved
  expect read_note("ann.json").last() == "  Place: Subtracting, problem {kept + 1} of the check."
}

// One save is short enough for every fault to be tried.
test "whatever the disk does, what's said to be saved is kept, and the note matches the place" {
  var trial = Trial()
  faulty = each(1, 2)
  for number in 1..=2 {
    if number == faulty {
      simulate(() => trial.give_answer(number))
    } else {
      trial.give_answer(number)
    }
  }

  trial.expect_kept_through_power_cut()
}

// This is too long for every fault to be tried, but the second save meets what the first one left.
test "with faults in both saves, what's said to be saved is kept, and the note matches the place" {
  var trial = Trial()
  simulate(() => for number in 1..=2 { trial.give_answer(number) })
  trial.expect_kept_through_power_cut()
}
