// Who is at the computer, and keeping their work saved. This module knows nothing about the screen.
import random
import ./learner { Learner, Name }
import ./records { Records }

pub type Sitting =
  | signing_in
  // The learner is asked whether the name is theirs, since a typing error would start a new record.
  | confirming(learner: Learner, is_new: Bool)
  | working(Learner)

pub type App {
  records: Records,
  rng: random.Rng,
  pub readonly sitting: Sitting = :signing_in,
  // Why the latest save failed, or none if the learner's work is all saved.
  pub readonly save_failure: Text? = none,
}

pub fn App.new(take records: Records, take rng: random.Rng) -> App { App { records, rng } }

pub fn App.sign_in(edit self, name: Name) {
  saved = @records.load(name)
  @sitting = :confirming(saved else Learner(name), saved is none)
}

pub fn App.confirm(edit self) {
  @records.check_folder()
  if @sitting is :confirming(learner, _) { @sitting = :working(learner) }
}

// Makes a change to the learner who is at work, and saves it.
pub fn App.change(edit self, change: fn(edit Learner, edit random.Rng)) {
  if edit @sitting is :working(learner) { change(edit learner, edit @rng) }
  @save()
}

// A learner can keep working while the disk is full, so a failure is only noted.
fn App.save(edit self) {
  :working(learner) = @sitting else return
  @save_failure = none
  @records.save(learner) catch e { @save_failure = "{e}" }
}

// Saves again if the latest save failed, or if another file has since taken its place.
pub fn App.retry_save(edit self) {
  :working(learner) = @sitting else return

  // A file that can't be read just now still holds what was saved, as far as anyone knows.
  is_displaced = @records.is_displaced(learner.name) catch _ { false }
  if @save_failure is not none or is_displaced { @save() }
}

// This drops any work that isn't saved.
pub fn App.sign_out(edit self) { (@sitting, @save_failure) = (:signing_in, none) }
