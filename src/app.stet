// Who is at the computer, and keeping their work saved. This module knows nothing about the screen.
import random
import ./learner { Learner, Name }
import ./records { LearnerFile, Records }

// All that lasts from one learner's sign-in to their sign-out.
pub type Sitting {
  pub readonly learner: Learner,
  file: LearnerFile,
  // Why the latest save failed, or none if the learner's work is all saved.
  save_failure: Text? = none,
}

// A learner can keep working while the disk is full, so a failure is only noted.
fn Sitting.save(edit self) {
  @save_failure = none
  @file.save(@learner) catch e { @save_failure = "{e}" }
}

pub type Phase =
  | signing_in
  // The learner is asked whether the name is theirs, since a typing error would start a new record.
  | confirming(sitting: Sitting, is_new: Bool)
  | working(Sitting)

pub type App { records: Records, rng: random.Rng, pub readonly phase: Phase = :signing_in }

pub fn App.new(take records: Records, take rng: random.Rng) -> App { App { records, rng } }

pub fn App.sign_in(edit self, name: Name) {
  (file, saved) = @records.open(name)
  @phase = :confirming(Sitting { learner: saved else Learner(name), file }, saved is none)
}

pub fn App.confirm(edit self) {
  @records.check_folder()
  if @phase is :confirming(sitting, _) { @phase = :working(sitting) }
}

// Makes a change to the learner who is at work, and saves it.
pub fn App.change(edit self, change: fn(edit Learner, edit random.Rng)) {
  if edit @phase is :working(sitting) {
    change(edit sitting.learner, edit @rng)
    sitting.save()
  }
}

// Returns why the work of the learner who is signed in isn't saved, or none if it is.
pub fn App.save_failure(self) -> Text? {
  if @phase is :working(sitting) { sitting.save_failure } else { none }
}

// Saves again if the latest save failed.
pub fn App.retry_save(edit self) {
  if edit @phase is :working(sitting) and sitting.save_failure is not none { sitting.save() }
}

// A learner who leaves has no next step at which to find that their work isn't on the disk. So this
// saves again if the latest save failed, or if another file has since taken its place.
pub fn App.save_before_leaving(edit self) {
  if edit @phase is :working(sitting) {
    if sitting.save_failure is not none or sitting.file.is_displaced() { sitting.save() }
  }
}

// This drops any work that isn't saved.
pub fn App.sign_out(edit self) { @phase = :signing_in }
