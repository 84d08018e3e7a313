// Who is at the computer. This module knows nothing about the screen.
import random
import ./learner { Learner, Name }

pub type Sitting =
  | signing_in
  // The learner is asked whether the name is theirs, since a typing error would start a new record.
  | confirming(Learner)
  | working(Learner)

pub type App {
  pub sitting: Sitting = :signing_in,
  pub rng: random.Rng,
  // What has gone wrong, if anything.
  pub warning: Text = "",
}

pub fn App.new(take rng: random.Rng) -> App { App { rng } }

pub fn App.sign_in(edit self, name: Name) {
  @sitting = :confirming(Learner(name))
  @warning = ""
}

// Makes a change to the learner who is at work.
pub fn App.change(edit self, change: fn(edit Learner, edit random.Rng)) {
  if edit @sitting is :working(learner) { change(edit learner, edit @rng) }
}

pub fn App.sign_out(edit self) { @sitting = :signing_in }
