// The class's folder has one file for each learner. The note and the place share that file, so a
// power cut can't leave one newer than the other.
import io
import json { Json }
import time
import zone { Zone }
import ./learner { Learner, Name, key_of }
import ./note { note_on }

data Record { note: List<Text>, learner: Learner }

Record is Json { is_saved = true }

// What's saved reads back as it was: the place, every answer and the note.
pub proof fn reads_back(note: List<Text>, learner: Learner) {
  spec record = Record { note, learner }
  claim json.decode_saved<Record>(json.encode(record)) == record
}

// `local_zone` is for the date on a note.
pub data Records { folder: Path, local_zone: Zone }

fn Records.file_of(self, name: Name) -> Path { "{@folder}/{key_of(name)}.json" }

// Returns none for a learner who has no file. A file that can't be read is a failure, since
// starting that learner afresh would overwrite it.
pub fn Records.load(self, name: Name) -> Learner? {
  claim if succeeds and result is none { io.read failed io.Error { reason: :missing, .. } }

  contents = io.read(@file_of(name)) catch io.Error { reason: :missing, .. } { return none }
  learner = json.decode_saved<Record>(contents).learner
  if key_of(learner.name) != key_of(name) { fail WrongLearner {} }
  learner
}

// Someone has renamed or copied a file. Saving its learner would overwrite the original.
pub data WrongLearner {}

pub WrongLearner is Shown {
  fn text(self) -> LogLine { "the file has another learner's name in it" }
}

pub fn Records.save(self, learner: Learner) {
  // A save that succeeds has written this learner, with a note on that same work.
  claim if succeeds { io.save returned _ }
  claim before io.save(_, contents, _) {
    any today: time.Date {
      json.spells(contents, Record { note: note_on(learner, today), learner })
    }
  }

  today = @local_zone.to_local(Clock.now()).date
  io.save(@file_of(learner.name), json.encode(Record { note: note_on(learner, today), learner }))
}

// Returns the names of the learners' files, in order.
pub fn files_in(folder: Path) -> List<Text> {
  io.list_names(folder).filter(name => name.ends_with(".json"))
}

pub fn read_note(file: Path) -> List<Text> { json.decode_saved<Record>(io.read(file)).note }
