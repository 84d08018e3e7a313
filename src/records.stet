// The class's folder has one file for each learner. The note and the place share that file, so a
// power cut can't leave one newer than the other.
import file_changes { Snapshot }
import io
import json { Json }
import sha256 { sha256 }
import time
import zone { Zone }
import ./learner { Learner, Name, key_of }
import ./note { note_on }

data Record { note: List<Text>, learner: Learner }

Record is Json { is_saved = true }

// What's saved reads back as it was: the place, every answer and the note.
pub proof fn reads_back(note: List<Text>, learner: Learner) {
  spec record = Record { note, learner }
  claim json.decode_saved<Record>(json.encode(record)) == record
}

// The class folder.
pub type Records {
  folder: Path,
  local_zone: Zone,  // for the date on a note
}

pub fn Records.new(take folder: Path, take local_zone: Zone) -> Records {
  Records { folder, local_zone }
}

// Without the folder, there's no telling who is new.
pub fn Records.check_folder(self) {
  claim if succeeds { io.exists(path: @folder) returned true }

  if not io.exists(@folder) { fail Trouble.no_folder }
}

// Returns the names of the learners' files, in order.
pub fn files_in(folder: Path) -> List<Text> {
  io.list_names(folder).filter(name => name.ends_with(".json"))
}

pub fn read_note(file: Path) -> List<Text> { json.decode_saved<Record>(io.read(file)).note }

// One learner's file, as one sitting knows it.
pub type LearnerFile {
  path: Path,
  local_zone: Zone,
  // A digest of each version that's been read or written since the file was opened. Any of them may
  // come back, if the file is moved away and put back.
  seen: Set<[u8; 32]> = Set(),
  has_saved: Bool = false,
}

// Returns this learner's file and the work that's in it, which is none if they have no file yet. A
// file that can't be read is a failure, since that learner isn't new.
pub fn Records.open(self, name: Name) -> (LearnerFile, Learner?) {
  claim if succeeds and result.1 is none {
    io.read failed io.Error { reason: :missing, .. } and Records.check_folder returned _
  }

  // What an earlier sitting saw doesn't count, since this learner's work doesn't build on it.
  claim if succeeds {
    every digest in result.0.seen {
      any io.read(_, _) returned contents { digest == sha256(contents) }
    }
  }

  var file = LearnerFile { path: "{@folder}/{key_of(name)}.json", local_zone: @local_zone }
  contents = io.read(file.path) catch io.Error { reason: :missing, .. } {
    @check_folder()
    return (file, none)
  }

  learner = json.decode_saved<Record>(contents).learner
  if key_of(learner.name) != key_of(name) { fail Trouble.wrong_learner }
  file.seen.add(sha256(contents))
  (file, learner)
}

fn LearnerFile.is_unread(self, found: Snapshot) -> Bool {
  found.bytes is some(contents) and not @seen.has(sha256(contents))
}

// The learner has to be the one that the file was opened for.
pub fn LearnerFile.save(edit self, learner: Learner) {
  // A save that succeeds has written this learner, with a note on that same work.
  claim if succeeds { Snapshot.replace_if_unchanged returned _ }
  claim before Snapshot.replace_if_unchanged(_, _, contents, _) {
    any today: time.Date {
      json.spells(contents, Record { note: note_on(learner, today), learner })
    }
  }

  // It replaces nothing that hasn't been read or written here since the learner signed in.
  claim before Snapshot.replace_if_unchanged(found, _, _, _) {
    if found.bytes is some(replaced) { (old @seen).has(sha256(replaced)) }
  }

  claim never uses files except [files.read, Snapshot.replace_if_unchanged]

  found = file_changes.snapshot(@path)
  if @is_unread(found) { fail Trouble.unread_work }

  today = @local_zone.to_local(Clock.now()).date
  contents = json.encode(Record { note: note_on(learner, today), learner })

  // This comes first, because a save that fails may still have replaced the file.
  @seen.add(sha256(contents))
  found.replace_if_unchanged(@path, contents)
  @has_saved = true
}

// Returns whether another file has taken the place of the work that this sitting saved.
pub fn LearnerFile.is_displaced(self) -> Bool {
  if not @has_saved { return false }

  // A file that can't be read just now still holds what was saved, as far as anyone knows.
  @is_unread(file_changes.snapshot(@path) catch _ { return false })
}

pub type Trouble =
  | no_folder
  // Someone has renamed or copied a file. Opening it would give this learner a classmate's work.
  | wrong_learner
  | unread_work

pub Trouble is Shown {
  fn text(self) -> LogLine {
    match self {
      :no_folder => "the class folder is missing"
      :wrong_learner => "the file has another learner's name in it"
      :unread_work => "other work has turned up under this name"
    }
  }
}
