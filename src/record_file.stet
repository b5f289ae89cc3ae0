// The file that a record is kept in, which is the only one that the program changes.
import io
import ./record { Record }

pub data RecordFile {
  path: Path,
  contents: Frozen<List<u8>>,  // These are as this run last read or saved them.
}

// A missing file is the same as an empty one.
pub fn open(path: Path) -> RecordFile {
  contents = io.read(path) catch io.Error { reason: :missing, .. } { List<u8>() }
  RecordFile { path, contents: Frozen.of(contents) }
}

pub type NotSaved = changed | failed(io.Error)

// The screen can't take keys during a save, so it doesn't wait for ever on a run that's stuck in
// one.
const time_for_a_turn = 5s

// Replaces the file whole, unless something else has changed it. Once this returns, the record will
// outlast a power cut.
pub fn RecordFile.save(edit self, record: Record) {
  claim if succeeds { io.update returned _ }

  contents = record.text().into_bytes()
  var was_ours = false
  io.update(@path, wait: time_for_a_turn, found => {
    was_ours = (found else []) == @contents.value
    if not was_ours { fail NotSaved.changed }
    copy contents
  }) catch io.Error(error) {
    if was_ours { @put_back(contents) }
    fail NotSaved.failed(error)
  }

  @contents = Frozen.of(contents)
}

// A save can fail after the new file has taken the old one's place. The tutor is told that nothing
// has changed, so this makes that true if the disk allows. If it doesn't, their next change is
// refused too, and they've already been told what's wrong.
fn RecordFile.put_back(self, unsaved: [u8]) {
  io.update(@path, wait: time_for_a_turn, found => {
    if found != unsaved { fail NotSaved.changed }
    copy @contents.value
  }) catch _ {}
}
