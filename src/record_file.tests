import system { FakeDisk }

with Fs, Disk, FileInfo, FileControl = FakeDisk.new()

fn listing(story: Text) -> Record { Record.new().with_listed(story) }

fn saved() -> Record { record.parse(open("ana").contents.value) }

test "a missing file is only made by the first save, and each save replaces the last" {
  var file = open("ana")
  expect Fs.files.is_empty() and saved() == Record.new()
  file.save(listing("a.txt"))
  file.save(listing("b.txt"))
  expect saved() == listing("b.txt") and Fs.files.keys() == ["ana"]
}

test "a file that something else has changed is left as it is" {
  var file = open("ana")
  file.save(listing("a.txt"))
  match each(0..3) {
    0 => io.save("ana", listing("c.txt").text())
    1 => io.save("ana", "")
    else => io.remove("ana")
  }

  before = copy Fs.files
  expect file.save(listing("b.txt")) fails :changed
  expect Fs.files == before
}

test "whichever step of a save fails, the file agrees with the answer, and the next save works" {
  var file = open("ana")
  file.save(listing("a.txt"))
  step = each(0..=12)
  Fs.failing_changes = [step]
  var is_saved = true
  file.save(listing("b.txt")) catch _ { is_saved = false }
  expect saved() == listing(if is_saved { "b.txt" } else { "a.txt" })
  if step == 12 { expect is_saved }  // So no step was left out.

  Fs.failing_changes = []
  file.save(listing("c.txt"))
  expect saved() == listing("c.txt")
}

test "a power cut during a save leaves the old record or the new, and the new if it succeeded" {
  var file = open("ana")
  file.save(listing("a.txt"))
  Disk.power_loss_after = each(0..=12)
  var is_saved = true
  file.save(listing("b.txt")) catch _ { is_saved = false }
  Disk.restart(each(0..10))
  expect saved() == listing("b.txt") or (not is_saved and saved() == listing("a.txt"))
}
