import system { Disks, FakeDisk, FakeLog }
import ./ledger { Ledger }
import ./samples { earned, ended, noon }

with Fs, Disk, Disks, FileInfo, FileControl = FakeDisk.new(), Log = FakeLog.new()

fn history() -> List<Event> {
  [earned(1, noon()), ended("blue", :played, noon()), earned(2, noon() + 1m)]
}

// Opens the journal and appends a batch, as a run of the daemon does.
fn append(batch: [Event]) {
  var ledger = Ledger.new()
  var journal = open("state", event => ledger.apply(event))
  journal.append(batch)
}

fn saved() -> List<Event> {
  var found = List<Event>()
  read("state", event => found.push(event))
  found
}

test "events outlast a power cut" (lost: u8) {
  append(history()[..1])
  append(history()[1..])
  Disk.restart(Int(lost))
  expect saved() == history()
}

test "a batch that was cut anywhere is dropped whole, and the next run carries on" {
  append(history()[..1])
  whole = Fs.files["state/journal"].size
  append(history()[1..])
  size = Fs.files["state/journal"].size
  cut = each(whole..size - 1)
  Fs.files["state/journal"].truncate(cut)
  expect saved() == history()[..1]
  append(history()[1..])
  expect saved() == history()
}

test "a batch that lacks only its newline is kept, since its song may have played" {
  append(history()[..1])
  _ = Fs.files["state/journal"].pop()
  expect saved() == history()[..1]
  append(history()[1..])
  expect saved() == history()
}

test "a power cut during a long batch keeps all of it or none, and the next run carries on" {
  append(history()[..1])
  long = List
    .filled_by(12, n => [ended("blue", :played, noon()), earned(n + 2, noon())])
    .flat_map(events => events)
  {
    var journal = open("state", _ => {})
    Disk.power_loss_after = 1
    expect journal.append(long) fails io.Error { .. }
  }

  Disk.restart(each(0..200))
  append([])
  expect saved() == history()[..1] or saved() == history()[..1] + long
  expect not Fs.files["state/journal"].has(0)
}

test "a lost sector is only excused in the last line" {
  append([])
  torn = concat([List.filled(512, u8(0)), "}]\n"])
  Fs.files["state/journal"] = concat([torn, torn])
  expect append([]) fails Damaged { line: 1 }
  Fs.files["state/journal"] = torn
  append(history())
  expect saved() == history()
}

test "a last line with any byte changed is refused, and the file is left alone" {
  append(history()[..1])
  var edited = Fs.files["state/journal"]
  at = each(0..edited.size)
  edited[at] ^= each(0x01, 0x20, 0x80)
  Fs.files["state/journal"] = edited
  expect append([]) fails Damaged { line: 1 }
  expect saved() fails Damaged { line: 1 }
  expect Fs.files["state/journal"] == edited
}

test "an edited last line is refused without its newline too" {
  append(history()[..1])
  Fs.files["state/journal"] = Fs.files["state/journal"].trim_end().replace("blue", "grey")
  expect append([]) fails Damaged { line: 1 }
}

test "damage before the last line is refused, and the file is left alone" {
  append(history()[..1])
  append(history()[1..])
  edited = Fs.files["state/journal"].replace("blue", "grey")
  Fs.files["state/journal"] = edited
  expect append([]) fails Damaged { line: 1 }
  expect Fs.files["state/journal"] == edited
}

test "a whole line is never dropped, even if it makes no sense" {
  text = each(`[{"event":"sang"}]`, json.encode(history()[1..]))
  append([])
  Fs.files["state/journal"] = copy "{checksum(text)} {text}\n".bytes
  expect append([]) fails Damaged { line: 1 }
}

test "only one daemon can have the journal, but it can be read meanwhile" {
  if each(false, true) { append([]) }  // After a run that isn't closed, the file is replaced.
  var journal = open("state", _ => {})
  journal.append(history())
  expect append([]) fails InUse {}
  expect saved() == history()
}
