// The file of everything that has happened. Each line is one batch of events: a CRC-32 in hex, a
// space, and the JSON list that it covers. A batch is synced before the next is written, so a crash
// can tear only the last line, and no song was started on the strength of that one. A line that's
// damaged in any other way may have counted a song that was heard, so it's never dropped.
import crc
import io
import json
import streams
import system
import ./events { Event }
import ./ledger { Impossible }

// A disk writes in pieces of this size, or a multiple of it.
const sector_bytes = 512

// The file `in_use` exists from when the journal is opened until it's closed in good order.
pub unique type Journal { file: io.Appender, in_use: Path }

pub data InUse {}
pub data Damaged { line: Int }

pub Damaged is Shown {
  fn text(self) -> LogLine {
    "line {@line} of the journal is damaged, or is from a newer version"
  }
}

// Passes each saved event to `replay`, and returns the journal ready for more. It stays locked
// until it's dropped, so this fails with InUse if another daemon is using the folder.
pub fn open(folder: Path, replay: fn(Event) fails Impossible) -> Journal {
  io.make_folders(folder)
  path: Path = "{folder}/journal"
  in_use: Path = "{folder}/in-use"
  var file = lock(path)
  if io.exists(in_use) {
    // The last run may have ended at a failed sync. Those bytes still read back, but a power cut
    // would lose them along with the lines that we add next. Only a fresh copy is safe from that.
    io.save_with(path, add => file.file.read_with(chunk => add(chunk)))
    file = lock(path)
    io.remove(in_use)  // A damaged journal needn't be copied at every attempt to start.
  }

  end = read_batches(file.file, replay)
  io.save(in_use, "")
  if end < file.size {
    Log.line("dropping an unfinished line of {file.size - end} bytes from the end of the journal")
    file.cut_to(end)
  }

  if end > 0 and file.file.read_exact(end - 1, 1) is not some(['\n']) { file.add("\n") }

  // The last run may have been killed between a write and its sync.
  file.sync()
  Journal { file, in_use }
}

fn lock(path: Path) -> io.Appender {
  io.open_appender(path, wait: 0s) catch io.Error { reason: :busy, .. } { fail InUse {} }
}

// Spares the next run from copying the journal. Call it only if every append has succeeded.
pub fn Journal.mark_closed(self) { io.remove(@in_use) }

// Passes each saved event to `handle`. It takes no lock, so it works beside a running daemon.
pub fn read(folder: Path, handle: fn(Event) fails Impossible) {
  _ = read_batches(io.open("{folder}/journal"), handle)
}

// Saves all of the events or none. They survive a power cut once this has returned.
pub fn Journal.append(edit self, batch: [Event]) {
  claim if succeeds and not batch.is_empty() { io.Appender.sync returned _ }
  claim before io.Appender.sync(_) { io.Appender.add returned _ }
  claim if succeeds and not batch.is_empty() { @file.synced_size == @file.size }

  if batch.is_empty() { return }
  text = json.encode(copy batch)
  @file.add("{checksum(text)} {text}\n")
  @file.sync()
}

fn checksum(text: [u8]) -> Text { Int(crc.crc32(0, text)).hex(8) }

// Returns where the last whole batch ends.
fn read_batches(file: io.File, handle: fn(Event) fails Impossible) -> Size {
  var lines = streams.LineReader.new(system.no_limit), end: Size = 0
  while file.next_line(edit lines) {
    damaged = Damaged { line: lines.number }

    // A reader may have caught up with a write that's in progress, so it mustn't read on.
    is_last = not lines.line_with_ending().ends_with("\n")
    if lines.line().cut(' ') is (sum, some(text)) and sum == checksum(text).bytes {
      batch = json.decode_saved<List<Event>>(text) catch _ { fail damaged }
      for event in batch {
        handle(event) catch Impossible(_) { fail damaged }
      }

      end = lines.at
    } else if not is_torn(lines.line_with_ending(), end) {
      fail damaged
    } else if not is_last and file.next_line(edit lines) {
      fail damaged
    }

    if is_last { break }
  }

  end
}

// Returns true if a crash during its write could have left this line, which begins at `start` in
// the file. A kill can cut a line short, and a power cut can also leave zeros in some sectors.
fn is_torn(line: [u8], start: Size) -> Bool {
  claim if line.ends_with("\n") and not line.has(0) { not result }

  for at, byte in line {
    if byte == 0 and (at + 1 == line.size or (start + at + 1) % sector_bytes == 0) { return true }
  }

  not line.ends_with("\n") and not has_whole_list(line)
}

fn has_whole_list(line: [u8]) -> Bool {
  (_, some(text)) = line.cut(' ') else return false
  last = text.find_last(']') else return false
  _ = json.parse(text[..last + 1]) catch _ { return false }
  true
}
