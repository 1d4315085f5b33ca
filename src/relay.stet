// Passes what the players print on to the log, byte for byte, and never waits for its reader.
// `Log.line` wouldn't do, since it waits for a slow terminal at every line.
import net

// Once the reader is this far behind, what the players print is dropped.
const max_unsent_bytes = 1 << 20

pub type Relay { log: net.ConnId?, unsent: List<u8> = [] }

pub fn Relay.new(log: net.ConnId?) -> Relay { Relay { log } }

pub fn Relay.add(edit self, bytes: [u8]) {
  if @unsent.size < max_unsent_bytes { @unsent.extend(bytes) }
  @flush()
}

// Returns true if `flush` needs calling again.
pub fn Relay.is_behind(self) -> Bool { not @unsent.is_empty() }

// Writes as much as the log has room for.
pub fn Relay.flush(edit self) {
  if not @is_behind() { return }
  if @log is some(log) and Net.write_some(log, @unsent) is :sent(count) {
    @unsent.remove_range(0, count)
  } else {
    @unsent.clear()
  }
}
