// The Unix socket that pecks and commands arrive on, in the lines that protocol.stet describes. A
// client may stay connected, and it needn't read the replies.
import conns { Conns }
import cores
import io
import net
import streams { LineReader }
import system
import tasks
import ./protocol { Reply, Request, parse_request }

const max_line_bytes = 4096
const max_pecks_per_round = 1000
const file_poll_interval = 500ms

const limits = conns.Limits {
  max_unsent_bytes: 1 << 20,
  max_connections: 512,
  idle_timeout: forever,
  write_timeout: forever,
}

pub unique type KeySocket {
  path: Path,
  listener: net.Conn? = none,      // It's only none while it's being replaced.
  old_listener: net.Conn? = none,  // the one before, which may still have keys queued
  file: io.Stat? = none,           // the listener's
  file_polled: MonotonicTime,
  clients: Conns<Int>,
  lines: Map<Int, LineReader> = Map(),
  unread: Chunk? = none,  // the latest bytes to arrive, until all their pecks have been taken
  accepted: Int = 0,
  done_sending: List<Int> = [],  // These are closed once their last pecks have been answered.
}

type Chunk { client: Int, bytes: List<u8> }

pub data Line { client: Int, text: Text }

// One round's work. The command, with the client that sent it, arrived after the pecks.
pub data Batch { pecks: List<Line>, command: (Int, Request)? = none }

pub fn listen(path: Path) -> KeySocket {
  var keys = KeySocket { path, file_polled: Clock.monotonic(), clients: Conns<Int>.new(limits) }
  keys.open_listener()
  keys
}

fn KeySocket.open_listener(edit self) {
  @listener = net.listen_at(@path)
  @file = file_at(@path)
}

// A mount that has hung holds up only this task.
fn file_at(path: Path) -> io.Stat? { cores.without_blocking(() => io.stat(path)) }

pub fn KeySocket.is_file_poll_due(self) -> Bool {
  Clock.monotonic() - @file_polled >= file_poll_interval
}

// Listens afresh if the path no longer leads to this socket, and fails if it can't. Clients stay
// connected.
pub fn KeySocket.keep_listening(edit self) {
  @file_polled = Clock.monotonic()
  found = file_at(@path) catch io.Error(e) {
    if e.reason is not :denied | :invalid { return }  // A client may still get through.
    none
  }

  if found is some(file) and @file is some(ours) and file.is_same_file(ours) { return }
  Log.line("the socket's file has gone from {@path}")

  @old_listener = @listener.take()

  // While that's open, the runtime takes any file at the path for its own, and won't replace a
  // stale one.
  if found is not none { @old_listener = none }
  @open_listener()
  Log.line("listening for pecks again")
}

// Sends the replies and waits for more to arrive, unless there are still pecks to take.
pub fn KeySocket.wait(edit self) {
  if @unread is not none { return }
  for client in replace(edit @done_sending, []) { @clients.close(client) }
  @clients.wait_and_accept([@old_listener?.id(), @listener?.id()].filter_map(id => id))
}

// Returns the oldest lines, as far as the first command, and leaves any others for the next round.
pub fn KeySocket.take_batch(edit self) -> Batch {
  // Nobody watches the players or serves a partner during a round, so no flood may stretch one.
  claim result.pecks.size <= 1000

  var pecks = List<Line>()
  while pecks.size < max_pecks_per_round and @next_line() is some(line) {
    if parse_request(line.text) is some(request) {
      return Batch { pecks, command: (line.client, request) }
    }

    pecks.push(line)
  }

  Batch { pecks }
}

fn KeySocket.next_line(edit self) -> Line? {
  loop {
    if @next_unread_line() is some(line) { return line }
    @unread = none
    match take try @clients.next() {
      :accepted(connection, _) => {
        @accepted += 1
        _ = @clients.add(@accepted, connection)
      }
      :data(client, bytes) => @unread = Chunk { client, bytes }
      :read_closed(client) => @done_sending.push(client)
      :closed(client, _) => _ = @lines.swap_remove(client)
      :writable(_) => {}
    }
  }
}

// A line that's never finished isn't a peck, since it may be the start of another bird's name.
fn KeySocket.next_unread_line(edit self) -> Line? {
  edit chunk = @unread else return none
  client = chunk.client
  edit lines = @lines.get_or_insert_by(client, () => LineReader.new(max_line_bytes))
  has_line = lines.next_from_buffer(edit chunk.bytes, false) catch _ {
    return Line { client, text: "" }  // An overlong line is answered as naming no bird.
  }

  if has_line { Line { client, text: lines.line().utf8_lossy() } } else { none }
}

// The reply is dropped if the client has gone, or has let too many pile up.
pub fn KeySocket.reply(edit self, client: Int, answer: Reply) {
  _ = @clients.send(client, "{answer.line()}\n")
}

// Sends one peck or command, and returns the reply.
pub fn ask(path: Path, line: Str) -> Text? {
  connection = net.connect_at(path)
  connection.add("{line}\n")
  var lines = LineReader.new(system.no_limit)  // A status grows with the config.
  has_reply = tasks.limit_waits(10s, () => connection.next_line(edit lines))
  if has_reply { lines.line().utf8_lossy() } else { none }
}
