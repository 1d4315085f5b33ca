// Each player runs under a stet-exec process, which kills whatever the player leaves behind. If
// that is itself killed, those processes become the daemon's children: they're *strays*.
part of players

// Killing a stray can orphan more of them, so the daemon looks again this soon.
const sweep_interval = 2ms

// A process that's another user's, or is stuck in a driver, may not die when it's killed.
const max_sweep = 5s

type Strays {
  // The daemon's children that are no player's, such as a `tee` that its shell started for the log.
  bystanders: List<Int> = [],
  sweep_until: MonotonicTime? = none,
}

fn Strays.new() -> Strays {
  if Exec.adopt_orphans() is :failed(cause) {
    Log.line("a sound could outlast its song, since orphans can't be adopted: {cause}")
  }

  Strays {}
}

fn Strays.is_sweeping(self) -> Bool { @sweep_until is not none }

// Call this only while no player is running.
fn Strays.note_bystanders(edit self) {
  if @is_sweeping() { return }
  _ = @reap()
  if Exec.adopted() is :ok(running) { @bystanders = running }
}

fn Strays.begin_sweep(edit self) { @sweep_until = Clock.monotonic() + max_sweep }

// Kills the strays that there are now, without waiting. The sweep is over once it finds none.
fn Strays.sweep(edit self) {
  deadline = @sweep_until else return
  found_running = @kill()
  found_exited = @reap()  // One that has just exited may have left others.
  if not found_running and not found_exited {
    @sweep_until = none
  } else if Clock.monotonic() > deadline {
    Log.line("giving up on a process that a player left behind")
    @sweep_until = none
  }
}

// Returns false if there were certainly none to kill.
fn Strays.kill(self) -> Bool {
  :ok(running) = Exec.adopted() else return true
  strays = running.filter(pid => not @bystanders.has(pid))
  for pid in strays { _ = Exec.signal_adopted(pid, :kill) }
  not strays.is_empty()
}

// Returns false if none had exited.
fn Strays.reap(edit self) -> Bool {
  :ok(exited) = Exec.unreaped() else return false
  for pid in exited {
    // Merely dropping it would also kill its process group, which may have a bystander in it.
    if Exec.take_adopted(pid) is :ok(child) { _ = as_cleanup(() => Exec.wait(child)) }
  }

  @bystanders.retain(pid => not exited.has(pid))  // A stray could get that id next.
  not exited.is_empty()
}
