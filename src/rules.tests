// Drives the scheduler through generated days, and judges what the birds heard by the rules in
// NOTES.md. The judging uses only what a listener beside the speakers would know.
import time
import ./events { Ending, Event, Outcome }
import ./history { History }
import ./lab { Pair }
import ./ledger { Ledger }
import ./permits { Permit }
import ./samples
import ./scheduler { Scheduler }

table Gap | length: Duration {
  moment  | 300ms
  song    | 1s
  delay   | 3s
  night   | 11h
}

type Step =
  | leader_pecks
  | partner_pecks
  | leader_ends(Outcome)
  | partner_ends(Outcome)
  | whole_song  // a peck and a song that plays, which other steps would seldom add up to
  | stall(Gap)
  | run_for(Gap)
  | crash(Gap)

type Sound { bird: Text, song: Text, began: Moment, outcome: Outcome? = none }

type Room { scheduler: Scheduler, now: Moment, journal: List<Event> = [], sounds: List<Sound> = [] }

fn Room.hear(edit self, permit: Permit) {
  @sounds.push(Sound { bird: permit.bird.name, song: permit.song, began: @now })
}

fn Room.peck(edit self, bird: Text) {
  permit = @scheduler.peck(bird, @now) catch _ { return }
  expect bird == "blue"
  @hear(permit)
}

fn Room.end(edit self, bird: Text, outcome: Outcome) {
  edit sound = @sounds.first_where(each => each.bird == bird and each.outcome is none) else return
  sound.outcome = outcome
  @scheduler.finish(Ending { bird, outcome, began: sound.began, length: @now - sound.began })
}

fn Room.serve(edit self) {
  // As in the daemon, no player outlives the song limit, and no two rounds are at the same instant.
  @now += 1us
  for sound in copy @sounds {
    if sound.outcome is none and @now > sound.began + 1s { @end(sound.bird, :timed_out) }
  }

  for permit in @scheduler.serve_partners(@now) { @hear(permit) }
  @journal += @scheduler.take_events()
}

fn Room.restart(edit self) {
  for edit sound in @sounds { sound.outcome = sound.outcome else :interrupted }
  var ledger = Ledger.new()
  for event in @journal { ledger.apply(event) }
  @scheduler = Scheduler.new(@scheduler.lab, ledger)
  @scheduler.recover(@now)
}

fn Room.take_step(edit self, step: Step) {
  match step {
    :leader_pecks => @peck("blue")
    :partner_pecks => @peck("red")
    :leader_ends(outcome) => @end("blue", outcome)
    :partner_ends(outcome) => @end("red", outcome)
    :whole_song => {
      @peck("blue")
      @now += 200ms
      @end("blue", :played)
    }
    :stall(gap) => @now += gap.length
    :run_for(gap) => {
      until = @now + gap.length
      while @scheduler.next_due(@now) is some(due) and due <= until {
        @now = due
        @end("red", :played)
        @serve()
      }

      @now = until
    }
    :crash(gap) => {
      @now += gap.length
      @restart()
    }
  }

  @serve()
}

test "whatever happens, the birds hear only what the rules allow" (steps: List<Step>) {
  var pair = Pair { ..samples.pair(), song_limit: 1s, pause: 0s, delay: 3s }
  pair.leader.daily_allowance = 5
  var room = Room {
    scheduler: Scheduler.new(samples.lab_with(pair), Ledger.new()),
    now: samples.moment(each("2027-03-01T07:00:00Z", "2027-03-01T19:59:52Z")),
  }

  for step in steps + [:crash(:night)] { room.take_step(step) }

  audible = room.sounds.filter(sound => sound.outcome != Outcome.not_started)
  for sound in audible {
    that_day = audible.count(
      other => other.bird == sound.bird and time.date(other.began) == time.date(sound.began)
    )
    expect that_day <= if sound.bird == "blue" { 5 } else { 3 }
    expect time.time_of_day(sound.began).hour >= 7 and time.time_of_day(sound.began + 1s).hour < 20
  }

  // Each of the partner's songs is the one that its leader last heard in full, a delay before. So
  // none is played out of a backlog, and no two are copies of the same one.
  owed = room.sounds.filter(sound => sound.bird == "blue" and sound.outcome == Outcome.played)
  copies = room.sounds.filter(sound => sound.bird == "red")
  var copied = Set<Int>()
  for sound in copies {
    index = owed.find_last_where(original => original.began + 3s <= sound.began)
      else panic("the partner heard a song that its leader didn't")
    expect owed[index].song == sound.song and sound.began <= owed[index].began + 4s
    expect copied.add(index)
  }

  var history = History.new()
  for event in room.journal { history.add(event) }
  results = history.songs.map(song => history.result(song, room.now))
  matched = copies.count(sound => sound.outcome == Outcome.played)
  expect results.count(result => result is :matched) == matched
  expect results.count(result => result is :mismatch(_)) == owed.size - matched
}
