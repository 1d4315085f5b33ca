// How each bird stands now.
import unicode
import ./deadlines
import ./events { HoldCause }
import ./lab { Bird, Lab }
import ./ledger { Ledger }

type Role = leader | partner
type State = held | held_failures | playing | resting | allowance_used | ready

fn state_of(lab: Lab, ledger: Ledger, bird: Bird, song_limit: Duration, now: Moment) -> State {
  // A hold is never hidden, and a bird is ready just when its limits leave room for a song.
  claim (result is :held) == (ledger.holds.get(bird.name) == HoldCause.by_hand)
  claim (result is :held_failures) == (ledger.holds.get(bird.name) == HoldCause.failures)
  claim (result is :ready)
    == (not ledger.holds.has(bird.name)
      and not ledger.playing.has(bird.name)
      and bird.is_awake(lab.time_zone, now, now + 1s + song_limit + 1s)
      and ledger.heard(bird.name, lab.time_zone.to_local(now).date) < bird.daily_allowance)

  if ledger.holds.get(bird.name) is some(why) {
    return match why {
      :by_hand => :held
      :failures => :held_failures
    }
  }

  if ledger.playing.has(bird.name) { return :playing }
  silent_by = deadlines.silent_by(now, song_limit)
  if bird.rests_between(lab.time_zone, now, silent_by) { return :resting }
  if ledger.heard(bird.name, lab.day(now)) >= bird.daily_allowance { return :allowance_used }
  :ready
}

const headings: List<Text> = [
  "pair", "bird", "role", "state", "used", "allowance", "owed", "failures",
]

// Returns a table with a row for each bird.
pub fn text(lab: Lab, ledger: Ledger, now: Moment) -> Text {
  var owed = Map<Text, Int>()
  for _, debt in ledger.owed { owed.get_or_insert(debt.trial.partner, 0) += 1 }

  var rows: List<List<Text>> = [headings]
  for pair in lab.pairs {
    for (role, bird) in [(Role.leader, pair.leader), (Role.partner, pair.partner)] {
      rows.push([
        pair.name,
        bird.name,
        role.name,
        state_of(lab, ledger, bird, pair.song_limit, now).name,
        "{ledger.heard(bird.name, lab.day(now))}",
        "{bird.daily_allowance}",
        if role is :leader { "-" } else { "{owed.get(bird.name) else 0}" },
        "{ledger.failures(bird.name)}",
      ])
    }
  }

  unicode.format_table(rows, [:left, :left, :left, :left, :right, :right, :right, :right])
}
