# Matched Song Playbacks

`playbacks` is a Linux daemon that plays a tutor song when a young bird, the *leader*, pecks a key.
After a set delay, its *partner* gets the same songs with the same spacing, and has no say in them.
A report shows how closely each pair's listening really matched.

It's for a lab that asks whether birds learn better when they choose when to listen. It keeps each
bird within a daily allowance of songs and silent in its rest hours, and never makes up for missed
songs in a burst. [What's proved](#whats-proved) and [What's only tested](#whats-only-tested) say how
sure you can be of that, and [Limits](#limits) says where it stops.

## Trying it

Run these commands from the project's folder. They work at any hour and need no speakers, because
[their config](example/demo.json) has no rest hours and [their player](example/pretend) only prints.

    stet build -o tmp/playbacks
    tmp/playbacks run --config example/demo.json --state tmp/demo --socket tmp/demo.sock --player example/pretend &
    sleep 2
    tmp/playbacks peck --socket tmp/demo.sock blue-12
    sleep 4
    tmp/playbacks report --state tmp/demo
    kill $!

The leader's peck earns a song, its partner gets that song two seconds later, and the report counts it
as matched. Your date and timings will differ. To start afresh, remove tmp/demo.

    listening for pecks
    earned
    box-1 plays tutor-a
    box-2 plays tutor-a
    pair-1: blue-12 leads, red-7 follows
    day         played  cut_short  not_started  matched  missed  pending  match  leader_s  partner_s  late_ms  spacing_ms
    2027-03-01       1          0            0        1       0        0   100%       0.5        0.5        4           -
    total            1          0            0        1       0        0   100%       0.5        0.5        4           -

## Running it in a lab

Copy [example/lab.json](example/lab.json), and put your own birds, speakers and song files in it.
[example/play](example/play) is a player that uses ALSA's `aplay`. Then check the config, and start
the daemon with a state folder, in which it keeps its *journal* of all that has happened.

    tmp/playbacks check --config lab.json
    tmp/playbacks run --config lab.json --state data --socket tmp/keys.sock --player example/play

From another terminal, you can give `tmp/playbacks` any of these commands.

| Command | What it does |
|-|-|
| `peck --socket tmp/keys.sock BIRD` | It sends a peck, as a key would, and prints the reply |
| `status --socket tmp/keys.sock` | It says how each bird stands |
| `hold --socket tmp/keys.sock BIRD` | It silences a bird |
| `release --socket tmp/keys.sock BIRD` | It lets a held bird hear songs again |
| `soundcheck --socket tmp/keys.sock BIRD` | It plays a song, to try a bird's speaker |
| `report --state data` | It says how closely each pair's listening matched |

The daemon stays in the foreground, logs to standard error, ignores Ctrl-Z, and once it's listening,
exits with 0 at SIGTERM, SIGINT or SIGHUP. It exits with 2 for a bad option, config or player, and
with 1 if it can't use its journal or socket. Run it under a service manager that restarts it, and
that starts it after the clock has been set. Restart it to change the config.

If the socket's file is removed or replaced, the daemon is listening there again within two seconds,
and logs that. Connected keys, playing songs and owed songs carry on. If it can't listen there, it logs
why, stops its players, records their songs as `interrupted` and exits with 1.

**The config** is JSON, as in [example/lab.json](example/lab.json). It has the lab's `time_zone`,
and these for each of its `pairs`:

| Field | Meaning |
|-|-|
| `name` | What the report calls the pair |
| `songs` | The songs that the leader earns, in turn. Each day begins with the first |
| `song_limit_seconds` | When to kill a player. Allow for the longest song and the player's startup |
| `pause_seconds` | How long after a song the leader's pecks earn nothing. It's 1 if left out, and at least 1 after a song whose player never started |
| `delay_seconds` | How long after the leader's song begins the partner's does. At least the song limit |
| `hold_after_failures` | How many failures in a row hold either bird, at least 1. If it's left out, none do |
| `leader`, `partner` | Each has a `name`, a `speaker`, a `daily_allowance` in songs, and a list of `rest` periods |

**The player** is any program, which is run as `PROGRAM SPEAKER SONG`. It has to keep running until
the song is over, and exit with 0 only if it played all of it. Whatever it starts is killed with it,
so have it make the sound itself, and not queue the song with a server that would play on.
A player that exits with 0 but leaves a process running has failed, since that may be the sound itself,
so have it wait for any helper.
`run` refuses a player that can't be found, isn't an executable file, or is inside the state folder,
before it listens or touches the journal. It never runs the player to find out.

What a player prints to standard error appears in the daemon's log. If that's closed or unread, the
player plays as usual, and its lines may be dropped.

A song is `interrupted` if the machine is suspended for a second or more between its start and the
daemon's seeing it end, however its player exits. The daemon logs that, and stops the player if it's
still running.

**A key** connects to the socket, and sends its bird's name and a newline for each peck. It may stay
connected, and needn't read the replies. Each is `earned`, or `refused` and one of `held`, `resting`,
`allowance_used`, `busy`, `too_soon`, `not_a_leader` and `unknown_bird`. Anyone who may write to the
socket can peck and give commands, so set the daemon's umask to suit. The commands send the lines
`/hold BIRD`, `/release BIRD`, `/soundcheck BIRD` and `/status`, which can't be a bird's name.

## Holding a bird

`hold` stops the song that a bird is hearing, as `interrupted`, and no other starts until `release`,
through midnight, crashes and changes of config. A held leader's pecks are refused, and a held partner
misses the songs that come due. The other bird of the pair carries on. The commands print `held BIRD`
or `released BIRD` once that's saved, or if it was so already. They exit with 2 for a bird that isn't
in the config, and with 1 if no daemon answers.

A *failure* is a song whose player failed, timed out or never started. Each bird's failures are
counted until a song plays for it or its hold is released. When one leaves the count at
`hold_after_failures` or above, the daemon holds that bird and logs why.

`status` changes nothing, and exits with 1 if no daemon answers.

    pair    bird     role     state  used  allowance  owed  failures
    pair-1  blue-12  leader   held      1         60     -         0
    pair-1  red-7    partner  ready     0         60     1         0

- `state` is the first that applies of `held` (by hand), `held_failures`, `playing`, `resting` (or too
  near a rest for a song), `allowance_used` and `ready`.
- `used` is today's count against the allowance. `owed` counts a partner's songs that are neither
  granted nor missed yet.

## Trying a speaker

`soundcheck` plays the first of a pair's `songs` to its leader or its partner, straight away. It prints
`playing SONG` and exits with 0 without waiting for the song. The daemon logs it, and any failure of
its player. Or it prints `refused` and one of `held`, `busy`, `resting` and `allowance_used`, and exits
with 1. It exits with 2 for a bird that isn't in the config, and with 1 if no daemon answers.

- The bird hears it, so **it uses one song of the day's allowance**, and a held bird has to be released
  first. A partner can miss a song because a sound check kept it busy or used up its allowance.
- A leader's pause follows it, but a pause doesn't prevent it.
- It isn't a trial. It's in no report, no partner is owed it, and the leader keeps its place in `songs`.
- Whether it plays or fails, it leaves the bird's count of failures alone.

## The report

It works whether or not the daemon is running. With `--csv` it lists every song instead. With
`--holds` it lists only the holds, oldest first, as a CSV of `bird,why,from,until`. `why` is `by_hand`
or `failures`, and `until` is empty while the hold lasts.

    pair-1: blue-12 leads, red-7 follows
    day         played  cut_short  not_started  matched  missed  pending  match  leader_s  partner_s  late_ms  spacing_ms
    2027-03-01       3          0            0        2       1        0    66%       6.0        4.0       30          20
    total            3          0            0        2       1        0    66%       6.0        4.0       30          20
    missed: 1 resting

- `played` counts the songs that played in full for the leader. For the partner, each of those is
  `matched`, `missed` or still `pending`. `match` leaves out the pending ones.
- `cut_short` counts the leader's songs whose player failed or was stopped. The partner isn't owed
  them, but the leader may have heard a part. It includes a song with no recorded ending, as after a
  crash, once more than its delay and two seconds have passed since it was earned. In the CSV, that
  song's `leader_outcome` is `overdue` until a daemon records the real ending.
- `not_started` counts the leader's songs whose player never started, as when it has gone missing,
  or the system refused to run it because its file was being written. The leader heard nothing, and
  they use no allowance. A player that may have run is `cut_short` instead, and does use it.
- `leader_s` and `partner_s` are the seconds that each bird's complete songs took.
- `late_ms` is the latest that a matched song began. `spacing_ms` is the most that the gap between
  two matched songs differed from the leader's.

| A song was missed as | Because |
|-|-|
| `held` | The partner was held. This outranks `resting`, `allowance_used` and `busy`, and no other cause |
| `resting`, `allowance_used` | The partner's own limits forbade it |
| `busy`, `late` | The partner's last song was still playing, or the daemon was held up |
| `overtaken` | The partner was granted a song that was earned later, as it can be after the delay is shortened |
| `daemon_down` | The daemon wasn't running when the song was due |
| `overdue` | The song should have begun or ended by now, and no daemon has recorded that it did. The next one to run gives the real cause |
| `player_failed`, `player_timed_out`, `player_interrupted`, `player_not_started` | The partner's player didn't finish |
| `reconfigured` | The config no longer has that partner in that pair |
| `clock_changed` | After a restart, the clock couldn't be trusted to say when the song was due |

## How far the rule against bursts reaches

A partner's song starts within a second after it's due, or never. It never starts while another is
playing to that bird, and if several have come due, only the last is granted.

There's no least gap between two songs. A song that's late doesn't delay the next, so the gap between
them can be up to a second shorter than the leader's, and both still count as `matched`. Say that the
leader's songs began 1.10 s apart, and a restart makes the partner's first 0.85 s late. The partner's
then begin 0.25 s apart, if the first is over by then. Only `late_ms` and `spacing_ms` show it, as 850.
To be sure of a gap, set `pause_seconds` to a second more than you need between two songs' starts.

A restart can move songs further than that. If `delay_seconds` has changed, the songs that are still
owed keep the old delay, so the gap before the first new one changes too. Their order never does:
once a partner is granted a song, any that it's still owed from earlier are missed as `overtaken`.

## If the journal is damaged

A last line that a crash tore is dropped, since no song was started for it. Any other damage stops
the daemon and the report, which name the line, because it may count a song that a bird heard. Undo
the edit, or restore the file. If you have to give up lines, don't run the daemon again that day.

## Limits

- **A clock that's set while no daemon is running isn't noticed.** Owed songs are timed by the new
  clock, so one can play early or late, and the report calls it on time.
- **A wrong date gives a second allowance.** Songs are counted under the date that the clock shows.
- **A step of 50 ms counts as a set clock.** So even a small correction after a restart misses every
  song that's owed from before it, as `clock_changed`.
- **A journal that has lost its end isn't noticed.** One whose end was removed, or zeroed by the disk,
  looks like one that ended in a crash, so the songs that were lost can be earned again that day. It
  forgets the holds that were lost, too.
- **Renaming a held bird frees it.** Holds and counts go by name, so it gets a new allowance as well.
- **A partner that becomes a leader during a day may not begin with the first song.** The songs that
  it heard as a partner count towards its place in `songs`.
- **A slow save, or a peck just before midnight, can count as a failure.** A song that can't start
  within its second, and on the day of its grant, never starts. With `hold_after_failures`, that can
  hold a bird whose player works.
- **A frozen daemon does nothing.** Under SIGSTOP, a hung player runs on, even into rest hours, and a
  song's length is measured to when the daemon resumes. To guard against that, use `timeout` in the
  player's script.
- **Killing the daemon along with a `stet-exec` process can leave a sound playing.** Each player runs
  under one, and either it or the daemon kills what the player started. But
  `kill -9 $(pidof /full/path/to/playbacks)` kills both, and then only the player's own process dies.
  Anything that it started plays on, through holds and rest hours. To be safe from that, end the
  script by running the sound program with `exec`, as [example/play](example/play) does, and not in a
  pipeline or under `sudo`. `timeout` starts a process too, so write
  `exec timeout 10 setpriv --pdeathsig KILL aplay …` if you use it.
- **A song can be heard for a tenth of a second after the clock jumps or the machine resumes,** even in
  rest hours, since that's how often the daemon looks at its players.
- **A hold waits its turn, as a peck does.** The daemon doesn't read it during a slow save, while a
  player loads, or ahead of a flood of pecks, and the song plays on until then. The command gives up
  after ten seconds, but may still take effect, so check `status`.
- **A sound check whose command gave up may still play,** once the daemon gets to it.
- **512 idle clients shut out commands.** The socket takes no more at once, so even `hold` waits until
  one leaves.
- **Running out of open files ends the daemon,** for every pair. A hard limit of 1,024 is enough for
  about 200 songs at once, with their keys connected.
- **A player in the state folder may be refused for a less exact reason.** If it gets there by a link,
  by PATH or by a relative path that doesn't begin with `--state`'s, it's said not to be executable or
  not to be found, after a line that gives the real cause.

## What's proved

The proofs are about the times that the daemon read and the endings that it recorded. To *grant* a
song is to count it and allow one player for it. The daemon works in *rounds*: it wakes, decides what
to play, saves that, and then starts the players.

Every rule here also relies on some of the jobs under [What's only tested](#whats-only-tested), and
above all on the journal.

**Allowances**
- A song is granted only if the bird's count for that day is below its own allowance. Each grant
  adds one to the count, and only a player that's recorded as never started takes one off. No player
  starts without a grant.
- What's handed to the journal is enough to rebuild the daemon's counts, owed songs and holds exactly.
  No player starts while any of it is waiting to be saved, or after a save has failed.
- Tidying up after a crash, and following a clock that's set, change no count.

**Rest hours**
- A song is granted only if the bird isn't resting at any moment that the song could take, even
  across a change to or from summer time.
- The daemon reads the clock again just before it starts a player. It goes ahead only if it's still the
  day of the grant, and the bird's rest is more than the song limit and a second away.
- Each time that the daemon looks at a player, it tells it to stop if its bird is resting, or will be
  within a second.

**What's owed**
- A peck that isn't a leader's changes nothing. A leader is refused only if it's held, is hearing a
  song, is in the pause after one, is too near its rest or has used its allowance.
- A leader earns nothing in that pause, which is at least a second after a song that never started.
  The pause runs from the song's recorded end. After a crash that's the song's start, so the pause
  may be over already.
- What's recorded for a peck is the song that the leader was granted, with its own pair's partner
  and delay.
- A partner comes to be owed that song exactly when it's recorded as played for the leader. It's due
  that delay after it began, and stays owed until it's granted or recorded as missed. It's never owed
  again.
- At a restart, an owed song keeps its time. But it's recorded as missed if it's over a second late,
  or is due further ahead than its delay.
- When the daemon sees the clock set, the owed songs that were earned since it started keep their true
  delay. Older ones are recorded as missed.

**A partner's songs**
- A partner is granted only a song that it's owed, within a second after it's due, one at a time,
  and never when a later song that it's owed is due too. Its player has to start in that second too,
  and is told to stop if it took longer to load. So two songs that aren't stopped start as far apart
  as their due times, to within a second.
- A partner is never granted a song that was earned before one that it was granted already, by this
  run or by any in the journal.
- A round within a second after a song is due grants it, unless the partner is busy, is held, is too
  near its rest, has used its allowance or is no longer in that pair, or the song has been overtaken,
  or another of the partner's songs came due at the same moment or since.
- Each round records as missed every song that's over a second late or has been overtaken, even by
  that round's grant. It leaves alone any other that isn't due.

**Holds**
- No player is started for a held bird, and only its release ends a hold.
- Any bird in the config can be held or released. Neither changes the allowance that any bird has
  used, a song that's owed or its time, or another bird's hold. Repeating either records nothing.
- A held leader's peck is refused as `held`. A song that comes due while its partner is held is missed,
  even if the partner is released in that same round.
- Sound checks aside, a failure adds one to a bird's count of failures, a played song or the end of a
  hold clears it, and nothing else changes it. The daemon holds a bird by itself exactly when such a
  failure leaves that count at `hold_after_failures` or above, if it isn't held already.
- A line that's a bird's name is never read as a command.

**Sound checks**
- A sound check is granted as any song is, so the rules on allowances, rest hours and holds cover it.
  It's the first song of the bird's pair. A bird in the config is refused only if it's held, is hearing
  a song, is too near its rest or has used its allowance, and a refusal changes nothing.
- No partner is owed a sound check. It isn't a trial, and it changes no count of failures. It can still
  cost a partner a song that it's owed, by keeping it busy or using its allowance.
- A peck earns the song at the leader's place in `songs`. A sound check never moves that place, and
  nor does tidying up after a crash.

**Players and the socket**
- `run` checks the player before the daemon starts, and runs nothing as it does.
- A player's standard error is a pipe, and neither that nor its output is the daemon's log.
- A round takes at most 1,000 pecks.

**The report**
- Every song that was earned has one result. It's matched only if both birds' players are recorded
  as having played that song.
- An owed song is pending only until a second after it's due. If it was granted, it has the song limit
  and another second on top of that. Every other owed song that isn't matched is a mismatch.
- Adding a song to a row of the summary puts it in exactly one of `played`, `cut_short` and
  `not_started`, by how it ended, once it has ended or its time is up.

## What's checked as it runs

The daemon checks each line of the journal against its checksum and the lines before it, and that no
two birds in the config share a name or a speaker. It isn't proved never to crash: if one of its own
events doesn't fit its records, it panics, which kills its players. So the proofs assume that
applying an event returns, which `stet prove` lists as `Ledger.applied`.

## What's only tested

- **The journal.** Writing it and reading it back is only tested, and so are surviving kills and power
  cuts, and telling a torn line from a damaged one. Every proved rule depends on that to last through
  a restart, and so does the report.
- **The config.** Tests cover reading it, and which players `run` refuses.
- **Starting a song.** Tests show that the daemon wakes for the round in which a song is due, and runs
  the player with the right speaker and song.
- **Stopping a song.** Tests show that the daemon looks at its players every tenth of a second, even
  with a slow disk, a log that nobody reads or a flood of pecks, and that a hold stops the song that's
  playing. They show that the player and whatever it started then die, even if its `stet-exec` was
  killed.
- **Judging a song.** Tests cover whether a player ran at all, when it began and how it ended, and
  which cause a mismatch is given.
- **Clocks.** Tests cover noticing a clock that's set or a suspend, and how the report moves a song's
  time when the clock is set.
- **The socket and the commands.** Tests cover the socket and its file, and what each command prints
  and logs. They show that a command reaches the right bird, and is answered only once it's saved.
- **The log.** Tests show that the daemon empties each player's pipe and passes it on, whether or not
  anybody reads.
- **The report.** Tests cover the rest of the summary, including its counts of `matched`, `missed` and
  `pending`, and that each song is added to its day's row and its pair's total. They also cover
  printing the summary, the CSV and the holds.

No test uses a sound card: the daemon knows only what the player tells it.

## Running the proofs and the tests

`stet prove --thorough` checks the proofs, and `stet test --thorough --scripts` runs all of the tests.

- A module's own tests are beside it in src/. src/rules.tests compares generated days with a plain
  model of the rules, with two pairs, crashes, clock changes, holds and new configs.
- src/main.tests and src/scenes/ run the whole program on a simulated machine, with a file for each
  subject. Only they try a suspend. Their lab and helpers are in src/scenes/harness.tests.
- The scripts in test/ run the built program with real processes and signals, through test/harness.py.
