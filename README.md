# Matched Song Playbacks

`playbacks` is a Linux daemon that plays a tutor song when a young bird, the *leader*, pecks a key.
After a set delay, its *partner* gets the same songs with the same spacing, and has no say in them.
A report shows how closely each pair's listening really matched.

## Running it

    stet build -o tmp/playbacks
    tmp/playbacks check --config example/lab.json
    tmp/playbacks run --config example/lab.json --state data --socket tmp/keys.sock --player example/play

Then, in another terminal:

    tmp/playbacks peck --socket tmp/keys.sock blue-12
    tmp/playbacks report --state data
    tmp/playbacks report --state data --csv

To try it with no speakers, pass `--player true`. The daemon stays in the foreground, logs to
standard error, and exits with 0 at SIGTERM, SIGINT or SIGHUP. It exits with 2 for a bad option or
config, and with 1 if it can't use its journal or socket. Run it under a service manager that
restarts it, and that starts it after the clock has been set. Restart it to change the config.

**The config** is JSON, as in [example/lab.json](example/lab.json). It has the lab's `time_zone`,
and these for each of its `pairs`:

| Field | Meaning |
|-|-|
| `name` | What the report calls the pair |
| `songs` | The songs that the leader earns, in turn. Each day begins with the first |
| `song_limit_seconds` | When to kill a player. Allow for the longest song and the player's startup |
| `pause_seconds` | How long after a song the leader's pecks earn nothing. It's 1 if left out |
| `delay_seconds` | How long after the leader's song begins the partner's does. At least the song limit |
| `leader`, `partner` | Each has a `name`, a `speaker`, a `daily_allowance` in songs, and a list of `rest` periods |

**The player** is any program, which is run as `PROGRAM SPEAKER SONG`. It has to keep running until
the song is over, and exit with 0 only if it played all of it. Whatever it starts is killed with it,
so have it make the sound itself, and not queue the song with a server that would play on.

**A key** connects to the socket, and sends its bird's name and a newline for each peck. It may stay
connected, and needn't read the replies. Each is `earned`, or `refused` and one of `resting`,
`allowance_used`, `busy`, `too_soon`, `not_a_leader` and `unknown_bird`. Anyone who may write to the
socket can peck, so set the daemon's umask to suit.

## The report

It works whether or not the daemon is running. With `--csv` it lists every song instead.

    pair-1: blue-12 leads, red-7 follows
    day         played  cut_short  matched  missed  pending  match  leader_s  partner_s  late_ms  spacing_ms
    2027-03-01       3          0        2       1        0    66%       6.0        4.0       30          20
    total            3          0        2       1        0    66%       6.0        4.0       30          20
    missed: 1 resting

- `played` counts the songs that played in full for the leader. For the partner, each of those is
  `matched`, `missed` or still `pending`. `match` leaves out the pending ones.
- `cut_short` counts the leader's songs whose player failed or was stopped. The partner isn't owed
  them, but the leader may have heard a part.
- `leader_s` and `partner_s` are the seconds that each bird's complete songs took.
- `late_ms` is the latest that a matched song began. `spacing_ms` is the most that the gap between
  two matched songs differed from the leader's.

| A song was missed as | Because |
|-|-|
| `resting`, `allowance_used` | The partner's own limits forbade it |
| `busy`, `late` | The partner's last song was still playing, or the daemon was held up |
| `daemon_down` | The daemon wasn't running when the song was due |
| `overdue` | The song should have begun or ended by now, and no daemon has recorded that it did. The next one to run gives the real cause |
| `player_failed`, `player_timed_out`, `player_interrupted`, `player_not_started` | The partner's player didn't finish |
| `reconfigured` | The config no longer has that partner in that pair |
| `clock_changed` | After a restart, the clock couldn't be trusted to say when the song was due |

## How far the rule against bursts reaches

A partner's song starts within a second after it's due, or never. It never starts while another is
playing to that bird, and if several have come due, only the last is granted.

There's no least gap between two songs. A song that's late doesn't delay the next, so the gap between
them can be up to a second shorter than the leader's, and both still count as `matched`. Say that the
leader's songs began 1.10 s apart, and a restart makes the partner's first 0.85 s late. The partner's
then begin 0.25 s apart, if the first is over by then. Only `late_ms` and `spacing_ms` show it, as 850.
To be sure of a gap, set `pause_seconds` to a second more than you need between two songs' starts.

A restart can move songs further than that in two ways, which the daemon doesn't prevent. If
`delay_seconds` has changed, the songs that are still owed keep the old delay, so they can fall among
the new ones. And if the clock was set while no daemon was running, they're timed by the new clock.

## What's proved

- A song is granted only if the bird's count for that day is below its own allowance. Each grant
  adds one to the count, and only a player that's recorded as never started takes one off.
- A song is granted only if the bird isn't resting at any moment that the song could take, even
  across a change to or from summer time.
- A peck that isn't a leader's changes nothing.
- A partner comes to be owed a song exactly when it's recorded as played for the leader. It stays
  owed until it's granted or recorded as missed.
- A partner is granted only a song that it's owed, within a second after it's due, and never when a
  later song that it's owed is due too. It's then no longer owed that song.
- The report calls a song matched only if both birds' players are recorded as having played it.

## What's checked as it runs, or only tested

Just before each player starts, the daemon checks that the song's time hasn't passed. It checks each
line of the journal against its checksum and the lines before it.

The rest is only tested: that songs do play when they're allowed, that counts and owed songs survive
kills and power cuts, starting and killing players, following a clock that's set, the socket, and
the report's totals. The tests in src/ use a simulated machine, and those in test/ use real
processes and signals. None uses a sound card: the daemon knows only what the player tells it.
