# Notes

The *leader* is the bird that pecks, and its *partner* is the one that gets the same songs later.

## Open questions about the spec

There are none.

## Rules that must always hold

1. No bird hears more songs in a day than its allowance, whatever crashes or restarts.
2. No bird hears any part of a song during its rest hours.
3. A partner is owed only the songs that played to their end for its leader, and gets each at most
   once.
4. A partner's song starts on time or not at all. There's never a catch-up burst.
5. A partner's own pecks change nothing.
6. Every song that a partner is owed ends up in the report, as matched or as a mismatch.
7. A partner never hears two songs in a different order from the one in which they were earned,
   whatever restarts or changes of config come between.
8. Once its time is up, every song that a leader earned is counted in exactly one of `played`,
   `cut_short` and `not_started`.
9. From a hold until its release, no song starts for that bird, whatever crashes or restarts.
10. Holding or releasing never gives back allowance, moves an owed song's time, or revives a missed
    song.
11. No partner is ever owed a sound check.
12. A sound check never moves a leader's place in its list of songs, whatever crashes or restarts.
13. Unless the daemon is killed, no sound outlasts its song's recorded ending by over a second.
14. Whether anybody reads the log never changes what a bird hears.
15. Every song that a bird may have heard uses its allowance.

## Other rules

- An allowance is songs per calendar day, in the lab's time zone. A song uses it unless its player
  never started, so without `hold_after_failures`, a player that keeps failing can spend a bird's
  whole day. A player that the system refused to run, with any error, never started. One whose start
  timed out or went unanswered may have run, and has failed.
- A song has played if its player exited with 0 before it was killed, left no process running, and no
  suspend interrupted it. One that leaves a process has failed, since that may be the sound itself.
- Several suspends in one song add up towards the second that interrupts it, which is measured to
  within 10 ms. A song's length in the CSV runs to when the daemon saw it end, so it includes any
  suspend. The summary leaves out an interrupted song, so only a shorter suspend shows there.
- After a song that started but didn't play, the daemon kills every orphan that has passed to it since
  it last started a player with none running. So a process that it inherited, such as a `tee` for its
  log, is left alone. It logs one that it can't kill within five seconds, and gives up on it.
- A partner's song may be one second late. A late song that's followed closely by one on time isn't
  a burst.
- A leader is never refused for its partner's sake. A song that the partner can't hear is a mismatch.
- A song is saved in the journal before its player starts. If it can't be, the daemon kills its
  players and exits. If saving takes over a second, the song isn't started, though its peck is still
  answered with `earned`.
- A song begins when the system has loaded its player. If that ends over a second after the song was
  wanted, the player is killed at once, and the song is interrupted and uses allowance. Pecks wait
  while a player loads.
- No song is granted in the last `song_limit_seconds` plus two seconds before a rest period.
- A rest period includes its `from` and not its `until`. If the two are equal, it lasts all day.
- A song uses the allowance of the day on which it starts. Counts go by the bird's name and the date
  that was recorded, so they follow a bird to another pair, and start again if it's renamed.
- No two birds may have the same name or speaker. A name is letters, digits, `.`, `-` and `_`.
- A song is known by the text in `songs`. The daemon never opens it, so it won't notice a changed file.
- A peck counts from when the daemon reads it. Pecks that earn nothing aren't recorded.
- A partner's song is never tried twice, even if its player didn't start.
- Songs that are owed keep their song and delay if the config changes, and obey the new limits.
- A song overtakes the earlier ones as soon as it's granted, even if its player then fails, and even
  if they were owed under another pair. One that's missed without being granted overtakes nothing.
  An earlier song that was due before the granted one is missed as `late`.
- Songs that an older version played out of order stay `matched`. One that it left owed behind a later
  song is missed as `overtaken` when the daemon starts.
- A hold or a release counts from when the daemon reads it. A peck or a partner's song that the daemon
  deals with at that same moment finds the bird held.
- A song that's waiting for the partner's last one to end is missed as `held` if the partner is held.
- A held bird that leaves the config stays held, and can't be released until it's back. Meanwhile its
  peck is `refused unknown_bird`.
- A sound check is a song under rules 1, 2 and 9. So it uses allowance, it's refused as `held`,
  `resting` or `allowance_used` as a peck would be, and a hold stops it.
- A sound check isn't refused for the sake of a song that's owed, which may then be missed as `busy`,
  `late` or `allowance_used`. But a peck or a partner's song that the daemon deals with at that same
  moment goes first.
- A sound check doesn't shorten the second's pause after a song that never started.
- `playing SONG` means that the sound check is granted and saved. Its player may still not start.
- Apart from a sound check, every song that's recorded as never started is a failure, even one that a
  slow save kept from starting. Failures go by the bird's name, and are compared with the number of
  the pair it's in now. A failed sound check holds no bird, even one whose count is at that number.
- `--holds` lists holds in the order in which they were made, with the times that the clock then
  showed, even if it was set afterwards.
- The daemon trusts the system's clock for the date and the rest hours. If the clock is set while it
  runs, owed songs keep their true delay, apart from those of an earlier run, which are missed. A
  song that's playing is killed within a tenth of a second if the clock leaves its granted time.
- The daemon needn't detect a clock that was set while it was down, or a journal that lost its end,
  nor act while it's frozen. README.md gives each limit.
- If the log's reader is a megabyte behind, later lines are dropped. An unread log can hold up the
  daemon's exit by five seconds, once its players are dead, and whatever they printed that's still
  waiting is then lost. A terminal that's full can hold up each of the daemon's own lines by 250 ms.
- A song that was playing at a crash is recorded as interrupted, with a length of 0. Until a restart
  records that, the report calls a partner's song `overdue` from its song limit plus two seconds after
  it was due. If an older version saved it with no limit, the pair's delay stands in for that.
- The journal's last line is dropped only if a crash could have torn it: its events are cut short, or
  it has zeros for a lost sector. That's logged. A line that lacks only its newline is kept. Any other
  damage stops the daemon and the report, and the file is left as it is.
- After any end but an orderly stop, the next start replaces the journal with a fresh copy, in case a
  sync had failed. So it needs that much free space. The file `in-use` beside the journal tells it to.
- If the journal is removed while the daemon runs, or is touched before the run's first save, the
  daemon exits at its next save.
- A player counts as inside the state folder if a link leads there, or if its path passes through it.
  One that gets there by a link, by PATH or by a relative path that doesn't begin with `--state`'s may
  be refused with another reason, after a second line.
- A player counts as executable by its permissions. A script with a bad `#!` line, or none, is
  accepted, and then never starts.
- The daemon doesn't make the socket's folder, or take the path from another listener or a file that
  isn't a socket. It looks at the path between rounds, so a slow save delays that. If the path's mount
  hangs, pecks and partners' songs wait, but players are still watched.
- The socket takes 512 clients at once, and lines of up to 4,096 bytes. A client that lets a megabyte
  of replies pile up loses the later ones. Pecks and commands are taken in turn, so if hundreds of
  clients flood the socket, another's can wait for seconds. Players and partners' songs don't wait.
