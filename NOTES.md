# Notes

The *leader* is the bird that pecks, and its *partner* is the one that gets the same songs later.

## Open questions about the spec

There are none.

## Rules that must always hold

1. No bird hears more songs in a day than its allowance, whatever crashes or restarts.
2. No bird hears any part of a song during its rest hours.
3. A partner is owed only the songs that played to their end for its leader, and gets each at most
   once.
4. A partner's song starts on time or not at all. There's never a catch-up burst.
5. A partner's own pecks change nothing.
6. Every song that a partner is owed ends up in the report, as matched or as a mismatch.
7. A partner never hears two songs in a different order from the one in which they were earned,
   whatever restarts or changes of config come between.
8. Once its time is up, every song that a leader earned is counted in exactly one of `played`,
   `cut_short` and `not_started`.
9. From a hold until its release, no song starts for that bird, whatever crashes or restarts.
10. Holding or releasing never gives back allowance, moves an owed song's time, or revives a missed
    song.
11. No partner is ever owed a sound check.
12. A sound check never moves a leader's place in its list of songs, whatever crashes or restarts.
13. Unless the daemon is killed, no sound outlasts its song's recorded ending by over a second.
14. Whether anybody reads the log never changes what a bird hears.
15. Every song that a bird may have heard uses its allowance.

## Other rules

These are the ones that neither SPEC.md nor README.md gives.

**The config**
- A name is letters, digits, `.`, `-` and `_`.
- A song is known by the text in `songs`. The daemon never opens it, so it won't notice a changed file.
- A rest period includes its `from` and not its `until`. If the two are equal, it lasts all day. No
  song is granted in the last `song_limit_seconds` plus two seconds before one.
- A song uses the allowance of the calendar day on which it starts, in the lab's time zone. Without
  `hold_after_failures`, a player that keeps failing can spend a bird's whole day.
- A bird's counts of songs and failures follow it to another pair. Its failures are compared with the
  number of the pair that it's in now.
- A held bird that leaves the config stays held, and can't be released until it's back. Meanwhile its
  peck is `refused unknown_bird`.

**Pecks and commands**
- A peck or a command counts from when the daemon reads it. Of what the daemon deals with at the same
  moment, a hold goes first, then the partners' songs, then the pecks, and then any other command.
- Pecks that earn nothing aren't recorded.
- `earned` and `playing SONG` mean that the song is granted and saved. Its player may still not start.
- `--holds` lists holds in the order in which they were made, with the times that the clock then
  showed, even if it was set afterwards.

**Players**
- A player counts as executable by its permissions. It counts as inside the state folder if a link
  leads there, or if its path passes through it.
- A player *never started* if its song's time passed while that was being saved, or if the system
  refused to run it, with any error, as it does a script with a bad `#!` line or none. One whose start
  timed out or went unanswered may have run, and has failed. A partner's song isn't tried again after
  either, and a sound check doesn't shorten the second's pause after a song that never started.
- A song begins when the system has loaded its player. If that ends over a second after the song was
  wanted, the player is killed at once, and the song is interrupted and uses allowance.
- After a song that started but didn't play, the daemon kills every orphan that has passed to it since
  it last started a player with none running. So a process that it inherited, such as a `tee` for its
  log, is left alone. It logs one that it can't kill within five seconds, and gives up on it.

**A partner's songs**
- Songs that are owed keep their song if the config changes, and obey the new limits.
- A song that comes due while its partner is hearing another, or a sound check, waits for up to a
  second. It's then missed as `busy` or `late`, or at once as `held` if the partner is held meanwhile.
- A song overtakes the earlier ones as soon as it's granted, even if its player then fails, and even
  if they were owed under another pair. One that's missed without being granted overtakes nothing.
  An earlier song that was due before the granted one is missed as `late`. One that an older version
  left owed behind a later song is missed as `overtaken` when the daemon starts.

**The clock and suspends**
- The daemon trusts the system's clock for the rest hours. A song that's playing is killed within a
  tenth of a second if the clock leaves its granted time.
- Several suspends in one song add up towards the second that interrupts it, which is measured to
  within 10 ms. A song's length in the CSV runs to when the daemon saw it end, so it includes any
  suspend. The summary leaves out an interrupted song, so only a shorter suspend shows there.

**The journal**
- If a song can't be saved, the daemon kills its players and exits. So it does at its next save if the
  journal is removed while it runs, or is touched before the run's first save.
- A song that was playing at a crash is recorded as interrupted, with a length of 0. If an older
  version saved a partner's song with no limit, the report takes the pair's delay for that.
- A crash could have torn the last line if its events are cut short, or it has zeros for a lost sector.
  Dropping it is logged. A line that lacks only its newline is kept, and a journal with any other
  damage is left as it is.
- After any end but an orderly stop, the next start replaces the journal with a fresh copy, in case a
  sync had failed. So it needs that much free space. The file `in-use` beside the journal tells it to.

**The socket and the log**
- The daemon doesn't make the socket's folder, or take the path from another listener or a file that
  isn't a socket. It looks at the path between rounds, so a slow save delays that. If the path's mount
  hangs, pecks and partners' songs wait, but players are still watched.
- The socket takes lines of up to 4,096 bytes. A client that lets a megabyte of replies pile up loses
  the later ones. Pecks and commands are taken in turn, so if hundreds of clients flood the socket,
  another's can wait for seconds. Players and partners' songs don't wait.
- If the log's reader is a megabyte behind, later lines are dropped. An unread log can hold up the
  daemon's exit by five seconds, once its players are dead, and whatever they printed that's still
  waiting is then lost. A terminal that's full can hold up each of the daemon's own lines by 250 ms.
