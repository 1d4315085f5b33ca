# Notes

The *leader* is the bird that pecks, and its *partner* is the one that gets the same songs later.

## Open questions about the spec

- **What is an allowance measured in?** Here it's songs per calendar day, in the lab's time zone. A
  lab whose birds are awake across midnight may want the day to begin at lights-on instead.
- **Does a song that failed use up allowance?** Here it does, unless its player never started,
  since the bird may have heard most of it. So a broken player can spend a bird's whole day.
- **When has a song "actually played"?** Here, when its player exits with 0 before it's killed.
  The partner isn't owed a song that was cut short, though the leader may have heard some of it.
- **How late may a partner's song be?** Here, one second. After that it's missed for good.
- **Is it a burst if a late song is followed closely by one that's on time?** Here it isn't. Both are
  played and count as matched, though the gap may be up to a second shorter than the leader's. A least
  gap would have to turn one of them into a mismatch.
- **Should a leader be refused a song that its partner won't be able to hear?** Here it isn't,
  because that would take away its choice. The song becomes a mismatch.
- **Should owed songs survive a clock that's set while no daemon runs?** Here they're timed by the new
  clock, so one can play early or late, and the report calls it on time. To tell, the journal would
  need each song's time since boot, and a reboot would have to cancel what's owed.
- **Should a journal that has lost its end stop the daemon?** Here it doesn't, so the songs that were
  lost can be earned again that day. To tell, its length would have to be synced somewhere else too.
- **Must rest hours hold while the daemon is frozen?** Here a hung player then runs on. Only a second
  process could stop it, such as `timeout` in the player's script.

## Rules that must always hold

1. No bird hears more songs in a day than its allowance, whatever crashes or restarts.
2. No bird hears any part of a song during its rest hours.
3. A partner is owed only the songs that played to their end for its leader, and gets each at most
   once.
4. A partner's song starts on time or not at all. There's never a catch-up burst.
5. A partner's own pecks change nothing.
6. Every song that a partner is owed ends up in the report, as matched or as a mismatch.
7. A partner never hears two songs in a different order from the one in which they were earned,
   whatever restarts or changes of config come between.
8. Once its time is up, every song that a leader earned is counted in exactly one of `played`,
   `cut_short` and `not_started`.

## Other rules

- A song is saved in the journal before its player starts. If it can't be, the daemon kills its
  players and exits. If saving takes over a second, the song isn't started, though its peck is still
  answered with `earned`.
- A song begins when the system has loaded its player. If that ends over a second after the song was
  wanted, the player is killed at once, and the song is interrupted and uses allowance. Pecks wait
  while a player loads.
- No song is granted in the last `song_limit_seconds` plus two seconds before a rest period.
- A rest period includes its `from` and not its `until`. If the two are equal, it lasts all day.
- A song uses the allowance of the day on which it starts. Counts go by the bird's name and the date
  that was recorded, so they follow a bird to another pair, and start again if it's renamed.
- No two birds may have the same name or speaker. A name is letters, digits, `.`, `-` and `_`.
- A song is known by the text in `songs`. The daemon never opens it, so it won't notice a changed file.
- A peck counts from when the daemon reads it. Pecks that earn nothing aren't recorded.
- A partner's song is never tried twice, even if its player didn't start.
- Songs that are owed keep their song and delay if the config changes, and obey the new limits.
- A song overtakes the earlier ones as soon as it's granted, even if its player then fails, and even
  if they were owed under another pair. One that's missed without being granted overtakes nothing.
  An earlier song that was due before the granted one is missed as `late`.
- Songs that an older version played out of order stay `matched`. One that it left owed behind a later
  song is missed as `overtaken` when the daemon starts.
- The daemon trusts the system's clock for the date and the rest hours. If the clock is set while it
  runs, owed songs keep their true delay, apart from those of an earlier run, which are missed. A
  song that's playing is killed within a tenth of a second if the clock leaves its granted time.
- The daemon times and kills the players itself. While it's frozen, as by SIGSTOP, a hung player runs
  on, and a song's length is measured to when the daemon resumes.
- If nobody reads the log, its lines are dropped. A player that writes to it is held up, and so is
  the daemon's exit, once its players are dead.
- A song that was playing at a crash is recorded as interrupted, with a length of 0. Until a restart
  records that, the report calls a partner's song `overdue` from its song limit plus two seconds after
  it was due. If an older version saved it with no limit, the pair's delay stands in for that.
- The journal's last line is dropped only if a crash could have torn it: its events are cut short, or
  it has zeros for a lost sector. That's logged. A line that lacks only its newline is kept. Any other
  damage stops the daemon and the report, and the file is left as it is.
- After any end but an orderly stop, the next start replaces the journal with a fresh copy, in case a
  sync had failed. So it needs that much free space. The file `in-use` beside the journal tells it to.
- If the journal is removed while the daemon runs, or is touched before the run's first save, the
  daemon exits at its next save.
- A player counts as inside the state folder if a link leads there, or if its path passes through it.
- A player counts as executable by its permissions. A script with a bad `#!` line, or none, is
  accepted, and then never starts.
- The socket takes 512 clients at once, and lines of up to 4,096 bytes. A client that lets a megabyte
  of replies pile up loses the later ones. Pecks are taken in turn, so if hundreds of clients flood
  the socket, another's peck can wait for seconds. Players and partners' songs don't wait.
