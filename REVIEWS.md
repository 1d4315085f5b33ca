# Reviews

## 2027-01-08, at 1bd6234, after holds and sound checks

I read the code and ran the built program with real players, sockets and signals. I tried:

- Sound checks with pecks, holds, failures, the edges of a rest period and a real midnight.
- Three minutes of random pecks, commands and kills, with the counts, the songs' order and the CSV
  compared with what the player was asked to play.
- A journal cut at every byte, and one that was moved, replaced, emptied, linked or full. Four daemons
  starting at once.
- Odd lines, keys that never read or hang up at once, odd songs and configs, and players that print,
  read, go missing or have helpers.
- 500 pairs pecking at once, and restarts with 100,000 songs owed, which took under half a second.

I didn't set the clock under a running daemon, suspend the machine or cut its power.

### Bug

**1. Killing the daemon by its file can leave a song playing, through a hold and into rest hours.**

- Input: the player is `#!/bin/sh` and then `sleep 12`, without `exec`. The `sleep` stands for a sound
  program that runs too long. The song limit and the delay are 2 s, and L's rest begins in 6 s. L earns
  a song. After 0.4 s, run `kill -9 $(pidof /full/path/to/playbacks)`, restart the daemon, and hold L.
- Right answer: the sound ends with the daemon. README.md says of the player that "whatever it starts
  is killed with it", and NOTES.md's rule 2 that no bird hears any part of a song in its rest hours.
  No limit excepts this.
- What it did: `pidof` listed two processes, and the shell died, but `sleep` was still running a second
  into L's rest. The new daemon showed L as `ready`, answered `held L`, recorded the song as
  `interrupted`, and logged nothing about it. Killing only the other process, `stet-exec`, leaves
  `sleep` running too, and the song is then `failed`.
- It's narrow. Nothing was left after killing the daemon by its id or its process group, or with a
  player that ends in `exec`, as example/play does. `pidof playbacks` lists only the daemon.

### For the owner to decide

I saw each of these. Most look deliberate, but each could hurt a bird or the results.

1. **A player that exits with 0 but leaves a helper running has `failed`.** With `sleep 1 &` and then
   `sleep 0.2`, as for a cue light, every song was `cut_short`, the partner was owed none, and
   `hold_after_failures` held the leader. A test expects this, and the log says why. But NOTES.md says
   that a song has played if its player exited with 0, and README.md doesn't warn of it. Which is meant?
2. **A sound check spends allowance, and no report shows it.** With allowances of 2, one check on the
   partner turned a 100% match into 50%, with `missed: 1 allowance_used`. Two on the leader left it no
   song that day. A bird that's held for a broken speaker also has to be released before it's tried.
3. **A crash can cancel a leader's pause.** With a pause of 2 s, I killed the daemon 3 s into a song
   and restarted it. A peck straight afterwards was `earned`, since the song's length is recorded as 0.
4. **512 idle clients shut out `hold`.** It gave up after ten seconds, and took effect once one left.
5. **A journal that has lost its end forgets holds as well as counts.** With the file zeroed, a held bird
   was `ready` and a spent allowance was back. The log only said that it dropped an unfinished line.
   README.md's limit mentions only the songs.
6. **A frozen daemon lets a song pass its limit and count as played.** Under SIGSTOP, a 2 s song with a
   1 s limit was `played`, with a length of 3.2 s. The partner's copy then timed out.
7. **A clock that's set while no daemon runs moves owed songs unnoticed.** I stood in for it by dating
   a song 599 s back. With a delay of 600 s, the partner got it a second later, with a `late_ms` of 4.
8. **A restart can squeeze a partner's songs together.** The leader's began 1.11 s apart and the
   partner's 0.26 s apart, and the match was 100%, as README.md says.
9. **A partner that becomes a leader during a day doesn't begin with the first song.** P heard a as a
   partner. After the roles were swapped, its first peck earned b.

## 2027-01-08, at 0e7bb3e, where the last review didn't look

The code is the same, so the findings above still stand. I read it, and ran the built program. I tried:

- Setting the clock under a running daemon, by 60 ms to 50 years, before and during each bird's song,
  and suspends. For these I falsified the clock that the daemon reads, with ptrace.
- Rest periods and days around the changes to and from summer time, in twelve zones, in 2027 and 2040.
  All 33,600 states agreed with Python's `zoneinfo`.
- A kill or an I/O error at the first twelve of each of twelve kinds of system call, in a start that
  follows a crash. Every set of lost sectors in a last line that spans four. A slow disk.
- The daemon's file, its player, its socket and its state folder changed while it runs. Closed streams,
  blocked signals, a terminal, SIGTERM to every process at once, and few open files.
- A release queued ahead of a hold, two daemons on one socket, and extreme numbers in the config.
- 200,000 connections and 7,000 songs, which left no files open and memory under 4 MB. With a year's
  journal of 1.1 million trials, a start or a report took about five seconds.

I didn't really suspend the machine or cut its power, and used no sound card.

### Bugs

Both are narrow. Neither gives a bird a song that it shouldn't have.

**1. While the player's file is open for writing, songs that never start use allowance and are reported
as partly heard.**

- Input: L's allowance is 2. With the daemon running, hold the player open with `exec 3>>play`, as a
  copy over it does until it's done. Peck twice, 1.2 s apart. Close it with `exec 3>&-`, and peck again.
- Right answer: `not_started` 2, and the third peck is `earned`. The system refuses to run such a file,
  so the player never started. README.md says that those songs are `not_started` and "use no allowance",
  and NOTES.md agrees. A player that has gone missing is treated that way.
- What it did: the player never ran, and the log said `failed to start: it's busy`. But the summary had
  `cut_short` 2 and `not_started` 0, and the third peck was `refused allowance_used`.
- The second's pause after a song that never started is skipped too. With `pause_seconds` 0, a
  stuck key spent an allowance of 60 in 0.3 s, in silence. A partner's song uses its
  allowance likewise, and is missed as `player_failed`. A compiled player is `failed` as a script is.

**2. A suspend near the end of a song is added to the bird's listening time.**

- Input: the song lasts 0.6 s, with a limit of 1 s and a delay of 2 s. L earns it. When P's copy has
  played for 0.54 s, suspend for two hours. I stood in for that by moving the daemon's wall clock and
  its time since boot forward together.
- Right answer: `partner_s` is about 0.6, since README.md calls it "the seconds that each bird's
  complete songs took". Or the song is interrupted, as it is when the suspend comes a little earlier.
  The limit on a song's length names only a frozen daemon.
- What it did: the song was `matched`, with `leader_s` 0.6 and `partner_s` 7200.6, and that stays in the
  pair's total. In the leader's song it gave `leader_s` 7200.6, and nothing was logged.
- It happened only when the suspend came within about a tenth of a second of the song's end.

### For the owner to decide

I saw each of these too.

1. **A small correction of the clock after a restart drops every song that's owed from before it.** A
   step of 60 ms was enough to miss them all as `clock_changed`. README.md gives the rule, but not how
   small a step counts. Separately, setting the clock back by 0.5 s kills a song that has just begun.
2. **A wrong date gives a second allowance.** I restarted with the clock 30 days back, as on a machine
   with no clock battery. Both birds heard 4 songs with an allowance of 2, and `status` showed 2 used
   once the clock was right. NOTES.md trusts the clock, but README.md's limit names only owed songs.
3. **A bird whose player works can be held for failures.** With `hold_after_failures` 1, a peck a few
   milliseconds before midnight held the leader. With syncs of 0.6 s, under the second that NOTES.md
   allows a save, another pair's peck cost a partner its song and held it. The log blames its player.
4. **Once the log's pipe is closed, a player that prints fails every song.** That's what happens if
   `tee` or `logger` dies. A script that begins with `echo … >&2` played nothing, used allowance and got
   its bird held, with no log to say why. NOTES.md says only that such a player is held up.
5. **A sound check that gave up can still play.** With the daemon frozen, the command exited with 1
   after ten seconds, and the song played when the daemon resumed. The ticket says that a refused one
   isn't kept for later, and README.md warns of a late effect only for `hold`.
6. **Renaming a held bird frees it.** I held L, changed only its name, and restarted. Its next peck
   played through the same speaker, and the log said nothing of the hold.
7. **If the socket's file is removed, no bird can be held.** The daemon runs on and logs nothing, and
   `hold` finds no daemon, so a service manager has no cause to restart it.
8. **Running out of open files ends the daemon, for every pair.** Under a hard limit of 1,024, that took
   260 songs at once with their keys connected. Under one of 256, it took 300 idle clients and a peck.
   A soft limit of 1,024 did no harm. README.md doesn't say how many it needs.
