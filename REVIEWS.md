# Reviews

## 2027-01-08, at 1bd6234, after holds and sound checks

I read the code and ran the built program with real players, sockets and signals. I tried:

- Sound checks with pecks, holds, failures, the edges of a rest period and a real midnight.
- Three minutes of random pecks, commands and kills, with the counts, the songs' order and the CSV
  compared with what the player was asked to play.
- A journal cut at every byte, and one that was moved, replaced, emptied, linked or full. Four daemons
  starting at once.
- Odd lines, keys that never read or hang up at once, odd songs and configs, and players that print,
  read, go missing or have helpers.
- 500 pairs pecking at once, and restarts with 100,000 songs owed, which took under half a second.

I didn't set the clock under a running daemon, suspend the machine or cut its power.

### Bug

**1. Killing the daemon by its file can leave a song playing, through a hold and into rest hours.**

- Input: the player is `#!/bin/sh` and then `sleep 12`, without `exec`. The `sleep` stands for a sound
  program that runs too long. The song limit and the delay are 2 s, and L's rest begins in 6 s. L earns
  a song. After 0.4 s, run `kill -9 $(pidof /full/path/to/playbacks)`, restart the daemon, and hold L.
- Right answer: the sound ends with the daemon. README.md says of the player that "whatever it starts
  is killed with it", and NOTES.md's rule 2 that no bird hears any part of a song in its rest hours.
  No limit excepts this.
- What it did: `pidof` listed two processes, and the shell died, but `sleep` was still running a second
  into L's rest. The new daemon showed L as `ready`, answered `held L`, recorded the song as
  `interrupted`, and logged nothing about it. Killing only the other process, `stet-exec`, leaves
  `sleep` running too, and the song is then `failed`.
- It's narrow. Nothing was left after killing the daemon by its id or its process group, or with a
  player that ends in `exec`, as example/play does. `pidof playbacks` lists only the daemon.

### For the owner to decide

I saw each of these. Most look deliberate, but each could hurt a bird or the results.

1. **A player that exits with 0 but leaves a helper running has `failed`.** With `sleep 1 &` and then
   `sleep 0.2`, as for a cue light, every song was `cut_short`, the partner was owed none, and
   `hold_after_failures` held the leader. A test expects this, and the log says why. But NOTES.md says
   that a song has played if its player exited with 0, and README.md doesn't warn of it. Which is meant?
2. **A sound check spends allowance, and no report shows it.** With allowances of 2, one check on the
   partner turned a 100% match into 50%, with `missed: 1 allowance_used`. Two on the leader left it no
   song that day. A bird that's held for a broken speaker also has to be released before it's tried.
3. **A crash can cancel a leader's pause.** With a pause of 2 s, I killed the daemon 3 s into a song
   and restarted it. A peck straight afterwards was `earned`, since the song's length is recorded as 0.
4. **512 idle clients shut out `hold`.** It gave up after ten seconds, and took effect once one left.
5. **A journal that has lost its end forgets holds as well as counts.** With the file zeroed, a held bird
   was `ready` and a spent allowance was back. The log only said that it dropped an unfinished line.
   README.md's limit mentions only the songs.
6. **A frozen daemon lets a song pass its limit and count as played.** Under SIGSTOP, a 2 s song with a
   1 s limit was `played`, with a length of 3.2 s. The partner's copy then timed out.
7. **A clock that's set while no daemon runs moves owed songs unnoticed.** I stood in for it by dating
   a song 599 s back. With a delay of 600 s, the partner got it a second later, with a `late_ms` of 4.
8. **A restart can squeeze a partner's songs together.** The leader's began 1.11 s apart and the
   partner's 0.26 s apart, and the match was 100%, as README.md says.
9. **A partner that becomes a leader during a day doesn't begin with the first song.** P heard a as a
   partner. After the roles were swapped, its first peck earned b.
