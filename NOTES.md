# Notes

The *leader* is the bird that pecks, and its *partner* is the one that gets the same songs later.

## Open questions about the spec

- **What is an allowance measured in?** Here it's songs per calendar day, in the lab's time zone. A
  lab whose birds are awake across midnight may want the day to begin at lights-on instead.
- **Does a song that failed use up allowance?** Here it does, unless its player never started,
  since the bird may have heard most of it. So a broken player can spend a bird's whole day.
- **When has a song "actually played"?** Here, when its player exits with 0 within the time limit.
  The partner isn't owed a song that was cut short, though the leader may have heard some of it.
- **How late may a partner's song be?** Here, one second. After that it's missed for good.
- **Should a leader be refused a song that its partner won't be able to hear?** Here it isn't,
  because that would take away its choice. The song becomes a mismatch.

## Rules that must always hold

1. No bird hears more songs in a day than its allowance, whatever crashes or restarts.
2. No bird hears any part of a song during its rest hours.
3. A partner is owed only the songs that played to their end for its leader, and gets each at most
   once.
4. A partner's song starts on time or not at all. There's never a catch-up burst.
5. A partner's own pecks change nothing.
6. Every song that a partner is owed ends up in the report, as matched or as a mismatch.
