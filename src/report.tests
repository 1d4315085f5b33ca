import ./events { ClockStep, Event, Miss, Offer }
import ./samples { earned, ended, held, history_of, noon, offered, released }

fn led(number: Int, at: Moment) -> List<Event> { [earned(number, at), ended("blue", :played, at)] }

fn followed(
  number: Int,
  led_at: Moment,
  late: Duration,
  outcome: events.Outcome = :played,
) -> List<Event> {
  due = led_at + 1m
  led(number, led_at) + [offered(number, due, due), ended("red", outcome, due + late)]
}

// Two days, with a song of each kind. The last two are still owed.
fn two_days() -> History {
  tomorrow = noon() + 24h
  history_of(
    followed(1, noon(), 30ms)
      + followed(2, noon() + 2m, 10ms)
      + led(3, noon() + 4m)
      + [Event.missed(Miss { trial: 3, reason: :resting })]
      + followed(4, tomorrow, 500ms, :failed)
      + [earned(5, tomorrow + 2m), ended("blue", :timed_out, tomorrow + 2m)]
      + [earned(6, tomorrow + 3m), ended("blue", :not_started, tomorrow + 3m)]
      + led(7, tomorrow + 4m)
      + led(8, tomorrow + 5m)
  )
}

test "the summary accounts for every song" {
  expect summary(two_days(), noon() + 24h + 5m + 30s) == """
    one: blue leads, red follows
    day         played  cut_short  not_started  matched  missed  pending  match  leader_s  partner_s  late_ms  spacing_ms
    2027-03-01       3          0            0        2       1        0    66%       6.0        4.0       30          20
    2027-03-02       3          1            1        0       2        1     0%       6.0        0.0        -           -
    total            6          1            1        2       3        1    40%      12.0        4.0       30          20
    missed: 1 resting, 1 player_failed, 1 overdue

    """
}

test "the worst spacing is shown, whether a gap grew or shrank, and whatever follows it" {
  (first, second) = each((0ms, 850ms), (850ms, 0ms))
  history = history_of(
    followed(1, noon(), first) + followed(2, noon() + 2m, second) + followed(3, noon() + 4m, second)
  )
  expect summary(history, noon() + 1h).words().list().last_items(2) == ["850", "850"]
}

test "a clock that's set during the partner's song doesn't make it late" {
  due = noon() + 1m
  step: Event = :clock_set(ClockStep { by: 2s, to: due + 3s })
  history =
    history_of(led(1, noon()) + [offered(1, due, due), step, ended("red", :played, due + 2s + 5ms)])
  expect history.songs[0].lateness() == 5ms
}

test "a partner's song whose end was never recorded is pending only until its limit has passed" {
  due = noon() + 1m
  (song_limit, last): (Duration?, Moment) = if each(true, false) {
    (5s, due + 7s)
  } else {
    (none, due + 62s)
  }

  offer = Offer { trial: 1, due, at: due, day: time.date(due), song_limit }
  history = history_of(led(1, noon()) + [Event.offered(offer)])
  expect history.result(history.songs[0], last) == :pending
  expect history.result(history.songs[0], last + 1us) == :mismatch("overdue")
}

test "a leader's song whose end was never recorded is overdue after its delay and two seconds" {
  by = each(0s, -1h, 1h)
  step: Event = :clock_set(ClockStep { by, to: noon() + by + 1s })
  history = history_of([earned(1, noon())] + if by == 0s { [] } else { [step] })
  for (later, cut_short, outcome) in [(62s, "0", ""), (62s + 1us, "1", "overdue")] {
    now = noon() + by + later
    expect summary(history, now).lines()[3].words().list()[1..4] == ["0", cut_short, "0"]
    expect songs_csv(history, now).lines()[1]
      == "1,one,2027-03-01,a.wav,not_owed,,blue,{outcome},,,red,,,,"
  }
}

test "an empty journal has a report too" {
  expect summary(History.new(), noon()) == "No songs have been earned.\n"
  expect holds_csv(History.new()) == "bird,why,from,until\n"
}

test "the CSV has a row for every song" {
  rows = songs_csv(two_days(), noon() + 24h + 5m + 30s).lines().map(line => "{line}")
  expect rows.size == 9
  expect rows[0]
    == "trial,pair,day,song,result,cause,leader,leader_outcome,leader_began,leader_s,"
      + "partner,partner_outcome,partner_began,partner_s,late_s"
  expect rows[1]
    == "1,one,2027-03-01,a.wav,matched,,blue,played,2027-03-01T12:00:00.000Z,2.000,"
      + "red,played,2027-03-01T12:01:00.030Z,2.000,0.030"
  expect rows[3]
    == "3,one,2027-03-01,a.wav,missed,resting,blue,played,2027-03-01T12:04:00.000Z,2.000,red,,,,"
  expect rows[5]
    == "5,one,2027-03-02,a.wav,not_owed,,blue,timed_out,2027-03-02T12:02:00.000Z,2.000,red,,,,"
  expect rows[8]
    == "8,one,2027-03-02,a.wav,pending,,blue,played,2027-03-02T12:05:00.000Z,2.000,red,,,,"
}

test "holds are listed oldest first, and each release ends its own bird's" {
  history = history_of([
    held("blue", noon()),
    held("red", noon() + 1s, :failures),
    released("blue", noon() + 2.5s),
    held("blue", noon() + 3s),
    released("blue", noon() + 24h),
  ])
  expect holds_csv(history) == """
    bird,why,from,until
    blue,by_hand,2027-03-01T12:00:00.000Z,2027-03-01T12:00:02.500Z
    red,failures,2027-03-01T12:00:01.000Z,
    blue,by_hand,2027-03-01T12:00:03.000Z,2027-03-02T12:00:00.000Z

    """
}
