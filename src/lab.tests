const sample = `
  {
    "time_zone": "UTC",
    "pairs": [{
      "name": "one",
      "songs": ["a.wav", "b.wav"],
      "song_limit_seconds": 5,
      "delay_seconds": 60,
      "leader": {
        "name": "blue", "speaker": "box1", "daily_allowance": 3,
        "rest": [{"from": "20:00", "until": "07:00"}]
      },
      "partner": {
        "name": "red", "speaker": "box2", "daily_allowance": 3,
        "rest": [{"from": "20:00", "until": "07:00"}]
      }
    }]
  }
  `

fn complaint(from: Str, to: Str) -> Text {
  _ = parse(sample.replace(from, to)) catch e { return e.reason }
  "accepted"
}

test "a config is read, with a default pause" {
  pair = parse(sample).pairs[0]
  expect pair.leader.name == "blue" and pair.partner.speaker == "box2"
  expect pair.song_limit == 5s and pair.delay == 1m and pair.pause == 1s
}

test "birds can't share a name or a speaker" {
  expect complaint("red", "blue") == "two birds are called blue"
  expect complaint("box2", "box1") == "two birds have the speaker box1"
}

test "a leader's song has to be over by the time that the partner's is due" {
  expect complaint(`"delay_seconds": 60`, `"delay_seconds": 5`) == "accepted"
  expect complaint(`"delay_seconds": 60`, `"delay_seconds": 4.9`)
    .contains("can't be less than song_limit_seconds")
}

test "a mistake is named, and never falls back to a default" {
  expect complaint(`"rest"`, `"rests"`).contains("rests")
  expect complaint(`"daily_allowance": 3,`, "").contains("daily_allowance")
  expect complaint(`"daily_allowance": 3`, `"daily_allowance": -1`).contains("daily_allowance")
  expect complaint("20:00", "25:00").contains("from")
  expect complaint(`"song_limit_seconds": 5`, `"song_limit_seconds": 0`)
    .contains("must be more than 0")
  expect complaint(`"a.wav", "b.wav"`, "").contains("must have a song")
  expect complaint("a.wav", "-a.wav").contains("begin with -")
  expect complaint("blue", "blue 1").contains("must be letters")
}

test "hold_after_failures is a whole number of at least 1, if it's there" {
  expect parse(sample).pairs[0].hold_after_failures is none
  expect complaint(`"songs"`, `"hold_after_failures": 1, "songs"`) == "accepted"
  field = "\"hold_after_failures\": {each("0", "-1", "1.5", "true")}"
  expect complaint(`"songs"`, field + `, "songs"`).contains("hold_after_failures")
}
