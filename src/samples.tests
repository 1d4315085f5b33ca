// A small lab for the other tests.

// Blue leads and red follows, a minute later. Both rest from 20:00 to 07:00.
pub const config = `
  {
    "time_zone": "UTC",
    "pairs": [{
      "name": "one",
      "songs": ["a.wav", "b.wav"],
      "song_limit_seconds": 5,
      "delay_seconds": 60,
      "leader": {
        "name": "blue", "speaker": "box1", "daily_allowance": 3,
        "rest": [{"from": "20:00", "until": "07:00"}]
      },
      "partner": {
        "name": "red", "speaker": "box2", "daily_allowance": 3,
        "rest": [{"from": "20:00", "until": "07:00"}]
      }
    }]
  }
  `
