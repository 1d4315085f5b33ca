{
  "time_zone": "Europe/Berlin",
  "pairs": [
    {
      "name": "pair-1",
      "songs": ["songs/tutor-a.wav", "songs/tutor-b.wav"],
      "song_limit_seconds": 5,
      "pause_seconds": 1,
      "delay_seconds": 600,
      "leader": {
        "name": "blue-12",
        "speaker": "plughw:1",
        "daily_allowance": 60,
        "rest": [{ "from": "20:00", "until": "07:00" }]
      },
      "partner": {
        "name": "red-7",
        "speaker": "plughw:2",
        "daily_allowance": 60,
        "rest": [{ "from": "20:15", "until": "07:00" }]
      }
    }
  ]
}
