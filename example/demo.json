{
  "time_zone": "UTC",
  "pairs": [
    {
      "name": "pair-1",
      "songs": ["tutor-a", "tutor-b"],
      "song_limit_seconds": 2,
      "delay_seconds": 2,
      "leader": { "name": "blue-12", "speaker": "box-1", "daily_allowance": 60, "rest": [] },
      "partner": { "name": "red-7", "speaker": "box-2", "daily_allowance": 60, "rest": [] }
    }
  ]
}
