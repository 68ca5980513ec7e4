fn reading_at(hour: F32, open: Int = 0, running: Int = 0) -> Reading {
  Reading {
    day: 1,
    tide: Tide { hour, bearing: 0, strength: 60 },
    open,
    running,
    ice: 0,
    reserve: 0,
  }
}

test "the tide is named for the time of day" {
  hours: List<F32> = [0.02, 0.25, 0.5, 0.75, 0.98]
  names = hours.map(hour => "{reading_at(hour).tide_words()}")
  expect names == ["Slack tide", "Rising tide", "High tide", "Easing tide", "Slack tide"]
}

expect reading_at(0).crack_words() == "No open cracks"
expect reading_at(0, open: 3).crack_words() == "3 cracks at rest"
expect reading_at(0, open: 3, running: 1).crack_words() == "1 crack running"

expect Reading(history.old_moon()).crack_words() == "3 cracks running"
