// What the page says about the moon at one moment.
import ./history
import ./moon { Moon }
import ./pointing { LitRidge }
import ./promised
import ./tide { Tide }
import ./timeline { Timeline }

// Of the `open` cracks, `running` are on the move.
pub data Reading { day: Int, tide: Tide, open: Int, running: Int, ice: Int, reserve: Int }

pub fn Reading.new(moon: Moon) -> Reading {
  // The two figures that the viewer sees add up too.
  claim result.ice + result.reserve == promised.total

  Reading {
    day: moon.ledger.now / tide.steps_per_day - history.days + 1,
    tide: moon.tide(),
    open: moon.cracks.size,
    running: moon.cracks.count(crack => crack.is_running(moon.ledger.now)),
    ice: moon.ledger.ice(),
    reserve: moon.ledger.reserve,
  }
}

pub fn Reading.tide_words(self) -> Str {
  if @tide.strength == 0 { return "No tide" }
  if @tide.swell() < 0.25 { return "Slack tide" }
  if @tide.swell() > 0.8 { return "High tide" }
  if @tide.hour < 0.5 { "Rising tide" } else { "Easing tide" }
}

pub fn Reading.crack_words(self) -> Text {
  if @running > 0 { return "{@running.with_noun("crack", "cracks")} running" }
  if @open > 0 { return "{@open.with_noun("crack", "cracks")} at rest" }
  "No open cracks"
}

// Where the viewer is in the past. `hundredths` counts days as the page does.
pub data Lookback { moment: Int, last_moment: Int, hundredths: Int }

pub fn lookback(timeline: Timeline) -> Lookback? {
  Lookback {
    moment: try timeline.looking_at,
    last_moment: timeline.last_moment(),
    hundredths: timeline.shown().ledger.now * 100 / tide.steps_per_day - (history.days - 1) * 100,
  }
}

pub fn Lookback.day_words(self) -> Text {
  "Day {@hundredths / 100}.{(@hundredths % 100).zero_pad(2)}"
}

pub fn Lookback.moment_words(self) -> Text {
  if @moment == @last_moment { "Now" } else { @day_words() }
}

pub fn age_words(ridge: LitRidge) -> Text {
  "This ridge froze here {ridge.tenths / 10}.{ridge.tenths % 10} days ago."
}
