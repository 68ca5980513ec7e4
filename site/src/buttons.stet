// A button may go away when it's clicked, and leave the ice under the second press of a double
// click. So every button's clicks are noted here.
import browser

// A press that's within this many milliseconds and pixels of a click was meant for the button.
const most_delay = 500
const most_distance = 30

data Click { x: F64, y: F64, time: F64 }

var recent_clicks = List<Click>()

// It goes by the release, since the click itself doesn't get out of a dialog that it closes.
pub fn note_release(event: PointerEvent) {
  button = browser.event_of(event.handle)?.target?.as<Element>()?.closest("button")
  if button is none or event.button != 0 { return }

  @recent_clicks.retain(click => event.time_stamp - click.time <= most_delay)
  @recent_clicks.push(Click { x: event.client_x, y: event.client_y, time: event.time_stamp })
}

pub fn follows_click(press: PointerEvent) -> Bool {
  @recent_clicks.any(click => {
    distance = (press.client_x - click.x).hypot(press.client_y - click.y)
    press.time_stamp - click.time <= most_delay and distance <= most_distance
  })
}
