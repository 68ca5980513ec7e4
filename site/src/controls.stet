// What the viewer can set, and the controls for it.
import icons { Icon }
import widgets/shortcuts { Command }
import ./about { About }
import ./moon { Moon }
import ./play
import ./reading
import ./rewind
import ./tide { Percent }

const hurried_speed = 3

pub var strength: Percent = moon.usual_strength
pub var has_meteors = true
pub var shows_bonds = false
pub var is_thawing = false
var is_paused = false
var is_hurried = false
var shows_about = false
var listener = shortcuts.Listener()

// How many times faster than usual the world runs.
pub live speed = if @is_paused { 0 } else if @is_hurried { hurried_speed } else { 1 }

pub live lets_ridges_light = not @shows_bonds and not @is_thawing

pub fn resume() { @is_paused = false }

pub fn take_settings_of(shown: Moon) {
  @strength = shown.strength
  @has_meteors = shown.meteor_aim is not none
}

type Setting = thaw | bonds | meteors | rewind | pause | hurry | about

const commands: List<Command<Setting>> = [
  Command { id: :thaw, label: "Thaw ridges", keys: "t" },
  Command { id: :bonds, label: "Show the bonds", keys: "b" },
  Command { id: :meteors, label: "Let meteors fall", keys: "m" },
  Command { id: :rewind, label: "Rewind", keys: "r" },
  Command { id: :pause, label: "Pause", keys: "p" },
  Command { id: :hurry, label: "Hurry", keys: "h" },
  Command { id: :about, label: "About", keys: "?" },
]

pub fn press(key: KeyEvent) {
  setting = @listener.press(key, commands) else return
  match setting {
    :thaw => @is_thawing = not @is_thawing
    :bonds => @shows_bonds = not @shows_bonds
    :meteors => @has_meteors = not @has_meteors
    :rewind => rewind.ask(:toggle)
    :pause => @is_paused = not @is_paused
    :hurry => @is_hurried = not @is_hurried
    :about => @shows_about = true
  }
}

pub view Hint() {
  <p class="hint">
    if play.lit is some(ridge) {
      {reading.age_words(ridge)}
    } else if rewind.is_on and @lets_ridges_light {
      "During Rewind, a tap or Enter only gives a ridge's age."
    } else if rewind.is_on {
      "During Rewind, taps, drags and Enter do nothing to the ice."
    } else if @is_thawing {
      "Drag over ridges to melt them back into water."
    } else if @shows_bonds {
      "A crack's tip can only break a gold bond, which is past its limit."
    } else {
      "Tap the ice to nick it, or drag to scratch it."
    }
  </p>
}

pub view TideSlider() {
  <label class="tide">
    <span>"Tide strength"<b>"{@strength}%"</b></span>
    <input type="range" aria-label="Tide strength" min="0" max="100" value={edit @strength}/>
  </label>
}

pub view Switches() {
  <div class="switches">
    <Switch label="Thaw" is_on={edit @is_thawing}><Icon name={icons.flame}/></Switch>
    <Switch label="Bonds" is_on={edit @shows_bonds}><Icon name={icons.waypoints}/></Switch>
    <Switch label="Meteors" is_on={edit @has_meteors}><Icon name={icons.sparkles}/></Switch>
    <button class="ghost" aria-pressed={rewind.is_on} on.click={rewind.ask(:toggle)}>
      <Icon name={icons.rewind}/>
      "Rewind"
    </button>
    <Switch label="Pause" is_on={edit @is_paused}><Icon name={icons.pause}/></Switch>
    <Switch label="Hurry" is_on={edit @is_hurried}><Icon name={icons.fast_forward}/></Switch>
    <Switch label="About" is_on={edit @shows_about}><Icon name={icons.info}/></Switch>
  </div>
  if @shows_about {
    <About on.close={@shows_about = false}><shortcuts.Sheet commands={commands}/></About>
  }
}

view Switch(label: Str, edit is_on: Bool, children: view()) {
  <button class="ghost" aria-pressed={@is_on} on.click={@is_on = not @is_on}>
    children()
    {label}
  </button>
}
