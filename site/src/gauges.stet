// The views that show a Reading.
import math { pi }
import ./ledger
import ./reading { Reading }
import ./tide { Tide, strongest_strain }

pub view Status(reading: Reading) {
  <p class="report">"Day {reading.day} · {reading.tide_words()} · {reading.crack_words()}"</p>
}

// A little Europa, stretched far more than it really is, inside a ring that shows the time of day.
pub view Dial(tide: Tide) {
  pull = tide.pull()
  stretch = F64(pull.strain / strongest_strain)
  degrees = F64(pull.axis.y.atan2(pull.axis.x)) * 180 / pi

  <svg class="dial" viewBox="-30 -30 60 60" role="img" aria-label="The direction of the pull">
    <circle class="orbit" r="28"/>
    <circle
      class="hour"
      r="28"
      pathLength="1"
      stroke-dasharray="{tide.hour} 1"
      transform="rotate(-90)"
    />
    <g transform="rotate({degrees.round()})">
      <ellipse rx={11 + stretch * 6} ry={11 - stretch * 3}/>
      for turn in [0, 180] {
        <path
          d="M0 -4 4 0 0 4"
          opacity={min(stretch * 3, 1)}
          transform="rotate({turn}) translate({12 + stretch * 8})"
        />
      }
    </g>
  </svg>
}

pub view Balance(reading: Reading) {
  <div class="balance">
    <p>
      <span class="ice">"{reading.ice.with_commas()} ice"</span>
      " + "
      <span class="water">"{reading.reserve.with_commas()} water"</span>
      " = {(reading.ice + reading.reserve).with_commas()}"
    </p>
    <div class="bar"><div style.width="{F64(reading.ice) * 100 / ledger.total}%"></div></div>
  </div>
}
