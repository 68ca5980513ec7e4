// What the viewer is looking at, and all that they can do.
import widgets/dialog { Dialog }

pub view About(on.close, children: view()) {
  <Dialog class="about" aria-label="About Cracks of Europa" on.close={on.close()}>
    <h2 tabindex="-1" autofocus>"Why the cracks curve"</h2>
    <p>
      "Jupiter stretches Europa on every orbit, and the pull swings around as it swells and eases. "
      "A crack runs square to the pull, so it draws one arc a day, rests, and sets off at a new "
      "angle. The real moon is laced with these scalloped ridges, which are called cycloids."
    </p>
    <p>
      "Water from below freezes into each opening, and its salts turn the ridge rusty. When the "
      "reserve runs low, the oldest ridges sink and melt. Where two cross, the younger is on top."
    </p>
    <p>
      "Point the mouse at a ridge to light it up and read its age. With a finger or the keyboard, "
      "turn on Rewind, and then tap it or press Enter."
    </p>
    <h3>"Things to try"</h3>
    <ul>
      <li>"Nick the ice in two places, and see how one crack takes the strain off the other."</li>
      <li>
        "Try one nick under two tides. Let it run, rewind to just after you made it, change the tide "
        "and go on. Dots trace its first course."
      </li>
      <li>"Turn on Bonds, and zoom in on a tip with the wheel or a pinch."</li>
      <li>"Find the gentlest tide that still moves a crack."</li>
      <li>
        "Roll the globe with two fingers, the right button, or Shift and a drag. A drag that begins "
        "in the sky rolls it as well, in Rewind too."
      </li>
    </ul>
    <h3>"Keys"</h3>
    children()
    <p>
      "Tab to the ice, and then Enter taps its middle, the arrow keys roll the globe, and plus and "
      "minus zoom."
    </p>
    <button class="primary" on.click={on.close()}>"Back to the ice"</button>
  </Dialog>
}
