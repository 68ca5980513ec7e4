# Reviews

Bugs 1 to 6 have been fixed, and README.md gives the owner's answers to the questions.

## 2027-01-08, at 56e8bd0

Three bugs, each seen on the page in Chromium, with a software GPU. The window is 1280 by 800 unless another size is given.

### Bugs, worst first

**1. After a zoom that changes nothing on screen, the same nick makes a different crack.**

- Input: turn Meteors off and leave the tide at 60%. Rewind to Day 1.25, go on from there, and press Enter on the ice before the moon takes a step. Let it run, and look back at Day 3.50. Do that twice. Then do it a third time, but first press minus on the ice during Rewind. The view is already zoomed all the way out, so it doesn't move.
- Right answer: the same cracks and figures all three times. README.md says that "the same settings and touches bring the same cracks and meteors", and that looking around doesn't touch the ice. Its one exception is where meteors fall, and they're off.
- What it did: the first two runs show 21,615 ice and 5,385 water, with the cracks on their trace. The third shows 21,652 and 5,348, and the nick's two tips are over 100 pixels from where they were. Other cracks have changed course too. A viewer who is comparing two runs would blame the tide.
- It needs no touch at all. With Meteors on, go on from Day 1.20: Day 4.00 has 21,665 ice, both times that it was tried. After one notch of the wheel outward, which doesn't move the view either, it has 21,739.

**2. "Turn on Rewind, and then … press Enter" lights nothing.**

- Input: open the page, Tab to the ice, and press R, Home (for Day 1.20) and Enter. It's the same without Home.
- Right answer: the ridge in the middle lights, and the hint reads "This ridge froze here 19.5 days ago." About and README.md give just these steps for the keyboard, and the ticket says that during Rewind, Enter points.
- What it did: nothing lights, and the hint reads "During Rewind, taps, drags and Enter do nothing to the ice", so it seems that Enter isn't meant to work. It does work after Shift+Tab, but nothing tells a viewer who had already tabbed to the ice to go back to it.

**3. After the window changes size, a ridge that isn't under the mouse stays lit.** This one is small, since any move of the mouse ends it.

- Input: in a window of 960 by 600, rewind to Day 1.20 and rest the mouse at pixel (505, 241), on a scar. Make the window 700 by 1000 without moving the mouse, which is then in the sky.
- Right answer: nothing is lit. README.md says that the mouse points at its spot in the window, and that the light keeps up as the view moves and goes when the pointer leaves the ice.
- What it did: the hint still reads "This ridge froze here 18.5 days ago." Likewise from 1280 by 800 to 1920 by 1080, as on going full screen, with the mouse at (674, 321): it still reads 18.5, and 6.8 once the mouse moves by a pixel.

### For the owner to decide

- **Should a ridge that's too worn to see still light?** Leave a visit alone until about Day 18.5, and point at pixel (1170, 429), where the picture shows bare ice. A ridge lights, "31.9 days" old, whose speck there has 1/1800 of its height left. The proof counts a speck as worn away only at a height of 0.
- **Should smaller phones get the sideways layout?** It starts at 640 wide. At 568 by 320, with Rewind and a trace, the controls are 230 high. They hide the middle of the ice and clip the hint, where the age is given.
- **Should a held key switch just once?** Each repeat of a held P turns Pause on or off again, whereas a held Enter acts once.
- **Should a pen's tap last?** In Rewind, the light goes when a hovering pen moves on to the controls, so it can't be kept while Time is moved, as a finger's can. This was tried with simulated pen events.

### Tried, and found sound

- Three random runs of about 12 days at full tide, with bursts of 100 nicks, long scribbles, thaws and going on from the past, and up to 800 cracks open. The total stayed 27,000, ridges stayed in order of age and height, and broken bonds and openings were equal in number. At 18,000 places, pointing found a ridge just when a plain search did. The run that ended with 800 open had healed 13 days later.
- The gap in the stretch proof, for ends that part by more than 1. Eighty taps in one small patch fling specks farther than that, but it only shows as a pool of open water.
- Going on twice from one stop with the view left alone, opening About in the middle of a drag, nicks under tides of 5% to 22%, and the lit picture on Day 24, both zoomed out and in.
- The controls at twelve window sizes, from 320 by 568 to 1024 by 768. Both of the sizes that README.md names are as it says.

Not tried: a real GPU, phone or pen.

## 2027-01-08, a second review, at f221a0d

Three more bugs, numbered on from the three above, which weren't tried again. This review looked at where a drag begins and ends, doing things twice, and a very long visit. Each bug was seen on the page that `stet run` serves, in Chromium with a software GPU and simulated input. The window is 1280 by 800, and places are in its pixels.

### Bugs, worst first

**4. A drag that runs off one side of the window thaws or scratches the opposite side.**

- Input: open the page on a screen that's 1920 wide, and turn on Thaw. Press at (1150, 480), drag straight to the right, out of the window, and let go at (1900, 480).
- Right answer: the ridges on the left of the map stay, since the pointer never went near them. README.md says that a thaw "goes the pointer's way", and that a scratch follows the pointer's path to within 2 specks.
- What it did: it melted 26 specks on the way to the edge, and 97 more beyond it. A band of meltwater comes in at the left edge, climbs to about (175, 380), turns a corner and runs down to (340, 480), melting the old scars in its way. It starts to show once the pointer is about 220 pixels outside.
- With Thaw off, the same straight drag cuts a crack with that same corner, on the left of the map. A thaw from (640, 600) down to (640, 1080) comes back over the horizon, and melts ridges down to about (640, 300).

**5. A double click on Clear trace nicks or thaws the ice behind it, and ends a pause.**

- Input: turn Meteors off, and wait until about Day 1.70. Rewind to Day 1.40, go on from there, and pause. Double-click Clear trace, at (237, 698).
- Right answer: the trace goes, and nothing else changes. The viewer only aimed at a button, and the Rewind ticket's case 7 says that Clear trace "changes nothing else".
- What it did: the pause ends, and "3 cracks running" becomes "4 cracks running", with the new nick where the button was. With Thaw on, it melts ridges there instead, and 21,220 ice becomes 21,189. Either spoils a run that was meant to match the last one.
- A double tap on it at 390 by 780 nicks too. So does a double click on Go on from here, with Time at Now and no trace.

**6. During Rewind, a plain drag rolls the globe if it begins in the sky, and so changes the replay.** This one is small, since the viewer sees it roll.

- Input: with Meteors on, rewind to Day 1.20. Drag with the left button and no key from (640, 180), just above the horizon, to (640, 400). Go on from there, and look at Day 4.00.
- Right answer: the view stays put, and Day 4.00 has 21,665 ice, as it does with no drag or with one from (640, 220). README.md says that while you look back, "a plain drag doesn't roll the globe, since that would move the meteors' aim". Neither it nor About gives a drag from the sky as a way to roll.
- What it did: the globe rolls by about half the shell's height, and Day 4.00 has 21,886 ice.

### For the owner to decide

- **Should a drag work on the ice while it's in the sky?** With Thaw on, drag from (300, 270) up to (300, 100), and then across to (1000, 100). The part that's all in the sky melts 53 specks along the horizon, where they can hardly be seen. With Thaw off, such a drag cuts a crack there.
- **Should a double click on the ice be one nick?** It's two cracks on one line. At (400, 420), four days later, they look like one ridge, but it lights with short unlit pieces along it, which are the other nick's.
- **Should lifting the pointer end a pause?** Press P in the middle of a scratch, keep still, and let go: the moon runs again. README.md doesn't list the touches that end a pause.
- **Should a scratch end when the mouse moves with no button down?** If the page never hears the release, the bare mouse goes on scratching, nothing lights, and the crack stays open until the next click. This was only seen by leaving that event out, so it isn't known whether a real browser would lose it.

### Tried, and found sound

- A visit of 100 days at full tide, hurried. Every tenth day the total was 27,000 and cracks were running, and memory was level from Day 21. Time then had its 200 stops, and Home, End, a drag of the slider and going on all worked.
- A double click or tap on Clear trace during Rewind, at three window sizes. Go on from here slides under the pointer, but the second press is ignored, so no days are dropped.
- A tap with two fingers, a canceled touch, a pinch that closes to a point, the middle button, and adding the left button to a roll. None touched the ice or ended a pause.
- Going on while the GPU is lost, R and T while About is open, a shortcut with Caps Lock or Ctrl, About at seven window sizes, and Bonds at 2560 by 700.

Not tried: a real GPU, mouse, phone or pen, or any browser but Chromium.
