# Reviews

## 2027-01-08, at 56e8bd0

Three bugs, each seen on the page in Chromium, with a software GPU. The window is 1280 by 800 unless another size is given.

### Bugs, worst first

**1. After a zoom that changes nothing on screen, the same nick makes a different crack.**

- Input: turn Meteors off and leave the tide at 60%. Rewind to Day 1.25, go on from there, and press Enter on the ice before the moon takes a step. Let it run, and look back at Day 3.50. Do that twice. Then do it a third time, but first press minus on the ice during Rewind. The view is already zoomed all the way out, so it doesn't move.
- Right answer: the same cracks and figures all three times. README.md says that "the same settings and touches bring the same cracks and meteors", and that looking around doesn't touch the ice. Its one exception is where meteors fall, and they're off.
- What it did: the first two runs show 21,615 ice and 5,385 water, with the cracks on their trace. The third shows 21,652 and 5,348, and the nick's two tips are over 100 pixels from where they were. Other cracks have changed course too. A viewer who is comparing two runs would blame the tide.
- It needs no touch at all. With Meteors on, go on from Day 1.20: Day 4.00 has 21,665 ice, both times that it was tried. After one notch of the wheel outward, which doesn't move the view either, it has 21,739.

**2. "Turn on Rewind, and then … press Enter" lights nothing.**

- Input: open the page, Tab to the ice, and press R, Home (for Day 1.20) and Enter. It's the same without Home.
- Right answer: the ridge in the middle lights, and the hint reads "This ridge froze here 19.5 days ago." About and README.md give just these steps for the keyboard, and the ticket says that during Rewind, Enter points.
- What it did: nothing lights, and the hint reads "During Rewind, taps, drags and Enter do nothing to the ice", so it seems that Enter isn't meant to work. It does work after Shift+Tab, but nothing tells a viewer who had already tabbed to the ice to go back to it.

**3. After the window changes size, a ridge that isn't under the mouse stays lit.** This one is small, since any move of the mouse ends it.

- Input: in a window of 960 by 600, rewind to Day 1.20 and rest the mouse at pixel (505, 241), on a scar. Make the window 700 by 1000 without moving the mouse, which is then in the sky.
- Right answer: nothing is lit. README.md says that the mouse points at its spot in the window, and that the light keeps up as the view moves and goes when the pointer leaves the ice.
- What it did: the hint still reads "This ridge froze here 18.5 days ago." Likewise from 1280 by 800 to 1920 by 1080, as on going full screen, with the mouse at (674, 321): it still reads 18.5, and 6.8 once the mouse moves by a pixel.

### For the owner to decide

- **Should a ridge that's too worn to see still light?** Leave a visit alone until about Day 18.5, and point at pixel (1170, 429), where the picture shows bare ice. A ridge lights, "31.9 days" old, whose speck there has 1/1800 of its height left. The proof counts a speck as worn away only at a height of 0.
- **Should smaller phones get the sideways layout?** It starts at 640 wide. At 568 by 320, with Rewind and a trace, the controls are 230 high. They hide the middle of the ice and clip the hint, where the age is given.
- **Should a held key switch just once?** Each repeat of a held P turns Pause on or off again, whereas a held Enter acts once.
- **Should a pen's tap last?** In Rewind, the light goes when a hovering pen moves on to the controls, so it can't be kept while Time is moved, as a finger's can. This was tried with simulated pen events.

### Tried, and found sound

- Three random runs of about 12 days at full tide, with bursts of 100 nicks, long scribbles, thaws and going on from the past, and up to 800 cracks open. The total stayed 27,000, ridges stayed in order of age and height, and broken bonds and openings were equal in number. At 18,000 places, pointing found a ridge just when a plain search did. The run that ended with 800 open had healed 13 days later.
- The gap in the stretch proof, for ends that part by more than 1. Eighty taps in one small patch fling specks farther than that, but it only shows as a pool of open water.
- Going on twice from one stop with the view left alone, opening About in the middle of a drag, nicks under tides of 5% to 22%, and the lit picture on Day 24, both zoomed out and in.
- The controls at twelve window sizes, from 320 by 568 to 1024 by 768. Both of the sizes that README.md names are as it says.

Not tried: a real GPU, phone or pen.
