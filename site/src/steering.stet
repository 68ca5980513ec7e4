// Moves the view, as the wheel, the keys or a drag that rolls the globe ask.
import extra/gestures { Motion }
import ./rewind
import ./tide { Pull }
import ./viewpoint { Viewpoint }
import ./window_size { WindowSize }

var viewpoint = Viewpoint()
pub live camera = @viewpoint.camera

pub fn fit(size: WindowSize, pull: Pull) { @viewpoint.fit(size.aspect(), pull) }

pub fn follow(motion: Motion, size: WindowSize) {
  (from, to) = size.ends_of(motion)
  if rewind.is_on {
    @viewpoint.follow_in_rewind(from, to, motion.scale)
  } else {
    @viewpoint.follow(from, to, motion.scale)
  }
}

pub fn hear_wheel(event: PointerEvent) {
  follow(gestures.wheel(event, always_zooms: true), WindowSize.of(event))
}

pub fn hear_key(event: KeyEvent) {
  size = WindowSize.with_aspect(@camera.aspect)
  if gestures.key(event, size.width, size.height) is some(motion) { follow(motion, size) }
}
