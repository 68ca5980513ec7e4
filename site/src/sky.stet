// The sky over the horizon. Europa always turns one face to Jupiter, so Jupiter stays in its place,
// and only swells and rocks a little as the orbit carries the moon nearer and farther.
import math { tau }
import shading {
  Rgb, Vec2, Vec3, cos, direction, exp, floor, mix, noise, random, rgb, round, saturate, sin,
  smoothstep, sqrt, vec2, vec3,
}
import ./scene { Scene }

data Disk { center: Vec2, radius: F32 }

fn jupiter(scene: Scene) -> Disk {
  room = min(scene.camera.aspect / 1.4, 1).sqrt()
  Disk {
    center: vec2(scene.camera.aspect * 0.23 + sin(scene.tide.hour * tau) * 0.006, 0.235),
    radius: mix(0.195, 0.21, scene.tide.swell()) * room,
  }
}

// The sun is only in the window for a while on each side of the eclipse. It skims the horizon, so
// that it passes under the words at the top left, and its halo ends short of them.
fn sun_spot(scene: Scene) -> Vec2 {
  from_midnight = scene.tide.hour - round(scene.tide.hour)
  jupiter(scene).center + vec2(from_midnight * 2.4 + from_midnight.powi(3) * 40, -0.01)
}

pub fn color_at(spot: Vec2, scene: Scene) -> Rgb {
  planet = jupiter(scene)
  outside = (spot - planet.center).length() - planet.radius
  haze = rgb(0.012, 0.03, 0.075) * exp(min(scene.camera.depth(spot), 0) * 14)
  space = rgb(0.003, 0.005, 0.012) + stars(spot, scene) + sunshine(spot, scene)

  // In an eclipse, sunlight bends through Jupiter's air and rings it.
  ring = rgb(1.8, 0.7, 0.3) * (scene.light.night * exp(outside.abs() * -330))
  if outside > scene.pixel { return space + haze + ring }

  face = jupiter_at((spot - planet.center) / planet.radius, scene)
  space.mix(face, smoothstep(scene.pixel, -scene.pixel, outside)) + haze + ring
}

// Each small square of sky has one star, and most of those are too faint to see.
fn stars(spot: Vec2, scene: Scene) -> Rgb {
  squares: F32 = 70
  square = (spot * squares).map(floor)
  seed = (square.x.to_int_clamped(-999, 999) + square.y.to_int_clamped(0, 999) * 2000) * 4
  star = (square + vec2(random(seed), random(seed + 1)) * 0.6 + 0.2) / squares
  shine = smoothstep(max(scene.pixel * 1.3, 0.0014), 0, (spot - star).length())
  rgb(0.7, 0.8, 1).mix(rgb(1, 0.8, 0.6), random(seed + 2)) * (shine * random(seed + 3).powi(18))
}

const halo_radius: F32 = 0.065

fn sunshine(spot: Vec2, scene: Scene) -> Rgb {
  offset = spot - sun_spot(scene)
  streak = exp(offset.y.abs() * -500 - offset.x.abs() * 22)
  halo = max(1 - offset.length() / halo_radius, 0).powi(3) * 0.4
  rgb(1, 0.85, 0.65) * (exp(offset.length() * -220) * 14 + halo + streak)
}

// `at` is measured from the middle of the disk, in radii.
fn jupiter_at(at: Vec2, scene: Scene) -> Rgb {
  upright = at.rotate(direction(-0.16))
  normal = Vec3.of(upright, sqrt(max(1 - at.length_squared(), 0.0001)))
  sunward = vec3(sin(scene.tide.hour * tau), -0.1, -cos(scene.tide.hour * tau))
  daylight = smoothstep(-0.12, 0.9, normal.dot(sunward)) * mix(0.45, 1.05, normal.z)
  on_map = vec2(normal.x.atan2(normal.z), normal.y)
  clouds(on_map, scene.tide.bearing) * (rgb(0.03, 0.03, 0.045) + daylight)
}

const cream = rgb(0.82, 0.68, 0.5)
const ochre = rgb(0.42, 0.2, 0.085)
const polar_gray = rgb(0.24, 0.22, 0.22)
const spot_red = rgb(0.66, 0.19, 0.06)
const red_spot = vec2(-0.35, -0.27)

// Belts and zones slide past each other, and are wound up around the Great Red Spot.
fn clouds(on_map: Vec2, drift: F32) -> Rgb {
  from_spot = (on_map - red_spot) * vec2(1, 1.9)
  swirl = direction(smoothstep(0.32, 0.05, from_spot.length()) * 4)
  at = red_spot + from_spot.rotate(swirl) / vec2(1, 1.9)
  blown = vec2(at.x - drift * 0.6 + sin(at.y * 14) * 0.1, at.y)
  eddies = noise(blown * vec2(7, 16)) * 0.6
    + noise(blown * vec2(19, 40)) * 0.28
    + noise(blown * vec2(50, 90)) * 0.12
  latitude = at.y + (eddies - 0.5) * 0.075
  belt = saturate(sin(latitude * 19 + 3.4) * 0.55 + noise(vec2(latitude * 48, 3)) * 0.8)
  cream
      .mix(ochre, belt)
      .mix(polar_gray, smoothstep(0.55, 1, latitude.abs()) * 0.8)
      .mix(spot_red, smoothstep(0.18, 0.13, from_spot.length()) * 0.92)
    * mix(0.8, 1.15, eddies)
}
