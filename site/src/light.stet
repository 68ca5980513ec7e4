// The light on the ice. We're near the pole, so the sun circles the horizon once a day, and passes
// behind Jupiter while the tide is slack.
import math { tau }
import shading { Rgb, Vec2, Vec3, direction, rgb, saturate, smoothstep, vec2 }
import ./tide { Tide }

// `sunward` lies along the ice. `night` runs from 0.0 to 1.0, at the depth of the eclipse.
pub data Light { sunward: Vec2, sun: Rgb, night: F32 }

const skylight = rgb(0.1, 0.18, 0.34)

pub fn Light.new(tide: Tide) -> Light {
  from_midnight = min(tide.hour, 1 - tide.hour)
  night = smoothstep(0.13, 0.01, from_midnight)
  color = rgb(1.0, 0.72, 0.52).mix(rgb(1.16, 1.04, 0.86), smoothstep(0.05, 0.3, from_midnight))
  Light { sunward: direction((tide.hour - 0.25) * tau), sun: color * (1 - 0.9 * night), night }
}

// How a surface of this color looks, where the ground rises by `slope`.
pub fn Light.on(self, color: Rgb, slope: Vec2) -> Rgb {
  facing = Vec3.of(-slope, 1).normalize_or_zero().dot(Vec3.of(@sunward * 0.85, 0.52))
  color * (skylight + @sun * (saturate(facing) * 1.75))
}

// The globe is brightest on the side that's toward the sun, and falls into blue shade on the other.
pub fn Light.over_globe(self, uv: Vec2) -> Rgb {
  sunny = (uv - 0.5).dot(@sunward * vec2(1, 0.3)) - (uv - vec2(0.5, 0.3)).length_squared() * 1.2
  rgb(0.3, 0.38, 0.55).mix(rgb(1.15, 1.1, 1.05), smoothstep(-1, 0.25, sunny))
}
