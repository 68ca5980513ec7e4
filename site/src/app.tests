import shading { vec2 }
import test_tabs { becomes_true, css, open_tab, wait }
import ./first_day { clearing }
import ./geysers
import ./lattice
import ./visit { Visit, canvas, is_ice, is_rust, is_water }

with test_tabs

test "a browser with no GPU is told so" {
  expect open_tab("/").is_visible("This page needs WebGPU.")
}

test "pale ice lies under a dark sky, where Jupiter is full at high tide and then hides the sun" {
  set_time_limit(20m)
  var visit = Visit()
  visit.run(0.3)
  noon_ice = visit.color_at(clearing)
  expect is_ice(noon_ice)
  expect visit.tab.color_at(canvas, 300, 20).b < 40
  expect visit.tab.color_at(canvas, 700, 100).r > 150

  // The sun is on its way toward Jupiter from the left.
  visit.run(0.36)
  expect List
    .filled_by(60, k => visit.tab.color_at(canvas, 300 + F64(k) * 4, 135))
    .any(color => color.b > 240)

  visit.run(0.11)
  expect visit.tab.color_at(canvas, 700, 100).r < 60
  expect 40 < visit.color_at(clearing).r < noon_ice.r - 50
}

test "a nick shows dark water, which freezes into a rusty ridge" {
  set_time_limit(20m)
  var visit = Visit()
  visit.run(0.2)
  expect is_ice(visit.color_at(clearing))

  visit.touch_page([clearing])
  visit.run(0.08)
  expect is_water(visit.color_at(clearing))

  visit.run(1.05)
  expect is_rust(visit.color_at(clearing))
}

test "cracks run with glinting tips, and stop when the slider takes the tide away" {
  set_time_limit(20m)
  var visit = Visit()
  visit.run(0.25)
  expect visit.report() == "Day 1 · High tide · {first_day.cracks} cracks running"
  expect visit.twin.open_ends().all(end => visit.color_at(end.tip).r > 240)

  // The dial's moon is stretched the way that the ice is, which is nearly up and down.
  dial = visit.tab.bounding_box(css(".dial ellipse"))
  expect dial.height > dial.width * 1.2

  visit.set_both_tides(0)
  visit.run(0.1)
  expect visit.tab.is_visible("0%")
    and visit.report() == "Day 1 · No tide · {first_day.cracks} cracks at rest"
  expect visit.twin.open_ends().all(end => visit.color_at(end.tip).r < 230)
}

test "the page opens on three cracks, and a tap makes one, which runs, rests and heals" {
  set_time_limit(20m)
  var visit = Visit()
  expect visit.crack_words() == "{first_day.cracks} cracks running"

  visit.tab.set_gpu_drawing(false)
  visit.set_both_tides(0)
  expect becomes_true(20s, () => visit.crack_words() == "No open cracks")
  visit.touch_page([clearing])
  var said = List<Text>()
  for _ in 0..90 {
    wait(100ms)
    words = visit.crack_words()
    if said.last() != words { said.push(words) }
  }

  expect said == ["1 crack running", "1 crack at rest", "No open cracks"]
}

test "water turns to ice while time runs, and the two always add up to the same total" {
  set_time_limit(20m)
  var visit = Visit()
  (ice, water) = (visit.ice(), visit.water())
  expect ice > water and ice + water == 27_000

  visit.tab.click("Pause")
  visit.tab.set_gpu_drawing(false)
  wait(3s)
  expect visit.ice() == ice and visit.report().contains("Rising tide")

  visit.tab.click("Pause")
  visit.run(0.82)
  expect visit.report() == "Day 2 · Slack tide · {first_day.cracks} cracks at rest"
  expect visit.ice() - ice == water - visit.water() > 0
  expect visit.water() == visit.twin.ledger.reserve
  expect visit.tab.has_text(css(".balance"), "= 27,000")
}

test "a meteor streaks down, lands in a flash, and leaves bright frost" {
  set_time_limit(20m)
  var visit = Visit()
  visit.tab.click("Meteors")
  visit.twin.meteor_aim = visit.camera().center
  visit.run_until(twin => twin.shower.meteors.any(meteor => meteor.age >= -18))
  meteor = visit.twin.shower.meteors[0]
  bare = visit.color_at(meteor.at + vec2(0, 2.6))
  (x, y) = visit.pixel_of(meteor.at)
  behind = F64(meteor.age - 4) / 40 * 600
  streak = visit.tab.color_at(canvas, x + behind * 0.5, y + behind * 0.7)
  expect streak.r > streak.b + 40

  visit.run(0.01)
  expect visit.color_at(meteor.at).r > 245

  visit.run(0.08)
  expect visit.color_at(meteor.at + vec2(0, 2.6)).r > bare.r + 5
}

test "up close, a slack bond is blue, one past its limit is gold, and a broken one is gone" {
  set_time_limit(20m)
  var visit = Visit()
  visit.zoom_both_in_on(vec2(52, 56))
  visit.tab.click("Bonds")
  visit.run(0.2)

  loads = visit.twin.sheet.loads()
  nearest =
    visit.twin.open_ends().min_by(end => (end.tip - vec2(52, 56)).length()) else panic("none")
  near = lattice.bonds_near(nearest.tip).filter(bond => lattice.link_of(bond).span.length() > 0.9)
  slack = near.first_where(bond => 0 < loads[bond] < 0.6) else panic("no bond is slack")
  strained = near.first_where(bond => loads[bond] > 1.2) else panic("no bond is strained")
  broken = near.first_where(bond => loads[bond] < 0) else panic("no bond is broken")
  colors = [slack, strained, broken].map(bond => {
    link = lattice.link_of(bond)
    visit.color_at(lattice.home(link.from) + link.span / 2)
  })

  expect colors[0].b > 90 and colors[0].r < 70
  expect colors[1].r > 220 and colors[1].b < 130
  expect colors[2].r < 50 and colors[2].b < 60
}

test "in the eclipse, open water glows and geysers stand over it" {
  set_time_limit(20m)
  var visit = Visit()
  visit.run(0.79)
  expect visit.twin.open_ends().all(end => visit.color_at(end.openings[5].seam.to).b > 200)

  vents = geysers.vents(visit.twin)
  shining = vents.count(vent => visit.color_at(vent.at - vec2(0, 3)).g > 150)
  expect vents.size > 8 and shining > vents.size / 2
  expect visit.color_at(clearing).g < 130
}

test "a thaw wets the ice, melts a ridge away, and returns its water" {
  set_time_limit(20m)
  var visit = Visit()
  (from, to) = (vec2(100, 60), vec2(112, 72))
  speck = visit.twin.ledger.ridges.last_where(speck => lattice.way(speck.seam.to, to).length() < 3)
  place = speck?.seam.to else panic("there's no ridge to thaw")
  visit.run(0.02)
  expect is_rust(visit.color_at(place))

  water = visit.water()
  visit.tab.click("Thaw")
  expect visit.tab.is_visible("Drag over ridges to melt them back into water.")
  visit.touch_page([from, to])
  visit.run(0.02)
  expect visit.water() > water + 30
  expect List
    .filled_by(20, k => visit.color_at(from.mix(to, F32(k) / 20)))
    .any(color => color.r < 80)

  visit.run(0.25)
  expect is_ice(visit.color_at(place))
    and visit.crack_words().starts_with("{first_day.cracks} cracks")
}

test "where a scratch crosses an old ridge, its own dark young ridge ends up on top" {
  set_time_limit(20m)
  var visit = Visit()
  old_speck = visit.twin.ledger.ridges.first_where(
    speck => lattice.way(speck.seam.to, vec2(86, 66)).length() < 4
  )
  crossing = old_speck?.seam.to else panic("there's no ridge to cross")
  visit.set_both_tides(0)
  visit.run(0.02)
  weathered = visit.color_at(crossing)
  expect weathered.r > weathered.b + 25 and 120 < weathered.g < 160

  visit.touch_page([crossing - vec2(6, 0), crossing + vec2(10, 0), crossing + vec2(30, 0)])
  visit.zoom_both_in_on(crossing)
  visit.run(0.36)
  expect is_rust(visit.color_at(crossing)) and visit.color_at(crossing).g < 100
}
