// The neighbors on the balconies, and the crowd along the road.
import browser
import math { pi }
import ../rules/camera { Camera }
import ../rules/ironwork { Railing }
import ./colors
import ./pen { Pen, disc, line, multiples, noise, oval, pick, polygon }

const skins: List<Str> = ["#f2c29b", "#d99a6c", "#a9683f", "#7a4629", "#5c3420"]
const clothes: List<Str> = ["#5b3aa0", "#1d7a5a", "#a8324f", "#2d5f9e", "#cdbfd8", "#3a2a55"]
const hair: List<Str> = ["#1d1220", "#3d2218", "#8a4a22", "#d8d0d8"]

// People stand well clear of the posts, so as not to hide them.
fn standing_places(railing: Railing) -> List<F64> {
  multiples(47.0, railing.left, railing.right).filter(x => {
    railing.left + 18.0 < x < railing.right - 18.0
      and railing.posts.all(post => (post - x).abs() > 40.0)
      and noise(x + railing.rail) < 0.72
  })
}

// `cheer` is from 0 for people who are only watching to 1 for people who are jumping for joy.
pub fn draw_neighbors(pen: Pen, railing: Railing, cheer: F64, seconds: F64) {
  for x in standing_places(railing) {
    seed = x + railing.rail
    jump = cheer * 9.0 * (seconds * 8.0 + seed).sin().abs()
    pen.save()
    pen.translate(x, railing.rail + 44.0 + 5.0 * noise(seed + 5.0) - jump)
    pen.rotate(0.035 * (seconds * 2.6 + seed).sin())
    draw_neighbor(pen, seed, cheer, seconds)
    pen.restore()
  }
}

// The feet are at the origin.
fn draw_neighbor(pen: Pen, seed: F64, cheer: F64, seconds: F64) {
  (skin, shirt) = (pick(skins, seed + 1.0), pick(clothes, seed + 2.0))
  for side in [-1.0, 1.0] {
    line(pen, "#261a3d", 8.0, [(side * 5.0, -3.0), (side * 5.0, -36.0)])
    raised = if noise(seed + side * 7.0) < 0.3 { 1.0 } else { min(1.0, cheer * 3.0) }
    wave = raised * 4.0 * (seconds * 5.0 + seed + side).sin()
    elbow = (side * 17.0, -50.0 - 21.0 * raised)
    line(pen, skin, 5.0, [elbow, (side * (13.0 + 6.0 * raised) + wave, -41.0 - 47.0 * raised)])
    line(pen, shirt, 7.0, [(side * 8.0, -62.0), elbow])
  }

  line(pen, shirt, 22.0, [(0.0, -42.0), (0.0, -57.0)])
  disc(pen, pick(hair, seed + 3.0), 0.0, -81.0, 10.0 + 2.5 * noise(seed + 6.0))
  oval(pen, skin, 0.0, -77.5, 8.5, 9.0)
  color = pick(colors.carnival, seed + 4.0)
  if noise(seed + 8.0) < 0.45 { draw_mask(pen, color, 0.0, -80.0) }
  if noise(seed + 9.0) < 0.25 {
    polygon(pen, color, [(-7.0, -88.0), (2.0, -108.0), (8.0, -87.0)])
  }

  for side in [-3.5, 3.5] { disc(pen, colors.iron, side, -79.5, 1.2) }
  draw_smile(pen, "#5a1626", 0.0, -75.0, 2.4 + 2.6 * cheer)
}

pub fn draw_smile(pen: Pen, color: Str, x: F64, y: F64, depth: F64) {
  pen.fill_style = color
  pen.begin_path()
  pen.ellipse(x, y, 3.8, depth, 0, 0, pi)
  pen.fill()
}

pub fn draw_mask(pen: Pen, color: Str, x: F64, y: F64) {
  for side in [-1.0, 1.0] {
    oval(pen, color, x + side * 4.8, y, 6.0, 3.6, turn: -side * 0.25)
  }
}

// The near side of the road, where the crowd has its back to us. It's closer than the houses, so it
// passes faster.
pub fn draw_crowd(pen: Pen, camera: Camera, seconds: F64) {
  shadow = "#0e0620"
  left = camera.left * 1.35
  pen.save()
  pen.translate(camera.left - left, max(camera.bottom(), 760.0))
  for x in multiples(44.0, left - 44.0, left + camera.width) {
    y = -20.0 - 16.0 * noise(x) + 2.5 * (seconds * 6.0 + x).sin()
    oval(pen, shadow, x, y + 44.0, 28.0, 33.0)
    disc(pen, shadow, x, y, 13.0)
    if noise(x + 1.0) < 0.4 {
      hand = x + 26.0 + 6.0 * (seconds * 4.0 + x).sin()
      line(pen, shadow, 8.0, [(x + 18.0, y + 24.0), (x + 27.0, y - 2.0), (hand, y - 26.0)])
      disc(pen, shadow, hand, y - 28.0, 6.0)
    }
  }

  pen.restore()
}
