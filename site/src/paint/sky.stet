// The evening sky, and the far side of town. The further off a thing is, the slower it passes.
import browser
import math { tau }
import ../rules/camera { Camera }
import ../rules/street
import ./colors
import ./pen { Pen, box, disc, glow, multiples, noise, pick, polygon, stroke }

const skyline = "#3a1c58"

pub fn draw(pen: Pen, camera: Camera, seconds: F64) {
  dusk = pen.create_linear_gradient(0, camera.top, 0, 520)
  dusk.add_color_stop(0, "#120a33")
  dusk.add_color_stop(0.45, "#3d1a68")
  dusk.add_color_stop(0.78, "#a53c7c")
  dusk.add_color_stop(1, "#f5905c")
  pen.fill_style = dusk
  pen.fill_rect(camera.left, camera.top, camera.width, street.ground - camera.top)
  draw_stars(pen, camera, seconds)
  draw_moon(pen, camera.left + camera.width * 0.36, camera.top * 0.5 + 120.0)

  pen.save()
  pen.translate(camera.left * 0.75, 0)
  left = camera.left * 0.25
  for x in multiples(64.0, left - 64.0, left + camera.width) { draw_far_house(pen, x) }
  draw_cathedral(pen, 130.0)
  pen.restore()
}

fn draw_stars(pen: Pen, camera: Camera, seconds: F64) {
  for star in 1..=70 {
    seed = F64(star)
    x = camera.left + noise(seed) * camera.width
    y = camera.top + noise(seed + 0.3) * (280.0 - camera.top)
    size = 1.0 + 1.2 * noise(seed + 0.6)
    pen.global_alpha = 0.55 + 0.4 * (seconds * size + seed).sin()
    box(pen, colors.cream, x, y, size, size)
  }

  pen.global_alpha = 1
}

fn draw_moon(pen: Pen, x: F64, y: F64) {
  glow(pen, x, y, 130.0, 0.35)
  disc(pen, colors.cream, x, y, 30.0)
  disc(pen, "#f1dfba", x - 9.0, y - 8.0, 7.0)
  disc(pen, "#f1dfba", x + 11.0, y + 5.0, 4.5)
  disc(pen, "#f1dfba", x - 3.0, y + 15.0, 3.5)
}

fn draw_far_house(pen: Pen, x: F64) {
  top = 430.0 + 70.0 * noise(x)
  box(pen, skyline, x, top, 65.0, street.ground - top)
  polygon(pen, skyline, [(x - 4.0, top + 1.0), (x + 32.0, top - 20.0), (x + 68.0, top + 1.0)])
  box(pen, "#e9a35e", x + 12.0 + 32.0 * noise(x + 1.0), top + 16.0, 6.0, 10.0)
}

fn draw_cathedral(pen: Pen, x: F64) {
  box(pen, skyline, x - 70.0, 380.0, 140.0, 200.0)
  for (aside, top) in [(-58.0, 255.0), (0.0, 175.0), (58.0, 255.0)] {
    middle = x + aside
    box(pen, skyline, middle - 16.0, top + 95.0, 32.0, 150.0)
    polygon(pen, skyline, [(middle - 19.0, top + 96.0), (middle, top), (middle + 19.0, top + 96.0)])
  }

  disc(pen, "#f3bd72", x, 305.0, 8.0)
}

// Each rocket bursts every two and a half seconds, in a new place.
pub fn draw_fireworks(pen: Pen, camera: Camera, seconds: F64) {
  for rocket in 0..5 {
    time = seconds / 2.5 + F64(rocket) / 5.0
    (seed, age) = (time.floor() * 5.0 + F64(rocket), time.floor_mod(1.0))
    x = camera.left + camera.width * noise(seed)
    y = camera.top + 70.0 + (150.0 - camera.top) * noise(seed + 0.5) + 30.0 * age * age
    radius = 95.0 * (1.0 - (-5.0 * age).exp())
    pen.begin_path()
    for spark in 0..22 {
      angle = tau * F64(spark) / 22.0
      reach = radius * (if spark % 2 == 0 { 1.0 } else { 0.7 })
      pen.move_to(x + reach * angle.cos(), y + reach * angle.sin())
      pen.line_to(x + 0.8 * reach * angle.cos(), y + 0.8 * reach * angle.sin())
    }

    pen.global_alpha = 1.0 - age
    stroke(pen, pick(["#d9a6ff", "#5df0ac", colors.gold], seed), 2.5)
  }

  pen.global_alpha = 1
}
