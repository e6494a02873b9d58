// The things that celebrate a catch or a wish, or point out a chance of a catch.
import browser
import math { tau }
import ../callouts/callout { Callout, callout_seconds }
import ../rules/camera { Spot }
import ../rules/ironwork { Railing }
import ./colors
import ./pen { Pen, box, disc, glow, noise, polygon }

// How hard the people on a balcony are cheering, from 0 to 1.
pub fn cheer_on(balcony: Int, callouts: [Callout]) -> F64 {
  newest =
    callouts.last_where(callout => callout.news.event is :caught(held) and held.balcony == balcony)
  1.0 - ((newest?.age else callout_seconds) / callout_seconds).powi(3)
}

// A better catch throws more confetti.
pub fn draw_confetti(pen: Pen, callout: Callout) {
  age = callout.age
  pen.global_alpha = min(1.0, 2.0 * (1.0 - age / callout_seconds))
  for piece in 0..callout.news.points / 3 {
    seed = F64(piece) + callout.at.x
    angle = tau * noise(seed)
    reach = (30.0 + 110.0 * noise(seed + 0.5)) * (1.0 - (-4.0 * age).exp())
    x = callout.at.x + reach * angle.cos()
    y = callout.at.y - 20.0 + reach * angle.sin() + 35.0 * age * age
    box(pen, colors.carnival[piece % 3], x, y, 5.0, 5.0 * (age * 11.0 + seed).sin())
  }

  pen.global_alpha = 1
}

// A balcony's string of bulbs lights up once it's holding a necklace.
pub fn draw_bulbs(pen: Pen, railing: Railing, is_lit: Bool, seconds: F64) {
  y = railing.floor() + 4.0
  count = (railing.width() / 22.0).to_int_clamped(1, 99)
  for bulb in 0..=count {
    x = railing.left + railing.width() * F64(bulb) / F64(count)
    if is_lit {
      disc(pen, "rgb(255 215 130 / 0.22)", x, y, 8.0 + 1.5 * (seconds * 4.0 + F64(bulb)).sin())
    }

    disc(pen, if is_lit { colors.cream } else { "#3d3152" }, x, y, 2.8)
  }
}

pub fn draw_sparkle(pen: Pen, at: Spot, seconds: F64) {
  (x, y) = (at.x, at.y + 4.0)
  ray = 11.0 + 3.5 * (seconds * 5.0 + x).sin()
  glow(pen, x, y, 28.0, 0.6)
  polygon(pen, "#fff", [(x - ray, y), (x, y - 2.0), (x + ray, y), (x, y + 2.0)])
  polygon(pen, "#fff", [(x, y - ray), (x - 2.0, y), (x, y + ray), (x + 2.0, y)])
}

pub fn draw_pointers(pen: Pen, railing: Railing) {
  y = railing.rail + ironwork.railing_height / 2.0
  for (x, away) in [(railing.left - 8.0, -14.0), (railing.right + 8.0, 14.0)] {
    polygon(pen, colors.gold, [(x, y), (x + away, y - 10.0), (x + away, y + 10.0)])
  }
}
