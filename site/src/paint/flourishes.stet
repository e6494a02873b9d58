// The things that celebrate a catch or a wish, or point out a chance of a catch.
import browser
import math { tau }
import ../rules/camera { Spot }
import ../rules/ironwork { Railing }
import ../rules/layout { Area, Label, Span }
import ../rules/news { News }
import ../rules/street
import ./colors
import ./pen { Pen, box, disc, glow, noise, polygon }

pub const callout_seconds = 1.8

const outline_width = 6.0

// A piece of news, at the place where it happened `age` seconds ago. `shift` is how far its words
// have been moved to find room, or none if they've gone early. The confetti and cheering go on.
pub data Callout { news: News, at: Spot, age: F64 = 0.0, shift: Spot? = Spot { x: 0.0, y: 0.0 } }

// How hard the people on a balcony are cheering, from 0 to 1.
pub fn cheer_on(balcony: Int, callouts: [Callout]) -> F64 {
  newest =
    callouts.last_where(callout => callout.news.event is :caught(held) and held.balcony == balcony)
  1.0 - ((newest?.age else callout_seconds) / callout_seconds).powi(3)
}

// The words rise as they age.
fn Callout.baseline(self) -> F64 { @at.y - 66.0 - 26.0 * (@age / callout_seconds).sqrt() }

fn Callout.font(self, growth: F64) -> Text {
  size = (if @news.points >= 50 or @news.subject is :balcony(_) { 27.0 } else { 19.0 }) * growth
  "italic 700 {size.to_fixed(0)}px Georgia, serif"
}

// What the words would cover if they were full grown and hadn't been moved, with a little to spare.
pub fn home_of(pen: Pen, callout: Callout) -> Area {
  pen.font = callout.font(1.0)
  ink = pen.measure_text(callout.news.headline())
  margin = outline_width / 2.0 + 1.0
  reach = max(ink.width / 2.0, max(ink.actual_bounding_box_left, ink.actual_bounding_box_right))
  (x, y) = (callout.at.x, callout.baseline())
  Area {
    across: Span { low: x - reach - margin, high: x + reach + margin },
    down: Span {
      low: y - ink.font_bounding_box_ascent - margin,
      high: y + ink.font_bounding_box_descent + margin,
    },
  }
}

// `homes` has one for each callout, and the newest is last.
pub fn fit_words(edit callouts: List<Callout>, homes: [Area], window: Area, covers: [Area]) {
  var labels = List<Label>()
  for i, callout in reverse callouts {
    // Words that have gone don't come back, and all the older ones went with them.
    shift = callout.shift else break
    labels.push(Label { home: homes[i], shift })
  }

  places = layout.arrange(labels, window, covers)
  for i, label in labels {
    callouts[callouts.size - 1 - i].shift = places.get(i).map(place => place.shift_from(label.home))
  }
}

pub fn draw_callout(pen: Pen, callout: Callout) {
  shift = callout.shift else return
  (x, y) = (callout.at.x + shift.x, callout.baseline() + shift.y)
  pen.global_alpha = min(1.0, 4.0 * (1.0 - callout.age / callout_seconds))
  pen.font = callout.font(min(1.0, 0.5 + 5.0 * callout.age))
  pen.stroke_style = colors.night
  pen.line_width = outline_width
  pen.stroke_text(callout.news.headline(), x, y)
  pen.fill_style = match callout.news.event {
    :wish_granted => "#5df0ac"
    :wish_lost => "#ff9d9d"
    else => if callout.news.points > 0 { colors.gold } else { "#e3d5f5" }
  }

  pen.fill_text(callout.news.headline(), x, y)
  pen.global_alpha = 1
}

// A better catch throws more confetti.
pub fn draw_confetti(pen: Pen, callout: Callout) {
  age = callout.age
  pen.global_alpha = min(1.0, 2.0 * (1.0 - age / callout_seconds))
  for piece in 0..callout.news.points / 3 {
    seed = F64(piece) + callout.at.x
    angle = tau * noise(seed)
    reach = (30.0 + 110.0 * noise(seed + 0.5)) * (1.0 - (-4.0 * age).exp())
    x = callout.at.x + reach * angle.cos()
    y = callout.at.y - 20.0 + reach * angle.sin() + 35.0 * age * age
    box(pen, colors.carnival[piece % 3], x, y, 5.0, 5.0 * (age * 11.0 + seed).sin())
  }

  pen.global_alpha = 1
}

// A balcony's string of bulbs lights up once it's holding a necklace.
pub fn draw_bulbs(pen: Pen, railing: Railing, is_lit: Bool, seconds: F64) {
  y = railing.rail + street.railing_height + 4.0
  count = ((railing.right - railing.left) / 22.0).to_int_clamped(1, 99)
  for bulb in 0..=count {
    x = railing.left + (railing.right - railing.left) * F64(bulb) / F64(count)
    if is_lit {
      disc(pen, "rgb(255 215 130 / 0.22)", x, y, 8.0 + 1.5 * (seconds * 4.0 + F64(bulb)).sin())
    }

    disc(pen, if is_lit { colors.cream } else { "#3d3152" }, x, y, 2.8)
  }
}

pub fn draw_sparkle(pen: Pen, at: Spot, seconds: F64) {
  (x, y) = (at.x, at.y + 4.0)
  ray = 11.0 + 3.5 * (seconds * 5.0 + x).sin()
  glow(pen, x, y, 28.0, 0.6)
  polygon(pen, "#fff", [(x - ray, y), (x, y - 2.0), (x + ray, y), (x, y + 2.0)])
  polygon(pen, "#fff", [(x, y - ray), (x - 2.0, y), (x, y + ray), (x + 2.0, y)])
}

pub fn draw_pointers(pen: Pen, railing: Railing) {
  y = railing.rail + street.railing_height / 2.0
  for (x, away) in [(railing.left - 8.0, -14.0), (railing.right + 8.0, 14.0)] {
    polygon(pen, colors.gold, [(x, y), (x + away, y - 10.0), (x + away, y + 10.0)])
  }
}
