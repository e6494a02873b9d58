// Short ways to draw the shapes that the picture is made of.
import browser
import math { tau }

pub type Pen = CanvasRenderingContext2D

pub fn box(pen: Pen, color: Str, x: F64, y: F64, width: F64, height: F64) {
  pen.fill_style = color
  pen.fill_rect(x, y, width, height)
}

pub fn oval(pen: Pen, color: Str, x: F64, y: F64, across: F64, down: F64, turn: F64 = 0.0) {
  pen.fill_style = color
  pen.begin_path()
  pen.ellipse(x, y, across, down, turn, 0, tau)
  pen.fill()
}

pub fn disc(pen: Pen, color: Str, x: F64, y: F64, radius: F64) {
  pen.fill_style = color
  pen.begin_path()
  pen.arc(x, y, radius, 0, tau)
  pen.fill()
}

// Adds a circle to the present path, without joining it to what's there.
pub fn add_circle(pen: Pen, x: F64, y: F64, radius: F64) {
  pen.move_to(x + radius, y)
  pen.arc(x, y, radius, 0, tau)
}

pub fn polygon(pen: Pen, color: Str, corners: [(F64, F64)]) {
  pen.fill_style = color
  trace_through(pen, corners)
  pen.fill()
}

pub fn line(pen: Pen, color: Str, width: F64, corners: [(F64, F64)]) {
  trace_through(pen, corners)
  stroke(pen, color, width)
}

fn trace_through(pen: Pen, corners: [(F64, F64)]) {
  pen.begin_path()
  for (x, y) in corners { pen.line_to(x, y) }
}

pub fn stroke(pen: Pen, color: Str, width: F64) {
  pen.stroke_style = color
  pen.line_width = width
  pen.stroke()
}

// A doorway with a round top.
pub fn arch(pen: Pen, color: Str, middle: F64, top: F64, width: F64, height: F64) {
  pen.fill_style = color
  pen.begin_path()
  pen.round_rect(middle - width / 2.0, top, width, height, [width / 2.0, width / 2.0, 0.0, 0.0])
  pen.fill()
}

// A pool of lamplight, which is `strength` opaque at its middle.
pub fn glow(pen: Pen, x: F64, y: F64, radius: F64, strength: F64) {
  light = pen.create_radial_gradient(x, y, 0, x, y, radius)
  light.add_color_stop(0, "rgb(255 214 140 / {strength})")
  light.add_color_stop(0.4, "rgb(255 190 110 / {strength * 0.35})")
  light.add_color_stop(1, "rgb(255 180 100 / 0)")
  pen.fill_style = light
  pen.fill_rect(x - radius, y - radius, 2.0 * radius, 2.0 * radius)
}

// A number from 0 up to 1 that looks random, but is always the same for the same seed.
pub fn noise(seed: F64) -> F64 { ((seed * 12.9898).sin() * 43758.5453).floor_mod(1.0) }

pub fn pick(colors: [Str], seed: F64) -> Str {
  colors[(noise(seed) * F64(colors.size)).to_int_clamped(0, colors.size - 1)]
}

// The multiples of `step` from just before `left` to just after `right`, for things that repeat.
pub fn multiples(step: F64, left: F64, right: F64) -> List<F64> {
  first = (left / step).floor()
  count = ((right - left) / step).to_int_clamped(0, 10_000) + 3
  List.filled_by(count, i => (first + F64(i)) * step)
}
