// The signs that show the balconies' wishes. Each hangs on the wall above its balcony's posts, and
// points down like a speech bubble, so that it isn't taken for the floor above's.
import browser
import math { pi, tau }
import ../rules/area { Area, Span }
import ../rules/beads { Color }
import ../rules/ironwork { Railing }
import ../rules/wishes { Wish }
import ./colors
import ./necklaces { shades_of }
import ./pen { Pen, add_circle, disc, line, stroke }

const half_width = 141.0
const half_height = 22.0
const point_height = 8.0
const border = 2.5

// How far above the rail the middle of the board is.
const hanging_height = 86.0

// All that the sign covers.
pub fn area_of(railing: Railing) -> Area {
  (x, y) = (railing.middle(), railing.rail - hanging_height)
  Area {
    across: Span { low: x - half_width - border / 2.0, high: x + half_width + border / 2.0 },
    down: Span {
      low: y - half_height - border / 2.0,
      high: y + half_height + point_height + border / 2.0,
    },
  }
}

pub fn draw(pen: Pen, railing: Railing, wish: Wish, is_granted: Bool) {
  pen.save()
  pen.translate(railing.middle(), railing.rail - hanging_height)
  draw_board(pen, is_granted)

  // The words are squeezed if a device's font would run into the picture or the tick.
  pen.font = "italic 700 23px Georgia, serif"
  pen.fill_style = if is_granted { "#2a1247" } else { colors.cream }
  pen.fill_text(wish.words, 7.0, 7.5, 198.0)
  if is_granted { draw_tick(pen, half_width - 19.0) } else { draw_star(pen, half_width - 19.0) }
  pen.translate(half_height - half_width, 0.0)
  draw_picture(pen, wish)
  pen.restore()
}

fn draw_board(pen: Pen, is_granted: Bool) {
  end = half_width - half_height
  pen.begin_path()
  pen.arc(-end, 0, half_height, pi / 2.0, 1.5 * pi)
  pen.arc(end, 0, half_height, -pi / 2.0, pi / 2.0)
  pen.line_to(11.0, half_height)
  pen.line_to(0, half_height + point_height)
  pen.line_to(-11.0, half_height)
  pen.close_path()
  sheen = pen.create_linear_gradient(0, -half_height, 0, half_height)
  sheen.add_color_stop(0, if is_granted { "#ffe58a" } else { "#4d2590" })
  sheen.add_color_stop(1, if is_granted { "#f5ae1b" } else { "#26104d" })
  pen.fill_style = sheen
  pen.fill()
  stroke(pen, if is_granted { "#7a4a08" } else { "#cdb9ee" }, border)
}

fn draw_tick(pen: Pen, x: F64) {
  disc(pen, "#0b7a45", x, 0.0, 14.0)
  line(pen, "#fff", 4.0, [(x - 7.0, 0.5), (x - 2.0, 6.0), (x + 7.0, -5.5)])
}

fn draw_star(pen: Pen, x: F64) {
  pen.begin_path()
  pen.move_to(x - 9.0, 0)
  for (across, down) in [(0.0, -9.0), (9.0, 0.0), (0.0, 9.0), (-9.0, 0.0)] {
    pen.quadratic_curve_to(x, 0, x + across, down)
  }

  pen.fill_style = "#a98be0"
  pen.fill()
}

// The picture is in a dark roundel at the origin, so it's the same on either color of board.
fn draw_picture(pen: Pen, wish: Wish) {
  disc(pen, colors.night, 0.0, 0.0, 20.0)
  match wish {
    :every_post => {
      draw_rail(pen, 10.0)
      for x in [-8.0, 8.0] { draw_ringed_post(pen, x, 10.0, :green) }
    }
    :chain_of_three => for (at, color) in [
      (-8.0, Color.pink),
      (0.0, Color.aqua),
      (8.0, Color.green),
    ] {
      draw_loop(pen, color, at, at, 6.5, 6.5)
    }
    :over_the_rail => {
      draw_loop(pen, :aqua, 0.0, 1.0, 7.5, 14.0)
      draw_rail(pen, -7.0)
    }
    :something_purple => {
      draw_loop(pen, :purple, 0.0, -2.0, 11.5, 11.5, bead: 3.0)
      disc(pen, shades_of(:purple).0, 0.0, 11.5, 5.0)
    }
    :one_of_each => {
      draw_loop(pen, :aqua, 8.0, 4.0, 4.0, 8.0)
      draw_rail(pen, 1.0)
      draw_ringed_post(pen, -6.0, 1.0, :green)
      draw_loop(pen, :pink, -6.0, 8.0, 4.0, 7.5)
    }
  }
}

fn draw_rail(pen: Pen, y: F64) { line(pen, colors.cream, 2.5, [(-15.0, y), (15.0, y)]) }

fn draw_ringed_post(pen: Pen, x: F64, foot: F64, color: Color) {
  line(pen, colors.cream, 2.5, [(x, foot), (x, foot / 3.0 - 13.0)])
  disc(pen, colors.lamplight, x, foot / 3.0 - 13.0, 3.2)
  draw_loop(pen, color, x, foot * 0.7 - 4.0, 5.5, 2.8)
}

// A string of little beads round an oval, as many as will fit.
fn draw_loop(pen: Pen, color: Color, x: F64, y: F64, across: F64, down: F64, bead: F64 = 1.8) {
  count = (pi * (across + down) / (2.0 * bead)).to_int_clamped(1, 99)
  pen.begin_path()
  for i in 0..count {
    angle = tau * F64(i) / F64(count)
    add_circle(pen, x + across * angle.sin(), y + down * angle.cos(), bead)
  }

  pen.fill_style = shades_of(color).0
  pen.fill()
}
