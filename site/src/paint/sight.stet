// The sight, which shows where a throw will land. A player's eyes are here and not on the rider, so
// it also shows the shape of the loop.
import browser
import ../rules/camera { spot_of }
import ../rules/twirl { Twirl }
import ../rules/vector { Vector }
import ./colors
import ./pen { Pen, add_circle, disc, glow, stroke }

pub fn draw(pen: Pen, aim: Vector, whirl: Twirl?) {
  is_open = whirl?.stage() == :open
  color = if is_open { colors.gold } else { colors.cream }
  if is_open { glow(pen, aim.x, aim.y, 84.0, 0.5) }
  if whirl is some(twirling) { draw_ghost(pen, aim, twirling, color) }

  // The ring is wide enough to show round a fingertip.
  pen.begin_path()
  add_circle(
    pen,
    aim.x,
    aim.y,
    if whirl is some(twirling) { 22.0 + twirling.opening() } else { 16.0 },
  )
  stroke(pen, "rgb(20 8 40 / 0.55)", if is_open { 8.0 } else { 5.0 })
  stroke(pen, color, if is_open { 5.0 } else { 2.0 })
  disc(pen, colors.night, aim.x, aim.y, 3.5)
  disc(pen, color, aim.x, aim.y, 2.2)
}

fn draw_ghost(pen: Pen, aim: Vector, whirl: Twirl, color: Str) {
  points = whirl.shape()
  middle = vector.middle_of(points)
  pen.begin_path()
  for point in points {
    spot = spot_of(aim + point - middle)
    add_circle(pen, spot.x, spot.y, 2.0)
  }

  pen.global_alpha = whirl.lift()
  stroke(pen, "rgb(20 8 40 / 0.6)", 2.0)
  pen.fill_style = color
  pen.fill()
  pen.global_alpha = 1
}
