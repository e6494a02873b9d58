// The balconies. A floor is drawn behind the people and beads that are on it, and its ironwork in
// front of them.
import browser
import math { pi }
import ../rules/camera { spot_of }
import ../rules/ironwork { Post, Railing, frieze_height, railing_height }
import ../rules/street { balcony_depth }
import ../rules/vector { Vector }
import ./colors { iron }
import ./pen { Pen, add_circle, box, glow, line, stroke }

pub fn draw_floor(pen: Pen, railing: Railing) {
  front = railing.floor()
  back = spot_of(Vector { y: front, z: -balcony_depth }).y
  box(pen, "#6b4a5e", railing.left, back, railing.width(), front - back)
  box(pen, "rgb(15 5 35 / 0.22)", railing.left, front, railing.width(), frieze_height + 6.0)
}

pub fn draw_ironwork(pen: Pen, railing: Railing) {
  floor = railing.floor()
  draw_lace(pen, railing)
  draw_frieze(pen, railing, floor + 7.0)
  box(pen, iron, railing.left - 3.0, floor, railing.width() + 6.0, 8.0)
  line(pen, iron, 4.0, [(railing.left, floor), (railing.left, railing.rail)])
  line(pen, iron, 4.0, [(railing.right, floor), (railing.right, railing.rail)])
  line(pen, iron, 6.0, [(railing.left, railing.rail), (railing.right, railing.rail)])
  shine = railing.rail - 1.8
  line(pen, "#75648f", 1.2, [(railing.left, shine), (railing.right, shine)])
  for x in railing.posts { draw_post(pen, railing.post_at(x)) }
}

// The middles of equal panels that fill the railing, and the width of each.
fn panels(railing: Railing, about: F64) -> (List<F64>, F64) {
  count = (railing.width() / about).round().to_int_clamped(1, 99)
  width = railing.width() / F64(count)
  (List.filled_by(count, i => railing.left + width * (F64(i) + 0.5)), width)
}

// Each panel has two pairs of scrolls, back to back.
fn draw_lace(pen: Pen, railing: Railing) {
  (middles, width) = panels(railing, 30.0)
  (top, bottom) = (railing.rail + 10.0, railing.floor() - 6.0)
  pen.begin_path()
  pen.rect(railing.left, top, railing.width(), bottom - top)
  for x in middles {
    pen.move_to(x + width / 2.0, railing.rail)
    pen.line_to(x + width / 2.0, railing.floor())
    for side in [-1.0, 1.0] {
      for (y, reach) in [(top, 1.0), (bottom, -1.0)] {
        pen.move_to(x, (top + bottom) / 2.0)
        pen.bezier_curve_to(
          x + side * 19.0,
          y + reach * 12.0,
          x + side * 11.0,
          y - reach * 3.0,
          x + side * 3.5,
          y + reach * 4.0,
        )
        pen.quadratic_curve_to(x + side * 1.5, y + reach * 10.0, x + side * 7.0, y + reach * 9.0)
      }
    }
  }

  stroke(pen, iron, 1.5)
}

fn draw_frieze(pen: Pen, railing: Railing, top: F64) {
  (middles, width) = panels(railing, 44.0)
  pen.begin_path()
  for x in middles {
    for radius in [width / 2.0, width / 2.0 - 6.0] {
      pen.move_to(x + radius, top)
      pen.arc(x, top, radius, 0, pi)
    }

    add_circle(pen, x, top + 7.0, 5.0)
    add_circle(pen, x, top + width / 2.0 + 3.0, 2.2)
  }

  stroke(pen, iron, 1.5)
}

// A post is tipped with a gilt fleur-de-lis, so that it stands out as something to aim at.
fn draw_post(pen: Pen, post: Post) {
  (x, tip) = (post.x, post.tip)
  glow(pen, x, tip + 4.0, 30.0, 0.4)
  line(pen, iron, 6.0, [(x, post.foot + railing_height), (x, tip + 10.0)])
  line(pen, "#75648f", 1.2, [(x - 1.2, post.foot - 4.0), (x - 1.2, tip + 18.0)])
  pen.begin_path()
  for side in [-1.0, 1.0] {
    pen.move_to(x, tip + 13.0)
    pen.quadratic_curve_to(x + side * 8.0, tip + 2.0, x, tip - 8.0)
    pen.move_to(x, tip + 14.0)
    pen.bezier_curve_to(
      x + side * 5.0,
      tip - 2.0,
      x + side * 13.0,
      tip + 4.0,
      x + side * 8.0,
      tip + 11.0,
    )
    pen.quadratic_curve_to(x + side * 6.0, tip + 7.0, x + side * 2.0, tip + 14.0)
  }

  stroke(pen, iron, 3.0)
  pen.fill_style = colors.gold
  pen.fill()
  line(pen, colors.gold, 2.5, [(x - 4.0, tip + 14.5), (x + 4.0, tip + 14.5)])
}
