// The whole picture, drawn from the back to the front.
import browser
import ../callouts/callout { Callout }
import ../callouts/lettering
import ../rules/camera { Camera, spot_of }
import ../rules/catches { Catch }
import ../rules/parade { Parade }
import ../rules/street
import ../rules/wishes { Night }
import ./balconies
import ./float
import ./flourishes
import ./houses
import ./necklaces
import ./pen { Pen }
import ./people
import ./roadside
import ./signs
import ./sky

// `granted` has the balconies whose wishes are. `seconds` is what the scenery moves by. A scene
// that `is_calm` has no jumping and no confetti.
pub data Scene {
  camera: Camera,
  parade: read Parade,
  catches: [Catch?],
  night: Night,
  granted: [Int],
  callouts: [Callout],
  seconds: F64,
  is_calm: Bool,
  has_fireworks: Bool,
}

// Makes the pen draw in the street's units. `density` is the canvas's pixels to a CSS pixel.
pub fn look_through(pen: Pen, camera: Camera, density: F64) {
  scale = camera.scale * density
  pen.set_transform(scale, 0, 0, scale, -camera.left * scale, -camera.top * scale)
  pen.line_cap = :round
  pen.line_join = :round
  pen.text_align = :center
}

pub fn Scene.draw(self, pen: Pen) {
  // A sign is never painted over a necklace or a post.
  claim before signs.draw(_, _, _, _) {
    necklaces.draw never called and balconies.draw_ironwork never called
  }

  sky.draw(pen, @camera, @seconds)
  if @has_fireworks and not @is_calm { sky.draw_fireworks(pen, @camera, @seconds) }
  roadside.draw_gardens(pen, @camera)
  roadside.draw_road(pen, @camera)
  houses.draw(pen, @camera)
  roadside.draw_lamps(pen, @camera)
  @draw_signs(pen)
  @draw_balconies(pen)
  @draw_float(pen)
  people.draw_crowd(pen, @camera, @seconds)
  for callout in @callouts {
    if not @is_calm { flourishes.draw_confetti(pen, callout) }
    lettering.draw(pen, callout)
  }
}

fn Scene.draw_signs(self, pen: Pen) {
  // A sign shows its own balcony's wish, and is gold just when that's granted.
  claim before signs.draw(_, railing, wish, is_granted) {
    any i in 0..street.balconies.size {
      identical(railing, street.balconies[i].railing)
        and wish == wishes.wish_of(@night, i)
        and is_granted == @granted.has(i)
    }
  }

  for i, balcony in street.balconies {
    across = signs.area_of(balcony.railing).across
    if @camera.sees(across.low, across.high) {
      signs.draw(pen, balcony.railing, wishes.wish_of(@night, i), @granted.has(i))
    }
  }
}

fn Scene.draw_balconies(self, pen: Pen) {
  in_view = street.balcony_positions.filter(i => {
    @camera.sees(street.balconies[i].railing.left - 20.0, street.balconies[i].railing.right + 20.0)
  })

  for i in in_view {
    railing = street.balconies[i].railing
    cheer = if @is_calm { 0.0 } else { flourishes.cheer_on(i, @callouts) }
    balconies.draw_floor(pen, railing)
    people.draw_neighbors(pen, railing, cheer, @seconds)
  }

  @draw_thrown(pen, :behind)
  for i in in_view {
    railing = street.balconies[i].railing
    balconies.draw_ironwork(pen, railing)
    flourishes.draw_bulbs(pen, railing, @catches.any(held => held?.balcony == i), @seconds)
  }

  @draw_thrown(pen, :in_front)
}

fn Scene.draw_thrown(self, pen: Pen, side: necklaces.Side) {
  // What's drawn is a necklace's own beads, in their order, at its own points.
  claim before necklaces.draw(_, beads, points, drawn_side) {
    drawn_side == side
      and @parade.thrown.any(own => beads == own.beads and identical(points, own.cord.points))
  }

  for necklace in @parade.thrown {
    points = necklace.cord.points
    if @camera.sees(points[0].x - 110.0, points[0].x + 110.0) {
      necklaces.draw(pen, necklace.beads, points, side)
    }
  }
}

fn Scene.draw_float(self, pen: Pen) {
  claim before necklaces.draw(_, beads, points, _) {
    @parade.beads_in_hand() == some(beads) and identical(points, @parade.points_in_hand())
  }

  shoulder = spot_of(@parade.shoulder())
  if @parade.beads_in_hand() is some(beads) {
    points = @parade.points_in_hand()
    float.draw(pen, shoulder, spot_of(points[0]), @seconds)
    necklaces.draw(pen, beads, points, :in_front)
  } else {
    float.draw(pen, shoulder, none, @seconds)
  }
}

pub fn Scene.draw_chances(self, pen: Pen) {
  for tail in @parade.safe_tails() { flourishes.draw_sparkle(pen, spot_of(tail), @seconds) }
}

// Dims the street on each side of a balcony, and points to the floor that it's on.
pub fn Scene.draw_spotlight(self, pen: Pen, balcony: Int) {
  railing = street.balconies[balcony].railing
  (left, right) = (railing.left - 130.0, railing.right + 130.0)
  shade = pen.create_linear_gradient(left, 0, right, 0)
  edge = 110.0 / (right - left)
  for (at, opacity) in [(0.0, 0.35), (edge, 0.0), (1.0 - edge, 0.0), (1.0, 0.35)] {
    shade.add_color_stop(at, "rgb(12 4 32 / {opacity})")
  }

  pen.fill_style = shade
  pen.fill_rect(@camera.left, @camera.top, @camera.width, @camera.height)
  flourishes.draw_pointers(pen, railing)
}
