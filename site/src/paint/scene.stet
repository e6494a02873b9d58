// The whole picture, drawn from the back to the front.
import browser
import ../rules/camera { Camera, spot_of }
import ../rules/parade { Parade }
import ./float
import ./necklaces
import ../rules/street
import ./balconies
import ./people
import ./houses
import ./pen { Pen }
import ./roadside
import ./sky

// Makes the pen draw in the street's units. `density` is the canvas's pixels to a CSS pixel.
pub fn look_through(pen: Pen, camera: Camera, density: F64) {
  scale = camera.scale * density
  pen.set_transform(scale, 0, 0, scale, -camera.left * scale, -camera.top * scale)
  pen.line_cap = :round
  pen.line_join = :round
  pen.text_align = :center
}

pub fn draw(pen: Pen, camera: Camera, parade: Parade, seconds: F64) {
  sky.draw(pen, camera, seconds)
  roadside.draw_gardens(pen, camera)
  roadside.draw_road(pen, camera)
  houses.draw(pen, camera)
  roadside.draw_lamps(pen, camera)
  draw_balconies(pen, camera, parade, seconds)
  draw_float(pen, parade, seconds)
  people.draw_crowd(pen, camera, seconds)
}

fn draw_balconies(pen: Pen, camera: Camera, parade: Parade, seconds: F64) {
  in_view = street.balconies.filter(balcony => {
    camera.sees(balcony.railing.left - 20.0, balcony.railing.right + 20.0)
  })

  for balcony in in_view {
    balconies.draw_floor(pen, balcony.railing)
    people.draw_neighbors(pen, balcony.railing, 0.0, seconds)
  }

  draw_thrown(pen, camera, parade, :behind)
  for balcony in in_view { balconies.draw_ironwork(pen, balcony.railing) }
  draw_thrown(pen, camera, parade, :in_front)
}

fn draw_thrown(pen: Pen, camera: Camera, parade: Parade, side: necklaces.Side) {
  for necklace in parade.thrown {
    points = necklace.cord.points
    if camera.sees(points[0].x - 110.0, points[0].x + 110.0) {
      necklaces.draw(pen, necklace.beads, points, side)
    }
  }
}

fn draw_float(pen: Pen, parade: Parade, seconds: F64) {
  shoulder = spot_of(parade.shoulder())
  if parade.beads_in_hand() is some(beads) {
    points = parade.points_in_hand()
    float.draw(pen, shoulder, spot_of(points[0]), seconds)
    necklaces.draw(pen, beads, points, :in_front)
  } else {
    float.draw(pen, shoulder, none, seconds)
  }
}
