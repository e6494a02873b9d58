// The whole picture, drawn from the back to the front.
import browser
import ../rules/camera { Camera }
import ../rules/street
import ./balconies
import ./people
import ./houses
import ./pen { Pen }
import ./roadside
import ./sky

// Makes the pen draw in the street's units. `density` is the canvas's pixels to a CSS pixel.
pub fn look_through(pen: Pen, camera: Camera, density: F64) {
  scale = camera.scale * density
  pen.set_transform(scale, 0, 0, scale, -camera.left * scale, -camera.top * scale)
  pen.line_cap = :round
  pen.line_join = :round
  pen.text_align = :center
}

pub fn draw(pen: Pen, camera: Camera, seconds: F64) {
  sky.draw(pen, camera, seconds)
  roadside.draw_gardens(pen, camera)
  roadside.draw_road(pen, camera)
  houses.draw(pen, camera)
  roadside.draw_lamps(pen, camera)
  for balcony in street.balconies {
    railing = balcony.railing
    if not camera.sees(railing.left - 20.0, railing.right + 20.0) { continue }
    balconies.draw_floor(pen, railing)
    people.draw_neighbors(pen, railing, 0.0, seconds)
    balconies.draw_ironwork(pen, railing)
  }

  people.draw_crowd(pen, camera, seconds)
}
