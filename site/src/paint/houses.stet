// The fronts of the houses, behind their balconies.
import browser
import ../rules/camera { Camera }
import ../rules/street { House, Paint }
import ./colors
import ./pen { Pen, arch, box, glow, noise, polygon }

// Where the walls meet the pavement in the picture.
pub const base = 619.0

data Scheme { wall: Str, trim: Str, shutter: Str }

table scheme_of(paint: Paint) -> Scheme {
  :coral   => Scheme { wall: "#b8564f", trim: "#efc4a4", shutter: "#27514d" }
  :mustard => Scheme { wall: "#b5803a", trim: "#f1dab0", shutter: "#3a4a6e" }
  :teal    => Scheme { wall: "#347a80", trim: "#cfe0cf", shutter: "#6e3247" }
  :plum    => Scheme { wall: "#764783", trim: "#e2c2d4", shutter: "#2b3560" }
  :sage    => Scheme { wall: "#63835c", trim: "#e6e0b8", shutter: "#5b3340" }
  :brick   => Scheme { wall: "#8e4039", trim: "#e3b999", shutter: "#25443f" }
  :rose    => Scheme { wall: "#b45f7e", trim: "#f5d3cb", shutter: "#31565f" }
  :sky     => Scheme { wall: "#4a6ba3", trim: "#d5dbea", shutter: "#262f55" }
}

pub fn draw(pen: Pen, camera: Camera) {
  for house in street.houses {
    if camera.sees(house.left - 20.0, house.right + 20.0) { draw_house(pen, house) }
  }
}

fn draw_house(pen: Pen, house: House) {
  scheme = scheme_of(house.paint)
  eaves = if house.is_tall { 62.0 } else { 268.0 }
  draw_roof(pen, house, eaves)
  draw_wall(pen, house, scheme, eaves)
  for x in bays(house) {
    if house.is_tall { draw_window(pen, scheme, x, street.upper_rail + 35.0) }
    draw_window(pen, scheme, x, street.lower_rail + 35.0)
    draw_doorway(pen, scheme, x)
  }

  draw_sign(pen, house)
}

// The middle of each column of windows.
pub fn bays(house: House) -> List<F64> {
  width = house.right - house.left - 50.0
  count = (width / 115.0).round().to_int_clamped(1, 9)
  List.filled_by(count, bay => house.left + 25.0 + width * (F64(bay) + 0.5) / F64(count))
}

fn draw_roof(pen: Pen, house: House, eaves: F64) {
  (left, right) = (house.left, house.right)
  chimney = left + 50.0 + noise(left) * 40.0
  box(pen, "#4a2640", chimney, eaves - 68.0, 22.0, 50.0)
  box(pen, "#5d3350", chimney - 3.0, eaves - 72.0, 28.0, 7.0)
  ridge = eaves - 48.0
  polygon(pen, "#271a42", [
    (left - 6.0, eaves),
    (left + 34.0, ridge),
    (right - 34.0, ridge),
    (right + 6.0, eaves),
  ])
  if house.is_tall { return }
  for x in [left + (right - left) * 0.36, left + (right - left) * 0.7] {
    box(pen, "#40305f", x - 16.0, eaves - 38.0, 32.0, 38.0)
    polygon(pen, "#55427a", [(x - 22.0, eaves - 37.0), (x, eaves - 55.0), (x + 22.0, eaves - 37.0)])
    arch(pen, "#e8ac62", x, eaves - 33.0, 16.0, 25.0)
  }
}

fn draw_wall(pen: Pen, house: House, scheme: Scheme, eaves: F64) {
  (left, width) = (house.left, house.right - house.left)
  box(pen, scheme.wall, left, eaves, width, base - eaves)
  shade = pen.create_linear_gradient(0, eaves, 0, base)
  shade.add_color_stop(0, "rgb(30 10 60 / 0.3)")
  shade.add_color_stop(0.3, "rgb(30 10 60 / 0.06)")
  shade.add_color_stop(1, "rgb(30 10 60 / 0.5)")
  pen.fill_style = shade
  pen.fill_rect(left, eaves, width, base - eaves)
  for x in [left, left + width - 10.0] {
    box(pen, "rgb(20 8 40 / 0.25)", x, eaves, 10.0, base - eaves)
  }

  box(pen, scheme.trim, left - 6.0, eaves - 3.0, width + 12.0, 7.0)
  var tooth = left + 5.0
  while tooth < house.right - 8.0 {
    pen.fill_rect(tooth, eaves + 4.0, 6.0, 5.0)
    tooth += 15.0
  }
}

// A tall window that opens onto the floor at `sill`.
fn draw_window(pen: Pen, scheme: Scheme, x: F64, sill: F64) {
  top = sill - 122.0
  arch(pen, scheme.trim, x, top - 4.0, 50.0, 126.0)
  arch(pen, if noise(x + sill) < 0.75 { "#d9924e" } else { "#4a3560" }, x, top, 42.0, 122.0)
  bars = "rgb(60 25 45 / 0.6)"
  box(pen, bars, x - 1.0, top, 2.0, 122.0)
  for down in [22.0, 48.0, 74.0] { box(pen, bars, x - 21.0, top + down, 42.0, 2.0) }
  for side in [x - 42.0, x + 26.0] {
    box(pen, scheme.shutter, side, top + 20.0, 16.0, 102.0)
    for down in [24.0, 72.0] {
      box(pen, "rgb(0 0 0 / 0.2)", side + 3.0, top + down, 10.0, 44.0)
    }
  }
}

fn draw_doorway(pen: Pen, scheme: Scheme, x: F64) {
  arch(pen, scheme.shutter, x, base - 94.0, 68.0, 94.0)
  arch(pen, "#7d4a3c", x, base - 88.0, 56.0, 88.0)
  glow(pen, x, base - 56.0, 46.0, 0.45)
  box(pen, scheme.shutter, x - 1.5, base - 88.0, 3.0, 88.0)
  box(pen, scheme.shutter, x - 28.0, base - 62.0, 56.0, 3.0)
  box(pen, scheme.shutter, x - 28.0, base - 26.0, 56.0, 26.0)
}

fn draw_sign(pen: Pen, house: House) {
  middle = (house.left + house.right) / 2.0
  half = 16.0 + 4.6 * F64(house.name.char_count())
  box(pen, "#b98f45", middle - half - 1.5, 490.5, 2.0 * half + 3.0, 27.0)
  box(pen, "#20142f", middle - half, 492.0, 2.0 * half, 24.0)
  pen.font = "italic 600 15px Georgia, serif"
  pen.fill_style = colors.lamplight
  pen.fill_text(house.name, middle, 509.0)
}
