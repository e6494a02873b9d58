// The beads.
import browser
import ../rules/beads { Bead, Color }
import ../rules/camera { spot_of }
import ../rules/vector { Vector }
import ./pen { Pen, disc }

pub table shades_of(color: Color) -> (Str, Str) {
  :purple => ("#b366ff", "#3b1470")
  :green  => ("#25e08a", "#064a2c")
  :gold   => ("#ffd23f", "#6e4200")
  :pearl  => ("#f6f0ff", "#5d5075")
  :ruby   => ("#ff4060", "#5e0a20")
  :aqua   => ("#3fdcf5", "#084a63")
  :pink   => ("#ff85c8", "#701a4c")
}

// A necklace that's round the ironwork is drawn in two parts, with the ironwork between them.
pub type Side = behind | in_front

pub fn draw(pen: Pen, beads: [Bead], points: [Vector], side: Side) {
  proved require beads.size == points.size

  // A bead is only ever drawn at its own point.
  claim before draw_bead(_, drawn, at) {
    any i in 0..beads.size { drawn == beads[i] and identical(at, points[i]) }
  }

  for i, bead in beads {
    if (points[i].z < 0.0) == (side == :behind) { draw_bead(pen, bead, points[i]) }
  }
}

fn draw_bead(pen: Pen, bead: Bead, point: Vector) {
  spot = spot_of(point)
  (bright, dark) = shades_of(bead.color)
  radius = if bead.is_medallion { 7.0 } else { 4.3 }
  disc(pen, dark, spot.x, spot.y, radius)
  disc(pen, bright, spot.x - 0.3, spot.y - 0.4, radius - 1.0)
  disc(pen, "#fff", spot.x - radius * 0.3, spot.y - radius * 0.35, radius * 0.24)
}
