// The parade's route. It's the same every time, so that scores can be compared.
import ./ironwork { Railing }

// The height of the pavement, and how far the balconies stand out from their walls.
pub const ground = 640.0
pub const balcony_depth = 52.0

pub const upper_rail = 180.0
pub const lower_rail = 390.0

pub type Paint = coral | mustard | teal | plum | sage | brick | rose | sky
pub data House { name: Text, left: F64, right: F64, is_tall: Bool, paint: Paint }

// `house` is a position in `houses`.
pub data Balcony { name: Text, house: Int, railing: Railing }

// A plot lists the posts on each floor by their distance from the house's left wall. A floor with
// no posts has no balcony. `gap` is the width of the garden before the house.
data Plot {
  name: Text,
  paint: Paint,
  width: F64,
  gap: F64 = 0.0,
  is_tall: Bool = true,
  upper: List<F64> = [],
  lower: List<F64> = [],
}

const plots: List<Plot> = [
  Plot {
    name: "Café Lagniappe",
    paint: :coral,
    width: 420,
    is_tall: false,
    lower: [110, 210, 310],
  },
  Plot { name: "Hotel Magnolia", paint: :teal, width: 440, upper: [130, 310] },
  Plot {
    name: "Odile's Pralines",
    paint: :mustard,
    width: 340,
    gap: 130,
    is_tall: false,
    lower: [110, 230],
  },
  Plot { name: "The Blue Cornet", paint: :sky, width: 460, upper: [110, 350], lower: [230] },
  Plot { name: "Madame Zélie", paint: :plum, width: 300, upper: [150] },
  Plot {
    name: "Pelican Books",
    paint: :sage,
    width: 400,
    gap: 150,
    is_tall: false,
    lower: [110, 290],
  },
  Plot { name: "Maison Fleurie", paint: :rose, width: 440, upper: [220], lower: [100, 340] },
  Plot { name: "Oyster & Pearl", paint: :brick, width: 320, is_tall: false, lower: [160] },
  Plot { name: "Masks by Remy", paint: :mustard, width: 340, gap: 140, upper: [170] },
  Plot { name: "The Gumbo Pot", paint: :teal, width: 340, is_tall: false, lower: [120] },
  Plot {
    name: "The Old Opera",
    paint: :coral,
    width: 480,
    gap: 120,
    upper: [240],
    lower: [100, 380],
  },
]

const first_wall = 360.0

// The bare wall at each end of a balcony.
const balcony_margin = 30.0

pub const houses: List<House> = lay_out_houses()
pub const balconies: List<Balcony> = lay_out_balconies()
pub const end: F64 = houses[houses.size - 1].right

// Each position in `balconies`, in order.
pub const balcony_positions: List<Int> = List.filled_by(balconies.size, i => Int(i))

fn lay_out_houses() -> List<House> {
  var built = List<House>(), right = first_wall
  for plot in plots {
    left = right + plot.gap
    right = left + plot.width
    built.push(House { name: plot.name, left, right, is_tall: plot.is_tall, paint: plot.paint })
  }

  built
}

fn lay_out_balconies() -> List<Balcony> {
  var built = List<Balcony>()
  for house, plot in plots {
    has_both = not plot.upper.is_empty() and not plot.lower.is_empty()
    if not plot.upper.is_empty() {
      name = if has_both { "{plot.name}, top floor" } else { plot.name }
      built.push(Balcony {
        name,
        house,
        railing: railing_on(houses[house], upper_rail, plot.upper),
      })
    }

    if not plot.lower.is_empty() {
      railing = railing_on(houses[house], lower_rail, plot.lower)
      built.push(Balcony { name: plot.name, house, railing })
    }
  }

  built
}

fn railing_on(house: House, rail: F64, posts: [F64]) -> Railing {
  Railing {
    left: house.left + balcony_margin,
    right: house.right - balcony_margin,
    rail,
    posts: posts.map(offset => house.left + offset),
  }
}
