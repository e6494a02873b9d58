// The beads that each necklace is strung with.

pub const bead_count = 28

// How near a bead's middle can come to a solid. Neighboring beads are much less than twice this
// apart, so a post or a rail can't slip between two beads.
pub const clearance = 7.0

// A bead's position on its string.
pub type Place = Int where 0 <= it < bead_count

// The rider holds bead 0, so the medallion hangs at the far end of the loop.
const medallion_place = bead_count / 2

pub type Color = purple | green | gold | pearl | ruby | aqua | pink
pub data Bead { color: Color, is_medallion: Bool = false }

// A pattern repeats all the way round, so its size divides `bead_count`.
const patterns: List<List<Color>> = [
  [:purple, :purple, :green, :green, :gold, :gold, :pearl],
  [:gold],
  [:green, :green, :green, :pearl],
  [:pink, :pearl],
  [:purple, :purple, :purple, :gold],
  [:aqua, :aqua, :aqua, :aqua, :aqua, :pearl, :pearl],
  [:ruby, :ruby, :gold, :gold],
  [:pearl],
  [:green, :gold, :purple, :gold],
]

// The beads of the necklace at position `number` in the usual queue, in the order that they're
// strung. A press of Purple can have it thrown sooner or later than that.
pub fn strand(number: Size) -> List<Bead> {
  claim result.size == bead_count

  pattern = patterns[number % patterns.size]
  List.filled_by(bead_count, place => Bead {
    color: pattern[place % pattern.size],
    is_medallion: place == medallion_place,
  })
}

pub fn has_purple(beads: [Bead]) -> Bool { beads.any(bead => bead.color == :purple) }

expect patterns.all(pattern => bead_count % pattern.size == 0)
expect strand(3)[..3].map(bead => bead.color) == [:pink, :pearl, :pink]

test "every necklace has one medallion, and differs from the one before" (number: u8) {
  expect strand(number).count(bead => bead.is_medallion) == 1
  expect strand(number) != strand(Int(number) + 1)
}
