// The best ride of each night.
import json { Json }
import ./wishes { Night }

// How one finished ride went.
pub data Record { wishes: Int, score: Int }
Record is Json

pub type Records { by_night: Map<Night, Record> = Map() }
  // A ride with no points is never a record.
  claim every _, record in @by_night { record.score > 0 }

pub Records is Json

pub fn Records.new() -> Records { Records {} }

pub fn Records.of(self, night: Night) -> Record? { @by_night.get(night) }

// Returns whether the ride has set the night's record.
pub fn Records.enter(edit self, night: Night, ride: Record) -> Bool {
  spec earlier = old @of(night)
  claim result == (ride.score > 0 and (if earlier is some(held) { is_better(ride, held) }))
  claim @of(night) == (if result { some(ride) } else { earlier })

  // No other night's record is touched, and none ever goes or gets worse.
  claim every other: Night { other == night or @of(other) == old @of(other) }
  claim if earlier is some(held) {
    @of(night) is some(kept) and (kept == held or is_better(kept, held))
  }

  if ride.score <= 0 { return false }
  if @of(night) is some(held) and (ride.wishes, ride.score) <= (held.wishes, held.score) {
    return false
  }

  @by_night[night] = ride
  true
}

spec fn is_better(ride: Record, other: Record) -> Bool {
  ride.wishes > other.wishes or (ride.wishes == other.wishes and ride.score > other.score)
}

// Such as "1 wish" and "400 points".
pub fn Record.wishes_in_words(self) -> Text { @wishes.with_noun("wish", "wishes") }
pub fn Record.score_in_words(self) -> Text { "{@score.with_commas()} points" }
