// The order that the necklaces come in. A necklace's number is its position in the usual queue,
// which has no end, so there's always another purple one to come.
import ./beads { Bead }

// `front` has the numbers of the first necklaces. Those behind them are in their usual positions.
pub type Queue { front: List<Size> = [] }

pub fn Queue.new() -> Queue {
  claim every position: Size { result.number_at(position) == position }

  Queue {}
}

pub fn Queue.number_at(self, position: Size) -> Size {
  if position < @front.size { @front[position] } else { position }
}

pub fn Queue.beads_at(self, position: Size) -> List<Bead> { beads.strand(@number_at(position)) }

// The position of the first purple necklace, from `from` on.
fn Queue.next_purple(self, from: Size) -> Size {
  claim result >= from and beads.has_purple(@beads_at(result))
  claim every position in from..result { not beads.has_purple(@beads_at(position)) }

  // Behind the front, every ninth necklace is the carnival one, so the search can't pass this.
  spec carnival = (max(from, @front.size) / 9 + 1) * 9
  var position = from
  while not beads.has_purple(@beads_at(position)) {
    invariant position <= carnival
    decreases carnival - position

    position += 1
  }

  position
}

pub fn Queue.bring_purple_to(edit self, position: Size) {
  claim beads.has_purple(@beads_at(position))

  // The next purple one jumps, those that it passes go back by one, and no other moves.
  spec from = (old self).next_purple(position)
  claim @number_at(position) == (old self).number_at(from)
  claim every i in position..from { @number_at(i + 1) == (old self).number_at(i) }
  claim every i: Size {
    if i < position or i > from { @number_at(i) == (old self).number_at(i) }
  }

  found = @next_purple(position)
  if found == position { return }
  @front = List.filled_by(max(@front.size, found + 1), i => {
    @number_at(if i == position { found } else if position < i <= found { i - 1 } else { i })
  })
}
