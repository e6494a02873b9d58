import ./beads
import ./tally

test "the title has beads behind it from the start" {
  expect tally.tally_of(warmed_up().catches()).score >= 200
}

test "a whole parade can be played to its end, and keeps every necklace's beads" {
  var ride = Parade()
  for _ in 0..30 * 100 { advance(edit ride, 1.0 / 30.0) }
  expect ride.is_over()
  result = tally.tally_of(ride.catches())
  expect result.ringers >= 10 and result.longest_chain >= 3
  for i, necklace in ride.thrown { expect necklace.beads == beads.strand(i) }
}
