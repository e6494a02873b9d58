type Wishes = Int where 0 <= it <= 3
type Quarters = Int where 0 <= it <= 4

test "a night's record is its ride with the most wishes, and of those the highest score" (
  rides: List<(Night, Wishes, Quarters)>,
) {
  var records = Records()
  for (night, wishes, quarters) in rides {
    _ = records.enter(night, Record { wishes, score: 25 * quarters })
  }

  for night in Night.all {
    scoring = rides.filter(ride => ride.0 == night and ride.2 > 0)
    most = scoring.map(ride => ride.1).max()
    highest = scoring.filter(ride => ride.1 == most).map(ride => 25 * ride.2).max()
    expect (records.of(night)?.wishes, records.of(night)?.score) == (most, highest)
  }
}

test "a tie or a ride with no points sets no record" {
  var records = Records()
  expect not records.enter(:friday, Record { wishes: 0, score: 0 })
  expect records.enter(:friday, Record { wishes: 1, score: 400 })
  expect not records.enter(:friday, Record { wishes: 1, score: 400 })
  expect records.enter(:sunday, Record { wishes: 1, score: 400 })
}
