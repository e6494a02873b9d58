test "the houses stand in a row, and no two overlap" {
  for i in 1..houses.size { expect houses[i - 1].right <= houses[i].left }
  expect end == 5180.0
}

test "there are fourteen balconies, each with a name of its own" {
  expect balconies.size == 14
  expect Set.of(balconies.map(balcony => balcony.name)).size == 14
}

test "only a tall house has a balcony on the top floor" {
  for balcony in balconies {
    expect balcony.railing.rail == lower_rail or houses[balcony.house].is_tall
  }
}

test "every post is far enough along its rail for a loop to lie round it" {
  for balcony in balconies {
    railing = balcony.railing
    for x in railing.posts { expect railing.left + 60.0 <= x <= railing.right - 60.0 }
  }
}
