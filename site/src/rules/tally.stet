// Adding up the catches, for the whole street or for one balcony.
import ./catches { Catch }
import ./street

pub data Tally { score: Int, ringers: Int, links: Int, drapes: Int, longest_chain: Int }

// `judged` has one entry for each necklace.
pub fn tally_of(judged: [Catch?]) -> Tally {
  // Each necklace is counted once, for what its one catch is worth.
  claim result.score == judged.sum(catches.price_of)
  claim result.ringers + result.links + result.drapes == judged.count(held => held is not none)
  claim result.ringers == judged.count(held => held?.kind == :ringer)
  claim result.drapes == judged.count(held => held?.kind == :drape)

  // A necklace that hangs alone isn't a chain.
  claim judged.all(held => chain_size(held) <= result.longest_chain)
  claim result.longest_chain == 0 or judged.any(held => chain_size(held) == result.longest_chain)

  var tally = Tally { score: 0, ringers: 0, links: 0, drapes: 0, longest_chain: 0 }
  for entry in judged {
    held = entry else continue
    tally.score += catches.points(held)
    match held.kind {
      :ringer => tally.ringers += 1
      :drape => tally.drapes += 1
      :link => tally.links += 1
    }

    if held.above > 0 {
      tally.longest_chain = max(tally.longest_chain, held.above + 1)
    }
  }

  tally
}

// How many necklaces there are in the chain down to this one, counting it too.
spec fn chain_size(given: Catch?) -> Int {
  if given is some(held) and held.above > 0 { held.above + 1 } else { 0 }
}

pub fn tally_on(balcony: Int, judged: [Catch?]) -> Tally {
  claim result.score == judged.filter(held => held?.balcony == balcony).sum(catches.price_of)

  tally_of(judged.filter(held => held?.balcony == balcony))
}

// The balconies that are holding a necklace, in their order along the street.
pub fn decorated(judged: [Catch?]) -> List<Int> {
  claim every balcony in 0..street.balconies.size {
    result.has(balcony) == judged.any(held => held?.balcony == balcony)
  }

  claim are_along_street(result)

  street.balcony_positions.filter(balcony => judged.any(held => held?.balcony == balcony))
}

// Each is one of the street's balconies, and comes later in the street than the one before.
pub spec fn are_along_street(balconies: [Int]) -> Bool {
  balconies.all(balcony => 0 <= balcony < street.balconies.size)
    and every i in 1..balconies.size { balconies[i - 1] < balconies[i] }
}

pub table title_for(score: Int, wishes: Int) -> Str {
  ..=0 | _      => "Just Along for the Ride"
  _    | ..=2   => "Sidewalk Sprinkler"
  _    | 3..=5  => "Friend of the Krewe"
  _    | 6..=8  => "Balcony Charmer"
  _    | 9..=11 => "Captain of the Krewe"
  _    | _      => "Monarch of Carnival"
}

// Such as "2 ringers, 1 link".
pub fn Tally.in_words(self) -> Text {
  [(@ringers, "ringer", "ringers"), (@links, "link", "links"), (@drapes, "drape", "drapes")]
    .filter(kind => kind.0 > 0)
    .map(((count, one, several)) => count.with_noun(one, several))
    .join(", ")
}
