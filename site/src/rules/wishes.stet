// What each balcony wishes for on each night, and whether it has it. Like the score, that's worked
// out afresh from the necklaces, so a wish is lost with a necklace that it needs.
import ./beads
import ./catches { Catch, Kind }
import ./ironwork
import ./necklace { Necklace }
import ./street
import ./tally

pub table Night | label: Str {
  friday        | "Friday"
  saturday      | "Saturday"
  sunday        | "Sunday"
  lundi_gras    | "Lundi Gras"
  mardi_gras    | "Mardi Gras"
}

pub table Wish     | words: Str {
  every_post       | "Every post!"
  chain_of_three   | "A chain of 3!"
  over_the_rail    | "Over the rail!"
  something_purple | "Something purple!"
  one_of_each      | "One of each!"
}

pub fn Night.next(self) -> Night {
  claim if self == :mardi_gras { result == :friday } else { Int(result) == Int(self) + 1 }

  Night.all[(Int(self) + 1) % Night.all.size]
}

// `balcony` is a position in the street's balconies.
pub fn wish_of(night: Night, balcony: Size) -> Wish {
  claim never panics

  Wish.all[(Int(night) + balcony) % Wish.all.size]
}

pub proof fn wishes_come_in_turn(night: Night, balcony: u8) {
  spec here = Int(wish_of(night, balcony))
  claim Int(wish_of(night, 0)) == Int(night)
  claim Int(wish_of(night, Int(balcony) + 1)) == (if here == 4 { 0 } else { here + 1 })
}

// The balconies whose wishes are granted, in their order along the street. `judged` has the catch
// of each necklace.
pub fn granted(night: Night, necklaces: [Necklace], judged: [Catch?]) -> List<Int> {
  require judged.size == necklaces.size
  claim every balcony in 0..street.balconies.size {
    result.has(balcony) == has_come_true(wish_of(night, balcony), balcony, necklaces, judged)
  }

  // No wish is counted twice, and a bare balcony's never is, so the tour stops at each of them.
  claim tally.are_along_street(result)
  claim every balcony in result { judged.any(held => held?.balcony == balcony) }

  street.balcony_positions.filter(
    balcony => is_met(wish_of(night, balcony), balcony, necklaces, judged)
  )
}

fn is_met(wish: Wish, balcony: Int, necklaces: [Necklace], judged: [Catch?]) -> Bool {
  require judged.size == necklaces.size and 0 <= balcony < street.balconies.size
  claim result == has_come_true(wish, balcony, necklaces, judged)

  railing = street.balconies[balcony].railing
  here = List.filled_by(judged.size, i => i).filter(i => judged[i]?.balcony == balcony)
  match wish {
    :every_post => railing.posts.all(x => {
      here.any(
        i => judged[i]?.kind == :ringer and catches.is_round(necklaces[i], railing.post_at(x))
      )
    })
    :chain_of_three => here.any(i => judged[i] is some(held) and held.above >= 2)
    :over_the_rail => here.any(i => judged[i]?.kind == :drape)
    :something_purple => here.any(i => beads.has_purple(necklaces[i].beads))
    :one_of_each => Kind.all.all(kind => here.any(i => judged[i]?.kind == kind))
  }
}

// The table in README.md.
spec fn has_come_true(wish: Wish, balcony: Int, necklaces: [Necklace], judged: [Catch?]) -> Bool {
  railing = street.balconies[balcony].railing
  match wish {
    :every_post => every x in railing.posts {
      any i, necklace in necklaces {
        scores_as(judged[i], :ringer, balcony)
          and necklace.settled is some(rest)
          and ironwork.encloses(rest, railing.post_at(x))
          and ironwork.encloses(necklace.cord.points, railing.post_at(x))
      }
    }
    :chain_of_three => any given in judged {
      given is some(held) and held.balcony == balcony and held.above > 1
    }
    :over_the_rail => any given in judged { scores_as(given, :drape, balcony) }
    :something_purple => any i, necklace in necklaces {
      judged[i]?.balcony == balcony and any bead in necklace.beads { bead.color == :purple }
    }
    :one_of_each => (any given in judged { scores_as(given, :ringer, balcony) })
      and (any given in judged { scores_as(given, :link, balcony) })
      and (any given in judged { scores_as(given, :drape, balcony) })
  }
}

spec fn scores_as(given: Catch?, kind: Kind, balcony: Int) -> Bool {
  given is some(held) and held.kind == kind and held.balcony == balcony
}
