// What each necklace is holding, and what that's worth. Nothing here is stored: a score is worked
// out afresh from where the beads are, so a necklace that slips off takes its points with it.
import ./ironwork { Railing }
import ./necklace { Necklace }
import ./street

pub type Kind = drape | ringer

// `balcony` is a position in the street's balconies.
pub data Catch { kind: Kind, balcony: Int }

pub fn Kind.points(self) -> Int {
  match self {
    :drape => 25
    :ringer => 100
  }
}

pub fn points(held: Catch?) -> Int { held?.kind.points() else 0 }

// A catch counts if the necklace held it when it came to rest, and is holding it still.
pub fn is_ringer(necklace: Necklace, railing: Railing) -> Bool {
  settled = necklace.settled else return false
  railing.posts.any(x => {
    post = railing.post_at(x)
    ironwork.encloses(settled, post) and ironwork.encloses(necklace.cord.points, post)
  })
}

pub fn is_draped(necklace: Necklace, railing: Railing) -> Bool {
  settled = necklace.settled else return false
  ironwork.lies_over(settled, railing) and ironwork.lies_over(necklace.cord.points, railing)
}

pub fn best_catch(necklace: Necklace) -> Catch? {
  balconies = street.balconies
  if balconies.find_where(balcony => is_ringer(necklace, balcony.railing)) is some(balcony) {
    return Catch { kind: :ringer, balcony }
  }

  balcony = try balconies.find_where(balcony => is_draped(necklace, balcony.railing))
  Catch { kind: :drape, balcony }
}
