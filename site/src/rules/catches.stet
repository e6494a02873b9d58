// What each necklace is holding, and what that's worth. Nothing here is stored: a score is worked
// out afresh from where the beads are, so a necklace that slips off takes its points with it.
import ./cord
import ./ironwork { Railing }
import ./necklace { Hook, Necklace }
import ./street

// A link hangs from a chain of this many other necklaces.
pub type Kind = drape | link(above: Int) | ringer

// `balcony` is a position in the street's balconies. A link's is the one that its chain hangs from.
pub data Catch { kind: Kind, balcony: Int }

pub fn Kind.points(self) -> Int {
  match self {
    :drape => 25
    :link(above) => 50 * above
    :ringer => 100
  }
}

// How many necklaces there are from the ironwork down to this one, counting it too.
pub fn Kind.chain_size(self) -> Int {
  if self is :link(above) { above + 1 } else { 1 }
}

pub fn points(held: Catch?) -> Int { held?.kind.points() else 0 }

// A catch counts if the necklace held it when it came to rest, and is holding it still.
pub fn is_ringer(necklace: Necklace, railing: Railing) -> Bool {
  settled = necklace.settled else return false
  railing.posts.any(x => {
    post = railing.post_at(x)
    ironwork.encloses(settled, post) and ironwork.encloses(necklace.cord.points, post)
  })
}

pub fn is_draped(necklace: Necklace, railing: Railing) -> Bool {
  settled = necklace.settled else return false
  ironwork.lies_over(settled, railing) and ironwork.lies_over(necklace.cord.points, railing)
}

// The catch that a necklace has on an earlier one, given what each of those is holding.
fn link_of(necklace: Necklace, necklaces: [Necklace], earlier: [Catch?]) -> Catch? {
  hook = try necklace.hook
  anchor = try (try earlier.get(hook.onto))
  if necklace.settled is none or not is_joined(necklace, hook, necklaces[hook.onto]) { return none }
  Catch { kind: :link(anchor.kind.chain_size()), balcony: anchor.balcony }
}

fn is_joined(necklace: Necklace, hook: Hook, other: Necklace) -> Bool {
  necklace.cord.points[hook.own_bead].distance_to(other.cord.points[hook.their_bead]) < cord.spacing
}

fn ironwork_catch(necklace: Necklace) -> Catch? {
  balconies = street.balconies
  if balconies.find_where(balcony => is_ringer(necklace, balcony.railing)) is some(balcony) {
    return Catch { kind: :ringer, balcony }
  }

  balcony = try balconies.find_where(balcony => is_draped(necklace, balcony.railing))
  Catch { kind: :drape, balcony }
}

// Gives each necklace its one best catch, or none. They're in the order that they were thrown.
pub fn judge(necklaces: [Necklace]) -> List<Catch?> {
  var judged = List<Catch?>()
  for necklace in necklaces {
    on_iron = ironwork_catch(necklace)
    on_chain = link_of(necklace, necklaces, judged)
    judged.push(if points(on_chain) > points(on_iron) { on_chain } else { on_iron })
  }

  judged
}
