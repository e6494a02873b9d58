// What each necklace is holding, and what that's worth. Nothing here is stored: a score is worked
// out afresh from where the beads are, so a necklace that slips off takes its points with it.
import ./cord
import ./ironwork { Post, Railing }
import ./necklace { Necklace }
import ./street

pub type Kind = drape | link | ringer

// `balcony` is a position in the street's balconies. A link's is that of the necklace it hangs
// from. `above` is how many necklaces it hangs below. A ringer can be part way down a chain too.
pub data Catch { kind: Kind, balcony: Int, above: Int = 0 }

pub fn Kind.points(self, above: Int = 0) -> Int {
  match self {
    :drape => 25
    :link => 50 * above
    :ringer => 100
  }
}

pub fn points(held: Catch?) -> Int {
  claim result == price_of(held)

  held.map(it => it.kind.points(above: it.above)) else 0
}

// A catch counts if the necklace held it when it came to rest, and is holding it still.
pub fn is_ringer(necklace: Necklace, railing: Railing) -> Bool {
  claim result
    == (necklace.settled is some(rest) and any x in railing.posts {
      ironwork.encloses(rest, railing.post_at(x))
        and ironwork.encloses(necklace.cord.points, railing.post_at(x))
    })

  // A loop that has left the post, or that's only near one, is never a ringer.
  claim if result {
    any x in railing.posts { ironwork.surrounds(necklace.cord.points, railing.post_at(x)) }
  }

  railing.posts.any(x => is_round(necklace, railing.post_at(x)))
}

pub fn is_round(necklace: Necklace, post: Post) -> Bool {
  settled = necklace.settled else return false
  ironwork.encloses(settled, post) and ironwork.encloses(necklace.cord.points, post)
}

pub fn is_draped(necklace: Necklace, railing: Railing) -> Bool {
  claim result
    == (necklace.settled is some(rest)
      and ironwork.lies_over(rest, railing)
      and ironwork.lies_over(necklace.cord.points, railing))

  // A loop that has left the rail is never a drape, wherever it's lying now.
  claim if result {
    ironwork.may_pass_through(necklace.cord.points, railing.space_above())
  }

  settled = necklace.settled else return false
  ironwork.lies_over(settled, railing) and ironwork.lies_over(necklace.cord.points, railing)
}

// Gives each necklace its one best catch, or none. They're in the order that they were thrown.
pub fn judge(necklaces: [Necklace]) -> List<Catch?> {
  claim result.size == necklaces.size
  claim every i in 0..necklaces.size { is_fair(result[i], necklaces[i], necklaces, result[..i]) }

  // Nothing scores while it's still on its way down, or for a balcony or a chain that isn't there.
  claim every i, held in result { held is none or necklaces[i].settled is not none }
  claim every i, held in result { is_possible(held, i) }

  var judged = List<Catch?>()
  for i, necklace in necklaces {
    invariant judged.size == i
    invariant every j in 0..i { is_fair(judged[j], necklaces[j], necklaces, judged[..j]) }
    invariant every j, held in judged { is_possible(held, j) }

    judged.push(best_catch(necklace, necklaces, judged))
  }

  judged
}

// `earlier` has the catches of the necklaces that were thrown before this one.
fn best_catch(necklace: Necklace, necklaces: [Necklace], earlier: [Catch?]) -> Catch? {
  claim is_fair(result, necklace, necklaces, earlier)
  claim if every i, held in earlier { is_possible(held, i) } { is_possible(result, earlier.size) }

  on_iron = ironwork_catch(necklace)
  anchor = anchor_of(necklace, necklaces, earlier) else return on_iron
  link = Catch { kind: :link, balcony: anchor.balcony, above: anchor.above + 1 }
  iron = on_iron else return link
  if points(link) > points(iron) { link } else { Catch { ..iron, above: link.above } }
}

fn ironwork_catch(necklace: Necklace) -> Catch? {
  balconies = street.balconies
  if balconies.find_where(balcony => is_ringer(necklace, balcony.railing)) is some(balcony) {
    return Catch { kind: :ringer, balcony }
  }

  balcony = try balconies.find_where(balcony => is_draped(necklace, balcony.railing))
  Catch { kind: :drape, balcony }
}

// The catch of the earlier necklace that this one has settled on, if they're still joined.
fn anchor_of(necklace: Necklace, necklaces: [Necklace], earlier: [Catch?]) -> Catch? {
  claim result == anchor_for(necklace, necklaces, earlier)

  hook = try necklace.hook
  anchor = try earlier.get(hook.onto)
  own_bead = necklace.cord.points[hook.own_bead]
  their_bead = necklaces[hook.onto].cord.points[hook.their_bead]
  if necklace.settled is not none and own_bead.distance_to(their_bead) < cord.spacing {
    anchor
  } else {
    none
  }
}

// A link has settled, and its hook hasn't come apart: the two beads are no further from each other
// than neighbors on a string. Nothing scores for hanging from a necklace that holds nothing itself.
spec fn anchor_for(necklace: Necklace, necklaces: [Necklace], earlier: [Catch?]) -> Catch? {
  hook = necklace.hook else return none
  if necklace.settled is none or hook.onto >= min(earlier.size, necklaces.size) { return none }
  gap = necklaces[hook.onto].cord.points[hook.their_bead] - necklace.cord.points[hook.own_bead]
  if (gap.x * gap.x + gap.y * gap.y + gap.z * gap.z).sqrt() < 7.0 {
    earlier[hook.onto]
  } else {
    none
  }
}

// The table in README.md.
pub spec fn price_of(given: Catch?) -> Int {
  held = given else return 0
  match held.kind {
    :drape => 25
    :ringer => 100
    :link => 50 * held.above
  }
}

// The necklace really holds the catch that it was given, and holds none that's worth more. In a tie
// the ringer wins.
pub spec fn is_fair(
  given: Catch?,
  necklace: Necklace,
  necklaces: [Necklace],
  earlier: [Catch?],
) -> Bool {
  anchor = anchor_for(necklace, necklaces, earlier)

  // Each hook adds one to the count, whatever kinds of catch it joins.
  above = if anchor is some(upper) { upper.above + 1 } else { 0 }
  is_held = if given is some(held) {
    held.above == above and match held.kind {
      :ringer => is_ringer(necklace, street.balconies[held.balcony].railing)
      :drape => is_draped(necklace, street.balconies[held.balcony].railing)
      :link => anchor is some(upper) and held.balcony == upper.balcony
    }
  } else {
    true
  }

  rings = street.balconies.any(balcony => is_ringer(necklace, balcony.railing))
  drapes = street.balconies.any(balcony => is_draped(necklace, balcony.railing))
  is_held
    and (if rings { given?.kind == :ringer or price_of(given) > 100 })
    and (if drapes { price_of(given) >= 25 })
    and (if anchor is not none { given is not none and price_of(given) >= 50 * above })
}

// The catch is on one of the street's balconies, and isn't paid for more necklaces above it than
// the `thrown_before` that there are.
pub spec fn is_possible(given: Catch?, thrown_before: Int) -> Bool {
  held = given else return true
  0 <= held.balcony < street.balconies.size
    and 0 <= held.above <= thrown_before
    and (if held.kind == :link { held.above >= 1 })
}
