// The shape of a balcony's ironwork, and what it means for a loop of beads to circle a post or to
// lie over a rail.
//
// Every railing and post stands in the plane z = 0. So both questions are answered from the places
// where the loop passes through that plane, on its way from the street's side to the house's side
// or back.
import ./beads { clearance }
import ./vector { Vector }

pub const post_height = 44.0

// A balcony's floor is this far below its rail, and a frieze of iron lace hangs below the floor.
pub const railing_height = 56.0
pub const frieze_height = 36.0

// A post stands on a rail. y points down, so its tip is less than its foot.
pub data Post { x: F64, tip: F64, foot: F64 }

// `rail` is the height of the handrail, and `posts` says how far along the street each post is.
pub data Railing { left: F64, right: F64, rail: F64, posts: List<F64> }

pub fn Railing.width(self) -> F64 { @right - @left }

// How far along the street the balcony's middle is.
pub fn Railing.middle(self) -> F64 { (@left + @right) / 2.0 }

// The height of the balcony's floor.
pub fn Railing.floor(self) -> F64 { @rail + railing_height }

pub fn Railing.post_at(self, x: F64) -> Post {
  claim identical(result, Post { x, tip: @rail - 44.0, foot: @rail })

  Post { x, tip: @rail - post_height, foot: @rail }
}

// `turn` is 1 where the string comes out toward the street, and -1 where it goes in.
data Crossing { x: F64, y: F64, turn: Int }

// Where the string from bead `i` to the next one passes through the plane, if it does.
fn crossing_after(points: [Vector], i: Size) -> Crossing? {
  require i < points.size

  from = points[i]
  to = points[if i + 1 == points.size { 0 } else { i + 1 }]
  comes_out = from.z < 0.0 <= to.z
  goes_in = to.z < 0.0 <= from.z
  if not (comes_out or goes_in) { return none }
  share = from.z / (from.z - to.z)
  Crossing {
    x: between(from.x, to.x, share),
    y: between(from.y, to.y, share),
    turn: if comes_out { 1 } else { -1 },
  }
}

// Rounding can't carry the answer beyond either end.
fn between(from: F64, to: F64, share: F64) -> F64 {
  at = from + (to - from) * share
  if from <= at <= to or to <= at <= from { at } else { from }
}

// A loop encloses a post if it passes it on both sides, between its foot and its tip, going in on
// one side and coming out on the other. String that goes in and comes straight back cancels out, so
// a loop that's only folded round a post doesn't enclose it, even if it comes back over the tip.
pub fn encloses(points: [Vector], post: Post) -> Bool {
  claim if result { surrounds(points, post) }

  var on_left = 0, on_right = 0, high_on_left = 0
  for i in 0..points.size {
    invariant on_left == 0 or points.any(point => point.x < post.x)
    invariant on_right == 0 or points.any(point => point.x > post.x)
    invariant on_left == 0 or may_pass_through(points, post.space_on_left())
    invariant on_right == 0 or may_pass_through(points, post.space_on_right())

    crossing = crossing_after(points, i) else continue
    if crossing.y <= post.tip and crossing.x < post.x { high_on_left += crossing.turn }
    if not post.tip < crossing.y < post.foot { continue }
    if crossing.x < post.x { on_left += crossing.turn }
    if crossing.x > post.x { on_right += crossing.turn }
  }

  on_left != 0 and on_left == -on_right and on_left != -high_on_left
}

// What anyone would ask of a ringer, without knowing how it's judged: there are beads to the left
// and right of the post, and on each side the string goes from in front of it to behind it, neither
// floating over the tip nor lying below the foot.
pub spec fn surrounds(points: [Vector], post: Post) -> Bool {
  points.any(point => point.x < post.x)
    and points.any(point => point.x > post.x)
    and may_pass_through(points, post.space_on_left())
    and may_pass_through(points, post.space_on_right())
}

// Whether the loop passes over the rail, and no higher than the posts that stand on it. The rail's
// ends are rounded, so they can hold a loop that passes a little beyond them.
pub fn lies_over(points: [Vector], railing: Railing) -> Bool {
  claim if result { may_pass_through(points, railing.space_above()) }
  claim if must_pass_through(points, railing.space_above()) { result }

  for i in 0..points.size {
    crossing = crossing_after(points, i) else continue
    is_along = railing.left - clearance <= crossing.x <= railing.right + clearance
    if is_along and railing.rail - post_height < crossing.y < railing.rail { return true }
  }

  false
}

// The claims are in terms of the beads themselves, and share nothing with `crossing_after`. This is
// a rectangle in the ironwork's plane.
pub spec data Gap { left: F64, right: F64, top: F64, bottom: F64 }

pub spec fn Railing.space_above(self) -> Gap {
  Gap { left: @left - 7.0, right: @right + 7.0, top: @rail - 44.0, bottom: @rail }
}

spec fn Post.space_on_left(self) -> Gap {
  Gap { left: -F64.infinity(), right: @x, top: @tip, bottom: @foot }
}

spec fn Post.space_on_right(self) -> Gap {
  Gap { left: @x, right: F64.infinity(), top: @tip, bottom: @foot }
}

// There are two neighbors on the string, one in front of the ironwork and one behind it, that
// aren't both to the left of the gap, or both to its right, or both above it, or both below it.
pub spec fn may_pass_through(points: [Vector], gap: Gap) -> Bool {
  any i in 0..points.size {
    (a, b) = (points[i], points[(i + 1) % points.size])
    are_on_opposite_sides(a, b)
      and (a.x >= gap.left or b.x >= gap.left)
      and (a.x <= gap.right or b.x <= gap.right)
      and (a.y > gap.top or b.y > gap.top)
      and (a.y < gap.bottom or b.y < gap.bottom)
  }
}

// There are two such neighbors that are both in line with the gap.
pub spec fn must_pass_through(points: [Vector], gap: Gap) -> Bool {
  any i in 0..points.size {
    (a, b) = (points[i], points[(i + 1) % points.size])
    are_on_opposite_sides(a, b) and gap.frames(a) and gap.frames(b)
  }
}

spec fn Gap.frames(self, point: Vector) -> Bool {
  @left <= point.x <= @right and @top < point.y < @bottom
}

spec fn are_on_opposite_sides(a: Vector, b: Vector) -> Bool { a.z < 0.0 <= b.z or b.z < 0.0 <= a.z }
