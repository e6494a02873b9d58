// A callout is the few words that pop up for a catch, a miss or a wish, such as "Ringer! +100".
//
// This file says where one starts, how it rises and when it goes. layout.stet finds room for it,
// lettering.stet measures and paints it, and showing.stet keeps the ones that are on the screen.
import ../rules/area { Area }
import ../rules/camera { Spot, spot_of }
import ../rules/necklace { Necklace }
import ../rules/news { News }
import ../rules/street
import ./layout { Request }

pub const callout_seconds = 1.8

// A piece of news, at the place where it happened `age` seconds ago. `shift` is how far its words
// have been moved to find room, or none if they've gone early. The confetti and cheering go on.
pub data Callout { news: News, at: Spot, age: F64 = 0.0, shift: Spot? = Spot { x: 0.0, y: 0.0 } }

// A balcony's callout is on its frieze, clear of its sign and beads.
pub fn Callout.new(news: News, necklaces: [Necklace]) -> Callout {
  at = match news.subject {
    :necklace(i) => spot_of(necklaces[i].cord.middle())
    :balcony(i) => {
      railing = street.balconies[i].railing
      Spot { x: railing.middle(), y: railing.rail + 175.0 }
    }
  }

  Callout { news, at }
}

// The words start some way above their place, and rise as they age.
pub fn Callout.baseline(self) -> F64 { @at.y - 66.0 - 26.0 * (@age / callout_seconds).sqrt() }

// Moves the callouts to where they can be read. `homes` has one for each, and the newest is last.
pub fn fit(edit callouts: List<Callout>, homes: [Area], window: Area, covers: [Area]) {
  var requests = List<Request>()
  for i, callout in reverse callouts {
    // Words that have gone don't come back, and all the older ones went with them.
    shift = callout.shift else break
    requests.push(Request { home: homes[i], shift })
  }

  places = layout.arrange(requests, window, covers)
  for i, request in requests {
    callouts[callouts.size - 1 - i].shift =
      places.get(i).map(place => place.shift_from(request.home))
  }
}
