# Beads on the Balcony

A game on a 2D canvas. You ride a carnival float down a street of iron balconies, with 36 necklaces to throw.

**Point** at a gold-tipped post, **press and hold** to twirl, and **let go** when the loop opens and the sight turns gold. With a keyboard, the arrows aim, Space twirls, P or Escape pauses, and M turns the sound on or off. At the end of the street, drag, scroll or step back through every balcony that you decorated, and save a picture.

| Catch | What it is | Points |
|-|-|-|
| Drape | The loop hangs over a rail | 25 |
| Ringer | The loop is round a post | 100 |
| Link | The loop hangs from the tail of an earlier necklace | 50 for each necklace above it |

It's written in Stet, whose pages are experimental. It has only been tried in Chromium. Running it needs Node 22.15 or later.

    stet run --watch    # serves it at http://127.0.0.1:8080
    stet test           # runs the tests, some of them in Chromium
    stet prove          # proves the claims
    stet release        # writes the site to site/dist

## The rules that it keeps

**A necklace always keeps the same beads in the same order.** It's proved that the necklace that's thrown is the one that was in the hand, and that nothing changes its list of beads afterward. That the simulated string holds each bead beside its neighbors, and that they're drawn in order, is only tested.

**A ringer counts only when the settled loop really encloses a post.** It's proved that a ringer passed the test for enclosing a post both where it last came to rest and where it is now, and that this test only passes a loop with beads to the left and right of the post, in front of it and behind it, reaching below its tip and above its foot. That the test tells a loop that's round a post from one that's only folded about it is tested, against a count of how often the loop winds. Noticing that a necklace is still is only tested.

**Each necklace scores once, for the best kind of catch it's still holding.** No score is stored during a ride: it's worked out afresh from where the beads are. It's proved that each necklace gets at most one catch, that it's one that was found for it, that none that was found pays more, and that the score is the sum of those catches. It's also proved that a necklace that hasn't settled scores nothing, and that a link needs an earlier necklace that's scoring itself. Finding drapes and links is only tested.

**The tour leaves nothing out.** It's proved that it stops at just the balconies that hold a scoring necklace, and that Previous and Next never skip a stop.

The proofs are about calls that return, and don't rule out a panic. The physics, the controls, and the figures and drawing on the page are only tested. The tests play the sounds but can't hear them.

## Where the brief was silent

- The "best" catch is the one that pays most, so a link far down a chain can beat a ringer. In a tie the ringer wins.
- A necklace carries just one other, and a chain stops growing near the pavement. A link's weight usually drags a drape off its rail, and the drape's points go with it. Only the tails of ringers and links sparkle.
- A necklace that's set swinging by a new link keeps its catch for as long as it holds on.
- Any number of ringers can share a post. Necklaces meet only where one hooks another, and otherwise pass through each other.
- The loop opens and shuts faster as the street goes on. The street is the same on every ride, and the best score is kept in the browser.
- Pausing, or leaving the window, ends a twirl without spending the necklace.

## The code

- site/src/rules/ has the street, the physics and the scoring, with no vars or views. The beads move in three dimensions. Start with parade.stet, catches.stet and ironwork.stet.
- site/src/paint/ draws the picture, and site/src/sound/ makes the music. There are no recordings, and the only picture file is the icon.
- The files in site/src/ itself have the state, the controls and the screens.

It uses Stet's look, icons, dialog, shortcuts and extra/gestures. It leaves out extra/zoomable, which pans a picture of fixed size, since the street is redrawn through a moving camera, and toasts, since a catch is announced beside its necklace. The arrows and Space don't go through shortcuts, which doesn't report a key being let go.
