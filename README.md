# Beads on the Balcony

A game on a 2D canvas. You ride a carnival float down a street of iron balconies, with 36 necklaces to throw.

**Point** at a gold-tipped post, **press and hold** to twirl, and **let go** when the loop opens and the sight turns gold. With a keyboard, the arrows aim, Space twirls, V asks for a purple necklace, P or Escape pauses, and M turns the sound on or off. At the end of the street, drag, scroll or step back through every balcony that you decorated, and save a picture.

| Catch | What it is | Points |
|-|-|-|
| Drape | The loop hangs over a rail | 25 |
| Ringer | The loop is round a post | 100 |
| Link | The loop hangs from the tail of an earlier necklace | 50 for each necklace above it |

Each balcony has a sign with a wish on it. Only the necklaces that score on that balcony count toward it, each as the kind of catch that it scores for. Wishes pay no points.

| | Wish | It's granted while |
|-|-|-|
| 1 | Every post! | Each of its posts has a ringer |
| 2 | A chain of 3! | A necklace has at least two above it in its chain |
| 3 | Over the rail! | There's a drape |
| 4 | Something purple! | A necklace has at least one purple bead |
| 5 | One of each! | There's a ringer, a link and a drape |

The necklaces come in a queue that repeats these nine: carnival (purple, green, gold and pearl), gold, green, pink, purple-and-gold, aqua, ruby, pearl, and green-gold-purple. During a ride, the "Purple" button or V puts one with a purple bead in the rider's hand, unless one is there already. The next purple one jumps the queue, the one that was held comes right after it, and the others follow as they would have. It's free, has no limit, and doesn't stop a ride from setting a record. A press does nothing during a twirl, while paused, or once the rider can throw no more. Every ride starts with the usual queue.

There are five nights: Friday, Saturday, Sunday, Lundi Gras and Mardi Gras. The first balcony has wish 1 on Friday, wish 2 on Saturday, and so on. Each later balcony has the next wish, with 1 following 5. The page opens on Friday, and the title screen offers every night. "Ride again" and "Start over" keep the night, and "Next night" moves on, to Friday after Mardi Gras.

A ride with no points is "Just Along for the Ride". Any other's title goes by its wishes.

| Wishes | Title |
|-|-|
| 0 to 2 | Sidewalk Sprinkler |
| 3 to 5 | Friend of the Krewe |
| 6 to 8 | Balcony Charmer |
| 9 to 11 | Captain of the Krewe |
| 12 to 14 | Monarch of Carnival |

It's written in Stet, whose pages are experimental. It has only been tried in Chromium. Running it needs Node 22.15 or later.

    stet run --watch    # serves it at http://127.0.0.1:8080
    stet test           # runs the tests, some of them in Chromium
    stet test --scripts # also tries the built site with large text and high contrast
    stet prove          # proves the claims
    stet release        # writes the site to site/dist

## The rules that it keeps

The proofs are mostly about the game's rules. That the page calls those at the right times and shows their answers is only tested, as are the controls and most of the physics and the drawing. Distances are in the street's units, in which neighboring beads are 7 apart.

**A necklace always keeps the same beads in the same order.**
- Proved: the necklace that's thrown is the one that was in the hand, and each bead sets out from where it was there. Its beads and their order never change afterward. Each bead has one position, and is only ever sent to be painted there.
- Only tested: that the physics keeps each bead beside its neighbors and never swaps them about, and that the beads do show on the canvas, in their colors.

**A ringer counts only when the settled loop really encloses a post.**
- Proved: a ringer passed the check for enclosing one post, both where it last came to rest and where it is now. The check only passes a loop that has beads to the left and right of the post, and that crosses from front to back on each side of it, at about the post's height.
- Proved: a necklace only settles where it's lying, after a wait of 0.3 seconds in which no bead was seen to stray more than 1.5 units.
- Only tested: that the check passes a loop that's really round a post, and refuses one that's only folded about it. The tests compare it with a count of how often the loop winds, on made-up loops and on real throws. That the wait is timed correctly is only tested too.

**Each necklace scores once, for the best kind of catch it's still holding.** No score is stored during a ride: it's worked out afresh from where the beads are.
- Proved: each necklace gets at most one catch, which it holds, and it holds none that pays more. A catch pays what the table says, and the score is the sum. A necklace scores nothing until it has settled, and a ride doesn't end until every necklace is still.
- Proved: a link is held just while it has settled on its hook, the two hooked beads are less than 7 units apart, and the earlier necklace that it hangs from is scoring. A chain never forks or hangs from itself. Every such hook counts toward a link's price and the longest chain, even where a necklace scores as a ringer.
- Proved: a drape passed the check for lying over one rail, both where it last came to rest and where it is now. The check only passes a loop that crosses from front to back just about over the rail, and always passes one that crosses squarely over it, below the tips of its posts. The rail's rounded ends count as part of it.
- Only tested: that a real throw is caught by a rail just when it comes to rest on it, when a falling loop hooks on or is dropped, and that every necklace does come to rest, so that the ride ends. The checks for a ringer and a drape are proved only to the nearest bead, so just where the string crosses between two beads is only tested too.

**A necklace that's left hanging on the ironwork always scores.** One that scores nothing, also after a slip, ends up on the pavement or on a balcony's floor. If it stops anywhere else without a catch, it gives way and drops straight to the pavement. Nothing catches it on the way down.
- Proved: a necklace that's still and scores nothing has passed the check for lying on the pavement or a floor, or else is hooked to another. A necklace only gives way if it has stopped with no hook, over no rail, and failing that check.
- Only tested: that a hooked necklace that has stopped scores, that the check passes only a loop that's really lying there, and that one that gives way does reach the pavement, uncaught.

**A wish counts as granted just while its balcony's scoring necklaces meet it, and the sign, figures, results and tour agree.** It's lost if a necklace that it needs slips off, and can be granted again. A granted sign is gold and has a tick. No sign hides a post, a necklace or another sign.
- Proved: the wishes go along the street and from night to night in the order above. A balcony is listed as granted just when its necklaces meet its wish in the table, and is never listed twice. A balcony that holds nothing is never listed.
- Proved: a sign that's painted is told its own balcony's wish, and that it's granted just when the picture's list says so. The signs are painted behind the necklaces and posts.
- Only tested: that the signs, figures, results and tour all use that one list, the titles, how a sign looks and that it's clear of the others, that a grant or a loss is announced, and that one ride can grant all 14 wishes on each night. A saved picture is a copy of the canvas, and the tests look for the signs on the canvas only.

**A night's record is one real ride of that night, and only a better ride replaces it.** It's the finished ride with the most wishes, and of those the highest score. A skipped ride is finished. A tie, an abandoned ride, a ride with no points and the title screen's own ride set no record. The best score is separate, and is across all nights.
- Proved: a ride that's entered for a night becomes its record just when it has points and beats any record that's there. Its wishes and its score are kept together. No other night's record changes.
- Only tested: that just the player's finished rides are entered, for the right night and with the right figures, that records are saved and shown, and that another tab's aren't overwritten. Two tabs that finish within a few milliseconds could still lose one.

**Whenever a twirl could start, a press of "Purple" leaves the rider holding a purple necklace.** A press never costs or gains a throw, and never changes what's been thrown. A ride without a press has the usual queue.
- Proved: asking for purple when a twirl could start always leaves a necklace with a purple bead in the hand. It changes nothing but the order of the necklaces still to be thrown. It changes nothing at all if a purple one is held, during a twirl, or once the rider can throw no more.
- Proved: a jump of the queue brings the next purple necklace forward. Those that it passes go back by one, and no other moves. A new ride has the usual queue, which twirling, throwing, skipping to the end and the passing of time don't change.
- Only tested: that asking makes just that one jump, into the hand. The colors of the usual nine, and just when a twirl can start, are only tested too.
- Only tested: that the button and V ask, though not while paused, that they don't twirl or throw, that starting over restores the queue, that such a ride can set a record, and the button's size and place.

**Every throw lands and scores the same on every night.** The physics and the scoring are never told which night it is.
- Only tested: that one chain scores the same on two nights.

**A stray press never closes the results or starts a new ride.** When a ride ends, also by "Skip to the end", the results take no press for 1.5 seconds, and their buttons are dimmed. A press that begins before then does nothing, however late it's let go. Then "Stroll back down the street" has the focus. Results that are opened again from the tour have no wait.
- Only tested: that early presses do nothing and later ones work, with Space, Enter and Escape, and with the mouse and a finger on each button and outside the panel.

**The second half of a double click never costs a necklace.** After any click or tap that starts or resumes a ride, a press on the street that begins within half a second and 30 pixels of it does nothing, however long it's held. A later press, one further away and Space all twirl at once. Two quick clicks on the street itself are still two throws.
- Only tested: presses on both sides of each limit, after each way of starting or resuming a ride, with the mouse and with a finger.

**Every control can be reached, with large text too.** On every screen, each control and figure is whole, inside the window and clear of the others. A panel may scroll up and down, but never sideways. That's for windows from 260 by 533 or 533 by 260 with the usual font, and from 360 by 740 or 740 by 360 with a browser font size of up to 24.
- Only tested: each screen, with long words on it, in 80 windows and font sizes that include those limits, and a whole ride by finger in four of them.

**The chosen night and the tour's map can be read without their colors.** The chosen night has a tick, and in high contrast a thick border too. There the map shows a bare balcony dotted, a decorated one with a thick outline, and the current one filled. A window that's 560 pixels high or less has no map.
- Only tested: each night's mark and the map's three looks, in a light and a dark theme of high contrast.

**The tour leaves nothing out.** A drag or a scroll chooses the decorated house that's nearest to where the view is heading. If both of its floors are decorated, it chooses the top one left of the house's middle, and the lower one right of it. At exactly the middle, a floor that's already chosen stays, and otherwise it's the top one.
- Proved: it stops at just the balconies that hold a scoring necklace, once each and in their order, and no drag or scroll loses a stop. Previous and Next move by one stop, aim the view at that balcony, and are available just while there's a stop on that side.
- Proved: a drag or a scroll chooses its house and its floor by that rule.
- Only tested: that the view gets there, how far a drag or a scroll moves it, and that a slow one from end to end names every decorated balcony once, in the order that Next or Previous would.

**The words that pop up for a catch or a wish can be read.** During a ride they stay wholly inside the window, and clear of the figures, the buttons, the advice and each other, as near their necklace or balcony as that allows. The newest keeps its place, and older ones make way. If there's no room the oldest goes early, though its confetti and cheering carry on. Signs can still pass behind the figures.
- Proved: the space that's set aside for each message is inside the window, and clear of the others and of each box that's said to cover the street. A message isn't moved or dropped if it fits where it is, clear of those boxes and of newer ones, unless a newer one found no room.
- Only tested: that those boxes are where the figures, the buttons and the advice are in that frame, that the space is large enough and is the nearest that's free, that the words are drawn in it, and that a message that doesn't fit is moved, if there's room, and not dropped.

It's also proved that throwing, moving the parade on and judging the catches never panic. The other proofs are about calls that return, and those about painting rely on Stet's experimental model of a page. The tests play the sounds but can't hear them.

## Where the brief was silent

- The "best" catch is the one that pays most, so a link far down a chain can beat a ringer. In a tie the ringer wins. The chain carries on below it, and decorates the ringer's balcony from there.
- A necklace carries just one other, and a chain stops growing near the pavement. A link's weight usually drags a drape off its rail, and the drape's points go with it. Only the tails of ringers and links sparkle.
- A necklace that's set swinging by a new link keeps its catch for as long as it holds on.
- A necklace on a balcony's floor is a miss, and earns no stop on the tour. One that's mostly dangling from the floor's end gives way.
- A necklace that has settled stays put until another pulls on it, even if it's barely holding on.
- Any number of ringers can share a post. Necklaces meet only where one hooks another, and otherwise pass through each other.
- For "A chain of 3!", the necklaces above may score on another balcony, and the one below them may score as a ringer.
- A chain from a top floor hangs in front of the sign below it, and a catch's words can cover part of a sign for a moment.
- A catch's words count as newer than those of the wish that it grants, so the wish's make way. A wish doesn't change the line of advice, and losing one has no sound but the slip's.
- The queue goes on past its 36th necklace, so purple never runs out, and all 36 throws can be purple.
- "Purple" is at the bottom right, above the advice. It acts as a finger or the mouse goes down, and has no sound or advice of its own. While paused it's behind the panel, so a click there closes the pause, as any click outside the panel does, and brings no necklace.
- In a narrow window, Sound and Pause go below the figures, and the tour's "Ride again" below its points.
- The V shortcut is that letter, without Shift, so it does nothing where that key types another. The title screen mentions it with the other keys, which a touch screen leaves out.
- The title screen's signs show the chosen night. Choosing one announces nothing.
- The loop opens and shuts faster as the street goes on. The street is the same on every ride, apart from its wishes.
- Only the best score, the nights' records and whether the sound is on outlast a reload. They're kept in the browser. Saved records that can't be read count as none, with no warning.
- The keyboard moves the tour from stop to stop only.
- Words that make way take the nearest free place, but keep to the side that they're on unless another is much nearer. On the title and the tour, they don't look for room at all, and the pause panel and the results can cover them.
- A key that's held down acts just once, apart from the arrows and Tab.
- Pausing, or leaving the window, ends a twirl without spending the necklace.

## The code

- site/src/rules/ has the street, the physics, the scoring, the wishes and the records, with no vars or views. The beads move in three dimensions. Start with parade.stet, catches.stet, ironwork.stet and wishes.stet.
- site/src/paint/ draws the picture, and site/src/sound/ makes the music. There are no recordings, and the only picture file is the icon.
- The files in site/src/ itself have the state, the controls and the screens.
- The scripts in test/ drive Chromium themselves, since a page test can't set the browser's font size or high contrast, or see what's painted behind an element.

It uses Stet's look, icons, dialog, shortcuts and extra/gestures. It leaves out extra/zoomable, which pans a picture of fixed size, since the street is redrawn through a moving camera, and toasts, since a catch is announced beside its necklace. The nights are radio buttons and not tabs, since they have no panels. The arrows and Space don't go through shortcuts, which doesn't report a key being let go.
