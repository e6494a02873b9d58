# Beads on the Balcony

This is a game for a web browser. You ride a carnival float down a street of 14 iron balconies, with 36 necklaces to throw. You try to catch them on the ironwork and to grant each balcony's wish, and then you stroll back to see what you've decorated.

## How to play

You need Stet, and Node 22.15 or later. Stet's pages are experimental, and the game has only been tried in Chromium. Run this in the project's folder:

    stet run

1. Open http://127.0.0.1:8080, and click "Start the parade".
2. Point just below the gold tip of the last post on the first balcony, at Café Lagniappe.
3. Press and hold the mouse button to twirl a necklace, and follow the post as it passes.
4. After about a second, the loop opens and the sight turns gold. Let go.
5. The necklace settles round the post, "Ringer! +100" pops up, and your score is 100.

A finger works as the mouse does. On a keyboard, the arrows aim, Space twirls, P or Escape pauses, and M turns the sound on or off. The title screen mentions the keys for aiming, twirling and Purple, except on a touch screen. Pausing, or leaving the window, ends a twirl without spending the necklace.

The loop opens and shuts faster as the street goes on. A ride ends at the end of the street, once every necklace is still.

### Catches

| Catch | What it is | Points |
|-|-|-|
| Drape | The loop hangs over a rail, whose rounded ends count. | 25 |
| Ringer | The loop really encloses a post. | 100 |
| Link | The loop hangs from the tail of an earlier necklace that's scoring. | 50 for each necklace above it |

A necklace always keeps the same beads in the same order. Once it has settled, it scores once, for the best-paying catch that it's still holding. A ringer wins a tie. A settled necklace stays put until another pulls on it, even if it's barely holding on, and one that's set swinging keeps its catch for as long as it holds on.

Necklaces pass through each other except where one hooks another, so any number of ringers can share a post. A necklace carries just one other, and a chain stops growing near the pavement. A chain carries on below a necklace that scores as a ringer, and decorates that ringer's balcony from there. A link's weight usually drags a drape off its rail, so only the tails of ringers and links sparkle.

A necklace that's left hanging on the ironwork always scores. One that misses or slips ends up on the pavement or on a balcony's floor, where it scores nothing. If it stops anywhere else without a catch, as when it's mostly dangling from a floor's end, it gives way and drops straight to the pavement. Nothing catches it on the way down.

### Wishes and nights

Each balcony has a sign with a wish on it. Only the necklaces that score on that balcony count toward it, each as the kind of catch that it scores for.

| | Wish | It's granted while |
|-|-|-|
| 1 | Every post! | Each of its posts has a ringer. |
| 2 | A chain of 3! | A necklace has at least two above it in its chain. They may score on another balcony, and it may score as a ringer. |
| 3 | Over the rail! | There's a drape. |
| 4 | Something purple! | A necklace has at least one purple bead. |
| 5 | One of each! | There's a ringer, a link and a drape. |

Wishes pay no points. A wish is lost if a necklace that it needs slips off, and can be granted again. The sign, the figures, the results and the tour always agree about it. A granted sign is gold and has a tick. No sign hides a post, a necklace or another sign, though a chain, a callout or the figures can be in front of one.

There are five nights: Friday, Saturday, Sunday, Lundi Gras and Mardi Gras. The first balcony has wish 1 on Friday, wish 2 on Saturday, and so on. Each later balcony has the next wish, with 1 following 5. Apart from its wishes the street is always the same, so a throw lands and scores the same on every night.

The page opens on Friday. The title screen offers every night, and its signs show the chosen one, without announcing anything. "Ride again" and "Start over" keep the night, and "Next night" moves on, to Friday after Mardi Gras.

### Asking for purple

Every ride starts with the usual queue, which repeats these nine necklaces: carnival (purple, green, gold and pearl), gold, green, pink, purple-and-gold, aqua, ruby, pearl, and green-gold-purple.

Whenever a twirl could start, "Purple" puts a necklace with a purple bead in the rider's hand, unless one is there already. The next purple one jumps the queue, the one that was held comes right after it, and the others follow as they would have. A press never costs or gains a throw, changes what's been thrown, or stops a ride from setting a record. The queue has no end, so all 36 throws can be purple. A press does nothing during a twirl, while paused, or once the rider can throw no more.

The button is at the bottom right, above the advice. It acts as a finger or the mouse goes down, and has no sound or advice of its own. While paused, a click there only closes the pause, as any click outside the panel does. The letter V does the button's job, but not with Shift, or where that key types another letter.

### Callouts

A callout is the few words that pop up for a catch, a miss or a wish. A wish that's granted or lost has a callout, but doesn't change the line of advice, and losing one has no sound but the slip's.

During a ride, callouts stay wholly inside the window, and clear of the figures, the buttons, the advice and each other. The newest keeps its place, and a catch counts as newer than the wish that it grants. One that has to make way takes the free place that's nearest to its necklace or balcony, but keeps to the side that it's on unless another is much nearer. If there's no room the oldest goes early, though its confetti and cheering carry on. On the title and the tour they don't look for room, and the pause panel and the results can cover them.

### Results and records

A ride with no points is "Just Along for the Ride". Any other ride's title goes by its wishes.

| Wishes | Title |
|-|-|
| 0 to 2 | Sidewalk Sprinkler |
| 3 to 5 | Friend of the Krewe |
| 6 to 8 | Balcony Charmer |
| 9 to 11 | Captain of the Krewe |
| 12 to 14 | Monarch of Carnival |

A night's record is its finished ride with the most wishes, and of those the highest score. "Skip to the end" finishes a ride. A tie, an abandoned ride, a ride with no points and the title screen's own ride set no record. The best score is separate, and is across all nights.

Only the records, the best score and whether the sound is on outlast a reload. They're kept in the browser. Saved records that can't be read count as none, with no warning.

### The tour

After the results, you can drag, scroll or step back along the street, and save a picture. The tour stops at every decorated balcony, which is one that holds a scoring necklace. The keyboard only moves it from stop to stop.

A drag or a scroll chooses the decorated house that's nearest to where the view is heading. If both of its floors are decorated, it chooses the top one left of the house's middle, and the lower one right of it. At exactly the middle, a floor that's already chosen stays, and otherwise it's the top one. The tour has a map, except in a window that's 560 pixels high or less.

### Stray presses

- A key that's held down acts just once, apart from the arrows and Tab.
- When a ride ends, the results take no press for 1.5 seconds, and their buttons are dimmed. A press that begins before then does nothing, however late it's let go. Then "Stroll back down the street" has the focus. Results that are opened again from the tour have no wait.
- After a click or a tap that starts or resumes a ride, a press on the street that begins within half a second and 30 pixels of it does nothing, however long it's held. Any other press on the street twirls at once, and so does Space.

### Small windows, large text and high contrast

On every screen, each control and figure is whole, inside the window and clear of the others. A panel may scroll up and down, but never sideways. That's for windows from 260 by 533 or 533 by 260 with the usual font, and from 360 by 740 or 740 by 360 with a browser font size of up to 24. In a narrow window, Sound and Pause go below the figures, and the tour's "Ride again" goes below its points.

The chosen night has a tick, and in high contrast a thick border too. There the map shows a bare balcony dotted, a decorated one with a thick outline, and the current one filled.

### Limits

- A double click on the tour's "Ride again" can mute or pause the new ride.
- On a phone on its side with large text, the advice and the figures cover part of the street.
- Two tabs that finish within a few milliseconds of each other could lose a record.

## What's proved, and what's only tested

The proofs are mostly about the game's rules. That the page calls those at the right times and shows their answers is only tested. So are the controls, the stray presses, the screens' layout, high contrast, and most of the physics and the drawing. The tests play the sounds, but can't hear them.

It's proved that throwing, moving the parade on and judging the catches never panic. The other proofs are about calls that return, and those about painting rely on Stet's experimental model of a page. Distances here are in the street's units, in which neighboring beads are 7 apart.

**Beads.** It's proved that the necklace that's thrown is the one that was in the hand, that each bead sets out from where it was, and that the beads and their order never change. Each bead has one position, and is only ever sent to be painted there. It's only tested that the physics keeps each bead beside its neighbors, and that the beads show in their colors.

**Settling.** It's proved that a necklace only settles where it's lying, after a wait of 0.3 seconds in which no bead was seen to stray more than 1.5 units. It scores nothing before then, and a ride doesn't end before every necklace is still. It's only tested that the wait is timed correctly, and that every necklace does come to rest.

**Ringers and drapes.** It's proved that each passed its check, for one post or rail, both where it last came to rest and where it is now. The ringer's check only passes a loop that has beads to the left and right of the post, and that crosses from front to back on each side of it, at about its height. The drape's only passes a loop that crosses just about over the rail, and always passes one that crosses squarely over it, below the tips of the posts. Both are proved only to the nearest bead. It's only tested that a loop that really winds round a post passes and a folded one doesn't, and that a real throw is caught by a rail just when it comes to rest on it.

**Links.** It's proved that a link is held just while it has settled on its hook, the two hooked beads are less than 7 units apart, and the earlier necklace is scoring. A chain never forks or hangs from itself. Every such hook counts toward a link's price and the longest chain, even at a ringer. When a falling loop hooks on or is dropped is only tested.

**The score.** It's proved that each necklace gets at most one catch, which it holds, and that it holds none that pays more. A catch pays what the table says, and the score is the sum.

**Misses.** It's proved that a still necklace that scores nothing has passed the check for lying on the pavement or a floor, or else is hooked to another. A necklace only gives way if it has stopped with no hook, over no rail, and failing that check. It's only tested that the check is right, that a hooked necklace that has stopped scores, and that one that gives way reaches the pavement uncaught.

**Wishes.** It's proved that the wishes come in the order above, and that a balcony is listed as granted just when it meets its wish, never twice and never when it's bare. Each sign that's painted is given its own wish and what that list says of it, and is painted behind the necklaces and posts. It's only tested that every screen uses that one list, and that one ride can grant all 14 wishes on each night. The titles, the signs' looks and places, and that one chain scores the same on two nights are only tested too. The tests look for signs on the canvas, of which a saved picture is a copy.

**Purple.** It's proved that asking when a twirl could start leaves a purple necklace in the hand, and changes only the order of those still to be thrown. It changes nothing if a purple one is held, during a twirl, or once the rider can throw no more. A jump of the queue moves the necklaces as the rule says, and a new ride has the usual queue, which twirling, throwing, skipping and time don't change. It's only tested that asking makes just that one jump, when a twirl can start, and what colors the usual nine have.

**Callouts.** It's proved that the space that's set aside for each is inside the window, and clear of the others and of each box that's said to cover the street. One that fits at its own place, clear of those boxes and of newer ones, isn't moved or dropped, unless a newer one found no room. It's only tested that the boxes are right, that the space is large enough and the nearest that's free, that the words are drawn in it, and that a callout isn't dropped if there's room to move it.

**Records.** It's proved that a ride that's entered for a night becomes its record just when it has points and beats any that's there. Its wishes and its score are kept together, and no other night's record changes. It's only tested that the right rides are entered with the right night and figures, that records are saved and shown, and that another tab's aren't overwritten.

**The tour.** It's proved that it stops at just the decorated balconies, once each and in their order, and that a drag or a scroll follows its rule and loses no stop. Previous and Next move by one stop, aim the view at it, and are available just while there's a stop on that side. It's only tested that the view gets there, how far a drag or a scroll moves it, and that a slow one from end to end names every stop once, in order.

## The code and its tests

The code is in site/src/, whose own files have the state, the controls and the screens.

- rules/ has the street, the physics, the scoring, the wishes and the records, with no vars or views. Start with parade.stet for a ride, necklace.stet for a necklace's life, and catches.stet for the score. The beads move in three dimensions, and the score is worked out afresh from where they are.
- callouts/ places and paints the callouts. Start with callout.stet.
- stray_presses/ stops the presses that weren't meant. Start with filter.stet.
- paint/ draws the picture, and sound/ makes the music. There are no recordings, and the only picture file is the icon.

The game uses Stet's look, icons, dialog, shortcuts and extra/gestures. It leaves out extra/zoomable, which pans a picture of fixed size, since the street is redrawn through a moving camera, and toasts, since a catch is announced beside its necklace. The nights are radio buttons and not tabs, since they have no panels. The arrows and Space don't go through shortcuts, which doesn't report a key being let go.

    stet prove          # proves the claims
    stet test           # runs the tests, which are beside the code
    stet test --scripts # also runs the scripts in test/ on the built site
    stet release        # writes the site to site/dist

The tests need Chromium, either as `chromium` on the PATH or named by CHROME_PATH. Many page tests run in it. The scripts drive it themselves, since a page test can't set the font size or high contrast, or read the words on a canvas. They try every screen in 80 windows and font sizes, a whole ride by finger in four, the callouts, and a light and a dark theme of high contrast. As root, they start Chromium without its own sandbox. To run one alone, use `stet build`, and then a command such as `SITE=site/tmp/site test/fit.mjs`.

The page tests share site/src/rides.tests, the rules' tests share site/src/rules/throws.tests, and the scripts share test/helpers/.
