# Reviews

## 2027-01-09, of 0c54264

**No bug found.**

What I tried:
- 4,000 random whole rides through the rules, with 136,000 throws, checked against a separate count of how each loop winds. Every ride ended. No ringer or drape was false, no ringer was missed, every hooked necklace scored, none came to rest in the air, and no catch flickered as its chain swung.
- Perfect aim with a gold sight, from far and near. All 4,400 throws at posts were ringers. Of 12,000 at sparkling tails, 47 missed, all at a lower balcony's second link.
- Purple, in Chromium: a whole ride of 36 with 27 presses, whose queue was right throughout; a press with none left; Caps Lock; a tap while paused; a second finger during a twirl; a double click; and its place in windows from 280 by 653 to 3840 by 2160.
- The rest of the page: keys held over the end of a ride, Escape during the results' wait, a hidden tab, double presses, 36 throws as fast as I could send them, two tabs that finish together, full storage, damaged storage, and pictures of phones and desktops.

For the owner to decide. None of these breaks a rule as it's written.
1. **Should a double click on "Start the parade" or "Roll on" cost a necklace?** The second click lands on the street and throws one, so a ride starts with 35. A double tap on "Roll on" does the same.
2. **Should the figures hide a catch's words?** At 800 by 390, ring Hotel Magnolia's first post 13 seconds into a ride. "Ringer! +100" and the balcony's sign are both behind the score, and can't be read. The advice still names the catch. README.md names this gap.
3. **Should damaged records be reported?** If the saved records are cut short, all five nights say "No record", with no warning, and the next ride sets a new one. The old text stays in the browser, as `night-records.unread`. Full storage does get a warning.
4. **Should V work with Shift, or in another alphabet?** It does nothing with Shift held, or when that key types the Russian "м". The button still works.

Too small to need a decision:
- In 2 of the 136,000 throws, a link came to rest with its string through The Blue Cornet's lower railing, and two neighboring beads 16 units apart in place of 7. Both still scored as links.
- At 640 by 190, "Purple" overlaps the Sound and Pause buttons. It's clear of them at 480 by 200.
- README.md says that two tabs could lose a record if they finish within a few milliseconds. In my one try, both were kept.

## 2027-01-09, a second review, of b154b12

**One bug found. It's rare, and costs at most a drape and its wish.**

**A necklace can come to rest hanging from a rail, and score nothing.**
- Input: in a window of 1000 by 760, start a ride, and let 47 frames of 0.1 seconds pass. Press at (284, 336) in the window, hold for 23 frames at 60 a second, and let go. Through the rules alone, that's a new `Parade` with the same frames, and a release at (456, 336).
- The right answer: a drape for 25 points, or a necklace that falls. README.md says that a real throw is caught by a rail just when it comes to rest on it.
- What it did: the necklace stops about 5 seconds later, hanging from Café Lagniappe's rail just left of the first post. It looks like any other drape, and stays there to the end of the ride. The game says "Miss", and the score is 0. The tests' own `rests_on_rail` is true of it. A press at (283, 336) scores 25.
- A second input: 22 frames before the press in place of 47, and a release at (410, 336) along the street. That necklace stops against the front of the railing, with nothing under it. It's a "Miss" too, and never falls.
- How often: those are the only two in 700,000 single throws at that rail, and I saw both in Chromium. In 3,000 rides through the rules, one drape also lost its 25 points as "Slipped" and stayed hanging on its rail.

What else I tried, where the first review didn't look:
- The announcements and wishes in those 3,000 rides, which had 59,000 throws, each ride crowded onto one house, at 30, 60 and 144 frames a second. The points that were announced added up to the score in every frame. No ringer slipped, and "Every post!" and "A chain of 3!" were never lost.
- 42,000 throws at the tails of drapes. No drape that lost its points stayed on the rail.
- A twirl that's let go over a button or outside the window, or interrupted by a pause, a resize or a visit to another page.
- The tour by keyboard, flick, two fingers and a canceled touch, a chain of five behind the parked float, and the saved picture.
- Storage that's blocked, which gets a warning while the game goes on. Less motion, high contrast and large text. A processor slowed four times. Fifteen minutes of the title's own rides, which saved nothing and used no more memory.

For the owner to decide. Neither breaks a rule as it's written.
1. **Should the controls fit with large text?** With the browser's font size at 24 in place of 16, Pause is mostly off a window of 390 by 800, and wholly off one of 360 by 740. A finger then can't pause, skip or start over. At 800 by 390, "Mardi Gras" is off the title screen. At the usual size, Pause is mostly off a window that's 260 wide, as a phone's is at 150% zoom.
2. **Should the chosen night show in high contrast?** With forced colors on, all five nights look alike once the focus has left them. The tour's street map shows only the balcony that's being visited.

Too small to need a decision:
- M does nothing while paused, and P doesn't end a pause.
- If the right mouse button goes down during a twirl, the throw waits until both buttons are up.
- Previous or Next loses the focus when it reaches the last stop on its side. The arrows and Tab still work.
- About 1 in 30 drapes that slip is announced twice, as "Slipped" and then as "Miss".
