# Reviews

## 2027-01-09, of 0c54264

**No bug found.**

What I tried:
- 4,000 random whole rides through the rules, with 136,000 throws, checked against a separate count of how each loop winds. Every ride ended. No ringer or drape was false, no ringer was missed, every hooked necklace scored, none came to rest in the air, and no catch flickered as its chain swung.
- Perfect aim with a gold sight, from far and near. All 4,400 throws at posts were ringers. Of 12,000 at sparkling tails, 47 missed, all at a lower balcony's second link.
- Purple, in Chromium: a whole ride of 36 with 27 presses, whose queue was right throughout; a press with none left; Caps Lock; a tap while paused; a second finger during a twirl; a double click; and its place in windows from 280 by 653 to 3840 by 2160.
- The rest of the page: keys held over the end of a ride, Escape during the results' wait, a hidden tab, double presses, 36 throws as fast as I could send them, two tabs that finish together, full storage, damaged storage, and pictures of phones and desktops.

For the owner to decide. None of these breaks a rule as it's written.
1. **Should a double click on "Start the parade" or "Roll on" cost a necklace?** The second click lands on the street and throws one, so a ride starts with 35. A double tap on "Roll on" does the same.
2. **Should the figures hide a catch's words?** At 800 by 390, ring Hotel Magnolia's first post 13 seconds into a ride. "Ringer! +100" and the balcony's sign are both behind the score, and can't be read. The advice still names the catch. README.md names this gap.
3. **Should damaged records be reported?** If the saved records are cut short, all five nights say "No record", with no warning, and the next ride sets a new one. The old text stays in the browser, as `night-records.unread`. Full storage does get a warning.
4. **Should V work with Shift, or in another alphabet?** It does nothing with Shift held, or when that key types the Russian "м". The button still works.

Too small to need a decision:
- In 2 of the 136,000 throws, a link came to rest with its string through The Blue Cornet's lower railing, and two neighboring beads 16 units apart in place of 7. Both still scored as links.
- At 640 by 190, "Purple" overlaps the Sound and Pause buttons. It's clear of them at 480 by 200.
- README.md says that two tabs could lose a record if they finish within a few milliseconds. In my one try, both were kept.
