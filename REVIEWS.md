# Reviews

## 2027-01-08, of 5c4b267

Two bugs, both seen in the page that `stet build` makes, in headless Chromium 156.

### Bugs

**1. Leave the page while leaning, come back, and she's bitten again and again with nothing held.**
- Input: come to `/?town=1` from another page, and go to No. 1. Hold Space for half a second and, with it still down, press Alt+Left for Back. Let go of everything, press Forward, and touch nothing.
- Right answer: she isn't leaning, and has "0 bites". README.md says that she leans while she holds a control, and that letting go avoids the bite. Switching tabs in place of Back does give "0 bites", even in mid-growl.
- What it did: she came back at full lean, with "Hold to lean in" lit, and stayed there. The header said "1 bite" after 5.5 seconds and "2 bites" after 12.5. The bites were saved, so that street's "Not a scratch" is lost.
- The same happens by the mouse's Back button, and when she leans by the mouse or by a finger on "Hold to lean in". If she leaves in mid-growl, she's bitten within two seconds of coming back. An arrow key sticks too, and takes her eye to the end of its reach.

**2. A long or negative town number gives different households each time.**
- Input: open `/?town=5551234567` in two new tabs. `4294967296`, `202701081309` and `-1` do the same.
- Right answer: the same street in both, since README.md says that an address with a number "always opens on the same ones", and gives no limit. Or else the page should say that there's no such town.
- What it did: it dealt a random street each time, and said nothing. Two people who share such a link get different puzzles. `0`, `007` and `4294967295` repeat as they should.

### For the owner to decide

- **If her stamps can't be saved but her street can, a reload loses the street.** With writes to localStorage refused, win Mildew Mews, make a note and leave a parcel on Gristle Lane, and reload. She's on a fresh Mildew Mews, since the saved street is one that she "hasn't reached". A notice had said that her changes couldn't be saved, but the sheet never said "don't reload". At 800 by 380, that notice also covers part of "Hold to lean in".
- **One unreadable count hides all of her stamps.** A saved count of 4 or -1 costs only that street's stamps, as README.md says. One of 1.5, 1e30 or null puts her back on Mildew Mews. The game never writes those.
- **At 320 by 600, the strip of labels can cover "Hold to lean in".** That's on The Dead End in town 78, once every parcel is left, and until she scrolls. It's clear at 360 by 640.

### Tried, with nothing wrong

- The mirror, by eye, at No. 7 of the ticket's three streets: standing back, at full lean and at the open door.
- 83 streets of all five kinds, in random towns up to 2^32. Each was begun in the build from before the mirror broke, and came back in this one with its labels, dark houses and note. Each was then solved from the page by a separate reading of the labels, with parcels moved about and a reload on the way. Every label fitted one house, and every street won three stamps. No. 7 never had a clue to the left of its door, and a dark house never had a flame, or a clue without the lantern.
- Growls and bites in real time, switching tabs in mid-growl, letting go outside the window, and the keys after a click in the margin or a visit to the Route.
- Double clicks on a house, a note, a parcel, the knock, the Route and the buttons that lead on. On a note or a parcel, the second click undoes the first.
- Storage that's full or blocked, and fourteen sizes of window from 320 by 568 up.

Not tried: the sound, a pen, a real phone, or any browser but Chromium.
