# Reviews

The three bugs below have since been fixed, and so have the silent growl and the warning that covered the slot. The other findings still stand.

## 2027-01-08, second review, of f2d157c

One new bug, seen in the pages that `stet build` and `stet release` make, in headless Chromium. The code hasn't changed since the review below, so its two bugs are still open.

### Bug

**Back, to an earlier visit to the game, throws away the work on her street.**
- Input: in one tab, open `/?town=1`, go to another page, and open `/?town=1` again, as by a bookmark. At No. 3, circle "Wings", leave the Ticking box and get bitten. Press Back twice, and reload.
- Right answer: the note, the parcel, "1 bite" and 0:07 on the clock. README.md says that until you knock, each tab keeps its own street, with your notes, parcels, bites and clock, and Back isn't among the ways to start afresh. With the browser's back-forward cache turned off, the same steps do keep her note and parcel.
- What it did: it showed the street as she had left it on the first visit, with no note, every parcel in the bag, "0 bites" and 0:00, and said nothing. That replaced the save, so neither the reload nor opening the address again brought her work back. Only Forward does, while the later page is still in the cache.
- It's the same at `/`, with no town. There it also takes back a knock. I knocked with two parcels wrong, read each "Try No. …", and went Back to the first visit. The same households were waiting with their doors shut, and the answers won all three stamps.

### For the owner to decide

- **A growl that's interrupted by another tab goes on in silence, and can still bite.** Let go 0.3 seconds into a growl, and switch tabs for five seconds. Come back, and lean a quarter of a second later. She's bitten about 0.3 seconds after that, having heard nothing since she came back, though the red warning shows. Walking away or reloading would have given her a whole new growl.
- **In a numbered town, "new neighbors" can be ones that she has already met.** On Gristle Lane at `/?town=3`, get it wrong, press "Try again with new neighbors", and knock again. Reload, get it wrong, and press that button again. It's the same street as the last time she pressed it, whose doors she has seen open.
- **"Gristle Lane in town 3" depends on how she got there.** Opening `/?town=3` with Mildew Mews already won gives the ticket's street. Opening it on Mildew Mews and then choosing Gristle Lane in the Route gives town 4's. So two people who share a link get different puzzles if one is further along.
- **A look at another town can cost her a half-done street.** Leave a parcel at `/`, open `/?town=2` in that tab, and press Back. The street is gone, with no warning, unless the browser had cached the page. README.md does say that another town starts afresh.
- **A pen can't keep its aim at a lit door.** As it hovers across to "Hold to lean in", it takes her eye to the bottom right corner, so that's where she leans. At a dark door her aim stays.
- **On a small screen, "GRRRR! Pull back!" covers part of the slot.** It's over a fifth of the slot's height at 390 by 664, nearly half at 320 by 568, and four fifths at 320 by 256, which is a desktop at 400% zoom. At a cross, dark slot, that's when her 0.6 seconds of light come.
- **Slots cool faster on some screens.** From the brink of a growl to "asleep" took 7.0 seconds at 60 and 120 frames a second, 6.0 at 144 and 5.3 at 240.

### Tried, with nothing wrong

- The sound, by its level against the caption: a growl, a snap and a bite, walking away or muting in mid-growl, and a growl after Back.
- A pen at dark doors, two fingers at once, a finger or a pen that slides off the lean button, and twelve mixes of the mouse's buttons. No lean stuck.
- 16 streets in random towns, with random notes, random deliveries and a reload, against a separate reading of the labels. All 1,778 ticks and 71 verdicts were right, and so were the residents' complaints, 14 of which were about gossip. In 120 streets, the order of the mailbag gave nothing away.
- Nine frame rates from 5 to 360 a second. The growl never lasted under a second, and letting go at 0.9 seconds was never bitten.
- Stamps won in two tabs, stamps and muting changed while the page was in the cache, and the street after town 4294967295.
- Enter held down on the knock, high-contrast colors, text at 150%, and 1,430 random taps, drags, keys and reloads at a phone's size, with no panic.

Not tried: listening to the sound, a screen reader, a real phone or pen, or any browser but Chromium.

## 2027-01-08, of 5c4b267

Two bugs, both seen in the page that `stet build` makes, in headless Chromium 156.

### Bugs

**1. Leave the page while leaning, come back, and she's bitten again and again with nothing held.**
- Input: come to `/?town=1` from another page, and go to No. 1. Hold Space for half a second and, with it still down, press Alt+Left for Back. Let go of everything, press Forward, and touch nothing.
- Right answer: she isn't leaning, and has "0 bites". README.md says that she leans while she holds a control, and that letting go avoids the bite. Switching tabs in place of Back does give "0 bites", even in mid-growl.
- What it did: she came back at full lean, with "Hold to lean in" lit, and stayed there. The header said "1 bite" after 5.5 seconds and "2 bites" after 12.5. The bites were saved, so that street's "Not a scratch" is lost.
- The same happens by the mouse's Back button, and when she leans by the mouse or by a finger on "Hold to lean in". If she leaves in mid-growl, she's bitten within two seconds of coming back. An arrow key sticks too, and takes her eye to the end of its reach.

**2. A long or negative town number gives different households each time.**
- Input: open `/?town=5551234567` in two new tabs. `4294967296`, `202701081309` and `-1` do the same.
- Right answer: the same street in both, since README.md says that an address with a number "always opens on the same ones", and gives no limit. Or else the page should say that there's no such town.
- What it did: it dealt a random street each time, and said nothing. Two people who share such a link get different puzzles. `0`, `007` and `4294967295` repeat as they should.

### For the owner to decide

- **If her stamps can't be saved but her street can, a reload loses the street.** With writes to localStorage refused, win Mildew Mews, make a note and leave a parcel on Gristle Lane, and reload. She's on a fresh Mildew Mews, since the saved street is one that she "hasn't reached". A notice had said that her changes couldn't be saved, but the sheet never said "don't reload". At 800 by 380, that notice also covers part of "Hold to lean in".
- **One unreadable count hides all of her stamps.** A saved count of 4 or -1 costs only that street's stamps, as README.md says. One of 1.5, 1e30 or null puts her back on Mildew Mews. The game never writes those.
- **At 320 by 600, the strip of labels can cover "Hold to lean in".** That's on The Dead End in town 78, once every parcel is left, and until she scrolls. It's clear at 360 by 640.

### Tried, with nothing wrong

- The mirror, by eye, at No. 7 of the ticket's three streets: standing back, at full lean and at the open door.
- 83 streets of all five kinds, in random towns up to 2^32. Each was begun in the build from before the mirror broke, and came back in this one with its labels, dark houses and note. Each was then solved from the page by a separate reading of the labels, with parcels moved about and a reload on the way. Every label fitted one house, and every street won three stamps. No. 7 never had a clue to the left of its door, and a dark house never had a flame, or a clue without the lantern.
- Growls and bites in real time, switching tabs in mid-growl, letting go outside the window, and the keys after a click in the margin or a visit to the Route.
- Double clicks on a house, a note, a parcel, the knock, the Route and the buttons that lead on. On a note or a parcel, the second click undoes the first.
- Storage that's full or blocked, and fourteen sizes of window from 320 by 568 up.

Not tried: the sound, a pen, a real phone, or any browser but Chromium.
