# Through the Mail Slot

You carry the mail in a town of monsters, where no door has a name on it and no parcel has an address. Peer through each mail slot, work out who lives there from their hats, coats, boots, glasses and pets, and leave each parcel at the house that fits its label. Then knock, and the doors swing open.

It's a web page of HTML and SVG, written in Stet. Stet's pages are experimental, and this one has only been tried in Chromium.

    stet run --watch     # serves it at http://127.0.0.1:8080 (needs Node 22.15 or later)
    stet test            # runs the tests (needs Chromium)
    stet test --scripts  # also checks the built page's pixels and sound
    stet prove           # proves the claims
    stet release         # writes the site to site/dist

## How to play

| To | Mouse | Keys | Finger or pen |
|-|-|-|-|
| Move your eye | Move over the door | Arrows, or W A S D | Drag on the door |
| Lean in | Hold the button down | Hold Space | Hold "Hold to lean in" |
| Sway at an open door | Move over the room | Left and right, or A and D | |

- The perspective is real, so go high to see the floor. Whatever hangs beside the door shows only in the mirror.
- Leaning in widens the view, and wakes the slot. Let go when it growls, or it bites and stays shut for three seconds. A growl scrolls the door into view, and Command lets go of every key. Leaving the page, its tab or its window lets go of everything.
- Circle what you see in the notebook. The labels are ticked against your notes, even if your notes are wrong. At a slot, Space always leans, so press buttons with Enter.
- On an upright phone, the labels stay in a strip at the foot of the window while you peek. Swipe it for the rest, and scroll the notebook between it and the slot. If the window is too short for that, as at 320 by 568, you scroll down to the labels under the pinned slot.
- Each door opens with its resident in place. "Step aside" sends it off with its parcel, and "Come back" brings them back.
- Turning the sound off stops every sound at once, and what was cut off doesn't come back.
- There are five streets, of three to six doors. Getting every parcel right opens the next street and wins a stamp. You then win another if you weren't bitten, and another if you beat the clock, which runs only at a slot.

### Gossip

Howling Row and The Dead End have gossip. Their Express times are 2:10 and 3:40.

- A label may end with "lives next to someone who…" or "lives next to nobody who…", and one of the fifteen plain phrases. That speaks of the houses on either side, and never of the resident. An end house has one neighbor.
- Two of Howling Row's labels have gossip, and four of The Dead End's, after one to three ordinary lines. They come in pairs, which could change places if the gossip were covered.
- It's ticked from your notes next door, right or wrong. "Someone" is ticked once either neighbor has that note, and struck out once every neighbor has another note in that row. "Nobody" is the reverse.
- A resident whose parcel fails only on its gossip says why. If it could name either neighbor, it names the lower number.

### Dark hallways

Two of Crooked Crescent's houses are dark, and three of The Dead End's. Crooked Crescent's Express time is 2:50.

- Which houses are dark tells nothing of who lives there. Their windows are unlit, and their buttons say so to a screen reader. After the knock, every house is lit.
- Standing back, you see dim walls and furniture, and the same glint wherever something is kept. Aim at one, and lean in to raise your lantern.
- Until the knock, a dark house's candles have no flames and its pumpkin doesn't glow, even by your lantern.
- The lantern shines only while you're near enough to annoy an open slot, and is brightest at full lean. The slot's temper is the same as at any other door.
- Your eye stays where a finger or a pen left it, so you can aim and then hold "Hold to lean in". To allow that, a pen that only hovers over a dark door doesn't move your eye.

### The broken mirror

No. 7's mirror is broken, on each of the four streets that have a No. 7. The sheet doesn't mention it.

- The left half of the glass is gone, as you face the house, whichever way round the hallway is. The break is a jagged edge from top to bottom, within the middle tenth of the glass's width.
- The frame is whole, and holds the bare boards of its back, which reflect nothing. In the dark they're as dim as the walls and have no glint, and the lantern lights them as it does the walls.
- It's the same mirror through the slot, by lantern and at the open door.
- What's kept to the left of the front door showed only in the missing half, so No. 7 keeps no clue there. A clue that's dealt there changes places with some clutter further in: a coat goes to the far wall's peg, and anything else to a shelf on that wall. Nothing else in any room moves.

### Each slot remembers you

- A slot keeps its own temper until the street is started afresh. Leaning at one door never annoys another, and you always arrive without leaning, even if Space is still down.
- A slot that you aren't at cools, or serves its time shut, only while the clock runs. Time at another slot counts. Time on the street, in the Route or in another tab doesn't.
- A growl that you walk away from falls silent, with no snap and no bite. The slot is left open on the brink of growling, and its next growl lasts the full second. Hiding the tab or leaving the page ends a growl in the same way, though you stay at that door.
- Coming back to a shut slot brings no second bite or snap.

### What's saved

- Your stamps are saved in the browser. A saved count that's not from 0 to 3 counts as none.
- Until you knock, each tab keeps its own street, with your notes, parcels and bites, the clock and each slot's temper. The clock and the tempers may be up to a second stale. A reload counts as walking away, and leaves you on the street.
- A new tab, an address with another town, choosing a street in the Route, and a reload after the knock all start afresh. The households are then new, except that an address with a town, such as `/?town=7`, always opens on the same ones.
- Towns are the whole numbers from 0 to 4294967295. An address that gives anything else, even an empty `?town=`, is played as if it gave none, and until the knock the sheet beside the street says so.
- If Back or Forward returns to a page whose town you've since had on another page of that tab, you're on the street with your latest work there, or start afresh if you've knocked. Addresses with no town count as one town. Any other page that the browser has cached comes back as you left it, even from another town, and one that it hasn't cached is reloaded.
- For that, each tab also leaves a copy of each town's street in local storage. Opening the game clears away those that are a day old.
- A saved street that can't be read, or that breaks a rule of the game, is dropped whole. You start afresh, and keep your stamps. The same goes for a count of over 10^15, which no game reaches.
- A half-done street that was saved before there was gossip is dropped whole too, whichever street it is. One that was saved since then comes back, with No. 7's mirror broken.
- A tab that the browser duplicates starts with a copy of the street, and then keeps its own. But if it was duplicated while away from the game, coming back may bring up the other tab's work in that town. If the street can't be saved, the sheet beside it says so.

### Limits

- In a numbered town, only the street that the address opens on is shared, and "new neighbors" can repeat after a reload.
- A hovering pen moves your eye at a lit door.
- The strip of labels can cover the lean button at 320 by 600.
- Slots cool a little faster at some frame rates.
- One unreadable count hides all of your stamps.
- In a very flat window, such as 1280 by 256, the growl's warning has no room above the slot, and covers its top.

## The rules, and what's proved

The proofs are about the game's rules, and their seconds are those of the game's clock. They don't cover what's drawn, how it sounds or how the page reads your keys and pointer, and they don't rule out a panic. The page tests and the scripts in test/ cover those, so use `--scripts` after changing a drawing, a style or a sound. REVIEWS.md lists what reviews have found.

A hallway has thirteen *spots* where things are kept, such as pegs and shelves. The proofs treat each thing as a rectangle, and treat it and its furniture together as a larger one, its *outline*, which blocks the view.

**Every clue can be seen, directly or in the mirror.**
- Proved: each hallway has a clue for all five of its household's quirks, no false clue, and no two things in one spot. Every point of each clue can be seen through the slot from some place standing back, and from some place at full lean, with no outline in the way. At No. 7, that uses only the glass to the right of the break. The same goes for all the clutter, but for what's to the left of No. 7's front door.
- Proved: each rectangle is inside the walls, is clear of its neighbors at the same depth, and looks at least a fifth as wide as the slot. Each frame brings your eye nearer to where you aim it. The slot stays open if you never lean, and opens again within three seconds of a snap.
- Only tested: that the drawings stay inside those rectangles and outlines, that the picture's perspective agrees with the proof's, and that the keys, a mouse, a finger and a pen take the eye to those places, in good time and without leaning.
- Only tested: that the clues really show, and are the right ones. test/sight.mjs moves the eye, by mouse and by finger, and pieces each thing together from the pixels in the slot. A clue has to match its own drawing in the notebook and no other, and clutter none. It tries all fifteen clues, and all thirteen spots each way round, but not every clue in every spot, and only on the first street. test/dark.mjs pieces one whole dark hallway together by mouse, by one finger and by pen, and slow/lantern.mjs does that for all fifteen clues and every spot. slow/every_pair.mjs tries all 162 pairs by mouse, in lit hallways and again in dark ones.

**No. 7's mirror is broken, and hides no clue.**
- Proved: every No. 7 is dealt a broken mirror, and no other house is. The break's corners run from the top of the glass to the bottom, within its middle tenth. The spots to the left of the front door can't be seen in the remaining glass, from any place at the slot. A clue that's dealt to one of them always has somewhere else to go, and nothing is lost in the move. Nothing moves if the mirror is whole.
- Only tested: that nothing is reflected on the boards, and that they and the edge keep their place in the frame. test/mirror.mjs checks the pixels from nine places, standing back and at full lean, in a lit hallway and in a dark one that's the other way round, and then swaying at an open door. It also compares the boards' brightness with the wall's, and pieces together the clues of four hallways in which some had to move.
- Only tested: that towns 1 to 200 have the households, labels, dark houses and other rooms that they had before the break, that a street saved before it comes back, and that only those clues and their clutter change places. That the boards look like the back of a mirror was checked by eye.

**In the dark, only tempting the slot shows a clue, and that needn't cost a bite.**
- Proved: Crooked Crescent is dealt two dark houses, The Dead End three and the others none, and no house is dark after the knock.
- Proved: the lantern is out when you stand back, when you arrive and while the slot is shut. While it shines, every frame brings the snap nearer, apart from the one in which the slot opens or begins to growl.
- Proved: if a slot is open and not yet growling, leaning right in gives full light with at least 0.6 seconds left to let go, however annoyed it was. As above, every point of each clue is in sight from some place at full lean.
- Only tested: that a house that's dealt dark stays dark until the knock, and that the picture follows the lantern. test/dark.mjs finds the same pixels in two hallways that differ in every spot, standing back and during a tap, and a glint at each spot. It's also only tested that a mouse, one finger or a pen can piece the clues together with no bite, that the keys can aim and lean at once, that the candles and the pumpkin are unlit until the knock, and that any door and any quirk may be dark or lit. The code that picks the dark houses is never given the households. That the light looks like a lamp's was checked by eye.

**You never see the room whole, and leaning has its price.**
- Proved: from any one place, however far you lean, the slot shows less than a third of the far wall's height. Leaning brings the eye nearer, by a third or more at full lean, and every frame at full lean brings an open slot nearer to snapping.
- Only tested: that the picture widens to match, and that letting go before a growl draws you back and lets the slot cool.

**Each parcel fits exactly one household on the street.**
- Proved: every label fits its own household and no other, and every household has one parcel. A label fits exactly when the words of each of its lines are true of the household and its neighbors. A delivery is marked right exactly when the label fits.
- Proved: on Howling Row and The Dead End at least half of the labels have gossip, and elsewhere none does. Each of those has one to three ordinary lines, and with the gossip covered, its parcel could change places with another. So the ordinary lines alone never settle the mailbag.
- Proved: gossip is ticked and struck out as "Gossip" above says, and notes that are right never tick false gossip or strike out true gossip. A resident has a complaint exactly when the label doesn't fit. Its wording is only tested.
- Taken on trust: what the thirty phrases and "lives next to" mean, which rules/reading.stet spells out apart from the game's code. A new phrase needs a line there.
- Only tested: that the mailbag shows every line, that a street can be solved from the page alone, and that making a street always finishes. test/notebook.mjs holds the notebook's titles and drawings to test/clues.png, which was checked by eye.

**The slot always growls before it snaps.**
- Proved: every snap has a full second of growling of its own before it, and no frame counts for more than a tenth of that, however long it stalls. A slot never begins to growl while you stand back. You're bitten only if you're holding a lean as the growl ends, and always if you're then holding a full one.
- Proved: only the slot where you stand can growl or snap. Meanwhile the others get no nearer to snapping, and any that's shut serves its time. Walking away ends your lean. If the slot was growling, it's left on the brink, with a whole growl still to come. Walking away changes no other slot's temper.
- Proved: the game asks for the growl's sound exactly when a growl begins, and for the snap's exactly when one runs its course. The compiler checks that nothing else on the page plays them, or moves the slot's temper on.
- Only tested: that the page gives the rules each frame's real length, that it knows when you've let go, that each way of leaving a door counts as walking away, that a slot cools at the same rate wherever you're peeking, and that hiding the tab or leaving the page ends a growl. test/bites.mjs does those at random, and checks that each bite comes while Space is down, after a full second of growling since you came back. Also only tested is what you see: a warning that's on the screen, above the slot's opening and under no button, which test/warning.mjs tries in over fifty windows, and teeth that shut only at the snap. test/growl.mjs records the sound, to check that it can be heard through the growl, and checks that the warning shows with sound and motion off, at a lit door and at a dark one.
- Only tested: that you come back to the page with nothing held. test/leaving.mjs tries keys, a mouse, a finger and a pen, and leaves by Back and for another page, town or tab.
- Not tried in a real Safari: that a strict browser lets the growl be heard. Each press starts or resumes the sound, and test/growl.mjs only imitates such a browser. If one suspends the sound, and your very next touch holds the lean button, that growl may be seen and not heard.

**A reload loses nothing, and no save can spoil a street.**
- Proved: a save reads back as it was written, and gives the same households, rooms, labels, dark houses, notes, parcels, bites and time, with the slots as if you had walked away. That's within one version of the game, and for a street that your saved stamps have opened. So if the browser couldn't save those stamps, a reload loses the street too.
- Proved: whatever is in a save, it's taken whole or not at all. A street that comes from one has every clue in sight and one household for each parcel, as above. It's for the same town, you've reached it, and its save has today's edition number. No parcel is on two doorsteps, no row has two notes, no count is negative and no slot is growling.
- Only tested: that play keeps to what the first proof assumes, which is a slot for each door, a bite counted for each slot that's chewing, and a seed and counts from 0 to 10^15. It's also only tested that the page saves at each note, parcel, growl, snap and step away and once a second, that it takes the save up again, that tabs are kept apart, and that stepping away leaves your notes, parcels and bites alone.
- Only tested: that Back and Forward within a town lose no note or parcel's place, and take back no bite or knock. test/back.mjs and test/history.mjs try that with the browser's cache of pages on and off, and the second wanders through several towns at random. It needs the browser's storage, so if that's full or blocked, each cached page keeps its own street.

**Parcels, notes and stamps follow their rules.**
- Proved: a street starts with bare doorsteps, no bites and no time on the clock. A parcel goes where you leave it, and is never on two doorsteps. You can knock exactly when every doorstep has a parcel, and can't move one afterward.
- Proved: circling a clue changes only its own row at its own door. Notes that are right never tick a false line of a label, or strike out a true one.
- Proved: each stamp is won exactly when its terms are met, going by the bites and the time that were counted. A street keeps your best result, from 0 to 3 stamps, and is open exactly when every street before it has a stamp.

The screens, reading the town from the address, the resident's stepping aside, adding up the seconds, bites and stamps, each street's Express time, the Route's locks and saving the stamps are only tested. So is turning the sound off: test/mute.mjs records each sound being cut off, from this tab and from another. That a household has one quirk for each feature, and that the eye is within its reach, are part of their types, and are checked at run time wherever the compiler can't prove them. Whether the monsters look like their quirks was checked by eye. Nobody has listened to the sounds, so nothing says that the growl sounds like one.

## The code

In site/src:
- rules/ has the rules and their claims, with no vars or views. Start with street.stet, visibility.stet, slot.stet and save.stet. If you change which households, labels or dark houses a seed gives, raise `current_edition` in save.stet.
- art/ has the drawings, and the camera that puts them in perspective.
- screens/ has the screens and the controls. game.stet has the state, visits.stet keeps a tab's pages in step, and app.stet has the frame of the page.

The scripts in test/ are in JavaScript, and drive Chromium themselves, since a page test can't read an SVG's pixels, hear anything, hold a pen or go back to a cached page. To run just one, or those in slow/, use `stet build --dev && SITE=site/tmp/site test/sight.mjs`.

It uses Stet's look, icons, dialog and storage, and leaves these parts:
- widgets/tabs, for the row of doors, since its arrow keys would fight with the eye's.
- widgets/shortcuts, since it hears presses, and these keys are held.
- extra/zoomable, since it pans a flat picture, and the view through the slot has depth.
- extra/sortable, since parcels aren't put in order. Each is left, with one button, at the door where you stand.
- widgets/toasts and widgets/tooltips, since the growl has to show on the door for just as long as it lasts, and the notebook names every clue that the street shows as a picture.
