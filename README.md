# Through the Mail Slot

This is a puzzle game for the browser. You carry the mail in a town of monsters, where no door has a name and no parcel has an address. Peer through each mail slot, work out who lives there from their hats, glasses, coats, boots and pets, and leave each parcel at the house that fits its label. Leaning in shows you more, but the slots bite.

## How to start and play

The game is a page of HTML and SVG, written in Stet. With Stet and Node 22.15 or later, run this in the project's folder, and open http://127.0.0.1:8080.

    stet run --watch

| To | Mouse | Keys | Finger or pen |
|-|-|-|-|
| Move your eye | Move over the door | Arrows, or W A S D | Drag on the door |
| Lean in | Hold the button down | Hold Space | Hold "Hold to lean in" |
| Sway at an open door | Move over the room | Left and right, or A and D | |

The view works as a real slot does, so go high to see the floor, and left to see the right. Whatever hangs beside the door shows only in the mirror. If the slot growls, let go.

### Your first street

Open http://127.0.0.1:8080/?town=1. If you've played before, use a private window, since the game opens on the first street that you haven't won.

1. You're on Mildew Mews with three parcels. The Staring jar is for the one who "has six legs", the Ticking box for the one who "has long ears", and the Wriggling sack for the one who "has antlers".
2. Press "Creep up to No. 1", and move the mouse to the right of the door's middle. There's a hat with antlers on a shelf. Circle "Antlers" in the notebook, which ticks the sack's label, and press "Leave here" on the sack.
3. Press "No. 3", and move the mouse up and to the left. There are six boots on the floor, so leave the jar.
4. Press "No. 5", and move the mouse toward the bottom left corner. A hat with long ears hangs from the ceiling, so leave the box.
5. Press "Knock on the doors", and the first door swings open. Go on with "On to No. 3", "On to No. 5" and "Finish the round".
6. You win the stamp "Signed for", since every parcel was right, and that opens the next street. You also win "Not a scratch" if you weren't bitten, and "Express" if you spent no more than 1:15 at the slots.

## What's proved, and what's only tested

What's proved holds for every street that the game can deal, and every way of playing it. The proofs don't cover what's drawn, how it sounds or how the page reads your hands, and they don't rule out a panic. Their seconds are those of the game's clock. Anything that this section doesn't call proved is at most tested.

### Every clue can be seen, directly or in the mirror

It's proved that each hallway has a clue for all five of its household's quirks, and no false one. Every point of each clue can be seen through the slot with nothing in the way, both standing back and leaning right in, even where the mirror is broken. So can all the clutter, except to the left of No. 7's front door. The proof treats each thing as a rectangle, which is inside the walls, clear of the others, and looks at least a fifth as wide as the slot. You also get time to look: your eye always moves toward your aim, and the slot stays open if you never lean.

It's only tested that the drawings keep to those rectangles and that perspective, and that keys, a mouse, a finger and a pen can take your eye where it's needed. The tests piece each clue together from the pixels in the slot, in lit hallways and dark ones, and match it with its drawing in the notebook.

### Each parcel fits exactly one household on the street

It's proved that each label's words are true of its own household and no other, and that each household has one parcel. A delivery is marked right, and draws no complaint, exactly when the label fits. The meaning of the words is taken on trust from site/src/rules/reading.stet, which is written apart from the game's code.

It's only tested that the mailbag shows every line, that a street can be solved from the page alone, and that dealing a street always finishes.

### The slot always growls before it snaps

It's proved that every snap comes after a full second of its own growling, however the frames stall. Only the slot where you stand can growl, and it never starts while you stand back. You're bitten only if you're holding a lean as the growl ends, and always if you're then right in. The game asks for the growl's sound exactly when a growl begins, and for the snap's exactly when one runs its course.

It's only tested that the page counts real time, that it knows when you've let go or left, and that the growl can be heard and its warning seen, even with sound or motion turned off.

### The rest of the game

| Subject | It's proved that | It's only tested that |
|-|-|-|
| The view | The slot never shows a third of the far wall's height at once. Leaning brings your eye nearer, and staying right in brings an open slot nearer to snapping. | The picture widens to match. |
| Tempers | A slot that you aren't at gets no nearer to snapping. A shut one opens within three seconds. Walking away ends your lean and any growl, and changes no other slot. | Slots cool, and each way of leaving counts as walking away. |
| Notes | A note changes only its own row at its own door. Right notes never tick a false line or strike out a true one. Gossip is ticked by the rule below. | The notebook and the mailbag show this. |
| Parcels | A parcel goes where you leave it, and is never on two doorsteps. You can knock exactly when every doorstep has one, and can't move one afterward. | The buttons do this. |
| Stamps | A street starts with no bites and no time. Each stamp is won exactly on its terms. A street keeps your best result, and is open exactly when all before it have a stamp. | Bites, seconds and stamps are added up rightly, the Express times are as given, and the Route is locked to match. |
| Gossip | Two streets have it on at least half of their labels, and the others have none. With the gossip covered, each such parcel could change places with another. | The exact counts and the residents' words are as given. |
| The dark | Each street is dealt its number of dark houses, and none is dark after the knock. The lantern is out when you stand back or the slot is shut. Its light always brings the snap nearer, but for the frame in which a slot opens or starts to growl. At a calm, open slot, you can have full light with 0.7 seconds left to let go. | A dark house stays dark until the knock, and shows nothing without the lantern. Any door and any quirk may be dark. |
| The mirror | No. 7's is broken, down the middle, and no other is. What's to the left of its door can never show, and moving a clue from there loses nothing. | The boards reflect nothing, and only those clues and their clutter move. |
| Saves | Within one version of the game, a save brings back the same street and work, if your stamps have opened that street and its counts are sound. Any save is taken whole or not at all, and can't break the promises above. | Play keeps the counts sound, the page saves when it should, and reloads, tabs, Back and Forward take up the right copy. |

Tests also hold towns 1 to 200 to the streets and rooms that they have today. That the monsters, the clues, the lantern and the boards look right was checked by eye.

## The finer rules

### The route

| Street | Doors | Express time | Labels with gossip | Dark houses |
|-|-|-|-|-|
| Mildew Mews | 3 | 1:15 | 0 | 0 |
| Gristle Lane | 4 | 2:00 | 0 | 0 |
| Howling Row | 4 | 2:10 | 2 | 0 |
| Crooked Crescent | 5 | 2:50 | 0 | 2 |
| The Dead End | 6 | 3:40 | 4 | 3 |

- You win no stamp unless every parcel is right.
- The clock runs only while you're at a slot. It stops on the street, in the Route and while you're in another tab.
- Labels are ticked against your notes, even wrong ones. Pressing a note or a parcel's button again undoes it, even in a double click.
- Each door opens with its resident in place. "Step aside" sends it off with its parcel, and "Come back" brings them back.

### Slots and controls

- Each slot keeps its own temper until the street starts afresh. While the clock runs, any slot that you aren't leaning at cools, or serves its time shut.
- A slot that bites stays shut for three seconds. Coming back to it brings no second bite or snap.
- If you walk away, reload, hide the tab or leave the page, a growl falls silent with no snap. The slot is left on the brink of a whole new growl. If the window only loses the focus, the growl goes on.
- All of those let go of whatever you were holding, so you arrive at a door without leaning, even if Space is still down. Command lets go of every key.
- At a slot, Space always leans, so press buttons with Enter. A growl scrolls the door into view.
- On an upright phone, the labels stay in a strip at the foot of the window, which you can swipe, and the notebook scrolls between it and the slot. In a window as short as 320 by 568, you scroll down to the labels instead.
- Turning the sound off stops every sound at once, and what was cut off doesn't come back.

### Gossip

- After one to three ordinary lines, a label may end with "lives next to someone who…" or "lives next to nobody who…" and one of the fifteen quirks. That speaks of the houses on either side, and never of the resident. An end house has one neighbor.
- "Someone" is ticked once either neighbor has that note, and struck out once every neighbor has another note in that row. "Nobody" is the reverse.
- A resident whose parcel fails only on its gossip says why. If it could name either neighbor, it names the lower number.

### Dark hallways

- A dark house has unlit windows, and its button says so to a screen reader. Being dark tells nothing of who lives there, and doesn't change the slot's temper.
- Standing back, you see dim walls and furniture, and the same glint wherever something is kept. Aim at one, and lean in to raise your lantern.
- The lantern shines only while you're near enough to annoy an open slot, and is brightest when you're right in. The house's candles and pumpkin stay unlit until the knock.
- Your eye stays where a finger or a pen left it, so you can aim first and then lean. A pen that only hovers over a dark door doesn't move it.

### The broken mirror

- At every No. 7, the left half of the glass is gone, whichever way round the hallway is, and the sheet doesn't mention it. A jagged edge runs from top to bottom, within the middle tenth of the glass.
- The frame holds bare boards there, which reflect nothing, have no glint, and are lit as the walls are. It's the same mirror through the slot and at the open door.
- What's to the left of the front door can't be seen. So a clue that's dealt there changes places with some clutter on the far wall: a coat goes to the peg, and anything else to a shelf.

### Towns and saving

- An address with a town, such as `/?town=7`, always opens on the same households. Towns are the whole numbers from 0 to 4294967295. Anything else, even an empty `?town=`, is played as no town, with random households, and the sheet beside the street says so before each knock.
- Your stamps are saved in the browser. A saved count that isn't from 0 to 3 counts as none.
- Until you knock, each tab saves its own street, with your notes, parcels and bites, the clock and the tempers. The last two may be up to a second stale. A reload leaves you on the street. If the street can't be saved, the sheet says so.
- A new tab, an address with another town, choosing a street in the Route and a reload after the knock all start afresh. A duplicated tab starts with a copy of the street, and then keeps its own.
- Back and Forward bring back a page that the browser has cached just as you left it, and reload any other. But if you've since opened that town on another page of the tab, you're on its latest street, even one that you haven't touched, or start afresh if you've knocked. Addresses with no town count as one town.
- For that, each tab keeps a backup of each town's street in local storage. Opening the game clears away those that are a day old.
- A saved street is dropped if it can't be read, breaks a rule, has a count over 10^15, or comes from a version of the game that dealt other streets. You start afresh, and keep your stamps.

## Limits

- Stet's pages are experimental, and the game has only been tried in headless Chromium. Nobody has tried a real phone, pen or screen reader, or listened to the sounds.
- If a strict browser such as Safari suspends the sound, and your next touch holds the lean button, that growl may be seen and not heard. The tests only imitate such a browser.
- A town fixes only the street that its address opens on, so friends with different stamps can get different puzzles from one link. "New neighbors" can also repeat there after a reload.
- Opening another town in the same tab loses a half-done street without warning, unless the browser has cached its page.
- If the browser can't save your stamps, a reload also loses a street that they opened, and the sheet doesn't warn of that. At 800 by 380, the notice of the failed save covers part of the lean button.
- One saved count of stamps that can't be read, such as 1.5, hides all of your stamps.
- If the browser's storage is full or blocked, each cached page keeps its own street, so Back can lose work.
- A tab that's duplicated while away from the game may pick up its twin's work in that town.
- A pen can't keep its aim at a lit door, since hovering across to the lean button moves your eye.
- Slots cool faster on fast screens. From the brink of a growl to asleep takes 7 seconds at 60 frames a second, and 5.3 at 240.
- At 320 by 600, the strip of labels can cover the lean button until you scroll.
- At 320 by 256, the header spills sideways.
- In a very flat window, such as 1280 by 256, the growl's warning has no room above the slot, and covers its top.

## Working on the code

    stet prove           # proves the claims
    stet test            # runs the tests (needs Chromium)
    stet test --scripts  # also checks the built page's pixels, sound and history
    stet release         # writes the site to site/dist

The code is in site/src, with each file's tests beside it.

- rules/ has the rules and their claims, with no vars or views. Start with visibility.stet, street.stet and slot.stet, which keep the three promises. A label's new phrase needs a line in reading.stet. If you change which households, labels or dark houses a seed gives, raise `current_edition` in save.stet.
- game.stet has the state of play, saving.stet saves it and takes it up again, and address.stet reads the town.
- app.stet has the frame of the page, screens/ has the screens and the controls, and art/ has the drawings and their camera.

The scripts in test/ drive Chromium from JavaScript, since a page test can't read an SVG's pixels, hear anything, hold a pen or go back to a cached page. Run them after changing a drawing, a style or a sound. They try every clue and every place, and those in slow/ go on to every clue in every place, and to the lantern on each device. To run one of either, use `stet build --dev && SITE=site/tmp/site test/sight.mjs`.

The game uses Stet's look, icons, dialog and storage, and leaves these parts:

- widgets/tabs would suit the row of doors, but its arrow keys would fight with the eye's.
- widgets/shortcuts hears presses, and these keys are held.
- extra/zoomable pans a flat picture, and the view through the slot has depth.
- extra/sortable puts things in order, and a parcel is just left where you stand.
- widgets/toasts and widgets/tooltips aren't needed, since the growl has to show on the door for just as long as it lasts, and the notebook names every clue.
