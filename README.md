# Through the Mail Slot

You carry the mail in a town of monsters, where no door has a name on it and no parcel has an address. Peer through each mail slot, work out who lives there from their hats, coats, boots, glasses and pets, and leave each parcel at the house that fits its label. Then knock, and the doors swing open.

It's a web page of HTML and SVG, written in Stet. Stet's pages are experimental, and this one has only been tried in Chromium.

    stet run --watch    # serves it at http://127.0.0.1:8080 (needs Node 22.15 or later)
    stet test           # runs the tests (needs Chromium)
    stet prove          # proves the claims
    stet release        # writes the site to site/dist

## How to play

| To | Mouse | Keys | Touch |
|-|-|-|-|
| Move your eye | Move over the door | Arrows, or W A S D | Drag on the door |
| Lean in | Hold the button down | Hold Space | Hold "Hold to lean in" |

- The perspective is real, so go high to see the floor. Whatever hangs beside the door shows only in the mirror.
- Leaning in widens the view, and wakes the slot. Let go when it growls, or it bites and stays shut for three seconds.
- Circle what you see in the notebook. The labels are ticked against your notes, even if your notes are wrong. At a slot, Space always leans, so press buttons with Enter.
- There are five streets, of three to six doors. Getting every parcel right opens the next street and wins a stamp. You then win another if you weren't bitten, and another if you beat the clock, which runs only at a slot.

Your stamps are saved in the browser, but a street that's half done isn't. The households are new each time, unless the address has a number such as `/?town=7`.

## The rules, and what's proved

**Every clue can be seen, directly or in the mirror.**
- Proved: each hallway has a clue for all five of its household's quirks, no false clue, and no two things in one spot. For every point of each clue's rectangle, there's an allowed place for the eye, without leaning, whose line of sight passes through the slot, meets the mirror's glass if it has to, and is blocked by no other spot's outline.
- Only tested: that the drawings stay inside those rectangles and outlines, that the picture's perspective agrees with the proof's, and that the controls take the eye to those places.

**Each parcel fits exactly one household on the street.**
- Proved: every label fits its own household and no other, and every household has one parcel. A delivery is marked right exactly when the label fits.
- Only tested: what it means for a label to fit, and the words that are printed for it, both by examples. So is that making a street always finishes.

**The slot always growls before it snaps.**
- Proved: every snap has a full second of growling of its own before it, and a calm slot stays calm unless it's crowded. If you let go within the first 0.9 seconds of a growl and stay back, you aren't bitten.
- Only tested: that leaning does make it growl and bite, that the page shows the growl, and that switching tabs in the middle of one costs no bite.

It's also proved that no parcel is on two doorsteps, that a knock counts only when every doorstep has a parcel, that parcels can't be moved after it, and that recording a round never lowers your stamps. The screens, the notebook, the clock, the awarding of stamps and the saving are only tested. Whether each drawing looks like what it's meant to be was checked by eye. Nobody has listened to the sounds.

## The code

In site/src:
- rules/ has the rules and their claims, with no vars or views. Start with street.stet, visibility.stet and slot.stet.
- art/ has the drawings, and the camera that puts them in perspective.
- screens/ has the screens and the controls. game.stet has the state, and app.stet the frame of the page.

It uses Stet's look, icons, dialog and storage, and leaves these parts:
- widgets/tabs, for the row of doors, since its arrow keys would fight with the eye's.
- widgets/shortcuts, since it hears presses, and these keys are held.
- extra/zoomable, since it pans a flat picture, and the view through the slot has depth.
- extra/sortable, since parcels aren't put in order. Each is left, with one button, at the door where you stand.
- widgets/toasts and widgets/tooltips, since the growl has to show on the door for just as long as it lasts, and the notebook names every clue that the street shows as a picture.
