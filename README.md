# Breakfast on the High Wire

This is a game in a web page. You ride a unicycle along a tightrope at dawn, with a heavy frying pan as your only counterweight, and cook an order over the torches on the way. The guest at the far platform inspects both sides. There are five acts, from one pancake to a full breakfast in the wind, and a shift of ten guests.

It's written in Stet, and drawn in HTML and SVG. Stet's pages are experimental, and this one has only been tried in Chromium.

## Cook a first pancake

You need Stet, and Node 22.15 or later. Run this in the project's folder, and open http://127.0.0.1:8080.

    stet run

1. Press "Take the order". Act 1 is already chosen.
2. Put the pointer near the top of the dotted line. Follow that line all the way across, since it keeps you upright.
3. Hold D for two seconds. Then tap A or D until the pancake is right over the first torch.
4. Lower the pan until the hint says "That side's done. Bounce to flip it."
5. Lift the pan, press Space, and catch the pancake.
6. Line it up with the torch again, and lower the pan until the hint says "Done!"
7. Lift the pan, and hold D until you reach the far platform.

That earns three stars. This command plays the same steps in Chromium:

    stet test --only "first pancake"

## The rules of play

### The controls

| To | Use | On a touch screen |
|-|-|-|
| Hold the pan | The pointer | A finger on the picture |
| Pedal back and forward | A and D, or ← and → | The arrow pads |
| Bounce the rope | Space, or a click | The Bounce pad |
| Pause | Escape | The Pause button |
| Start an act again | R | Pause, then "Start again" |

- **Keys** go by their place on the keyboard, and are left to the browser with Ctrl, Alt or Meta. No key moves the pan, so a keyboard alone can reach every screen, but can't balance.
- **Fingers.** If several are on the picture, the latest holds the pan, and hands it back when it lifts. A thumb that comes down on an arrow pad pedals the way of the last arrow pad that it was over, until it lifts, even through a pause. It never takes the pan or bounces the rope, and a finger that holds the pan never pedals.
- **Taps.** Every button, apart from the five that choose an act, takes a tap whatever other fingers are down. It acts once, as the finger lifts, if that finger came down on it and is still within 16 pixels of it.
- **Starting again** puts you straight back on the near platform with a fresh order, at any time from taking an act's order to leaving its verdict. R acts once, however long it's held. A pedal that you're still holding does nothing until you press it again, here or after "Try again".

### A crossing

- **Balance.** Holding the pan out tips you forward, and pulling it in tips you back. You fall when the bead on the gauge under the wheel reaches either end. Food is weighed at the middle of the pan, wherever it has slid, and weighs nothing in the air. A jerk slides it, and a wild one throws it over the rim.
- **Cooking.** Only the side that touches the pan browns. A side is nine strips, each cooked by the heat under it, and a lower pan is hotter. The bar under an item shows how done its underside is, and green is just right. The blue band below the bar runs from the palest strip to the darkest. The ticket shows the underside the same way round as the pan does.
- **Pale parts.** A side has one when its palest strip is under 50, and its darkest is more than 60 above that. It doesn't count as done then, whatever its mean. While it's down, the hint names its palest third, as it lies in the pan. A tie goes to the left, and then to the right.
- **Flipping.** A bounce throws the food up and a little ahead. A full one turns over a pancake, bacon or toast, however you raise or lower the pan, and a throw of less than about 0.7 of that doesn't. Eggs are wanted sunny side up, and only wobble. Food is caught when it comes down inside the rim, and a pan that overtakes rising food pushes it on up.
- **The rope.** Riding fast over a knot bounces it too. It takes 0.9 seconds to settle after a bounce, but a knot that's too slow to throw anything leaves it ready. It throws more weakly near a platform, and not at all close to one.
- **The end.** What's in the pan is served once you've stopped at the far platform, with nothing in the air. A crossing also ends if you lose all the food, and a fall or giving up drops the whole order.
- **The score.** Each strip is judged separately, and an item's worse side counts double. An uneven side is called patchy, unless it's burnt. The score is the mean of the items, with 0 for a dropped one. Being late costs a point every two seconds, up to 15. Stars come at 35, 60 and 80. An earned one is filled and the others are hollow, with forced colors too.

### A shift

- **Its number,** from 1 to 9999, settles the ten guests, their orders and their wires, however you play. It's typed in digits, and spaces around it and zeros before it are ignored.
- **The guests.** Guests 1 to 3 order one item, 4 to 7 two, and 8 to 10 three, which always fit in the pan. The torches sway from guest 4, there are knots from guest 6, and gusts from guest 7, none worse than the acts have. No guest comes twice, and the sky moves on every second guest. A card comes before each crossing, and waits for you to press "Take the order".
- **Wishes.** Each item is wanted light (75), golden (100) or well done (130). That takes the place of 100 in the score, the bar's green, the hints, the chime, the plate's words and the guest's remark. It doesn't change how food cooks or looks, or what's raw, patchy, burnt or a pale part, and an egg's top is still wanted runny. The acts want everything golden, and name no wish.
- **Tips and complaints.** A score under 35 is a complaint, and earns nothing. Any other earns a tip of the score, plus 20 if it and the one before it both had three stars. The takings are the sum of the tips. The shift ends with a receipt, at the third complaint or after the tenth guest.
- **There's no second try,** so R does nothing, and the pause dialog has no "Start again". Leaving between guests costs nothing, but closing the page during a crossing is a complaint.

### What's kept

- **The browser keeps** each act's best score, one shift, and a count of what was ordered, served and dropped in acts and shifts alike. An order that's left unfinished, by closing the page or starting again, counts as dropped. Only a finished crossing of an act can change that act's best.
- **The menu** also shows the highest takings, once there are any, and the first shift that reached them.
- **Starting another shift** replaces the kept one, and asks first if that's unfinished, even if no order has been taken.
- **Two tabs** share the shift. A crossing that's under way in one shows as a complaint in the other, until it ends. If the other takes the next order or starts a shift meanwhile, that crossing stays dropped, earns nothing, and says so.

### The window

The game supports any window from 360 by 550 pixels upright, or 568 by 320 on its side, up to 1920 by 1080. Pause, Mute and the clock show whole in all of those, and the menu may scroll. On an upright or a low screen, the menu opens with the shift's panel folded behind "Work a shift". That uncovers the face and the pan of the understudy, who performs behind the menu.

In a supported window, nothing covers the middle of the pan, the lean gauge, or the middle of food that's bounced from a still pan. The picture shrinks and moves over where that takes it. The ticket, the hint and the map each step aside when food in the air comes near them, until none is in the air. Food that has missed the pan, and fallen past it, may leave the window or go behind a pad. The count after a pause stands behind the rider.

## Known limits

- A second tab can replace a shift without asking during its last crossing.
- A damaged save starts afresh with no notice.
- With full storage, a reload gives a second try, and the notice can cover the pads until it's dismissed.
- A pen's touch bounces the rope.
- With forced colors, the chosen act's button looks like the rest.
- An egg's runny top can earn a tip for a raw underside, and three stars get praise even with a burnt side.

## What's proved, and what's only tested

The proofs hold for any wire and any play, but don't rule out a panic. They cover the game's rules and not the page around them. So what the page draws, when it records an order or a score, and saving are only tested. What's said of scores and shifts holds across a reload only if the browser keeps its storage.

### Rules with a proof

- **Balance.** It's proved that just the food in the pan is weighed, at the place where the pan is held. How that weight tips the rider, how food slides, and how the pan follows the pointer are only tested.
- **Cooking.** It's proved that food starts raw, that each strip of the side in the pan gains exactly the heat under it, and that nothing else cooks. The strips are equal, and swap ends in a flip. A torch heats only the column above it, and is never hotter further away. How fast the heat fades, and how a torch sways, are only tested.
- **Pale parts.** It's proved that the hints and the chime never call a side with one done. That they do come once a side is done, and which part the hint names, are only tested.
- **Flipping.** It's proved that the throw alone says which side lands. A throw of at least 0.85 of a full bounce turns over all but an egg, which never turns. That the rope does throw that hard, and all else about the rope, are only tested.
- **Catching.** It's proved that food is caught just when it comes down on the pan, and is pushed on up if it's rising. Other food flies on until it has fallen too far, or everything is dropped. Its path, and where it lies once it's caught, are only tested.
- **The end.** It's proved that every item is served or dropped once a crossing is over. Nothing is served before the far platform, nothing that's dropped comes back, and only a fall or giving up drops food that lies in the pan. A crossing ends when an upright rider has lost all the food, or has stopped at the far platform with none in the air. That riding on, or falling, always comes to an end is only tested.
- **The score.** It's proved to be the mean of all that was ordered, with nothing for an item that isn't served, and never below 0. Only a late breakfast loses points from that, and at most 15. The clock never runs ahead of the game, or stops on the wire. What a served item scores, and what each late second costs, are only tested.
- **The word for a side.** It's proved never to be raw or runny if a strip has reached 85, or burnt unless one is over 145. Unless it's burnt, it's patchy just when two strips differ by more than 60. It's only as wished if its mean is within 15 of the wish. Working out that mean, the words that are printed, and where pale and overdone begin are only tested.
- **Wishes.** It's proved that an item keeps its wish, and cooks the same whatever that is. All that the wish does change is only tested.
- **Tips and complaints.** It's proved that each order that's taken leaves just the tip or the complaint that's due, and that the takings are their sum. Guests come in turn, and none comes after the tenth or the third complaint.
- **No second try.** It's proved that an order stands as dropped, and as a complaint, until its crossing is scored. That can happen once, and only before the next order is taken. The guest's row then keeps the score and both sides of each served item, until another shift is started. That a scored crossing is over, and was on that guest's wire, is checked on every call.
- **Best scores and takings.** It's proved that neither record ever goes down, and that a best score only rises by a crossing that's recorded for its act. The highest takings are never less than the kept shift's, and a tie stays with the earlier shift. An act leaves the shift and the takings alone, and a shift leaves the best scores alone. That a recorded crossing is over is checked on every call.
- **The counts.** It's proved that every item is counted once, as ordered, and then as served or dropped. If the counts are cleared during an act's crossing, they start again with that crossing. A shift's crossing isn't counted as served if its shift has been cleared, replaced or taken further by another tab.

### Rules that are only tested

- **Both sides are shown as they cooked.** Tests compare each strip's color with the rules', in the pan, on the ticket, on the plates and on the receipt. Real pixels are read only for the plates, without toast, and for one row of the receipt. The rest of the picture is checked by where its parts are placed.
- **The controls, pausing and starting again** are played by keys, mouse and Chromium's emulated fingers, and never on a real phone. Other keyboard layouts are tested by the letters that they'd send. What the browser does with a key that's left to it isn't tested.
- **The window.** The controls, the menu and what stays in sight are checked at 114 supported sizes, with the fallback fonts at their usual size. Bounces are followed frame by frame in twelve windows. The card, the receipt and the understudy are checked at three sizes at most.
- **The stars** are read from screenshots, on light and dark themes, with forced colors and without.
- **A shift's guests.** All 9,999 shifts are checked for the size and fit of each order and the limits of each wire. Only shift 42 is pinned, to show a change in how guests are drawn.
- **Reloading, two tabs, and storage that's damaged, full or cleared** are played in the page. Random steps from two tabs are also compared with a plain list of scores.
- **The game can be won.** The understudy gets three stars in every act with a fifth of a second's delay, and at least two from each order of 30 shifts. He doesn't on every shift, since guest 8 of shift 103 gives him 53.
- **Sounds and remarks.** When each sound is due is tested, but not how it sounds. Only some of the guest's remarks are tested.

## Working on it

    stet run --watch       # serves the game, and follows your edits
    stet test              # runs the tests, which need Chromium and take about ten minutes
    stet test --scripts    # also runs those that read screenshots
    stet prove             # proves the claims
    stet release           # writes the site to site/dist

The code is in site/src/.

- rules/ is the game, with no vars or views. Begin with crossing.stet, which has the main claims. roster.stet draws a shift's guests, shift.stet keeps its tips, and logbook.stet is what's saved.
- game.stet has the state and the frame loop.
- keyboard.stet says what each key does, controls.stet keeps what's held down, and taps.stet turns taps into clicks.
- scene/ draws the picture. screens/ has what's drawn over it, such as the menu (bill.stet), the ticket (hud.stet) and the pause dialog (interval.stet).
- layout.stet says how much of the window those cover in a crossing, and camera.stet fits the picture into the rest.

A module's tests lie beside it, under the same name. A rule that spans modules has a file in tests/ that's named for it, such as touch.tests, window.tests or saving.tests. helpers/ has no tests, only what they share, and a page test begins with its opening.tests. The scripts in the project's test/ folder check screenshots.

The page uses Stet's look, dialogs and icons, and extra/data_table for the receipt. It leaves out widgets/shortcuts, which runs a command for each press, because the pedals have to know how long a key is held, and they and R go by their place on the keyboard. The shift's panel folds behind a plain button, and not widgets/tabs, because the acts stay in sight beside it. The verdict's plates aren't a data table, because they're pictures, with no columns.
