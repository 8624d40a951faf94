# Breakfast on the High Wire

A game in a web page. You ride a unicycle along a tightrope at dawn, with a heavy frying pan as your only counterweight, and cook an order over the torches on the way. The guest at the far platform inspects both sides. There are five acts, from one pancake to a full breakfast in the wind, and a shift of ten guests, with one try at each.

It's written in Stet, and drawn in HTML and SVG. Stet's pages are experimental, and this one has only been tried in Chromium. It supports any window from 360 by 550 pixels upright, or 568 by 320 on its side, up to 1920 by 1080. Pause, Mute and the clock show whole in all of those, and the menu may scroll.

    stet run --watch       # serves it at http://127.0.0.1:8080
    stet test              # runs the tests, which need Node 22.15 or later and Chromium
    stet test --scripts    # also runs those that read screenshots
    stet prove             # proves the claims
    stet release           # writes the site to site/dist

## How to play

| To | Use | On a touch screen |
|-|-|-|
| Hold the pan | The pointer | A finger on the picture |
| Pedal back and forward | A and D, or ← and → | The arrow pads |
| Bounce the rope | Space, or a click | The Bounce pad |
| Pause | Escape | The Pause button |
| Start an act again | R | Pause, then "Start again" |

The pan stays with the pointer, and no key moves it. So a keyboard alone can reach every screen, but can't balance. If several fingers are on the picture, the latest holds the pan, and hands it back when it lifts. A thumb that comes down on an arrow pad pedals the way of the last arrow pad that it was over, until it lifts, even through a pause. It never takes the pan or bounces the rope, and a finger that holds the pan never pedals. Every button, apart from the five that choose an act, takes a tap whatever other fingers are down. It acts once, as the finger lifts, if that finger came down on it and is still on it, or within 16 pixels.

- **Balance.** Holding the pan out tips you forward, and pulling it in tips you back. The dotted line shows where it would steady you, and you fall when the bead on the gauge under the wheel reaches either end. A jerk slides the food, and a wild one throws it over the rim. Food is weighed at the middle of the pan, wherever it has slid.
- **Cook.** Stop with the food over a torch. The lower you hold the pan, the hotter it is. The bar under each item shows how done its underside is, and green is just right. The blue band below a bar runs from that side's palest strip to its darkest. A side has a pale part when its palest strip is under 50, and its darkest is more than 60 above that. It doesn't count as done then, whatever its mean, and while it's down, the hint names its palest third, as it lies in the pan. A tie goes to the left, and then to the right. The ticket shows the underside the same way round as the pan does.
- **Flip.** A bounce throws the food up and a little ahead, so go after it. A full bounce turns over a pancake, bacon or toast, however you raise or lower the pan, and a throw of less than about 0.7 of that doesn't. Eggs are wanted sunny side up, and a bounce only wobbles them. A pan that overtakes rising food pushes it on up, and it stays in the air until it comes down. Riding fast over a knot bounces the rope too. The rope takes 0.9 seconds to settle after either, but a knot that's too slow to throw anything leaves it ready. The rope throws more weakly near a platform, and not at all close to one.
- **Serve.** Each side is nine strips, which are judged separately, and an item's worse side counts double. An uneven side is called patchy, unless it's burnt. A dropped item scores 0. Being late costs a point every two seconds, up to 15. Stars come at 35, 60 and 80. An earned one is filled and the others are hollow, with forced colors too.
- **Start again.** In an act, R puts you straight back on the near platform, just as if you'd taken the order from the menu. It works at any time from taking the order to leaving the verdict, pauses included. A pedal that you're still holding does nothing until you press it again, here or after "Try again". R goes by its place on the keyboard, acts once however long it's held, and is left to the browser with Ctrl, Alt or Meta. A crossing that you leave unfinished never changes a best score.

In a supported window, nothing covers the middle of the pan, the lean gauge, or the middle of food that's bounced from a still pan. The picture shrinks and moves over where that takes it. The ticket, the hint and the map each step aside when food in the air comes near them, until none is in the air. Food that has missed the pan, and fallen past it, may leave the window or go behind a pad. The count after a pause stands behind the rider.

The browser keeps your best scores, and a count of what was ordered, served and dropped. Giving up or closing the page drops the order. So does starting again before the end, and the fresh order is counted too. If what's saved makes no sense, the page starts afresh.

On an upright or a low screen, such as a phone's, the menu opens with the shift's panel folded behind "Work a shift", so that the understudy's face and pan show.

## Working a shift

- **Its number,** from 1 to 9999, settles the ten guests, their orders and their wires, however you play. It's typed in digits, and spaces around it and zeros before it are ignored.
- **The guests.** Guests 1 to 3 order one item, 4 to 7 two, and 8 to 10 three, which always fit in the pan. The torches sway from guest 4, there are knots from guest 6, and gusts from guest 7, none worse than the acts have. No guest comes twice in a shift. The sky moves on every second guest. A card comes before each crossing, and the order isn't taken until you press "Take the order".
- **Wishes.** Each item is wanted light (75), golden (100) or well done (130). That takes the place of 100 in the score, the bar's green, the hints, the chime, the plate's words and the guest's remark. It doesn't change how food cooks or looks, or what's raw, patchy, burnt or a pale part, and an egg's top is still wanted runny. The acts want everything golden, so their tickets and plates name no wish.
- **Tips and complaints.** A score under 35 is a complaint, and earns nothing. Any other earns a tip of the score, plus 20 if it and the one before it both had three stars. Each order that's taken ends in just one of those, with no second try, and the takings are the sum of the tips. The shift ends at the third complaint, or after the tenth guest, with a receipt.
- **There's no starting again,** since that would be a second try. R does nothing in a shift, and its pause dialog has no "Start again".
- **Leaving.** The browser keeps one shift, and it costs nothing to leave between guests. Closing the page during a crossing drops that order, and is a complaint. Starting another shift replaces the kept one, and asks first if that's unfinished, even if no order has been taken.
- **Two tabs** share the shift. A crossing that's under way in one shows as a complaint in the other, until it ends. If the other takes the next order or starts a shift meanwhile, that crossing stays dropped, earns nothing, and says so.
- **The menu** shows the highest takings so far, once there are any, and the first shift that reached them. A shift's items join the counts, and its scores never touch an act's best.

## Known limits

- A second tab can replace a shift without asking during its last crossing.
- A damaged save starts afresh with no notice.
- With full storage, a reload gives a second try, and the notice can cover the pads until it's dismissed.
- A pen's touch bounces the rope.
- With forced colors, the chosen act's button looks like the rest.
- An egg's runny top can earn a tip for a raw underside, and three stars get praise even with a burnt side.

## The rules that it keeps

The rules below are proved, for any wire and any play. The proofs cover the game's rules and not the page around them. So what the page draws, when it records an order or a score, and saving are only tested, and what's said here of scores and shifts holds across a reload only if the browser keeps its storage. The proofs don't rule out a panic.

In a crossing, which moves in ticks of 1/120 of a second:

- **Only the side touching the pan browns.** Food starts raw, and doesn't cook in the air. A side is nine equal strips, which swap ends in a flip, and each gains exactly the heat that's under it at that moment. A torch heats only the column above it, and is never hotter further away. How fast the heat fades, and how a torch sways, are only tested.
- **Food in the air doesn't count toward balance.** Just the food in the pan is weighed, at the place where the pan is held. How that weight tips the rider is only tested.
- **Every item ordered ends up served or dropped,** once the crossing is over. Nothing is served before the far platform, and nothing that's dropped comes back. Food can be thrown out of the pan, but while it lies there only a fall or giving up drops it. A crossing ends when an upright rider has lost all the food, or has stopped at the far platform with none in the air. That riding on, or falling, always comes to an end is only tested.
- **Food is caught just when it comes down on the pan,** with its middle inside the rim. A pan that meets rising food pushes it on up. Other food flies on until it has fallen too far, or until a fall or giving up drops everything. The path that it flies, where it lies once it's caught, and how the pan follows the pointer are only tested.
- **The throw alone says which side lands.** Nothing that happens in the air changes it. A throw of at least 0.85 of a full bounce turns over a pancake, bacon or toast, and no egg ever turns over. That bouncing the rope does throw that hard is only tested.
- **An item keeps the wish that it was ordered with,** and the wish doesn't change how it cooks. How the wish moves the score, the green, the hints, the chime and the remark is only tested.
- **The hints and the chime never call a side with a pale part done.** That's so of "That side's done" for every underside in the pan, and of "Done!" for both sides. That they do come once a side is done, and which part the hint names, are only tested.

In the verdict:

- **The word for a side fits its strips.** It's never raw or runny if a strip has reached 85, and never burnt unless one is over 145. Unless it's burnt, it's patchy just when two strips differ by more than 60. It's only as wished if its mean is within 15 of the wish. Working out that mean, the words that are printed, and where pale and overdone begin are only tested.
- **An item that isn't served scores nothing.** The score is the mean of all that was ordered, less any points for time, and never below 0. Only a late breakfast loses those, and at most 15. The clock never runs ahead of the game, and doesn't stop on the wire. What a served item scores, and what each late second costs, are only tested.

In what's kept:

- **A best score never goes down,** and only rises by a crossing that's recorded for that act. Taking an order, as starting again does, changes none. That a scored crossing is over, in an act or a shift, is checked on every call.
- **Every item is counted once,** as ordered, and then as served or dropped. If the counts are cleared during an act's crossing, they start again with that crossing. A shift's crossing isn't counted as served if its shift has been cleared, replaced or taken further by another tab.
- **Each guest whose order is taken leaves one tip or one complaint,** as the scores call for, and the takings are the sum of the tips. Guests come in turn, and none comes after the tenth or after the third complaint.
- **A guest gets no second try.** An order stands as dropped, and as a complaint, until its crossing is scored. That can happen once, and only before the next order is taken. The guest's row then keeps the score, and both sides of each served item as they cooked, until another shift is started. That the crossing was on that guest's wire is checked on every call.
- **A shift and the acts don't disturb each other.** An act leaves the shift and the highest takings alone, and a shift leaves the best scores alone.
- **The highest takings only go up,** and are never less than the kept shift's. A tie stays with the earlier shift.

These are only tested:

- **Both sides are shown as they cooked, each item on its own plate.** Page tests play a full breakfast both in the page and by the rules, once with all of it served and once with an item dropped. They compare the color that each strip is painted, and read every plate's words and score, and the tally. Those follow the SVG's fills and gradients. Another test finds each strip's color in its own place in a screenshot of the plates, so it fails if a style sheet repaints or mirrors the food. It has no toast, and doesn't read the pixels of the ticket or the pan.
- The rest of what's drawn. Page tests play by the keys, the pointer and touch. They check that the pan, the food and the torches are where the rules have them, and read back the ticket, the bars and the clock.
- Taps. One page is played by clicks and another by taps, with other fingers sliding on the picture, the pads and the pause dialog, and the two are compared after each button of a crossing. Other tests cover the buttons between crossings, and touches that must press nothing. The fingers are Chromium's emulated ones.
- Sliding fingers. Drawn landings, slides and lifts of three fingers are played in the page and by the rules, and the rider and the pan are compared at each frame. Other tests hold a thumb through a pause and a fresh start.
- That the controls fit. At 114 supported sizes, Pause, Mute, the clock, the pads and the pause dialog show whole with the largest ticket, and the fullest menu can be scrolled to its end and has room for four digits in "Number". That's with the fallback fonts, at their usual size.
- What stays in sight. At those sizes, the pan, the gauge, the ticket and the hint are clear with the pan high or low, and during a count. Bounces are followed frame by frame in twelve windows, and in seven of them from each corner of the pan's reach. In drawn windows, the hardest throw in the worst gust stays in the picture and clear of the clock.
- That the lean gauge is all in the window and uncovered, in every act, at 1280 by 800, 390 by 800 and 844 by 390. Screenshots at the last of those check that it's solid.
- How the rider, the rope and the food move. One test draws lifts and drops of the pan after a full bounce, in every act, and checks each tick of the flight and the side that lands. Another draws gentle knots, and checks that a bounce after one is just as it would be on a still rope.
- Starting again, from the wire, a fall, the pause, the count and the verdict, with keys held, and that a shift refuses it at each screen. One test starts again with food in the air, and compares the breakfast that follows with the same play's from the menu. Another leaves a golden pancake unfinished, and reads the best score. Caps Lock and other layouts are tested by the letters that they'd send. With Ctrl, Alt or Meta, it's tested that R starts nothing, but not what the browser then does.
- That the understudy's face and pan are clear of the menu at 390 by 800 and 844 by 390, as each act opens and through the first eight seconds of act 1. The whole menu and the pause dialog are in the window at the three sizes.
- That just the earned stars look filled. Their pixels are read on the menu, with each act chosen, and in a verdict, on light and dark themes, with forced colors and without.
- The rest of the scoring and the hints, and some of the guest's remarks.
- A shift's guests. They're worked out from its number and nothing else. One test goes through all 9,999 shifts, for the size and fit of each order and the limits of each wire. Another pins shift 42's names and one of its wires, so that a change to the draws shows.
- That the understudy gets at least two stars from each order of 30 shifts. He doesn't on every shift: guest 8 of shift 103 gives him 53.
- A shift in the page: its number, the card, the wishes, the verdict and the receipt, reloading at each stage, two tabs, and storage that's full or cleared. The receipt's colors are compared with the rules' after a reload, and one row's are read from a screenshot. Ten different breakfasts are each found in their own row, with at least 8 pixels between the words of an item's two sides. The menu, the card, the receipt and the gauge are checked at the three sizes. Drawn steps from two tabs are compared with a plain list of scores.
- That every act can be won with three stars. The understudy, who performs behind the menu, does it with a fifth of a second's delay.

When each sound is due is tested, but not how it sounds.

## The code

- site/src/rules/ is the game, with no vars or views. Begin with crossing.stet, which has the main claims. roster.stet draws a shift's guests, shift.stet keeps its tips, and logbook.stet is what's saved.
- site/src/game.stet has the state and the frame loop, keyboard.stet says what each key does, and controls.stet keeps what's held down. taps.stet turns taps into clicks, layout.stet says what's drawn over the picture, and camera.stet fits the picture between that.
- site/src/scene/ draws the picture, and site/src/screens/ has the menu, the ticket, the receipt and the other dialogs.
- A module's tests lie beside it, and site/src/tests/ has those of rules that span modules. site/src/helpers/ has what the tests share. The shell scripts in test/ run the tests that read screenshots. test/forced_colors.mjs drives Chromium itself, since a page test can't force colors.

It uses Stet's look, dialogs and icons, and extra/data_table for the receipt. It leaves out widgets/shortcuts, which runs a command for each press, because the pedals have to know how long a key is held, and they and R go by their place on the keyboard. The shift's panel folds behind a plain button, and not widgets/tabs, because the acts stay in sight beside it. The verdict's plates aren't a data table, because they're pictures, with no columns.
