# Reviews

## 2027-01-09, of commit 1917009

I played the built page in Chromium, by keys, mouse and emulated touch, from 568 by 320 to 1280 by 800. I tried R with a pedal held, with a Russian letter and with Ctrl, Alt and Meta, pausing over and over, double presses, odd shift numbers, two tabs, and storage that's full, blocked, cleared or cut short. In the page, food stopped cooking and left the balance while it was in the air, only the side that was down browned, and a receipt's ten tips added up. By the rules alone, 1,500 crossings with erratic play all ended, with no panic. I found nothing that breaks SPEC.md's three rules. I didn't try a real phone or another browser, or listen to the sound.

### Bugs, worst first

1. **On a touch screen, Pause does nothing while another finger is down.**
   - Input: at 390 by 800, start shift 42 and take the order. Keep a finger on the picture to hold the pan, ride out, and tap Pause with the other hand. It's the same at 844 by 390, and with just a thumb on the forward pad.
   - Right answer: the game pauses. README.md gives that button as a touch screen's way to pause and to reach "Start again", and a finger on the picture is how the game is played. The pads do work as a second touch.
   - What it did: no dialog came, and the crossing went on. Left like that, the rider fell 6 to 10 seconds later, for "A complaint, and no tip", with no second try. Mute is ignored in the same way. Pause works once every other finger is lifted.
2. **On a small phone on its side, the shift's number can't be read.**
   - Input: at 640 by 360 or 568 by 320, tap "Work a shift".
   - Right answer: "Number" shows its four digits, as it does at 667 by 375. The number settles which shift is played, so the player has to be able to read it.
   - What it did: at 640 by 360, 8294 showed as "8…". At 568 by 320 the field was 6 pixels wide, and showed nothing. That's with the fallback font for headings, so the widths may differ where Rockwell is installed.

### For the owner to decide

I saw each of these. They're deliberate, or in a gap that README.md names, but could hurt a player.

- **A second tab can replace a shift on its last guest without asking.** With nine guests of shift 42 served, I took the tenth order and paused. Another tab offered "See the receipt", and started shift 7 with no question. The receipt was lost, and the tenth crossing counted as dropped, though it was served. Should a shift count as unfinished while its last crossing is under way?
- **A damaged save loses everything, with no word.** With its last 40 characters cut off, the page opened with no best scores, counts, shift or highest takings, and no notice. The next order saved over it. The old text is kept under "logbook.unread", but the page never offers it.
- **Full storage gives a second try.** I gave up on guest 8 and reloaded, and had guest 8 again, with no complaint. The page does say that it couldn't save.
- **A raw egg can earn a good tip.** On shift 29, I rode guest 1's light egg straight across with the pan high. The plate said "Raw, 23%" and the guest that it had "never met a flame", yet it scored 58, for a tip of 58. The runny top always scores 100. A golden egg at 22% scores 33 by the rules, which is a complaint.
- **Three earned stars look like none on the chosen act's button,** since they're gold on gold. A best of 94 shows it.

## 2027-01-09, of commit 16689ea

The code is as it was for the review above, so I looked elsewhere. In the built page in Chromium, I tried short upright windows and half-screen ones, a sliding thumb, a pen, dark mode, forced colors, Tab, clicks outside the dialogs, the Back button, and 5 to 240 frames a second. I measured the sizzle, which stops on a pause, Mute, R and giving up. In 3,500 random actions there was no error, no best score or count went down, and no guest's row changed once it was settled. By the rules alone, a bounce in mid-wire always threw with at least 0.96 of full strength, however soon after the rope had settled. I found nothing that breaks SPEC.md's three rules. I didn't try a real phone or another browser, or listen to the sound.

### Bugs, worst first

1. **In a short upright window, the hint and the ticket hide the food while it's in the air.**
   - Input: on a touch screen of 390 by 664, which is about what a phone's browser leaves between its bars, start act 1. Ride out, stop, lift the pan all the way, and bounce.
   - Right answer: the pancake stays in sight, as it does at 390 by 800. The player has to get the pan back underneath it, and the hints tell them to lift the pan.
   - What it did: the middle of the pancake was behind "Get the pan underneath!" or the ticket for 0.8 seconds of its 1.2 in the air. It was 0.7 seconds at 960 by 970, which is half of a desktop screen. At 375 by 553 and 640 by 720, it went out of sight even from the pan's starting height, and a fully lifted pan was itself behind the hint. At 375 by 553, the Bounce pad also covers both ends of the lean gauge.
2. **A thumb that slides from the forward pad to the back pad goes on pedaling forward.**
   - Input: at 390 by 800 or 844 by 390, start act 1 and hold the pan with a finger. Hold the forward pad for a second, and slide that thumb to the middle of the back pad without lifting it.
   - Right answer: the rider pedals back, or at least stops. The thumb is on the back pad alone, and the two lie side by side under one thumb.
   - What it did: the rider went on forward at full speed, by 300 in two seconds, and stopped only when the thumb was lifted.
3. **In a nearly square window, an order of three pushes Pause off the edge.**
   - Input: at 640 by 600 or 683 by 650, which are about half of a small laptop's screen, start act 5.
   - Right answer: the whole button shows, as it does at 800 by 600.
   - What it did: 9 of its 44 pixels showed at 640 by 600, with no icon, and 21 at 683 by 650.

### For the owner to decide

- **Some orders may not allow two stars.** README.md says that every order does, as tested on 30 shifts. I ran the understudy on shifts 1 to 2,000. He scored under 60 on 32 of the 20,000 orders, and on 18 of those even with no delay. Guest 8 of shift 103 gave 53, or 54 with no delay. None was a complaint, and a person might do better.
- **A guest can call a burnt breakfast "Magnificent".** By the rules, the understudy serves guest 10 of shift 2 a well-done toast with a side that's "Burnt, 172%", for 82 and three stars. That happened in 33 of his first 3,000 crossings. Should a burnt side get its remark, whatever the score?
- **A pen bounces the rope when it touches the picture,** since it counts as a click. One that can't hover would throw the food each time that it takes hold of the pan.
- **The notice of full storage covers both pedal pads** at 390 by 800, until it's dismissed. On a phone that's on its side, it covers the hint and most of the lean gauge.
- **With forced colors on a dark theme, unearned stars are solid and pale,** so an act that has never been played looks won. The chosen act's button also looks like the rest.
