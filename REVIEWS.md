# Reviews

## 2027-01-09, of commit 1917009

I played the built page in Chromium, by keys, mouse and emulated touch, from 568 by 320 to 1280 by 800. I tried R with a pedal held, with a Russian letter and with Ctrl, Alt and Meta, pausing over and over, double presses, odd shift numbers, two tabs, and storage that's full, blocked, cleared or cut short. In the page, food stopped cooking and left the balance while it was in the air, only the side that was down browned, and a receipt's ten tips added up. By the rules alone, 1,500 crossings with erratic play all ended, with no panic. I found nothing that breaks SPEC.md's three rules. I didn't try a real phone or another browser, or listen to the sound.

### Bugs, worst first

1. **On a touch screen, Pause does nothing while another finger is down.**
   - Input: at 390 by 800, start shift 42 and take the order. Keep a finger on the picture to hold the pan, ride out, and tap Pause with the other hand. It's the same at 844 by 390, and with just a thumb on the forward pad.
   - Right answer: the game pauses. README.md gives that button as a touch screen's way to pause and to reach "Start again", and a finger on the picture is how the game is played. The pads do work as a second touch.
   - What it did: no dialog came, and the crossing went on. Left like that, the rider fell 6 to 10 seconds later, for "A complaint, and no tip", with no second try. Mute is ignored in the same way. Pause works once every other finger is lifted.
2. **On a small phone on its side, the shift's number can't be read.**
   - Input: at 640 by 360 or 568 by 320, tap "Work a shift".
   - Right answer: "Number" shows its four digits, as it does at 667 by 375. The number settles which shift is played, so the player has to be able to read it.
   - What it did: at 640 by 360, 8294 showed as "8…". At 568 by 320 the field was 6 pixels wide, and showed nothing. That's with the fallback font for headings, so the widths may differ where Rockwell is installed.

### For the owner to decide

I saw each of these. They're deliberate, or in a gap that README.md names, but could hurt a player.

- **A second tab can replace a shift on its last guest without asking.** With nine guests of shift 42 served, I took the tenth order and paused. Another tab offered "See the receipt", and started shift 7 with no question. The receipt was lost, and the tenth crossing counted as dropped, though it was served. Should a shift count as unfinished while its last crossing is under way?
- **A damaged save loses everything, with no word.** With its last 40 characters cut off, the page opened with no best scores, counts, shift or highest takings, and no notice. The next order saved over it. The old text is kept under "logbook.unread", but the page never offers it.
- **Full storage gives a second try.** I gave up on guest 8 and reloaded, and had guest 8 again, with no complaint. The page does say that it couldn't save.
- **A raw egg can earn a good tip.** On shift 29, I rode guest 1's light egg straight across with the pan high. The plate said "Raw, 23%" and the guest that it had "never met a flame", yet it scored 58, for a tip of 58. The runny top always scores 100. A golden egg at 22% scores 33 by the rules, which is a complaint.
- **Three earned stars look like none on the chosen act's button,** since they're gold on gold. A best of 94 shows it.
