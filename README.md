# Breakfast on the High Wire

A game in a web page. You ride a unicycle along a tightrope at dawn, with a heavy frying pan as your only counterweight, and cook an order over the torches on the way. The guest at the far platform inspects both sides. There are five acts, from one pancake to a full breakfast in the wind.

It's written in Stet, and drawn in HTML and SVG. Stet's pages are experimental, and this one has only been tried in Chromium.

    stet run --watch    # serves it at http://127.0.0.1:8080
    stet test           # runs the tests, which need Node 22.15 or later and Chromium
    stet prove          # proves the claims
    stet release        # writes the site to site/dist

## How to play

| To | Use | On a touch screen |
|-|-|-|
| Hold the pan | The pointer | A finger on the picture |
| Pedal back and forward | A and D, or ← and → | The arrow pads |
| Bounce the rope | Space, or a click | The Bounce pad |
| Pause | Escape | The Pause button |

- **Balance.** Holding the pan out tips you forward, and pulling it in tips you back. The dotted line shows where it would steady you. A jerk slides the food, and a wild one throws it over the rim.
- **Cook.** Stop with the food over a torch. The lower you hold the pan, the hotter it is. The bar under each item shows how done its underside is, and green is just right.
- **Flip.** A bounce throws the food up and a little ahead, so go after it. Riding fast over a knot bounces the rope too. Eggs are wanted sunny side up, and a bounce only wobbles them.
- **Serve.** Each side is nine strips, which are judged separately, and an item's worse side counts double. A dropped item scores 0. Being late costs a point every two seconds, up to 15. Stars come at 35, 60 and 80.

The browser keeps your best scores, and a count of what was ordered, served and dropped. Giving up or closing the page drops the order.

## The rules that it keeps

These are proved, for any course and any play:

- **Only the side touching the pan browns.** In each tick, each strip of that side gains exactly the heat at its own position, and no other strip changes. Food in the air doesn't cook. A torch gives no heat outside the column above it. Where each strip lies, and how heat fades inside the column, are only tested.
- **Food in the air doesn't count toward balance.** On the wire, the weight that's used for the rider's balance is that of just the items in the pan. How that weight then tips the rider is only tested.
- **Every item ordered ends up served or dropped.** A crossing always has one piece of food for each item, and once it's over, each is one or the other. Nothing is served before the far platform, and nothing that's dropped comes back. Food in the pan is only dropped by a fall or by giving up, though it can be thrown out first. There's no time limit, so a crossing lasts as long as you keep your balance.
- **Food only turns over by coming down from the air,** and it's only caught by a pan that's underneath it.
- **An item that isn't served scores nothing,** and recording a score never lowers a best one.

The proofs are about calls that return, so they don't rule out a panic.

These are only tested:

- How the rider, the rope and the food move, including that a bounce flips the food.
- The rest of the scoring, the hints, and some of the guest's remarks.
- That every act can be won with three stars. The understudy, who performs behind the menu, does it with a fifth of a second's delay.
- All that's drawn. Page tests play by the keys, the pointer and touch, and read back the colors on the plate, the bars, the clock and the scores.

When each sound is due is tested, but not how it sounds.

## The code

- site/src/rules/ is the game, with no vars or views. Begin with crossing.stet, which has the main claims.
- site/src/game.stet has the state and the frame loop, and controls.stet has the input.
- site/src/scene/ draws the picture, and site/src/screens/ has the menu, the ticket and the dialogs.

It uses Stet's look, dialogs and icons. It leaves out widgets/shortcuts, which runs a command for each press, because the pedals have to know how long a key is held. It leaves out extra/data_table, because the plates are pictures, with nothing to sort or filter.
