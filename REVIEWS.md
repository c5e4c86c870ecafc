# Reviews

## 2027-01-09, of fee8016

The proved rules held. There are four bugs, all in what isn't proved, and the first two are on small touch screens.

### What I tried

- 1,600 random moves on the served page in Chromium, across the four scenes: requests in each color and in Any, building, removing, hanging up, the Retuning switch and the offered converters. A separate model checked what was saved against rules 1 to 5 and 9, and that a chosen color takes the fewest fibers. It found nothing wrong.
- A finger on each city's name in thirteen sizes of window, and on each city in five, most of them with and without a card or a result. Touch was Chromium's emulation, and not a real phone.
- Two windows at once, reloads, declining to start over, pressing Try again twice, keys while the help is open, and full storage, which the page warns of.
- Surveys in a real worker, of the Islands, The knot and a tree, with up to 18 beams of my own. None took over five seconds. I didn't time the largest networks again.

### Bugs, worst first

**1. On a phone held sideways, tapping two cities' names can clear the scene.**

- Input: a touch screen of 640 by 360, and fresh Islands with traffic off. Put a converter in Ivel, connect Kestrel to Larkin, and close the card. With Connect, tap the middle of the name Dunlin, at (541, 106), and then of the name Farrow, at (515, 199).
- Right answer: a request from Dunlin to Farrow. A name stands for its city, and the first tap is on no other control.
- What it did: the first tap pressed *Start over*. That does ask first, but *Clear it* appears just where Farrow's name was, and the second tap cleared the converter and the beam for good. It did so five times out of five, though not in one try with Brae–Kestrel laid as well.
- Dunlin's name also fails to pick it at 667 by 375, and at 320 by 640 with a result open.

**2. On a small touch screen, tapping a city's name picks another city.**

- Input: a touch screen of 320 by 640, and fresh Islands with traffic off. Run a survey, and leave its result open. With Connect, tap the middle of the name Larkin, at (187, 479), and then of the name Kestrel.
- Right answer: Larkin to Kestrel, as those are the names that were picked.
- What it did: it connected **Farrow** to Kestrel. In a page test, that's `open_map(320, 640, has_touch: true)`, with `finger_down` on the canvas at the middle of each name's box.
- Larkin gives Farrow at 360 by 640 with a result too, and at 375 by 553 without one. At 568 by 320, without one, Ivel also gives Juniper, and Kestrel gives Brae. At 375 by 553 with a result, the map is 59 pixels tall, and seven of the twelve names pick another city or none. Every name was right at 390 by 800.

**3. The keyboard's list opens the wrong beam after a city lights up in another window.**

- Input: on the Islands with traffic off, connect Kestrel to Larkin, Alder to Brae, Ivel to Halden and Esker to Gannet. Choose Rush, and 25 seconds later open a second window beside the first. Press `f` there, and wait until the first window lights up Marlow. Choose "Show the red beam from Esker to Gannet (yours)", or whatever its color is.
- Right answer: the card for that beam, which is still lit, or at worst "That's no longer on the map."
- What it did: it opened the card of a city's call from Alder to Kestrel, with *Hang up* for that call. When it was the second window that lit a city, the right beam opened.

**4. The card stops offering a converter that would still work.**

- Input: on the Islands, turn retuning off and choose Rush. Make requests until one is refused with an offer, and leave its card open. I had Farrow to Juniper, with "Put a converter in Ivel".
- Right answer: README.md says that the card says where "for as long as that stays true".
- What it did: the offer went, and the card offered no other. I turned traffic off at once. Try again was still refused, and a converter in Ivel then connected them, changing color there. In `World` alone, 12 of 159 offers went within 20 seconds, while the request still had no free path and that converter still joined the gaps of the card's route.
- The proof covers less than that sentence does, so the owner may prefer to change the sentence.

### For the owner to decide

These look deliberate, but could hurt.

- **A city's mark is lower than its words say.** The help and the mark say how many calls a converter there would have let through. But a refusal counts only for the one city that its card would name, as the survey's ticket asked. On fresh Islands with retuning, Ivel is marked 18, Dunlin 1 and Kestrel not at all, where a converter would have let through 30, 7 and 4 of the refused calls. The best three were the same either way. Should the words change, or the count?
- **Once all sixteen cities are lit, a reload loses all the glass since your last change.** Until then, each new city saves the scene. After four minutes of Rush, a reload took the glass from 1,200 km to 728, and the connected calls from 125 to 7. An hour of saving up would go the same way. README.md allows it.
- **A chosen color that's free on no route gives a beam in another color,** and the card says so. That's README.md's open question, and it's still open.
