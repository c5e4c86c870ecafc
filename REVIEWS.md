# Reviews

## 2027-01-09, of fee8016

The proved rules held. There are four bugs, all in what isn't proved, and the first two are on small touch screens.

### What I tried

- 1,600 random moves on the served page in Chromium, across the four scenes: requests in each color and in Any, building, removing, hanging up, the Retuning switch and the offered converters. A separate model checked what was saved against rules 1 to 5 and 9, and that a chosen color takes the fewest fibers. It found nothing wrong.
- A finger on each city's name in thirteen sizes of window, and on each city in five, most of them with and without a card or a result. Touch was Chromium's emulation, and not a real phone.
- Two windows at once, reloads, declining to start over, pressing Try again twice, keys while the help is open, and full storage, which the page warns of.
- Surveys in a real worker, of the Islands, The knot and a tree, with up to 18 beams of my own. None took over five seconds. I didn't time the largest networks again.

### Bugs, worst first

**1. On a phone held sideways, tapping two cities' names can clear the scene.**

- Input: a touch screen of 640 by 360, and fresh Islands with traffic off. Put a converter in Ivel, connect Kestrel to Larkin, and close the card. With Connect, tap the middle of the name Dunlin, at (541, 106), and then of the name Farrow, at (515, 199).
- Right answer: a request from Dunlin to Farrow. A name stands for its city, and the first tap is on no other control.
- What it did: the first tap pressed *Start over*. That does ask first, but *Clear it* appears just where Farrow's name was, and the second tap cleared the converter and the beam for good. It did so five times out of five, though not in one try with Brae–Kestrel laid as well.
- Dunlin's name also fails to pick it at 667 by 375, and at 320 by 640 with a result open.

**2. On a small touch screen, tapping a city's name picks another city.**

- Input: a touch screen of 320 by 640, and fresh Islands with traffic off. Run a survey, and leave its result open. With Connect, tap the middle of the name Larkin, at (187, 479), and then of the name Kestrel.
- Right answer: Larkin to Kestrel, as those are the names that were picked.
- What it did: it connected **Farrow** to Kestrel. In a page test, that's `open_map(320, 640, has_touch: true)`, with `finger_down` on the canvas at the middle of each name's box.
- Larkin gives Farrow at 360 by 640 with a result too, and at 375 by 553 without one. At 568 by 320, without one, Ivel also gives Juniper, and Kestrel gives Brae. At 375 by 553 with a result, the map is 59 pixels tall, and seven of the twelve names pick another city or none. Every name was right at 390 by 800.

**3. The keyboard's list opens the wrong beam after a city lights up in another window.**

- Input: on the Islands with traffic off, connect Kestrel to Larkin, Alder to Brae, Ivel to Halden and Esker to Gannet. Choose Rush, and 25 seconds later open a second window beside the first. Press `f` there, and wait until the first window lights up Marlow. Choose "Show the red beam from Esker to Gannet (yours)", or whatever its color is.
- Right answer: the card for that beam, which is still lit, or at worst "That's no longer on the map."
- What it did: it opened the card of a city's call from Alder to Kestrel, with *Hang up* for that call. When it was the second window that lit a city, the right beam opened.

**4. The card stops offering a converter that would still work.**

- Input: on the Islands, turn retuning off and choose Rush. Make requests until one is refused with an offer, and leave its card open. I had Farrow to Juniper, with "Put a converter in Ivel".
- Right answer: README.md says that the card says where "for as long as that stays true".
- What it did: the offer went, and the card offered no other. I turned traffic off at once. Try again was still refused, and a converter in Ivel then connected them, changing color there. In `World` alone, 12 of 159 offers went within 20 seconds, while the request still had no free path and that converter still joined the gaps of the card's route.
- The proof covers less than that sentence does, so the owner may prefer to change the sentence.

### For the owner to decide

These look deliberate, but could hurt.

- **A city's mark is lower than its words say.** The help and the mark say how many calls a converter there would have let through. But a refusal counts only for the one city that its card would name, as the survey's ticket asked. On fresh Islands with retuning, Ivel is marked 18, Dunlin 1 and Kestrel not at all, where a converter would have let through 30, 7 and 4 of the refused calls. The best three were the same either way. Should the words change, or the count?
- **Once all sixteen cities are lit, a reload loses all the glass since your last change.** Until then, each new city saves the scene. After four minutes of Rush, a reload took the glass from 1,200 km to 728, and the connected calls from 125 to 7. An hour of saving up would go the same way. README.md allows it.
- **A chosen color that's free on no route gives a beam in another color,** and the card says so. That's README.md's open question, and it's still open.

## 2027-01-09, a second review, of f898f5e

There are four more bugs. None breaks a claim. The code hasn't changed since the review above, so its four still stand.

### What I tried

All of it was on the served page in Chromium, but for two counts made by `stet eval`. Touch was Chromium's emulation, and not a real phone.

- A second tab that's opened late, a frozen tab, and a page that comes back by the Back button after another tab has built. The last two caught up and lost nothing.
- The middle of each of the Islands' fibers in eight sizes of window, and 365 points along their beams with about a mouse's slack. Each point picked the right beam.
- Whether a refusal's words are true of the map, and which fiber a survey blames.
- Pinching, turning the phone, and ending a drag over the panel or a button.
- Escape in the color list, the `f` list and *Start over*'s question, keys with nothing in focus or with Ctrl, and double clicks on the card. Nothing went wrong, though on an upright phone *Hang up* appears just where *Try again* was, and a second tap 0.7 seconds later presses it.
- Up to 48 beams of my own on the Islands, in chosen colors. No request held the page for over a tenth of a second, and no survey took over six seconds.

### Bugs, worst first

**1. Going to a puzzle in a second tab takes away the glass that the first has earned.**

- Input: on fresh Islands, choose Rush and touch nothing until five minutes after the sixteenth city lights up. Open the page in a second tab, click *The knot* there, and go back to the first tab.
- Right answer: the first tab still has its 2,272 km of glass and 393 connected calls. It wasn't reloaded, and nothing was built or spent in either tab. README.md says that each scene is kept "as you left it", and warns only that a reload can lose glass.
- What it did: the first tab fell to **1,664 km and 241 calls**, for good and with no notice. The page always opens on the Islands, so a second tab can't reach another scene without doing this.
- A quicker way to see it: after 25 seconds of Rush, the same steps took 760 km to 708. The review above asks the owner about a like loss on a reload.

**2. On a phone, tapping a fiber with Remove takes out a converter instead.**

- Input: a touch screen of 360 by 640, and fresh Islands with traffic off. Put a converter in Esker. With Remove, tap the very middle of Dunlin–Esker, at (281, 342). That's 10 pixels clear of Esker's name, and 41 from the city's center.
- Right answer: that fiber is taken up, and the converter stays.
- What it did: **Esker's converter was removed**, and the fiber stayed. There was no notice, as no beam was changing color there.
- Alder–Brae does the same to a converter in Alder, at that size and at 390 by 800 with a survey's result open. So do Corra–Dunlin and Farrow–Larkin, to Corra and Farrow, at 390 by 664 with a result. At 320 by 640, the middles of four of the fifteen fibers pick a city. With no result open, none did at 375 by 667, 390 by 664, 390 by 800, 844 by 390, 820 by 1180 or 1280 by 720.

**3. A refusal says that there's no way round a fiber that has an empty way round.**

- Input: a fresh Bare map with traffic off. Lay Alder–Brae and Brae–Corra, and connect Alder to Corra seven times. Lay Alder–Kestrel and Kestrel–Brae, and request Alder to Corra again.
- Right answer: it's refused because **Brae–Corra** is full. That's the only fiber into Corra, and more room between Alder and Brae wouldn't help.
- What it did: the card said "All seven colors are taken between **Alder and Brae**, and there's no room on any way round", though both fibers by Kestrel were empty. Alder to Brae then connected at once. Corra to Alder names the right fiber.
- Rule 6 calls those words proved. Its claim says only that no whole route between the two callers has room, so it permits any full fiber on the route to be named. Someone who reads the card and builds a way round Alder–Brae gets the same card again.
- A survey inherits it, and here lists Alder–Brae among the worst fibers, with 36. On fresh Islands with retuning, the fiber that was named had a way round with room in 2 of 108 such refusals at Busy, and in 34 of 705 at Rush.

**4. Turning a phone while zoomed in loses the map.**

- Input: a touch screen of 390 by 800, on the Islands. Pinch out on Larkin to three times the size, and turn the phone to 800 by 390.
- Right answer: Larkin, or at least some of the map, is still in view. `viewport.stet` says that "the map can't be lost".
- What it did: it showed only dark sea, with no city, fiber or name. A short drag still showed no name, and a finger has no button for "Show the whole map". Nothing that was built is lost.

### For the owner to decide

- **A result stays current after you replace your beams with others in new colors.** On a Bare map with retuning off, light the seven beams of the color ticket's case 3, and survey. Hang up the three from Brae to Corra, and connect them again in red, orange and yellow. The result isn't out of date, and still says that a converter in Brae would let 73 through, where a new survey says 2. README.md tells lasting beams apart by their routes alone, but the survey's ticket excused only a retune, and colors can now be chosen. Should this put a result out of date?
- **On a phone held sideways, your card's words and buttons are below the window's edge.** In The knot at 844 by 390 and 640 by 360, the panel has to be scrolled to reach the reason for the refusal and the converter that's offered. The title and the brief keep their room. Should your card take their place, as it does on an upright screen?
