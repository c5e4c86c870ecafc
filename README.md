# One Color All the Way

This program shows how a route can be blocked though every fiber on it has room. It draws islands at night, whose cities call each other over glass fibers. A fiber carries seven colors, and a beam has to keep its color from end to end unless it passes through a converter. You lay fibers, request connections and place a few converters. The program finds each beam a route and a color, and retunes other beams when that makes room.

    stet run     # serves it at http://127.0.0.1:8080, for a browser that has WebGPU
    stet prove   # proves the claims, in about two minutes
    stet test    # runs the tests, many of them in Chromium, in about 25 minutes

## An example

Begin with a fresh page, such as one in a private window.

1. Choose **The knot**. It has seven beams, and its traffic is off.
2. Drag from Alder to Esker. A card says "Refused", and "Every fiber on the way has a gap, but the gaps don't line up." The card and the map both show these gaps:

   | Fiber | Free colors |
   |-|-|
   | Alder to Kestrel | yellow, cyan, violet |
   | Kestrel to Larkin | yellow, cyan, violet |
   | Larkin to Farrow | orange, blue |
   | Farrow to Esker | orange, blue |

   Every fiber has room, but no color is free on both sides of Larkin. Retuning can't help, since each of the seven beams shares a fiber with every other.
3. Press **Put a converter in Larkin**. The card now says "Connected", and "It's violet as far as Larkin, then blue." The Converter tool says "2 left".

If you visit other scenes first, the beam may get another two of those colors.

## How it works

### Scenes and controls

The page always opens on the *Islands*, which run by themselves. *Make room* and *The knot* are small puzzles, and *Bare map* leaves the whole network to you. A scene that opens with no fibers has the Fiber tool chosen, and any other leaves your tool as it was.

- **Connect** requests a beam when you drag from one city to another, or pick each in turn. Pick a beam to see its spectrum, or to hang it up.
- **Fiber** lays a fiber in the same way, from a stock of glass. Each of the cities' calls that gets through earns more glass, and every sixtieth lights up a new city, until there are sixteen.
- **Converter** places one of your three converters, or takes it back.
- **Remove** takes away a fiber or a converter.

You can also set the traffic from Off to Rush, turn retuning off, turn on the chimes, and pan and zoom. The keyboard can do everything. Tab goes to the cities, `c` lists the colors, `f` lists the beams and fibers, `v` starts or stops a survey, `r` closes or opens its result, and `?` shows the other keys. No control covers another, down to 320 pixels wide.

### Beams

A request takes the cheapest free path, where a conversion costs as much as one and a half fibers, and never doubles back on its own color. If there's no free path and retuning is on, other beams are retuned to make one where they can.

The cities' calls end by themselves while traffic is on. A puzzle's beams and yours are *lasting* beams, which don't. A beam that you request is yours, as its card and the `f` list say, until you hang it up or lose it in a removal.

A removal redials the beams that needed what was removed, yours first, and loses those that have no other way, even by retuning. A redialed beam keeps its cities and its owner. A notice names each of yours that was lost. The card and the map then show the refusal of one of them, as things stand after the redialing, just as if you had requested it.

### Colors

The button beside Connect shows the chosen color, and opens a list of Any and the seven colors. With another tool it's dimmed and keeps its place, but `c` takes up Connect and opens the list. The arrows or a first letter choose from it.

With Any, the program picks the color. With a color, your request gets the first of these that works:

1. It goes in that color from end to end, over the fewest fibers on which the color is free, even if another color or a converter offers a shorter way.
2. It takes a free path in other colors, as it would with Any.
3. If retuning is on, beams are retuned to clear the chosen color from end to end.
4. If retuning is on, they're retuned to make room in other colors, as with Any.

If it's lit in other colors, the card says that yours wasn't free. If nothing works, it's refused just as it would be with Any.

Each request of yours, however it's made or repeated, uses the color that's chosen at that moment. A redial ignores the choice, and a lit beam may be retuned like any other. Each tab has its own choice, which begins as Any, outlasts other tools and scenes, and isn't saved.

### Cards and refusals

A card that you open, by a request or by picking a beam, is never closed or replaced by a city's call. A beam's card gives its present colors, and closes when the beam ends. Any removal closes the card too, or gives it to a beam that you've lost.

A refusal's card describes things as they stood when the request was answered. It says that the gaps don't line up, that a fiber is full, or that no fibers lead there. It shows the shortest route with room, or else the shortest of all, and marks how far each color gets. If one more converter would join that route's gaps, the card offers to place it. That offer stands while a converter is left, that city has none, and a new refusal would name the same city.

If you build something while your refusal is on the map, your request is made again.

Traffic stands still while the map shows a retune or a refusal, but doesn't wait for your card to close. Your refusals are always shown on the map, and the cities' take turns there. For nine seconds after a refusal has had its turn, the cities' others go only on the card, so that traffic can move on. That's about half of them at the Busy pace, and three in four in a rush. While your own card is open, those are only counted and logged.

With the whole map in view, your card covers no city on its route, nor that city's name. On an upright screen it takes the header's place, so close it to change the scene.

### Surveys

A survey says where to build, and whether it helped. It plays 5,000 calls out of sight, once with retuning and once without, on the network as it stood when you started it. The lasting beams are there throughout, and the cities' present calls aren't. Its calls come as often and last as long as the cities' own, at the chosen pace, or at Busy if traffic is off. Each is between any two lit cities, whether or not fibers join them. The same lit cities and pace always get the same calls.

The map and the controls go on meanwhile, and the button shows the progress. If you stop the survey, leave the scene or start over, it leaves no result.

The result gives each run's share of refusals. It also counts the calls that got through at once or by retuning, and those that were refused for mismatched gaps, a full fiber or no route. The rest of it follows the Retuning switch:

- A red box on a fiber counts the refusals that named it as full. A round yellow mark on a city counts those that named it as the place for a converter, even if none is left. The highest marks are large and filled, and zeros aren't marked.
- The three worst fibers and the three best cities are listed, with ties in alphabetical order.
- The result is compared with the scene's previous one, if that had the same calls. A difference under 25 is "about the same".

The marks give way while the map shows a refusal. With traffic off a refusal stays there, so the result then has a *Show marks* button, which leaves the card open.

A result is out of date, and its marks leave the map, while the fibers, converters, lit cities, survey's pace or lasting beams differ from those that it ran on. Only the beams' routes count for that, and not their colors, their owners or which end called.

You can close a result and open it again. It never closes your card, and no city's call closes it. Where room is short, it takes the place of the title or the brief. On an upright screen under 760 pixels tall, the cities' refusals then go without a card, and in a short, wide window their card is below the result.

### Saving and tabs

The browser keeps each scene, with your beams and its survey's result, open or closed, until you start that scene over. A scene is saved whenever you change it or leave it, and when a city lights up. A saved scene that breaks rule 1 or 2 below opens afresh, and a result that breaks rule 12 isn't read.

Open tabs share the scenes and the results, and starting over clears a scene in all of them. What you do in one tab closes the card in the others, but a city that lights up there doesn't. Each tab has its own traffic. When it takes up what another has saved, it keeps the higher of each count, the cities that either has lit, and the greater earnings of glass, less the price of the fibers that are now laid. So two tabs' earnings aren't added together.

### What a tap picks

A tap on a name picks that city, even if the name lies over a fiber or another city. Otherwise a tap on a city picks it. So does one that just misses a city or its name, and the nearest wins, unless the middle of a fiber is nearer still. A finger may miss a city by 18 pixels and a mouse by 6, and either may miss a name by 6. Any other tap on a fiber, or just beside it, picks that fiber.

## Rules that must always hold

Rules 1 to 9 are about the network.

1. Two connections never use the same color on one fiber, whichever way each one runs.
2. A beam runs unbroken from end to end, only where there's a fiber, and changes color only at a converter.
3. A request is accepted whenever a free color runs the whole way along some route, however long, or converters can join free colors along one. No other beam is then touched.
4. Retuning never drops a connection. After any request, every connection that was there still joins the same cities over the same fibers. With retuning off, it keeps its colors too.
5. An accepted request adds one beam, between the cities that were asked for, and changes no fiber or converter. A refused request leaves the network exactly as it was.
6. A refusal tells the truth.
   - It shows the true gaps on its route, and says that they don't line up only if each fiber there has one.
   - It calls a fiber full only if it is, no way with room joins that fiber's two cities, and none joins the two that asked. That fiber is the route's next after the last city on it that the caller can reach over fibers with room, by any way.
   - It says that no fibers lead there only if none do.
   - A converter that it offers lets the request through, if it's placed before anything else changes.
7. There are never more than three converters. A removal ends only the beams that needed that fiber or converter, and hanging up ends only that beam. Building, removing and hanging up change nothing else, though a redial or a repeated request that follows may retune other beams.
8. Every request gets an answer, and every refusal an explanation. Working those out always ends and can't panic, short of running out of memory, of stack or of ids for beams.
9. A request with a chosen color is lit in it from end to end whenever it's free along some route, and no other beam is touched. Rules 1 to 8 hold whatever color is chosen.

The rest are about the page, within the limits below.

10. Choosing a color changes nothing that's on the map, and makes no difference to the cities' calls or to a survey.
11. A survey changes nothing in your scene: no beam, color, count, glass, card or city, nor which calls the cities make next.
12. Each of a survey's 5,000 calls is counted exactly once in each run, and the fibers' marks add up to the refusals for a full fiber.
13. The same fibers, converters, lit cities, pace and lasting beams, in the same colors, always give a survey the same numbers, whatever order you built them in.
14. Short of a reload or starting over, a scene's running counts never fall in any tab, and its glass falls only by the price of the fibers that you lay.
15. A tap on a name picks that city and presses nothing else.
16. A tap on the middle of a fiber, clear of names, cities and other fibers, picks that fiber.

## Limits

These three are known bugs.

- Turning a phone while zoomed in can leave only sea in view.
- If a city lights up in another tab while the `f` list is open, choosing a beam can open another one.
- The card can stop offering a converter that would still work.

The others follow from the design.

- Retuning finds a way, or clears a chosen color, whenever one or two retunes would do. It can miss one that takes three or more, or use more than it had to. It never reroutes a beam, or has two swap colors at once.
- A reload can lose the cities' calls, the glass and the counts that have come since the last save, but nothing that you did.
- A refusal names only one city, so a converter may let more calls through than its city's mark says.
- A result that isn't out of date may still differ from a new survey, if your beams have since been retuned or replaced in other colors.
- Ties between equally good routes go by the order of the fibers and the beams. A survey puts those in a fixed order, so it may break a tie differently from a real call.
- A survey of the Islands takes about a second and a half, and one of all 120 fibers about seven. Lasting beams slow it: 48 fibers with 160 beams took 14 seconds, and 120 with 600 took 76.
- What earlier versions saved opens as it was. A scene whose calls had no owners has none of yours, and a result may mark a fiber that had a way round until you survey again.
- Where the map is so small that names overlap, a tap picks the one whose middle is nearest.
- A name can't be tapped while it's under a control, a panel or a notice. Names go under the controls only if you pan or zoom, or if the map has next to no height, as at 568 by 260, or at 320 by 480 with a result open.
- On a very small or crowded map, names and marks can run out of free places, and then take the one that overlaps least. The list of colors lies over the map while it's open.
- In a short, wide window, you may have to scroll the panel to read a card.

## What is proved

Rules 1 to 9 are proved of the code in `rules`, for every network. `rules/promises.stet` states most of them without the code's own helpers. Rules 1 and 2 hold whatever the page does, since it can change a network only through methods that keep them. For rule 4, each step of a retuning plan is checked as it runs, and a plan with a bad step is dropped whole.

The rest assumes that a scene's code and a survey's don't panic, which isn't proved. These things are proved of a scene:

- Your request is accepted if there's a free path, and keeps rules 4 and 9. Your card then shows the new beam, which is yours, or says why it was refused.
- The cities never end a lasting beam, reroute it or change its owner. Nor do they close or replace your card, unless it's on a city's call that has ended.
- With traffic off, time changes neither the network nor the card.
- A beam's card gives its present colors and gaps, and is never shown once the beam has ended.
- Hanging up ends just that beam. A removal changes no owner, and leaves you each beam that didn't need what was removed. For each that did, you still have a beam between those cities, or they're named as lost.
- A beam that's named as lost has no free path left, and the card and the map show the true refusal of one such beam.
- The card's offer of a converter stands as described above, and while it does, that converter lets the request through.
- Putting two tabs' copies of a scene together keeps the higher counts, every lit city and the greater earnings.

These are proved of a survey:

- In each run, the five counts add up to 5,000, the fibers' marks add up to the refusals for a full fiber, and the cities' come to no more than those for mismatched gaps (rule 12).
- A call with a free path counts as through at once, and none gets through by retuning in the run without it.
- It's given the scene's fibers, converters, lit cities and lasting beams, and none of the cities' calls. The order of building makes no difference to that (rule 13), and the beams stay on their fibers throughout.
- Each list gives the three highest marks in order, or all of them if there are fewer.

## What is only tested

What isn't listed as proved is at most tested. That includes rules 10, 11, 15 and 16, and rule 14 apart from how two copies are put together. It also includes the controls, the wording, the traffic, the glass and the picture, and that the page passes on the request that you made.

- Slow searches on generated networks check which route, color and retunes are chosen, and which route and converter a refusal shows.
- Generated games check the animations, saving and removals, including twin beams between the same cities. Three tabs are put through generated deeds.
- A slow model checks a survey's run without retuning, on a row of cities. Tests alone check its calls, its copy of the network, where each refusal is counted, and that no place is listed twice. They run its worker on the page's own thread, and a real worker was tried by hand.
- Chromium checks the pixels, the layout in twelve sizes of window, and taps on nine sizes of phone. Its touch is emulated, and no real phone has been tried.

How the chimes sound isn't tested. The page has been run only on Chromium's software GPU, so its frame rate on a real one is unknown.

## The code

The code is in `site/src`, and each folder uses only those above it in this table.

| Folder | What it has |
|-|-|
| `rules` | This has the network, the search, retuning and the reasons for a refusal, all in whole numbers. Start with `network.stet` and `exchange.stet`. The tests' slow model is `model.tests`. |
| `world` | This has the scenes, the traffic, where each ribbon and light is at each moment, and what's saved of them. It's plain data. |
| `survey` | This has a survey's calls, its two runs and its comparison with the last. Start with `survey.stet`. |
| `picture` | This has the shaders, which `painter.stet` draws in order. |
| `page` | This has the controls, the card and the sound, which `app.stet` puts together. `game.stet` has what the controls do, `shelf.stet` has saving and tabs, and `aim.stet` has what a tap picks. |

Most tests lie beside the code that they test. `pixels.tests` and `layout.tests` look at the whole page, and the page's tests share the helpers in `driver.tests` and `viewer.tests`. The types that browsers have saved are recorded in `saved/`, so run `stet accept` after changing one.

The page uses Stet's look, icons, tabs, menus, dialog, toasts, tooltips, shortcuts with its palette, extra/gestures, and extra/data_table for a survey's counts. It leaves extra/zoomable, which scales an element, because this map has to be drawn afresh at each zoom and needs drags for its tools. The colors are a menu and not menus' Select, which would take the page's one-key shortcuts for as long as it had the focus. The spectrum is a diagram, and the latest calls and a survey's two lists are short lists, so those aren't tables.
