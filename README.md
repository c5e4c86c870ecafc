# One Color All the Way

Islands at night, whose cities call each other over glass fibers. A fiber carries seven colors, and a beam has to keep its color from end to end unless it passes through a converter. So a route can be blocked though every fiber on it has room. Other beams then slide aside to new colors, if that helps. If it doesn't, the route opens up to show the gaps that fail to line up.

    stet run     # serves it at http://127.0.0.1:8080, for a browser that has WebGPU
    stet prove   # proves the rules
    stet test    # runs the tests, some of them in Chromium

## What you can do

- **Connect** two cities by dragging from one to the other, or by picking each in turn. Pick a beam to see its spectrum, or to hang it up.
- **Choose the color** of your connections, from the list beside Connect.
- **Lay fibers** from a stock of glass. Each of the cities' calls that gets through earns more, and every sixtieth lights up a new city, until there are sixteen.
- **Place converters.** There are only three. When one more would join the gaps of a refused route, its card says where, for as long as that stays true.
- **Remove** a fiber or a converter. The beams that needed it are redialed, and lost if there's no other way.
- **Survey** the network, to find out where to build and whether it helped.
- Set the traffic from Off to Rush, turn retuning off to see what it was worth, turn on the chimes, and pan and zoom. The keyboard can do all of this: Tab goes to the cities, `c` lists the colors, `f` lists the beams and fibers, `v` starts or stops a survey, `r` closes or opens its result, and `?` shows the other keys.

*Islands* runs by itself, *Make room* and *The knot* are small puzzles, and *Bare map* leaves the whole network to you. A scene that opens with no fibers has the Fiber tool chosen, and any other leaves your tool as it was.

### Picking things on the map

A tap on a name picks that city, even if the name lies over a fiber or another city. Otherwise a tap on a city picks it. So does one that just misses the city or its name, and the nearest wins, unless the middle of a fiber is nearer still. A finger may miss a city by 18 pixels and a mouse by 6, and either may miss a name by 6. Any other tap on a fiber, or just beside it, picks that fiber.

Two things must always hold:

- A tap on a name picks that city and presses nothing else.
- A tap on the middle of a fiber, clear of names, cities and other fibers, picks that fiber.

There are two limits. Where the map is so small that names overlap, the one whose middle is nearest wins. And a name that has gone under a control, a panel or a notice can't be tapped there. Names go under the controls only if you pan or zoom, or if the window leaves the map next to no height, as 568 by 260 does, or 320 by 480 with a result open.

### Your calls

While traffic is on, the cities' calls end by themselves. The beams that a puzzle begins with stay, and so does a connection that you request. That one is yours, as its card and the keyboard's list say, through retuning, redialing, a change of scene and a reload. It ends only when you hang it up, or remove something that it needs and there's no other way.

A redial never changes whose a beam is, or whether it ends by itself. After a removal, yours are redialed before any others. The notice names each of yours that was lost, and the card and the map show the refusal of one of them, with its gaps as they stand once the redialing is over. It's then like any request of yours that was refused.

### Choosing a color

With the Connect tool, the button beside it shows which color is chosen, and opens a list of Any and the seven colors. So does `c`, from any tool, and then the arrows or a first letter choose. With Any, the exchange picks the color. With a color, your request goes in that color from end to end, by the route with the fewest fibers on which it's free, even if another color or a converter offers a shorter way.

The choice applies to each request of yours: on the map, by keyboard, from a card, and when a refusal that's waiting on the map is tried again because you've built something. It's the color that's chosen at that moment. A redial takes no notice of it, and once a beam is lit it may be retuned like any other. It's Any when the page opens, and stays through other tools and scenes. It isn't saved, and each tab has its own. With another tool the button is dimmed and keeps its place, so that nothing shifts.

If the chosen color isn't free along any route, the first of these that works is done:

1. The request takes a free path in other colors, just as it would with Any.
2. If retuning is on, beams are retuned to clear the chosen color from end to end.
3. If retuning is on, they're retuned to make room in other colors, as with Any.
4. It's refused, with the same explanation as for Any.

If it's lit in other colors, the card says that yours wasn't free.

Two things must always hold:

- Whenever the chosen color is free along some route, your request is lit in it from end to end, and no other beam is touched.
- Choosing a color changes nothing that's on the map, and makes no difference to the cities' calls or to a survey.

### Your card

A card that you open, by a request or by picking a beam, is never closed or replaced by a city's call. A beam's card gives its present colors, and closes when the beam ends. Any removal closes the card too, or gives it to a beam that you've lost. A refusal's card has the spectrum as it was when the request was answered. With the whole map in view, your card covers no city on its route, nor its name. On an upright screen it takes the header's place, so close it to change the scene. In a short, wide window, you may have to scroll the panel to read it.

A refusal for a full fiber shows the shortest route. It finds the last city on that route that the caller can reach over fibers with room, by any way, and names the route's next fiber. This must always hold: a fiber that's named as full is full, and no way with room joins its two cities. Like the spectrum, that's as things stood when the request was answered.

Traffic stands still while the map shows a retune or a refusal, but doesn't wait for your card to close. Your refusals are always shown on the map, and the cities' take turns there. For nine seconds after a refusal has had its time on the map, the cities' others are shown only on the card, so that traffic can move on. That's about half of them at the Busy pace, and three in four in a rush. While your own card is open they go without it, and are only counted and logged.

### Surveys

A survey says where to build, and whether it helped. It plays 5,000 calls out of sight, once with retuning and once without, on the network as it stands when you start it. Your beams and a puzzle's are there throughout, and the cities' present calls aren't. The calls come as often and last as long as the cities' own, at the chosen pace, or at Busy if traffic is off. Each is between any two lit cities, whether or not fibers join them. The same lit cities and pace always get the same calls.

The map and the controls go on meanwhile, and the button shows the progress. If you stop it, leave the scene or start over, it leaves no result. The Islands take about a second and a half, and all 120 fibers about seven. Lasting beams slow it: 48 fibers with 160 beams took 14 seconds, and 120 with 600 took 76.

The result has each run's share of refusals, and how many calls got through at once, got through by retuning, and were refused for mismatched gaps, a full fiber or no route. The rest follows the Retuning switch:

- Each fiber is marked with the refusals that named it as full, and each city with those whose card would name it as the place for a converter, even if none is left. A card names only one city, so a converter may let more through than its mark says. A fiber's mark is a red box and a city's is round and yellow, and the highest are large and filled. Zeros aren't marked. The marks give way while the map shows a refusal's gaps. With traffic off a refusal stays there, so the result then has a *Show marks* button, which leaves the card open.
- The three worst fibers and the three best cities are listed, with ties in alphabetical order.
- It's compared with the scene's previous survey, if that had the same calls. A difference under 25 is "about the same".

A result is out of date, and its marks leave the map, while the fibers, converters, lit cities, survey's pace or lasting beams differ from those that it ran on. A retune or a city's call is no difference. You can close the result and open it again. It never closes your card, no city's call closes it, and it's saved with its scene, open or closed, until you start over. Open tabs share it.

Some finer points:

- Lasting beams are told apart by their routes alone, and not by their colors, their owners or which end called. So new colors alone don't put a result out of date, and it may differ from a new survey if your beams have since been retuned, or replaced in other colors.
- Equally good routes are chosen between by the order of the fibers and the beams. A survey puts those in a fixed order, where the scene has them as they were built. So it may break a tie differently from a real call.
- A saved result keeps its marks. One from an earlier version of the page may mark a fiber that had a way round, until you survey again.
- An open result takes the place of the title or the brief where room is short. On an upright screen under 760 pixels tall, the cities' refusals then go without the card, as they do while your own is open. In a short, wide window their card is below the result, and the panel scrolls.

Three things must always hold:

- A survey changes nothing in your scene: no beam, color, count, glass, card or city, nor which calls the cities make next.
- Each of the 5,000 calls is counted exactly once in each run, and the fibers' marks add up to the refusals for a full fiber.
- The same fibers, converters, lit cities, pace and lasting beams, in the same colors, always give the same numbers, whatever order you built them in.

### What's saved

Each scene is kept in the browser as you left it, until you start it over, and open tabs share it. It's saved whenever you change it or leave it, and when a city lights up. So a reload can lose the cities' calls, the glass and the counts that have come since the last save, but nothing that you did. What you do in one tab closes the card in the others, but a city that lights up there doesn't. The page always opens on the Islands. In a scene that was saved before calls could be yours, none is.

Each tab has its own traffic. When it takes up what another has saved, it keeps the higher of each count, the cities that either has lit, and the greater earnings of glass, less the price of the fibers that are now laid. So two tabs' earnings aren't added together. Starting over clears the scene in every tab.

One thing must always hold:

- Short of a reload or starting over, a scene's running counts never fall in any tab, and its glass falls only by the price of the fibers that you lay.

## The rules

These are proved for every network. `rules/promises.stet` states rules 1 to 6 and 9 in plain terms, without the code's own helpers. Which full fiber is named is claimed in `rules/spectrum.stet`.

1. Two connections never use the same color on one fiber, whichever way each one runs.
2. A beam runs unbroken from end to end, only where there's a fiber, and changes color only at a converter.
3. A request is accepted whenever a free color runs the whole way along some route, however long. So is one for which converters can join free colors. In both cases no other beam is touched.
4. Retuning never drops a connection. After any request, every connection that was there still joins the same cities over the same fibers. With retuning off, it keeps its colors too.
5. An accepted request adds one beam, between the cities that were asked for, and changes no fiber or converter. A refused request leaves the network exactly as it was.
6. A refusal shows the true gaps on its route. It says that they don't line up only if each fiber there has one. It calls a fiber full only if it is, no way with room joins that fiber's two cities, and none joins the two that asked. The fiber is the route's next after the last city on it that the caller can reach over fibers with room, by any way. It says that no fibers lead there only if none do. A converter that it offers lets the request through, if it's placed before anything else changes.
7. There are never more than three converters. A removal ends only the beams that needed that fiber or converter, and hanging up ends only that beam. Building, removing and hanging up change nothing else by themselves. But a redial after a removal, or a waiting refusal that's tried again when you build, is a new request and may retune other beams.
8. Every request gets an answer, and every refusal an explanation. The search, the planner and the explanation always end, and can't panic, short of running out of memory, of stack or of ids for beams.
9. A request with a chosen color is lit in it from end to end whenever it's free along some route, and no other beam is touched. Rules 1 to 8 hold whatever color is chosen.

Other modules can change a network only through the methods that keep rules 1 and 2, so those hold whatever the page does.

### Where the proofs stop

Rules 3 to 9 are about the code in `rules`. No proof says that a tap or a key picks the city or the beam that you meant.

Of the scene that you play in, these things are proved:

- Your request is accepted if there's a free path. It drops no connection, retunes nothing if retuning is off, and keeps rule 9.
- The card then shows the beam that was lit, along its own route, or says why it was refused. The beam is yours, and so is the card.
- Nothing that the cities do ends a beam of yours or a puzzle's, moves it to other fibers or changes its owner. Nor does it close or replace your card, unless that's on a city's call which has ended.
- A beam's card gives the beam's present colors and the present gaps along it, and is never shown once the beam has ended.
- Hanging up ends that one beam. A removal leaves you each beam that didn't need what was removed. For each that did, you have a beam between the same cities afterwards, or those cities are named as lost.
- If a beam of yours is named as lost, no free path is left between its cities. The card and the map show the true refusal of one lost beam, as things stand after the redialing.
- A removal changes no beam's owner, and a redialed beam has the owner and the cities of one that was cut. Only a city's call ends by itself.
- The converter that the card offers lets its request through, whatever has happened since the refusal. The offer stays while a converter is left, that city has none, and a new refusal would name the same city. It isn't proved to stay for as long as it would work.
- With traffic off, the passing of time changes neither the network nor the card.
- When two copies of a scene are put together, each count is the higher of the two, every lit city stays lit, and the glass in stock and in fibers comes to the greater of the two totals. That a tab does this whenever it should is only tested.

Of a survey, these things are proved:

- In each run, the five counts add up to 5,000, and the fibers' marks add up to the refusals for a full fiber. A saved result that breaks this isn't read. No call gets through by retuning in the run without it.
- The cities' marks come to no more than the refusals for mismatched gaps. A refusal counts for at most one city, so a converter there might have let more through than its mark says.
- It's given the scene's fibers, converters, lit cities and lasting beams, and none of the cities' calls. Those beams stay on their own fibers through both runs.
- The order in which you built those makes no difference to what it's given, if the beams' colors and the pace are the same. It reads nothing else.
- A call that has a free path counts as through at once.
- The lists of worst fibers and best cities each have three entries, or fewer if fewer are marked. They give the marks' own numbers, highest first, and nothing that's left out has a higher one. That no place is listed twice is only tested.

All of that, for a scene and for a survey, assumes that the code doesn't panic. Nothing proves that of the animations or of a survey, though long generated games in each scene try the animations. The card's wording and the controls are only tested.

Each step of a retuning plan is checked as it runs, and a plan with a bad step is dropped whole. That's why rule 4 doesn't depend on the planner.

### What's only tested

- **Finding retunes.** On generated, crowded networks, a request has to be accepted wherever a slow search finds one or two retunes that would let it through, by any way at all, and no step of a plan may be a bad one. The planner first tries to clear each of the four shortest routes that have room. If that fails, it sweeps through every retune and every pair of them, and then through longer chains up to a limit. So it can miss a way that takes three or more, or use more retunes than it had to. It never reroutes a beam, or has two swap colors at once.
- That the path that's chosen is the cheapest, where a conversion costs as much as one and a half fibers, and that a beam doesn't double back on its own color. Generated networks compare this with a slow search.
- That a chosen color takes the route with the fewest fibers, and that if it's free on none, it's cleared wherever beams have to move and one or two retunes can clear it. Otherwise the answer has to be the one for Any. These are compared with slow searches.
- That each kind of request of yours gets the chosen color, and that the choice changes nothing else: the map, redials, the cities' calls, surveys and what's saved. The page holds it outside the world, and hands it over only with a request or with building that may repeat one.
- That a refusal shows the shortest route of its kind, offers a converter whenever one on that route would do, and marks how far each color gets. These are compared with a slow model too.
- That your beams are redialed first, that twins between the same cities are each accounted for, and that one is lost only if the search for retunes finds no way either. Generated games try every removal for the last two.
- That picking a beam makes the card yours, and that the traffic, the log and the map go on as they would without your card.
- That your card covers no city or name, which is tried in eight sizes of window, and that it outlasts a city's lighting up in another tab.
- That a scene reads back as it was saved, owners and all, after each kind of change. One that breaks rule 1 or 2 opens afresh.
- That no count falls and no glass is lost in any tab, and that starting over reaches them all. Three tabs are put through generated deeds.
- That a survey changes nothing in the scene. Its code only reads the world, and plays in a worker on a copy. Tests compare the scene, the cards in two tabs and the cities' next calls.
- That a survey's calls are like the cities' own, that its copy of the network has the fibers and converters that it was given, and that each refusal is counted under the right heading, fiber and city. A slow model checks the run without retuning, on a row of cities.
- The order of ties in the lists, the comparison, when a result is out of date, stopping and saving it, and that the page shows and marks the numbers that were found. Tests run the worker's code on the page's own thread. A real worker was tried by hand, in Chromium.
- That no control covers another, down to 320 pixels wide. Twelve sizes of window are tried without a result, and five with one. With a color chosen, two sizes of phone are also tried for covered cities. The list of colors does lie over the map while it's open. On a very small or crowded map, names and marks can run out of free places, and then take the one that overlaps least.
- What a tap picks. A finger taps every name on nine sizes of phone, and on the five upright ones with a result open too, and it taps the Islands' fibers on two. Generated maps try fibers' middles and near misses. Touch is Chromium's emulation, and not a real phone.
- The traffic, the stock of glass, and that the page passes on the request that you made.
- That the picture matches the network. Generated sequences of moves compare the two as data. Tests with a GPU look in the pixels for land, cities, lamps, empty fibers, each lane's color, the pulses' direction, gaps, crosses, prisms, rings and the tether.

How the chimes sound isn't tested. The page has been run only on Chromium's software GPU, so its frame rate on a real one is unknown.

## The code

It's all in `site/src`, and each folder uses only those above it.

| Folder | What it has |
|-|-|
| `rules` | The network, the search, retuning and the reasons for a refusal, all in whole numbers. Start with `network.stet` and `exchange.stet`. The tests' slow model is `model.tests`. |
| `world` | Scenes, traffic, where each ribbon and light is at each moment, and what's saved of it all. It's plain data. |
| `survey` | A survey's calls, what it runs on, its two runs and how it compares with the last. Start with `survey.stet`. |
| `picture` | The shaders. `painter.stet` draws them in order. |
| `page` | The controls, the card, the sound and the browser's storage, which `app.stet` puts together. |

The types that browsers have saved are recorded in `saved/`, so run `stet accept` after changing one.

The page uses Stet's look, icons, tabs, menus, dialog, toasts, tooltips, shortcuts with its palette, extra/gestures, and extra/data_table for a survey's counts. It leaves extra/zoomable, which scales an element, where this map has to be drawn afresh at each zoom and needs drags for its tools. The colors are a menu and not menus' Select, which would take the page's one-key shortcuts for as long as it had the focus. The spectrum is a diagram, and the latest calls and a survey's two lists are short lists, so those aren't tables.
