# One Color All the Way

Islands at night, whose cities call each other over glass fibers. A fiber carries seven colors, and a beam has to keep its color from end to end unless it passes through a converter. So a route can be blocked though every fiber on it has room. Other beams then slide aside to new colors, if that helps. If it doesn't, the route opens up to show the gaps that fail to line up.

    stet run     # serves it at http://127.0.0.1:8080, for a browser that has WebGPU
    stet prove   # proves the rules
    stet test    # runs the tests, some of them in Chromium

## What you can do

- **Connect** two cities by dragging from one to the other, or by picking each in turn. Pick a beam to see its spectrum, or to hang it up.
- **Lay fibers** from a stock of glass. Each of the cities' calls that gets through earns more, and every sixtieth lights up a new city, until there are sixteen.
- **Place converters.** There are only three. When one more would join the gaps of a refused route, its card says where.
- **Remove** a fiber or a converter. The beams that needed it are redialed, and lost if there's no other way.
- Set the traffic from Off to Rush, turn retuning off to see what it was worth, turn on the chimes, and pan and zoom. Press `?` for the keys.

*Islands* runs by itself, *Make room* and *The knot* are small puzzles, and *Bare map* leaves the whole network to you. While traffic is on, calls end by themselves, and so do yours. Traffic stands still while the map shows a retune or a refusal, and in a rush some refusals are shown only on the card.

## The rules

These are proved for every network, of calls that return. `rules/promises.stet` states the first four in plain terms.

1. Two connections never use the same color on one fiber, whichever way each one runs.
2. A beam runs unbroken from end to end, only where there's a fiber, and changes color only at a converter.
3. A request is accepted whenever a free color runs the whole way along some route, however long. So is one for which converters can join free colors. In both cases no other beam is touched.
4. Retuning never drops a connection. After any request, every connection that was there still joins the same cities over the same fibers.
5. A refused request leaves the network exactly as it was.
6. There are never more than three converters. Removing a converter or a fiber, or hanging up, ends only the beams that it has to.

Other modules can change a network only through the methods that keep rules 1 and 2, so those hold whatever the page does.

### What's only tested

- **Finding retunes.** The planner tries four routes, and lets a beam that's in the way push others aside, but no further. It never reroutes a beam, or has two swap colors at once. So it can miss a way to make room. The network checks each step that it proposes, which is why rule 4 doesn't depend on it.
- That the path that's chosen is the cheapest, where a conversion costs as much as one and a half fibers, and that a beam doesn't double back on its own color.
- The explanation of a refusal, the traffic, the stock of glass, and that the page passes on the request that you made.
- That the picture matches the network. Generated sequences of moves compare the two as data. Tests with a GPU look in the pixels for land, cities, lamps, empty fibers, each lane's color, the pulses' direction, gaps, crosses, prisms, rings and the tether.

How the chimes sound isn't tested. The page has been run only on Chromium's software GPU, so its frame rate on a real one is unknown.

## The code

It's all in `site/src`, and each folder uses only those above it.

| Folder | What it has |
|-|-|
| `rules` | The network, the search, retuning and the reasons for a refusal, all in whole numbers. Start with `network.stet` and `exchange.stet`. |
| `world` | Scenes, traffic, and where each ribbon and light is at each moment. It's plain data. |
| `picture` | The shaders. `painter.stet` draws them in order. |
| `page` | The controls, the card and the sound, which `app.stet` puts together. |

The page uses Stet's look, icons, tabs, dialog, toasts, tooltips, shortcuts and extra/gestures. It leaves extra/zoomable, which scales an element, where this map has to be drawn afresh at each zoom and needs drags for its tools. It leaves extra/data_table too, since the spectrum is a diagram and the latest calls are a short list with nothing to sort.
