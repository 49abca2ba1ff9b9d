# Plows Before Breakfast
A town in a storm that won't stop, drawn in the browser by WebGPU. You're the night supervisor, with twelve plows, and two hundred people are due at work by nine. Each plow picks its next street by its depth, the trips it would free and how far away it is. Drivers take whatever is passable, so traffic pours onto each dark ribbon as it opens, and some bog down ahead of a blade. Blue trucks haul the banks to the dump. After the count at nine, the day hurries on to the drive home and then to the next morning, about five minutes in all.

- **Paint streets** to give them priority, by dragging along them or tapping. Go easy, since the rest of the town waits for them.
- **Drag a cloud** to make it snow somewhere else, until the wind brings it back.
- Scroll or pinch to zoom, and pause or fast forward. `?` lists the keys. Painting and dragging need a pointer.

Left alone, the town gets roughly 165 people to work.

    stet run      # serves it at http://127.0.0.1:8080
    stet prove    # proves the claims
    stet test     # runs the tests, some in Chromium

## The rules, and what's proved
**Every unit of fallen snow lies on a road, sits in a bank or has been hauled away.** This is proved of the ledger in snow.stet, which no other module can write, and of the figures that are handed to the panel. A blade moves all of a patch's snow to that patch's bank, and a truck's load grows by just what it hauls. Only snow that lands on a street is counted. Roofs, gardens and parking lots are scenery.

**A plow never picks an ordinary street over a reachable, unclaimed priority street that needs clearing.** This is proved of each pick, in dispatch.stet. A street *needs clearing* if any of it is 5 cm deep or a car is stuck on it. It's *reachable* if any drive at all leads to one of its ends without using a street that has a stuck car, so the proof covers the route search too. It's also proved that a plow picks something whenever such a street of either kind is waiting, that what it picks needs clearing, and that no two plows claim one street. How it ranks streets of the same kind, and that it then drives to the one it picked, are only tested.

**Stuck cars stay until they're freed.** It's proved that a step of the town leaves a stuck car exactly as it was, unless a plow is on its street with the car no more than 24 paces ahead, and that a plow doesn't move while it has a car there. That the crew then frees the car, and takes three and a half seconds over it, is only tested.

It's also proved that the tally counts each driver exactly once, and that only a car parked at work counts as at work. No proof rules out a panic.

The rest is only tested: the weather, drivers' routes and queues, the trucks' rounds, the controls, and three unattended days without gridlock. Tests with a software GPU look in the picture for cleared and buried streets, banks, the river, buildings, trees, lamps, each kind of vehicle, clouds, flakes, spray, pins, paint, claims and the dump's heap. Nothing has been tried on a real GPU.

## What the brief left open
- A plow picks again at every junction, and gives up its claim to a plow that's much nearer. Its blade is always down, so it clears ordinary streets on its way to a priority one.
- Plows give way to each other at junctions. Cars only queue in their own lane, so they can overlap as they cross one.
- Drivers won't set out on a street that the radio says is over 15 cm deep, and can bog down in anything over 7 cm. Only a plow's crew frees a car.
- The count at nine is of the cars parked at work, including any that were snowed in there overnight.

## The code
- site/src/town has the rules, and knows nothing of the page. Start with town.stet. The map is drawn in text at the top of plan.stet.
- site/src/picture draws the town, and never changes it. Start with scene.stet. There are no images, since each shape is cut out of a quad by its shader.
- site/src has the page. session.stet runs the loop, hand.stet paints and drags, and panel.stet and controls.stet are the views.

The page uses Stet's look, icons, dialog, toasts, tooltips, shortcuts and gestures, and extra/zoomable's rules and buttons. It leaves out the `Zoomable` view, because a drag here has to paint, and the canvas has to be redrawn at each zoom to stay sharp. The tallies are a few labeled figures with nothing to sort, so they're lists and not tables.
