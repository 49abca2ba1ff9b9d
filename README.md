# Plows Before Breakfast
A town in a storm that won't stop, drawn in the browser by WebGPU. You're the night supervisor, with twelve plows, and two hundred people are due at work by nine. Each plow picks its next street by its depth, the trips it would free and how far away it is. Drivers take whatever is passable, so traffic pours onto each dark ribbon as it opens, and some bog down ahead of a blade. Blue trucks haul the banks to the dump. After the count at nine, the day hurries on to the drive home and then to the next morning, about five minutes in all.

- **Paint streets** to give them priority, by dragging along them or tapping. Go easy, since the rest of the town waits for them.
- **Drag a cloud** to make it snow somewhere else, until the wind brings it back.
- Scroll or pinch to zoom, and pause or fast forward. `?` lists the keys.
- Without a pointer, Shift and the arrows move a crosshair, and `T` taps the street that it's on, or lifts or drops a cloud.

Left alone, the town gets roughly 165 people to work.

    stet run      # serves it at http://127.0.0.1:8080
    stet prove    # proves the claims
    stet test     # runs the tests, some in Chromium

## Questions for the owner
The brief doesn't settle these.
1. **Has someone who never got home "reached work"?** Today a car that's snowed in at work overnight counts at nine, and the desk lists it under At work and not Snowed in. Left alone that's a few people a morning, but with a third of the streets painted it has been 84 of 118. The count could take only those who drove in that day.
2. **Should a stuck car ever outrank the paint?** Today it never does, so with a third of the streets painted, a car on an ordinary street has waited eight days. Nor does a plow go first to a stuck car that cuts off a priority street. A stuck car could give its street priority.
3. **Should the paint be kept?** A reload starts a new town with no paint and no past mornings, and Erase all, or its key `C`, can't be undone. The browser could store the paint, and Erase all could offer an undo.
4. **Is "much nearer" as the crow flies?** Today it is, so a claim can pass to a plow across the river that has farther to drive. A lone painted street has waited 46 seconds that way, where a typical street's longest wait is 16. It could go by the road.
5. **Must every cleared street gain traffic?** Today none loses any and most gain, but a street that's on nobody's way gains nothing. Drivers would have to go out of their way for it.

## The rules, and what's proved
The town moves in steps of a tenth of a second or less. The proofs are about any one step, from any state. That no step is over an eighth of a second is checked at run time, and no proof rules out a panic. The claims share the map and a few of road.stet's sums with the code, such as which junction or patch a place is at, and those are only tested.

**Every unit of fallen snow lies on a road, sits in a bank or has been hauled away.** It's proved that:
- The ledger in snow.stet, which no other module can write, always balances, and the figures that are handed to the panel are its own.
- What it says has fallen is the evening's snow plus all that the storm has dropped, and what it says is hauled away is in the trucks or at the dump. Neither figure ever goes down.
- The storm only adds to the roads. A plow only moves snow from a patch of its own street to that patch's bank. A truck only takes from the bank beside it, and only tips at the dump's gate. Nothing else in the page clears or hauls any.

How much snow falls where, and that the storm never stops, are only tested. Only snow that lands on a street is counted. Roofs, gardens and parking lots are scenery.

**A plow never picks an ordinary street over a reachable, unclaimed priority street that needs clearing.** A street *needs clearing* if any of it is 5 cm deep or a car is stuck on it. It's *reachable* if any drive at all leads to one of its ends without using a street that has a stuck car, so the proof covers the route search too. It's proved that:
- The rule holds in each plow's turn, for the junction where the plow is, and the snow and the stuck cars that it's given. Nothing else in the page picks a street.
- Each turn goes by the supervisor's paint. Painting changes just the street that's painted, Erase all leaves none, and nothing else that the town does changes any.
- Only the Paint tool puts paint on, a drag only takes it off with Erase, and Move changes none.
- A plow at a junction picks something whenever such a street of either kind is waiting, what it picks needs clearing, and no two plows claim one street.

That each turn is given the town's current snow and cars is only tested. So are which street the pointer or the crosshair paints, how a plow ranks streets of the same kind, when it hands one over, and that it drives to the one that it picked.

**Stuck cars stay until they're freed.** It's proved that:
- A step leaves a stuck car exactly as it was, unless a crew finishes three and a half seconds of digging on that car. A crew's time only runs while the car is on its plow's street, in either lane, and no more than 24 paces ahead.
- In its turn, a plow with a car there digs, keeps to one car, and frees it when the time is up. The car ends that step no more than a pace from where it stood, or parked, if its driveway was that near.
- A plow doesn't move while a car is stuck within those 24 paces, and a truck in mid-street can only wait or turn around. Neither goes forward more than five paces in a step, so neither can jump over a car.
- Each stuck car is given a red pin, and each other driver who's marked as having no route a violet one. The marking and the drawing are only tested.

That a plow comes for each stuck car, and that cars don't drive through one in their own lane, are only tested.

**The tally shows who reached work.** It's proved that it counts each driver exactly once, that the count at nine is of just the cars parked at work, and that it never changes afterward. A car pulls out at its own address, goes forward no more than seven paces in a step, and only changes streets at the junction that it has reached. It can only park from its own address's street, within seven paces of the driveway. That the clock calls for the count at nine, and that the panel prints the figures that it's handed, are only tested.

**Drivers take whatever is passable.** It's proved that a driver only sets out on a street that the radio says is open, that a fresh report closes just the streets that are over 15 cm deep or have a stuck car, and that a car only bogs down in more than 7 cm. That the radio reports every second, that cars do bog down past 7 cm, and that a cleared street pulls traffic toward it are only tested. The last is tried for each of the 141 streets.

The compiler also checks that the page never starts a second town, and that only the pointer and the controls can paint.

The rest is only tested: the clouds, drivers' routes and queues, the trucks' rounds, the controls, and three unattended days without gridlock. Tests with a software GPU look in the picture for cleared and buried streets, banks, the river, buildings, trees, lamps, each kind of vehicle, clouds, flakes, spray, pins, paint, claims and the dump's heap. Nothing has been tried on a real GPU.

## What the brief left open
- A plow picks again at every junction, and gives up its claim to a plow that's much nearer. Its blade is always down, so it clears ordinary streets on its way to a priority one.
- Plows give way to each other at junctions, and plows or trucks that leave one together go one at a time. A plow doesn't queue behind moving cars or trucks, which pull over for it. Cars only queue in their own lane, so they can overlap as they cross a junction. A driver who has waited ten seconds to get into a full street takes another.
- Drivers won't set out on a street that the radio says is over 15 cm deep, and can bog down in anything over 7 cm. Only a plow's crew frees a car. It digs out one at a time, and a second crew makes that no quicker.
- A stroke only paints where it's in view.

## The code
- site/src/town has the rules, and knows nothing of the page. Start with town.stet. The map is drawn in text at the top of plan.stet.
- site/src/picture draws the town, and never changes it. Start with scene.stet. There are no images, since each shape is cut out of a quad by its shader.
- site/src has the page. session.stet runs the loop, hand.stet paints and drags, and panel.stet and controls.stet are the views.

The page uses Stet's look, icons, dialog, toasts, tooltips, shortcuts and gestures, and extra/zoomable's rules and buttons. It leaves out the `Zoomable` view, because a drag here has to paint, and the canvas has to be redrawn at each zoom to stay sharp. The tallies are a few labeled figures with nothing to sort, so they're lists and not tables.
