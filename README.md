# Plows Before Breakfast
A town in a storm that won't stop, drawn in the browser by WebGPU. You're the night supervisor, with twelve plows, and two hundred people are due at work by nine. Each plow picks its next street by its depth, the trips it would free and how far away it is. Drivers take whatever is passable, so traffic pours onto each dark ribbon as it opens, and some bog down ahead of a blade. A car that's been stuck for an hour is *overdue*: its pin stands out, the desk counts it, and plows go for it ahead of anything but your paint. Blue trucks haul the banks to the dump. Three ambulance calls come each morning, and clearing their way is up to you. After the count at nine, the day hurries on to the drive home and then to the next morning, about five minutes in all.

- **Paint streets** to give them priority, by dragging along them or tapping. Go easy, since the rest of the town waits for them.
- **Once** (`O`) paints priority for one pass of a plow. Use it on the pink, closed streets of an ambulance's blue route, since plows don't hear of the calls.
- **Erase all** (`C`) takes all the paint off, and **Undo** (`Z`) brings it back.
- **Drag a cloud** to make it snow somewhere else, until the wind brings it back. A tap goes through it to the street.
- Scroll or pinch to zoom, and pause or fast forward. `?` lists the keys.
- Without a pointer, Shift and the arrows move a crosshair, and `T` taps the street that it's on, or lifts or drops a cloud.

Left alone for forty mornings, fewer than one stuck car in a hundred may wait over 72 seconds. That's tested on one run. In forty others it was about one in 400, and one in 200 at worst.

Left alone, the town gets roughly 165 people to work. It must average at least 160, which is tested over twenty nights. Over forty mornings of the page's own night, painting the routes' closed streets with Once every five seconds must get at least ten more calls in time, and cost under ten commuters a morning on average. That's tested on one run. In forty others it averaged 24 more calls, up from about 62 of the 120, and cost six commuters. The worst of them gained eleven, and four of them cost ten commuters or more, up to twelve. The first morning may cost more than the average: in forty runs of it, it cost about 26.

    stet run      # serves it at http://127.0.0.1:8080
    stet prove    # proves the claims
    stet test     # runs the tests, some in Chromium

## The rules, and what's proved
The town moves in *steps* of a tenth of a second or less, and in each step every plow, truck and driver takes a *turn*. A street is about 115 *paces* long, and its snow is kept in sixteen *patches*. A plow *claims* the street that it picks, and drivers hear which streets are open on the *radio*.

The proofs are about any one step or turn, from any state. They don't rule out a panic, and that no step is over an eighth of a second is checked at run time. All the rules below rest on these things, which are only tested:
- **The turns:** that everyone gets one, and is given the current snow, stuck cars, hour and radio report.
- **The map:** which junction or patch a place is at, and the streets' lengths, which plows add up to find the shortest drive.
- **The clock:** its minutes, that the day turns at midnight, that the count is at nine, and which day a call belongs to.
- **What you see:** the proofs end at the figures and pins that are handed to the desk and the picture. They don't cover the drawing, the words or the messages, and of the callers' markers they only cover the places that are chosen. The desk is brought up to date four times a second, so it can trail the pins by that much.

**Every unit of fallen snow lies on a road, sits in a bank or has been hauled away.** It's proved that:
- The ledger in snow.stet, which no other module can write, always balances, and the desk is handed its figures.
- What it says has fallen is the evening's snow plus all that the storm has dropped, and what it says is hauled away is in the trucks or at the dump. Neither figure ever goes down.
- The storm only adds to the roads. A plow only moves snow from a patch of its own street to that patch's bank. A truck only takes from the bank beside it, and only tips at the dump's gate. Nothing else in the page clears or hauls any.

How much snow falls where, and that the storm never stops, are only tested. Only snow that lands on a street is counted. Roofs, gardens and parking lots are scenery.

**A plow never picks an ordinary street over a reachable, unclaimed priority street that needs clearing.** A street *needs clearing* if any of it is 5 cm deep or a car is stuck on it. It's *reachable* if any drive at all leads to one of its ends without using a street that has a stuck car, so the proof covers the route search too. It's proved that:
- The rule holds each time that a plow picks, and nothing else in the page picks a street.
- Plows go by the paint as it was when the step began. Lasting paint and Once both give priority.
- A plow at a junction always picks something if any reachable, unclaimed street needs clearing. What it picks needs clearing, and no two plows claim one street.

That a plow drives to the street that it picked is only tested. So is how it ranks two priority streets, or two ordinary ones, when neither has an overdue car.

**Stuck cars stay until they're freed.** It's proved that:
- A step leaves a stuck car exactly as it was, unless a crew finishes three and a half seconds of digging on that car. A crew's time only runs while the car is on its plow's street, in either lane, and no more than 24 paces ahead.
- In its turn, a plow with a car there digs, keeps to one car, and frees it when the time is up. The car ends that step no more than a pace from where it stood, or parked, if its driveway was that near.
- A plow doesn't move while a car is stuck within those 24 paces, and a truck in mid-street can only wait or turn around. Neither goes forward more than five paces in a step, so neither can jump over a car.
- Each stuck car is given a red pin. Any other commuter who's marked as having no route is given a violet one.

That cars don't drive through a stuck one in their own lane is only tested. So is how soon a plow comes, in a town that's left alone. With enough lasting paint elsewhere, a car can wait for days.

**A car is overdue, and has that pin, just when it has been stuck for an hour without a break.** The hour is 60 of the minutes that the town's clock shows, and ambulances count too. It's proved that:
- A car's wait is timed from the step in which it bogs down, and nothing else starts it afresh.
- Each stuck car's pin is marked as overdue just when that was at least 60 minutes ago, no other pin is, and the desk is handed the number of such cars.
- If a reachable, unclaimed street has an overdue car, a plow picks it before any other. Of several, it takes the one with the shortest drive. The one exception is that a painted street always goes before an unpainted one.
- Plows go by the clock as it was when the step began, which is what the pins showed.

**Nobody counts at nine without having driven to work that day, and the tally has each of the 200 exactly once.** *Snowed in* is exactly the commuters who have violet pins, wherever they are. Of the rest, a driver is *At work* if their car is parked at work and pulled in there since the last midnight, and anyone else who's parked there *Slept at work*. It's proved that:
- The tally counts each commuter exactly once, and its Snowed in is the number of violet pins.
- The headline, the workplaces' labels and the count at nine are of just those At work, and a count never changes afterward.
- A driver is only put down as having driven in on a day by pulling in at work on that day.
- A car pulls out at its own address, goes forward no more than seven paces in a step, and only changes streets at the junction that it has reached. It can only park from its own address's street, within seven paces of the driveway.
- In their turn, a commuter who's at a junction or due to set out is marked as snowed in just when no drive by the radio's open streets gets them there, and then stays put. No other commuter gets the mark.

That there are 200 commuters to begin with is only tested.

**A claim is never given up for the sake of a plow that has farther to drive.** A plow's *drive* goes on to the junction ahead, and then by the shortest way to either end of the street, using no street that has a stuck car. The stretch to the junction always counts, since a crew digs out any car that it meets there. It's proved that:
- A plow hands over its claim just when it isn't on that street, and the plow that's about to pick has a drive that's more than 60 paces shorter, or has a way there while it has none.
- The drives that are compared are the shortest of all.

That this happens before each pick is only tested. Handing over leaves the street unclaimed. If the nearer plow then finds another more urgent, any plow may pick it later.

**No call is lost or answered twice, and none is in time unless an ambulance drove to that home by its deadline.** A call is *in time* if it's answered within 75 minutes by the town's clock. Otherwise it's *late* from then on, and still waits for its ambulance. It's proved that:
- Calls come at 5:40, 6:40 and 7:40, in the step when they're due, and none is skipped or dropped. Each is from a home that has no unanswered call, and goes to the next town just when three are unanswered.
- No ambulance ends a step idle at the hospital while a call has none, and no call gets one before an older call. Only an ambulance that's parked there takes a call, and it has just that one until it's answered.
- A call is answered just when its own ambulance pulls in at that home, from within seven paces of the driveway, and is given that step's time. After that it never changes, and the ambulance is bound for the hospital.
- The count at nine is of that day's calls that were answered in time, and never changes afterward.
- The desk is handed today's calls and any older unanswered ones, oldest first.

That homes are drawn at random, and that an ambulance gets there in the end, are only tested.

**Every unanswered call has a marker and a time that can be seen in full, on its home or pointing to it.** That's in any window of at least 640 by 360, or 360 by 640, at any zoom, and after the window changes size. A marker sits on its home if it and its time fit there, clear of the toolbar, the zoom buttons, the hint and the other callers. Otherwise it's as near as it fits, with an arrow toward the home. Messages keep off the map, the map doesn't move by itself, and the help and tooltips may cover anything. It's proved that:
- Each marker that's given a place is wholly on the map, with its time, and clear of everything that was measured as lying over the map.
- No marker that's given a place, nor its arrow or its time, lies on another caller's.

These are only tested: that there's always room, that a marker is as near as it can be, which way its arrow points, the measuring, that it's drawn within the room that it was given, and that messages keep off the map. The page is read back in drawn windows and at drawn zooms.

**An ambulance is a car that doesn't wait for its whole trip to open.** It's one of the town's drivers, so what's proved about how cars move, bog down, heed the radio and stay stuck covers it too. It's also proved that it's only held when its own street is closed as it pulls out, or at a junction that has a closed street, and that it's never in the tally or given a violet pin. That it follows the route that's shown, as far as that's open, that it waits in nobody's way, and that plows don't count its trips are only tested.

**Paint changes only by the supervisor's hand, or by a plow finishing a Once street.** It's proved that:
- A step takes Once off just those streets whose end a plow has arrived at in that step, with no car stuck on them, and changes no other paint.
- Painting changes just the street that's painted, and Once leaves lasting paint as it is. Erase all leaves neither kind, and Undo brings each back as it was.
- A drag only puts on its tool's own kind of paint. A tap puts that kind on one street or takes it off, and never moves a cloud.

These are only tested: which kind of paint each tool has, that Erase takes paint off, that Move leaves it alone, which streets a tap or a drag paints, that a tap goes through a cloud, and what `T` does to the paint.

**A pinch never changes the paint, or ends an offer of Undo.** A touch is a *pinch* if a second finger lands before the first has gone 30 pixels from where it landed, even if one of them misses the map. So a finger's paint is held back until it has gone that far, or the touch ends. Any other stroke paints the streets that a mouse's would, and keeps them if a second finger lands later. It's proved that:
- While a finger's paint is held back, dragging changes neither the paint nor the offer, and a move that leaves it under 30 pixels from where it landed puts nothing on.
- Taking a touch for a pinch drops what was held back, and after that no drag or tap changes the paint or the offer.
- What goes on afterward is only what was held back, and a drag only holds back its tool's own kind of paint.

Telling a finger from a mouse, noticing the second finger, and that any other stroke gets all of its paint are only tested, on drawn touches with each tool.

**Erase all can be undone, until the paint next changes.** It's proved that Undo brings back exactly the paint that was erased and changes nothing else, that the offer ends just when the paint changes, and that without an offer Undo does nothing. Erase all on an unpainted town changes nothing, so the offer stands. The buttons and keys are only tested.

**Drivers take whatever is passable.** It's proved that a driver only sets out on a street that the radio says is open, that a fresh report closes just the streets that are over 15 cm deep or have a stuck car, and that a car only bogs down in more than 7 cm. That the radio reports every second, that cars do bog down past 7 cm, and that a cleared street pulls traffic toward it are only tested. The last is tried for each of the 141 streets.

The compiler also checks that the page never starts a second town, and that only the pointer and the controls can paint.

The rest is only tested: the clouds, drivers' routes and queues, the trucks' rounds, the controls, the layout on a phone, and three unattended days without gridlock. Tests with a software GPU look in the picture for cleared and buried streets, banks, the river, buildings, trees, lamps, each kind of vehicle, clouds, flakes, spray, pins, an overdue pin's size on a phone, both kinds of paint, claims, routes, an ambulance's lights, what shows through a cloud, the town hall's clock and the dump's heap. Nothing has been tried on a real GPU.

## What the brief left open
- A plow picks again at every junction, and gives up its claim to a plow with a much shorter drive. Its blade is always down, so it clears ordinary streets on its way to a priority one.
- Plows give way to each other at junctions, and plows or trucks that leave one together go one at a time. A plow doesn't queue behind moving cars or trucks, which pull over for it. Cars only queue in their own lane, so they can overlap as they cross a junction. A driver who has waited ten seconds to get into a full street takes another.
- Drivers won't set out on a street that the radio says is over 15 cm deep, and can bog down in anything over 7 cm. Only a plow's crew frees a car. It digs out one at a time, and a second crew makes that no quicker.
- A stuck car never outranks the paint, even when it's overdue or cuts off a priority street. The supervisor can paint its street. So a plow takes painted streets with an overdue car first, then other painted ones, then unpainted ones with an overdue car. Of several overdue cars that rank alike, it takes the shortest drive.
- The hour goes by the minutes that the clock shows, so a car that bogs down at any time in 5:50 is overdue as the clock turns 6:50. It's still overdue while a crew digs. An ambulance can be overdue, though it isn't in the tally's Stuck.
- A cleared street that's on nobody's way needn't gain traffic.
- An ambulance plans as a car does, except that a closed street counts as 400 paces of clear road. So it goes around a clear block, but may wait for a plow while a long or a deep detour is open. It plans again at each junction, so its route can change.
- A call is late from the moment that the clock shows its 75th minute, which is 6:55 for the first. An ambulance turns back as soon as it has pulled in, and uses the street of the hospital's parking lot.
- The most urgent deadline is the next one that can still be met, or else that of the oldest unanswered call.
- A plow that's already partway along a street when it's painted with Once still takes it off. One that's waiting at its end doesn't.
- A press only takes hold of a cloud once it moves. `T` still lifts a cloud, and doesn't tap through it.
- A reload starts a new town, with no paint and no past mornings, and with the same callers.
- A stroke only paints where it's in view.
- A held key repeats, so a long press of `T` or `K` can end with nothing done.
- The town runs on behind the help.
- A mouse that rests on the messages keeps them up.
- The buttons may cover a car's pin, which doesn't move into view as a caller's marker does.
- Messages go over the foot of the desk in every window, so that they hide no marker. If more are kept up than fit there, the oldest are cut off.
- A marker that's on its home has no arrow, even in a corner of a zoomed map. Of two callers whose markers can't both be on their homes, the earlier keeps its place. A time changes sides to make room, and the keys' crosshair passes under a marker. In a window that's too small for the rule, a marker that fits nowhere is drawn on its home.

## The code
- site/src/town has the rules, and knows nothing of the page. Start with town.stet. The map is drawn in text at the top of plan.stet.
- site/src/picture draws the town, and never changes it. Start with scene.stet. There are no images, since each shape is cut out of a quad by its shader.
- site/src has the page. session.stet runs the loop, hand.stet paints and drags, markers.stet places the callers' markers, and panel.stet, controls.stet and callers.stet are the views.

The page uses Stet's look, icons, dialog, toasts, tooltips, shortcuts and gestures, and extra/zoomable's rules and buttons. It leaves out the `Zoomable` view, because a drag here has to paint, and the canvas has to be redrawn at each zoom to stay sharp. The tallies are a few labeled figures with nothing to sort, so they're lists and not tables, and so are the few calls.
