# Plows Before Breakfast
This is a small game about a town in a storm that won't stop, drawn in the browser by WebGPU. You're the night supervisor. You have twelve plows, two hundred people are due at work by nine, and three ambulance calls come each morning. The plows pick their own streets, and you steer them by painting the ones that should go first.

## Run it
You need Stet, and a browser that has WebGPU. From this folder, run:

    stet run      # serves the page at http://127.0.0.1:8080
    stet prove    # proves the claims, in about a minute
    stet test     # runs the tests, some in Chromium, in about a quarter of an hour

## Play a first morning
The page opens at 5:33 am, with the map beside a *desk* that has the clock, the tally and the calls. Dark streets are clear and white ones are buried. Left alone, the first ambulance will be late, so clear its way:

1. Wait about four seconds for the 5:40 call, and press `K` to pause. A blue route runs from the hospital to the caller's marker in the northeast, and is pink where a street is closed.
2. Drag the cloud that's over the caller to the southeast corner of town.
3. Paint is already chosen. Starting by the hospital, drag along the whole route, both blue and pink. Its curbs turn green.
4. Press `K` again. The plows turn to the painted streets, and at about 6:30 the desk lists the call as "In time".
5. Press `C` to erase the paint, since the rest of the town has been waiting for those plows.

More calls come at 6:40 and 7:40. At nine the desk counts who reached work, and the day hurries on to the drive home and the next morning. A whole day takes about five minutes.

## The controls
- **Paint** (`P`) gives lasting priority to the streets that you tap or drag along. A stroke only paints where it's in view.
- **Once** (`O`) gives priority for one pass of a plow, which suits a route's pink streets.
- **Erase** (`E`) takes paint off. **Erase all** (`C`) takes it all off, and **Undo** (`Z`) brings that back.
- **Move** (`M`) drags the map. Scroll or pinch to zoom. `K` pauses, and `F` fast forwards.
- **Drag a cloud** to make it snow elsewhere, until the wind brings it back. A press only takes hold of a cloud once it moves, so a tap goes through to the street.
- Shift and the arrows move a crosshair. `T` taps the street that it's on, or lifts or drops a cloud, and doesn't tap through one.
- A held key repeats, so a long press of `T` or `K` can end with nothing done.
- `?` opens the help, which lists the keys. The town runs on behind it.
- A reload starts a new town, with no paint and no past mornings, and with the same callers.

## How the town works
The town moves in *steps* of a tenth of a second or less, and in each step every plow, truck and driver takes a *turn*. A street is about 115 *paces* long, and its snow is kept in sixteen *patches*. Only snow that lands on a street is counted, so roofs, gardens and parking lots are scenery. Blue trucks haul the banks to the dump.

**Plows.** A plow picks again at every junction, and *claims* the street that it picks. Where the paint and overdue cars don't decide, it goes by a street's depth, the trips it would free and how far away it is. Its blade is always down, so it also clears the streets on its way. A street *needs clearing* if any of it is 5 cm deep or a car is stuck on it. A plow's *drive* to a street goes on to the junction ahead, and then by the shortest way to either end, using no street that has a stuck car. The stretch to the junction always counts, since a crew digs out any car that it meets there. A street is *reachable* if there's any such drive.

**Traffic.** Drivers take whatever the *radio* says is open. Cars only queue in their own lane, so they can overlap as they cross a junction. A driver who has waited ten seconds to get into a full street takes another. Plows give way to each other at junctions, and plows or trucks that leave one together go one at a time. A plow doesn't queue behind moving cars or trucks, which pull over for it.

**Stuck cars.** A crew digs out one car at a time, and a second crew makes that no quicker. A car or an ambulance is *overdue* once it has been stuck for 60 of the clock's minutes, even while a crew digs. So one that bogs down at any time in 5:50 is overdue as the clock turns 6:50.

**Ambulances.** A call is *in time* if it's answered within 75 minutes. It's *late* from the moment that the clock shows that minute, which is 6:55 for the first call, and it still waits for its ambulance. Plows don't hear of the calls. An ambulance sets out without waiting for its whole trip to open, and plans at each junction as a car does, except that a closed street counts as 400 paces of clear road. So it goes around a clear block, but may wait for a plow while a long or a deep detour is open. It uses the street of the hospital's parking lot, and turns back as soon as it has pulled in at a home. The desk's most urgent deadline is the next one that can still be met, or else that of the oldest unanswered call.

**Markers.** In any window of at least 640 by 360, or 360 by 640, every unanswered call has a marker and a time that can be seen in full, at any zoom and after the window changes size. A marker sits on its home, with no arrow, wherever it and its time fit there clear of the toolbar, the zoom buttons, the hint and the other callers. Otherwise it's as near as it fits, with an arrow toward the home, and the map never moves by itself. A time changes sides to make room, and of two markers that can't both be on their homes, the earlier keeps its place. In a smaller window, a marker that fits nowhere is drawn on its home. The crosshair passes under a marker, the help and tooltips may cover anything, and the buttons may cover a car's pin.

**Messages.** They always go over the foot of the desk, and never the map. A resting mouse keeps them up, and if more are up than fit, the oldest are cut off.

**Touches.** A touch is a *pinch* if a second finger lands before the first has gone 30 pixels from where it landed, even if one of them misses the map. So a finger's paint is held back until it has gone that far, or the touch ends. Any other stroke paints the streets that a mouse's would, and keeps them if a second finger lands later.

## What is proved
Each statement here is proved about any one step or turn, from any state. The proofs don't rule out a panic, and that no step is over an eighth of a second is checked at run time. What they take for granted opens the next section.

**Every unit of fallen snow lies on a road, sits in a bank or has been hauled away.**
- The ledger in snow.stet, which no other module can write, always balances, and the desk is handed its figures.
- What has fallen is the evening's snow plus all that the storm has dropped, and what's hauled away is in the trucks or at the dump. Neither figure ever goes down.
- The storm only adds to the roads. A plow only moves snow from a patch of its own street to that patch's bank. A truck only takes from the bank beside it, and only tips at the dump's gate. Nothing else in the page clears or hauls any.

**A plow never picks an ordinary street over a reachable, unclaimed priority street that needs clearing.**
- A plow at a junction always picks if any reachable, unclaimed street needs clearing. What it picks needs clearing, and no two plows claim one street.
- It takes painted streets with an overdue car first, then other painted ones, and then unpainted ones with an overdue car. Either kind of paint counts, and a stuck car never outranks it, even by cutting off a painted street. Of several overdue cars that rank alike, it takes the shortest drive.
- Plows go by the paint and the clock as they were when the step began, and nothing else in the page picks a street.

**A claim is never given up for the sake of a plow that has farther to drive.**
- A plow hands over its claim just when it isn't on that street, and the plow that's about to pick has a drive that's more than 60 paces shorter, or has a way there while it has none. The drives that are compared are the shortest of all.
- Handing over leaves the street unclaimed. If the nearer plow then finds another more urgent, any plow may pick it later.

**Stuck cars stay until they're freed.**
- A step leaves a stuck car exactly as it was, unless a plow's crew finishes three and a half seconds of digging on that car. A crew's time only runs while the car is on its plow's street, in either lane, and no more than 24 paces ahead.
- In its turn, a plow with a car there stands still, digs, keeps to one car, and frees it when the time is up. The car ends that step no more than a pace from where it stood, or parked, if its driveway was that near.
- A truck in mid-street with a car there can only wait or turn around. Neither a plow nor a truck goes forward more than five paces in a step, so neither can jump over a car.
- A car's wait is timed from the step in which it bogs down, and nothing else starts it afresh.
- Each stuck car is given a red pin. That's marked as overdue just when the car is, no other pin is, and the desk is handed the number of overdue cars.

**Cars keep to open streets, and never jump.** This covers ambulances too.
- A fresh report on the radio closes just the streets that are over 15 cm deep or have a stuck car, and a car only sets out on a street that the radio says is open. It only bogs down in more than 7 cm.
- A car pulls out at its own address, goes forward no more than seven paces in a step, and only changes streets at the junction that it has reached. It can only park from its own address's street, within seven paces of the driveway.
- In their turn, a commuter who's at a junction or due to set out is marked as *Snowed in* just when no drive by the radio's open streets gets them there, and then stays put. No other commuter gets the mark.
- An ambulance is only held when its own street is closed as it pulls out, or at a junction that has a closed street.

**Nobody counts at nine without having driven to work that day.**
- The tally counts each commuter exactly once, and no ambulance, even a stuck one.
- Its Snowed in is exactly the commuters who have that mark and aren't stuck, wherever they are. They have violet pins, and nobody else does.
- Of the rest, a commuter is *At work* if their car is parked at work and pulled in there since the last midnight. Anyone else who's parked there *Slept at work*. Only pulling in at work puts a commuter down for that day.
- The headline, the workplaces' labels and the count at nine are of just those At work, and a count never changes afterward.

**No call is lost or answered twice, and none is in time unless an ambulance drove to that home by its deadline.**
- Calls come at 5:40, 6:40 and 7:40, in the step when they're due. Each is from a home that has no unanswered call, and goes to the next town just when three are unanswered.
- No ambulance ends a step idle at the hospital while a call has none, and no call gets one before an older call. Only an ambulance that's parked there takes a call, and it has just that one until it's answered.
- A call is answered just when its own ambulance pulls in at that home, and is given that step's time. After that it never changes, and the ambulance is bound for the hospital.
- The count at nine is of that day's calls that were answered in time, and never changes afterward.
- The desk is handed today's calls and any older unanswered ones, oldest first.

**A caller's marker that's given a place is in the clear.** With its time, it's wholly on the map, and clear of everything that was measured as lying over the map. Neither it, its arrow nor its time lies on another caller's.

**Paint changes only by the supervisor's hand, or by a plow finishing a Once street.**
- A step takes Once off just those streets whose end a plow has arrived at in that step, with no car stuck on them, and changes no other paint. So a plow that's already partway along a street takes it off, and one that's waiting at its end doesn't.
- Painting changes just the street that's painted, and Once leaves lasting paint as it is.
- A drag only puts on its tool's own kind of paint. A tap puts that kind on one street or takes it off, and never moves a cloud.
- Erase all leaves neither kind. Undo brings back exactly the paint that was erased, and changes nothing else. The offer ends just when the paint changes, and without one Undo does nothing. Erase all on an unpainted town changes nothing, so the offer stands.
- The compiler also checks that only the pointer and the controls can paint, and that the page never starts a second town.

**A touch that's taken for a pinch never changes the paint, or ends an offer of Undo.**
- While a finger's paint is held back, a move that leaves it under 30 pixels from where it landed changes neither the paint nor the offer.
- Hearing of a second finger drops what was held back, and after that no drag or tap changes the paint or the offer.
- What goes on afterward is only what was held back, and a drag only holds back its tool's own kind of paint.

## What is only tested
Nothing has been tried on a real phone or GPU. All the proofs rest on these four things:
- **The turns.** Everyone gets one, and is given the current snow, stuck cars, hour and radio report.
- **The map.** It says which junction or patch a place is at, and has the streets' lengths, which plows add up to find the shortest drive.
- **The clock.** It gives the minutes, turns the day at midnight, takes the count at nine, and says which day a call belongs to.
- **What you see.** The proofs end at the figures, pins and markers' places that are handed to the desk and the picture. They don't cover the drawing, the words or the messages. The desk is brought up to date four times a second, so it can trail the pins by that much.

The tests alone cover these too:
- **Snow.** They check how much falls where, that the storm never stops, the clouds and the trucks' rounds.
- **Plows.** They check the ranking by depth, trips and distance, that a plow drives to its pick, and that claims are handed over before each pick.
- **Drivers.** They check that there are 200 commuters, their routes and queues, that the radio reports every second, that cars do bog down past 7 cm, and that none drives through a stuck one in its own lane. They clear each of the 141 streets to see it pull traffic, though one that's on nobody's way needn't.
- **Ambulances.** They check that callers are drawn at random, that plows don't count an ambulance's trips, and that it follows its route as far as that's open, waits in nobody's way and gets there in the end.
- **Markers.** In random windows and at random zooms, they check the room, the nearness, the arrows, the measuring, the drawing and the messages.
- **The controls.** They check the buttons, the keys, the layout on a phone, and what each tool's tap, drag and `T` do to which streets. With random touches, they check telling a finger from a mouse, hearing of a second finger, and that any other stroke gets all its paint.
- **The picture.** With a software GPU, they look for the streets, banks, scenery, vehicles, weather, pins, paint, claims and routes, and for what shows through a cloud.

Long runs check how well the town does. Each is one run, and a real night varies with the browser's frames.
- The first morning is played as it's written above. In 120 other runs, at 10 to 144 frames a second, its call was always answered by 6:40.
- Left alone, the town goes three days without gridlock. It must average at least 160 at work over twenty nights, and gets roughly 165.
- Left alone for forty mornings, fewer than one stuck car in a hundred may wait over 72 seconds, and about one in 400 does. With enough lasting paint elsewhere, a car can wait for days.
- Over forty mornings, painting the routes' closed streets with Once every five seconds must get at least ten more calls in time, and cost under ten commuters a morning on average. Forty other runs averaged 24 more calls and six commuters, though four of them cost ten to twelve. The first morning may cost more, and averaged about 26.

## The code
site/src/town has the rules, and knows nothing of the page. Start with town.stet, which moves the parts in order. The map is drawn in text at the top of plan.stet.
- traffic.stet has all the drivers. Each one, in driver.stet, is a car and a role. car.stet moves the car, and commuters.stet and ambulances.stet say where it goes, with the help of radio.stet and directions.stet. legs.stet lists the ambulances' routes for the picture.
- plows.stet moves the plows. dispatch.stet keeps the paint and picks their streets, by the streets' conditions from condition.stet and the distances from drives.stet.
- callouts.stet has the calls. In the code, as here, a *call* is always for an ambulance.

site/src/picture draws the town, and never changes it. Start with scene.stet. There are no images, since each shape is cut out of a quad by its shader.

site/src has the page. session.stet runs the loop and passes on the pointer's events, and hand.stet decides what each press, touch and crosshair key does. summary.stet works out the desk's figures, and markers.stet places the callers' markers. panel.stet, controls.stet and callers.stet are the views.

A file's tests are beside it, in a .tests file of the same name. These others span several files:
- town/helpers.tests has the times, places, snow and drivers that tests are built from, and town/staging.tests has whole towns. looking.tests opens the page and looks at it.
- town/step_model.tests is a slow model that judges each step, and town/mornings.tests has the long runs. town/paint.tests covers Once and Undo, touch.tests covers fingers, and first_morning.tests plays the example above.

Spec functions and the tests' models look like copies of the code on purpose. Keep them apart from it, or one slip would change both.

The page uses Stet's look, icons, dialog, toasts, tooltips, shortcuts and gestures, and extra/zoomable's rules and buttons. It leaves out the `Zoomable` view, because a drag here has to paint, and the canvas has to be redrawn at each zoom to stay sharp. The tallies and the calls are a few labeled figures with nothing to sort, so they're lists and not tables.
