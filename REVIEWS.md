# Reviews

## 2027-01-09, of a63a7e2
I found two bugs, both in the layout on a phone that's held sideways, and none in the town's rules. Nothing was tried on a real phone or GPU.

### What I tried
- Forty mornings left alone, at 20, 30, 60 and 144 frames a second, since the tests only use 10. Each averaged 169 to 173 at work, and at most 1 stuck car in 300 waited over 72 seconds. Over 150 mornings at 10, it was 166 and 1 in 260. At 60, Once on the routes gained 23 calls and cost seven commuters.
- Twelve runs of up to five mornings, with everything painted, the west painted, the clouds held over the bridges, or random paint, Erase all, Undo and clouds. The paint's priority, the overdue hour, stuck cars, Once and calls were checked at every step, and the ledger every two seconds. The one alarm is question 4 below.
- In Chromium: the first morning's three calls in thirteen window sizes, turning the phone, shortcuts with Ctrl, Alt or Meta and with the help open, opening the help in mid-drag, held keys, random steps, and windows from 1 by 1 to 3840 by 400.

### Bugs
**1. On a large phone held sideways, callers' markers are behind the toolbar or off the screen, with no arrow.**
- Input: open the page at 915 by 412 with a touch screen, touch nothing, and wait for the 6:40 call.
- Right answer: the marker and its time are in sight. README.md says that on a phone, a caller who's out of view "or behind the buttons, has their marker at the map's edge, with an arrow toward the home". At 844 by 390 they do.
- What it did: the toolbar hid the time, and all but the top 3 pixels of the marker. There was no arrow. Dragging with Move didn't shift the map, and it took zooming in and then moving the map to see the caller. The toolbar also covers part of the 7:40 marker and its time. Much the same happens at 874 by 402, 896 by 414 and 932 by 430, and at 915 by 360 the 6:40 marker is wholly hidden.
- A second way: open it at 412 by 915, wait for the 6:40 call, and turn the phone to 915 by 412. Upright, both callers had markers with arrows. Sideways, both markers were off the screen, at (1106, -23) and (280, 541), and neither had an arrow.

**2. At 854 by 480, the first call's message still hides the caller's marker.**
- Input: open the page at 854 by 480 with a touch screen, touch nothing, and wait for 5:40.
- Right answer: the message, the marker and its time are all in sight. The last ticket asks for that on a phone held sideways, and README.md says that on a phone, messages "hide no marker".
- What it did: the message came up at the map's top right, over the marker and its time, for as long as it showed. The 6:40 message covered them again. In a short desktop window of 1280 by 560, the messages cover the time and most of the marker. Few phones are this tall sideways, so this one is small.

### For the owner to decide
1. **Should paint be able to strand a car for days?** Paint outranks an overdue car, as the brief and README.md say. With lasting paint on the 20 westernmost streets, a car stayed stuck for 50 hours by the town's clock. With 40, one was stuck for 100 hours, until the run ended. Just ten such streets cut the first five mornings from 156 at work to 105. The help's "Go easy" is the only warning.
2. **Should a late call ever get a plow's attention?** Plows don't hear of calls, and an ambulance that's held by a closed street is never overdue. Left alone for forty mornings at 60 frames a second, 23 of the 120 calls waited over six hours, and one waited 23 hours.
3. **May the buttons cover an overdue car's pin on a phone?** Unlike a caller's marker, it doesn't move into view. At 915 by 360, at 6:40, the toolbar covers an overdue car and the lower part of its pin. On a phone the desk's count of overdue cars is out of sight too, until the desk is scrolled.
4. **Should a plow that takes over a claim have to keep it?** README.md names this gap. In one step, a plow picked a painted street, and a second plow then took an ordinary one. A third, which was nearer, took the claim off the first and picked another street. So the step ended with the painted street unclaimed and an ordinary one just picked, though each pick kept the rule. The first plow picks again at its next junction, so I'd leave it.
5. **Should a held key count once?** Each repeat of `T` puts the paint on or takes it off again, and each repeat of `K` pauses or plays. So a long press can end with nothing done.

## 2027-01-09, of d0bbf6a
The code hasn't changed since the review above, so its bugs and questions stand. I found two more bugs, both small and both in callers' markers on a phone, and none in the town's rules. Nothing was tried on a real phone or GPU.

### What I tried
- The built site in Chromium, with its own mouse, touch and key events: shaky taps, long presses, pinches, canceled touches, two mouse buttons at once, letting go outside the window, and Caps Lock. Also dismissing messages, another tab, Back, losing the GPU three times, and two upright tablets. The JavaScript heap held at 5 to 6 MB over a day and a half.
- The callers' markers for eight mornings, at 360 by 700, 390 by 664, 700 by 360 and 844 by 390, and on a zoomed map.
- Two hundred mornings left alone. Each fifty averaged 165 to 170 at work, the banks stopped growing, and no truck, plow or queue seized up. Nor did any in 24 mornings with the clouds held over the hospital, over the dump or out of town. In thirty mornings, no car passed a stuck one in its lane, and no plow passed another in its lane.
- Once on a single buried street, for 1,008 streets and moments. A plow always finished it, in 13 seconds on average and 39 at worst. Twenty were over 15 cm deep as the paint came off, which the rule for Once allows.

### Bugs
**1. On a phone, the opening hint hides the second morning's first caller.**
- Input: open the page at 700 by 360 with a touch screen, touch nothing, and wait for 5:40 on day 2, which takes five and a half minutes.
- Right answer: the marker and its time are in sight. README.md says that on a phone, messages hide no marker, and that a caller who's out of view or behind the buttons has a marker at the map's edge. The last ticket asks for both to be in sight at this size, though its case is on day 1.
- What it did: the desk said "5:40 am call: 75 min left", and the map showed no caller. The hint covered all of the marker and its time, and there was no arrow. Pause, Once and Help left the hint up, and it took a tap on the map to clear it. At 360 by 700, the hint covered the time and all but 3 pixels of the marker. At all four sizes it hid the 5:40 markers of days 2 and 4, and sideways it hid most of day 3's too.

**2. On a zoomed phone, one caller's marker hides another's.**
- Input: open the page at 390 by 800 with a touch screen, wait for the 7:40 call, and pause. The 6:40 call has to be unanswered, as it was in each of my three tries. Press Zoom in twice, choose Move, and drag to the town's northwest corner.
- Right answer: both callers can be seen at the map's edge, since README.md gives each one who's out of view a marker there.
- What it did: both markers were at (354, 446), and their times were in one place too. The map showed a single marker, labeled "7:40 am". The hidden call was the more urgent, with 14 minutes left. At the northeast corner, the 7:40 marker and its time hid the 6:40 marker's time.

### For the owner to decide
1. **Should following the hint cost so much on the first morning?** Every visit opens on that morning. In forty runs of it at about 60 frames a second, Once on the routes' closed streets every five seconds cut the average at work from 159 to 133, and the worst run had 82. It raised the calls in time from 4 of 120 to 74. The next four mornings cost 6, 5, 21 and 4 commuters. The target of under ten is for forty mornings, so it isn't broken, but a newcomer who does as the hint says sees the count fall.
2. **Should the town wait while the help is open?** It runs on behind it. I opened the help as the page loaded, and 55 seconds later it was 7:05 and the first call was already late.
3. **Should the start of a pinch paint?** If the first finger slides 12 pixels before the second lands, the street under it gets lasting paint, which stays, and any offer of Undo ends. At 10 pixels, nothing is painted.
4. **Should a resting mouse keep messages up?** I clicked the first message's ×, and left the mouse there. The later ones came up under it and never went, so at 5 pm three of the morning's messages were still up over the map. They go as usual if the mouse is moved away after the click.
