# Reviews

## 2027-01-09, at 41bad63

Two bugs were found, both in what a reload brings back. None was found in the traffic.

**What I tried.**
- 500 whole nights, with random strokes, gates and ratios (0 included) put in as they ran. A separate check at each tick found no merge off its ratio, no held turn and no turn taken by a 0. Every car left once by its own gate, nothing panicked, and the saved lanes came back the same.
- On the page, in Chromium with a software GPU: two tabs, reloads, undo from a slider and after a drag, touch and a pinch, a 50 km scribble, 300 random steps, and the header in 19 windows after a night of 11 hours.
- Four slips, planted in a copy, which all passed `stet prove`. README.md now names those gaps under "Where the proofs stop". The program has none of the four.

### Bugs, worst first

**1. A reload can swap a tab's lanes for another tab's, and lose them for good.**
- Input: On the fishbone, draw from (1640, 680) to (1640, 880) and from the west gate to (80, 250), set the red merge to 13:1, and close the tab. Open tab A, which shows that work, and change nothing there. Open tab B, choose Lanes, "River delta", and close B. A still shows the work. Reload A.
- Right answer: A has its 11 merges, its 13:1 and its open west gate. README.md says that "each tab has its own" lanes and ratios, and that "a reload only starts the night again".
- What it did: A came back as the river delta, with 13 merges at 1:1 and all three back gates shut. There was no warning, Undo was disabled, and the browser's storage held only the delta.

**2. A reload turns a marshaled night into a polite one, until a merge has been set.**
- Input: On a first visit, draw from (1640, 680) to (1640, 880), and set no merge. Let the night end and the second begin by itself, which is marshaled. Reload.
- Right answer: The marshaled night, as New night gives it. README.md says that a reload's night "is the same one that New night gives".
- What it did: After New night the signs read ≈29:1, ≈9.2:1 and so on, and red ended at 3 h 51 and cream at 4 h 33. After the reload every sign read 1:1, and red ended at 1 h 20 and cream at 6 h 29.
- Ctrl+Z in place of the reload takes the lane away, and also turns every merge from marshaled to 1:1.

### For the owner to decide

Each was seen, and may be as you want it.

- **Should Undo take back a whole drag of a slider?** Drag "From behind" from 1 to 12 in one movement. Undo gives 11:1, and takes back one notch at each press.
- **Should brushing 0 end a hold?** At 0:2, slide "From the side" down to 0 and up to 5. That gives 1:5, so the branch that was held is let go. It follows from README.md's open question about 0:0.
- **Should a field read "none" while its cars are going?** A branch at 0 goes while the other's lane fills, as README.md says. By 22:00 of a new night, that let out 298 red cars with the fishbone's red merge at 1:0, and 861 violet ones with the delta's violet merge at 1:0.
- **Should a field read "none" when its last cars are held at a later merge?** On the fishbone, set red to 1:0 and sky blue to 0:1, and press New night. At 22:10, when the last sky blue car has passed its own merge, set red to 0:1. Sky blue's sign gives a time to the gate, which grows from 41 min to 1 h 01 by 22:40.
- **Should a stroke that's blocked be told so?** On the river delta, drag from the north gate's bar straight down to (760, 300), as the header advises. It's refused with "Draw a longer lane, out into the parked cars", though no longer stroke would help. The red lane is in the way, and a stroke to (700, 300) works.
- **Should a very long stroke be cut short in silence?** On the bare road, wind slowly to and fro across the north fields for over 5 km, and end at the west gate. Only the first 1,000 points count, so the gate stays shut and the lane merges with the road.

## 2027-01-09, at 7d45d5a

A second look, where the review above didn't go. It found one bug, in pinching. The code hasn't changed, so the two above are still open.

**What I tried.** The page was the built site in Chromium, with a software GPU. Touch was Chromium's emulation of a phone, not a real one.
- Pinches, two-finger drags and the wheel, on and off the signs. Strokes let go over the toolbar or outside the window, a double click and a long press.
- Keys in the menu and in a panel, with Caps Lock and a Russian layout, and Undo of the lane whose panel is open. Leaving the page and going back.
- Storage that's blocked or full, where the page goes on and says that it couldn't save, and a saved layout that's cut short, which gives the fishbone.
- Windows from 1x1 to 11,520 pixels wide. In five phone and tablet windows, nothing covered the middle of a merge's sign on the delta or Four gates.
- Nearly four nights in a row, in which the JavaScript heap didn't grow. Ten scribbles of 1,000 points each, which took 4 s to load and 3 s for an undo.
- Outside the page, 12,000 lanes from random straight strokes, none of which crossed another lane or the road. And 24 layouts played both polite and marshaled, each of which ended in the same minute both ways.

### Bugs

**1. A pinch with a finger on a merge's sign draws a lane, and doesn't zoom.**
- Input: On a touch screen of 390x800, with the fishbone, put one finger on the green merge's sign, at pixel (159, 345), and one on the field at (89, 405). Spread them, by 40 pixels each way. Either may land first.
- Right answer: The view zooms in and the lanes stay as they are, as when both fingers miss the signs. README.md says "Scroll or pinch to zoom, and drag with Shift, the right button or two fingers to move about".
- What it did: Nothing zoomed. The finger on the field drew an eleventh lane, which took cars from the fields around it and was saved. Undo took it away, and so put the night back from 21:56 to 21:30. A drag with the same two fingers drew a lane too.
- It's easy to meet, since the signs run down the middle of a phone. Of 60 pinches at random places around the middle, 14 didn't zoom, and 12 of those drew a lane.
- With both fingers on signs, the green and the orange, the browser magnified the whole page five times, which put the toolbar out of sight. Pinching in on the field didn't bring it back, nor did a reload, and a drag to move about drew a lane.
- With a mouse, the wheel does nothing while the pointer is on a merge's sign.

### For the owner to decide

Each was seen, and may be as you want it.

- **Should README.md promise that with the marshal "the fields share the wait more evenly"?** On the bare road, draw from (500, 780) to (1300, 940), and press New night. Polite, the two fields end at 3 h 46 and 3 h 47. Marshaled, they end at 4 h 12 and 3 h 31. The gap grew in 4 of 20 layouts with one lane, and shrank on all three ready-made sets that have lanes.
- **Should a hedge keep cars from the nearest tip?** README.md says that a lane "gathers the cars that are nearest to its tip", and doesn't mention hedges. On the fishbone, a lane whose tip is at (600, 200) is the nearest for 2,125 cars, and 966 of those stay with their own field's lane.
- **Should a stroke that runs on through a gate open it?** On the fishbone, drag from (760, 140) up through the north gate's bar, and let go 70 m past it. That makes a lane that merges, and the gate stays shut, as the 60 m rule says. The new lane is then in the way, so a stroke from the bar to (680, 140) is refused with "Draw a longer lane".
- **Should a parked car say which gate it leaves by?** README.md says that a tap gives that. Until the car has pulled out, it gives only "This car hasn't moved for 0 min."
- **Should pressing Polite, when it's already lit, be a step to undo?** On a first visit, draw a lane, press Polite, and then Ctrl+Z. Nothing that shows changes, and it takes a second Ctrl+Z to remove the lane.
- **Should a slider keep up with a held key on a slow machine?** Ten presses of the right arrow, 33 ms apart, take 1:1 to 11:1 at 57 frames a second, and only to 5:1 at 10.
