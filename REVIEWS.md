# Reviews

## 2027-01-09, at 41bad63

Two bugs were found, both in what a reload brings back. None was found in the traffic.

**What I tried.**
- 500 whole nights, with random strokes, gates and ratios (0 included) put in as they ran. A separate check at each tick found no merge off its ratio, no held turn and no turn taken by a 0. Every car left once by its own gate, nothing panicked, and the saved lanes came back the same.
- On the page, in Chromium with a software GPU: two tabs, reloads, undo from a slider and after a drag, touch and a pinch, a 50 km scribble, 300 random steps, and the header in 19 windows after a night of 11 hours.
- Four slips, planted in a copy, which all passed `stet prove`. README.md now names those gaps under "Where the proofs stop". The program has none of the four.

### Bugs, worst first

**1. A reload can swap a tab's lanes for another tab's, and lose them for good.**
- Input: On the fishbone, draw from (1640, 680) to (1640, 880) and from the west gate to (80, 250), set the red merge to 13:1, and close the tab. Open tab A, which shows that work, and change nothing there. Open tab B, choose Lanes, "River delta", and close B. A still shows the work. Reload A.
- Right answer: A has its 11 merges, its 13:1 and its open west gate. README.md says that "each tab has its own" lanes and ratios, and that "a reload only starts the night again".
- What it did: A came back as the river delta, with 13 merges at 1:1 and all three back gates shut. There was no warning, Undo was disabled, and the browser's storage held only the delta.

**2. A reload turns a marshaled night into a polite one, until a merge has been set.**
- Input: On a first visit, draw from (1640, 680) to (1640, 880), and set no merge. Let the night end and the second begin by itself, which is marshaled. Reload.
- Right answer: The marshaled night, as New night gives it. README.md says that a reload's night "is the same one that New night gives".
- What it did: After New night the signs read ≈29:1, ≈9.2:1 and so on, and red ended at 3 h 51 and cream at 4 h 33. After the reload every sign read 1:1, and red ended at 1 h 20 and cream at 6 h 29.
- Ctrl+Z in place of the reload takes the lane away, and also turns every merge from marshaled to 1:1.

### For the owner to decide

Each was seen, and may be as you want it.

- **Should Undo take back a whole drag of a slider?** Drag "From behind" from 1 to 12 in one movement. Undo gives 11:1, and takes back one notch at each press.
- **Should brushing 0 end a hold?** At 0:2, slide "From the side" down to 0 and up to 5. That gives 1:5, so the branch that was held is let go. It follows from README.md's open question about 0:0.
- **Should a field read "none" while its cars are going?** A branch at 0 goes while the other's lane fills, as README.md says. By 22:00 of a new night, that let out 298 red cars with the fishbone's red merge at 1:0, and 861 violet ones with the delta's violet merge at 1:0.
- **Should a field read "none" when its last cars are held at a later merge?** On the fishbone, set red to 1:0 and sky blue to 0:1, and press New night. At 22:10, when the last sky blue car has passed its own merge, set red to 0:1. Sky blue's sign gives a time to the gate, which grows from 41 min to 1 h 01 by 22:40.
- **Should a stroke that's blocked be told so?** On the river delta, drag from the north gate's bar straight down to (760, 300), as the header advises. It's refused with "Draw a longer lane, out into the parked cars", though no longer stroke would help. The red lane is in the way, and a stroke to (700, 300) works.
- **Should a very long stroke be cut short in silence?** On the bare road, wind slowly to and fro across the north fields for over 5 km, and end at the west gate. Only the first 1,000 points count, so the gate stays shut and the lane merges with the road.
