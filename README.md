# Zipping Out of the Field

The festival is over, and fifty thousand cars have one road to leave by, until you open a back gate. If every merge takes turns one for one, the farthest field gets half of half of half of it, and waits for hours. The traffic is drawn as a braid, in which each field's stripe is as thick as its share. The grass that the cars leave behind is colored by how long each spot waited, from green to violet.

    stet run     # serves it at http://127.0.0.1:8080, for a browser that has WebGPU
    stet test    # runs the tests
    stet prove   # proves the rules

- **Drag across a field** to draw an exit lane. It merges with the first lane that it meets, and gathers the cars that are nearest to its tip, though a hedge can keep cars from it: they only go through one if their own field has no tip. There can be 23. A stroke has a greatest length, of 1,000 points that are at least 4 m apart, and whatever you draw past that is left out.
- **Drag from a back gate's striped bar,** or to it, to open the gate. That's the way to shorten the night.
- **Press the sign at a merge** to set its ratio, from 0 to 16 turns a side. Its panel says so if the ratio is the marshal's count, and its sign begins with "≈" if the numbers are rounded.
- **Call the marshal,** to one merge or to all, who drives there and makes the ratio the number of cars behind each branch. No gate is faster for it. That usually evens out the fields' waits, but it may not.
- **Tap a spot** to see how long its car waited. Once the car has pulled out, that also names its gate, and later says when it passed.
- **Scroll or pinch** to zoom, and drag with Shift, the right button or two fingers to move about. The wheel and two fingers work over a sign as they do on the field, and never change a lane or a ratio. A finger on an open panel or the toolbar isn't part of a pinch.
- **With a keyboard,** Tab to the field and aim with the arrows. Enter starts a lane and then opens it, Escape gives it up, and Space asks about a spot. Zoom with + and -, and move about with Shift and the arrows.
- The toolbar changes the pace, starts a new night, and has three ready-made sets of lanes and a bare road. Only "Four gates" opens the back gates, and it ends before 02:00.
- **Undo** any change to the lanes or their ratios with Ctrl+Z, ⌘Z or the Lanes menu, back to the last reload. If that changes the lanes, the night starts again. It takes back only what you did, so undoing a lane leaves the other merges' settings alone. Undoing a merge's setting sends the marshal to count again at the other marshaled merges. One drag of a slider is one step, even if it ends where it began, and so is each press of an arrow key.

A night takes three minutes, and the next begins by itself. Until you set a merge, the nights are polite and marshaled in turn. A reload or an undo keeps tonight's turn, and the turns go on after it. Undoing a merge's setting doesn't start them again.

The browser keeps your lanes and ratios, so a reload only starts the night again. Each tab has its own, even if you never changed anything in it, and a new tab begins with those that were changed last. Opening a tab, reloading it or leaving it to run isn't a change. The page opens 25 minutes into the night, which is the same one that New night gives.

## The gates

The road leads to the main gate, which lets out a car at each tick. The west, north and east gates are narrow: the car that's waiting at one passes, unless one passed there on the tick before. No gate waits for another, and the night ends when the last car has passed any.

- A back gate is shut until a lane runs to it. A stroke that begins or ends within 60 m of a shut gate becomes its lane, which has no merge, and whose tip is the stroke's other end. Between two shut gates, it opens the one where it began.
- That lane stops 30 m short of the edge of the first lane or road in its way, and is refused if that leaves less than 60 m. The page then says to try another direction, or to draw a longer lane if the stroke would be too short with nothing in its way. Any other stroke makes a lane that merges, and it may merge with a gate's lane.
- A gate's lane is one of the 23, and is saved, undone and removed as any other is. Its gate shuts when it goes. Opening it doesn't restart the night, and the cars that are already in a lane keep their gate.
- A saved lane that merged still does, even if it ends beside a gate, as one from before there were back gates may.
- The sign at the main gate, and at each open one, says how many cars have passed and how many are to come. Once none is to come, it says when the last one passed, if any did.
- The marshal has nothing to do at a gate's lane, and works at the merges behind it as at any others.
- A field's share is of its own gate, which its sign names while any back gate is open.

With all the grounds shown, the header and the buttons cover no field, gate or gate's sign, in windows down to 844x390 and 320x568.

## The sliders

While you hold a slider, its knob is at the number nearest to the pointer, and that's the branch's turns from the next frame on. The branch keeps the number at which you let go, by mouse or finger, at any frame rate. A knob that you aren't holding follows the merge's ratio.

- Pressing a knob and letting go without moving it changes nothing, even if the marshal counts meanwhile.
- Once a drag has moved a slider, it has the last word until you let go or close the panel. Polite, Marshal and Undo don't take the branch off its number meanwhile, and the arrow keys don't move the knob.
- With a finger on each slider and both at 0, the one that got there last has the 0.
- The sliders are the browser's own, and Chromium's don't follow a finger that sets off up or down, until it's lifted and pressed again.

## Holding a branch back

A branch that's set to 0 gets no turn in a round, so its cars stand at the merge while the other branch's go through. It's a ratio set by hand like any other, and the sign gives it as it was set, such as "1:0" or "0:5".

- No turn is held for an empty branch, even so. The cars at 0 go whenever the other branch has none waiting at the merge, which is while its lane fills, and after its last car. So every car still leaves.
- A field that's held back has "none" for its share, and the other fields' shares grow to match. Shares go by the cars to come, so it reads "none" while the other branch's lane fills too, and has a share again once that branch has no cars left.
- A field whose last car has passed its own merge shows its time to the gate, even if those cars are then held back at a later one.
- Only one branch of a merge can be at 0. Sliding the other to 0 moves the first up to 1.

## The two times

A car's **wait** runs from the start of the night until it pulls out of its spot, and that's what colors the grass. Its **time to the gate** runs on until it passes whichever gate it leaves by, so it includes the lanes. The fields' signs, the header's range and dots, last night's figures and the closing sentence all give the mean time to the gate. A car counts for the lane that it leaves by, and one that's still parked or in a lane counts with the time so far.

At a night's end, the header adds the mean of all 50,000 cars' times, and when the last one left. Both stay on as last night's.

## The marshal

A night begins with the true counts at each marshaled merge, or with 1:1 where a branch is empty. A ratio then drifts from the counts whenever one branch has no car at the merge, which is mostly while lanes fill. So after each break of 50 minutes, the marshal goes round to count again. That goes by the night's clock, and stops with a pause.

If you call the marshal, or open a lane, the buggy drives out at its own speed, even during a pause, and answers you before it goes on with a round. Any call that's still unanswered at the night's first tick is counted on the spot.

## The rules, which are proved

These hold at every merge and behind every gate, whatever lanes you add or ratios you set, within the limits under "Where the proofs stop". A tick is half a second of the night. A merge's two branches are the lanes that meet there, and a round at 3:1 is three cars from one and one from the other.

- **A merge follows its ratio exactly.** While both branches have a car waiting at it, neither gets a whole car ahead of its share, and any whole number of rounds is split exactly in the ratio. A car that goes while the other branch has none waiting doesn't use up a turn. (zipper.stet, turns.stet, traffic.stet)
- **A branch at 0 never takes a turn from the other.** Its cars go through the merge only when the other branch has none waiting there. No merge has both branches at 0. (zipper.stet, turns.stet, traffic.stet)
- **A merge keeps its place in a round.** A new ratio starts a new round at that merge alone, and moves no car. Setting the ratio that it already has, or opening a lane, starts no round again. When you leave a night alone, only a marshal's count does. (merges.stet, traffic.stet, night.stet, course.stet, world.stet)
- **No turn is held for an empty branch.** At each tick, if a car is waiting on either side of a merge, one goes through, unless the lane past it is full. A branch is empty whenever no car is waiting at the merge, even if some are on the way. (turns.stet, traffic.stet)
- **No car is held back on its way to a merge.** A field lets one pull out whenever its lane has room, and only the queue in front can delay it after that. (turns.stet, traffic.stet)
- **The marshal's ratio is the true counts.** At the moment of counting, it's exactly the number of cars behind one branch, parked or moving, to the number behind the other. If a branch has none left during the night, the ratio and the round stay as they were. (merges.stet)
- **A night begins with the marshal's ratios.** However it begins, each marshaled merge has the true counts before the first tick, or 1:1 if a branch has no cars behind it. (course.stet, world.stet)
- **The same lanes and settings give the same night,** if you leave it alone. Every car has the same two times at any pace or frame rate, with or without pauses, and however the night began. (course.stet, world.stet)
- **A merge has the ratio that you chose.** One that you made polite or set by hand keeps that ratio through new lanes and new nights, until you set it again, undo it or choose a ready-made set of lanes. The marshal leaves it alone. (world.stet)
- **The lanes outlast the night.** A new night has just the lanes that the last one had, whether you press New night or it begins by itself. (night.stet, world.stet)
- **Every car leaves once.** Each is always in exactly one place: parked, in a lane, or gone. The lanes can't lock up: while a gate has cars to come, another always passes in the end. (exit.stet, traffic.stet)
- **A car leaves by the gate that its lane leads to.** Once it has pulled out, it keeps its lane and its gate, whatever lanes are opened. A shut gate lets out none. (traffic.stet, night.stet)
- **A back gate never lets out cars on two ticks in a row,** and the car that's waiting there passes at any other tick. At the main gate, a waiting car passes at every tick. No gate waits for another. (exit.stet, traffic.stet)
- **A gate's two counts are true.** They're the number of cars that have passed it, and the number that are behind it, parked or moving. It gives its last car's time only once some have passed and none is to come. (exit.stet, night.stet)
- **An undo keeps tonight's turn.** If it starts the night again, and goes back to before any merge was set, every merge is polite or marshaled just as tonight was. Until you set a merge, no undo stops the nights from taking turns. (world.stet)
- **Opening a lane doesn't restart the night,** or move its clock. (world.stet)
- **A spot's wait is the tick at which its car left it,** whether that pulled out in its turn or stood in a new lane's way. A spot has no wait until then, and keeps it for the rest of the night. (traffic.stet, night.stet)
- **A car's time to the gate is the tick at which it passed its gate.** It has none until then. That's never before it pulled out, and never changes afterward. (night.stet)

### Where the proofs stop

- **The page.** That a press does what it says, and that the signs and the picture show what happened, are only tested. So is how many ticks are played in a second.
- **Reloads and undo.** That they bring back your lanes and settings isn't proved, and nor is what counts as one step to undo. It's proved that the settings only change by themselves as a night begins, but not that they're then saved.
- **Setting the same ratio again.** A merge that's handed the ratio that it has is proved to keep its round. That pressing Polite again, or an undo, hands it nothing else on the way isn't proved.
- **How long a drive takes.** It isn't proved that a car takes the whole of the drive's time, or that nothing slows it between the last merge and the gate.
- **Which lane a car counts for.** That decides its color, and which field's mean it's in. It's proved to be a lane to the car's own gate, but not to be the one that the car drove down.
- **Crashes.** The rules say nothing about a step that crashes, and it isn't proved that none does. In particular, each new lane is checked as it's opened, to see that it either opens a shut gate or joins at a free place on the way to its own. Tests scribble lanes to try to break that.

## What's only tested

- That with the back gates shut, every car has the two times that it had before there were any. That's tested on the three older sets of lanes, polite and marshaled.
- That with no branch at 0, every car has the two times that it had before there could be one. That's tested on all four sets of lanes, polite and marshaled, and under three ratios set by hand.
- That a stroke becomes a lane in the right place and opens the right gate, that the right cars choose it, and that the cars on the lane that it joins keep their order and their times.
- That a reload or an undo brings back the same lanes, gates and ratios, whatever other tabs do and whichever night it is, and that a new tab begins with the last change. After each event of every page test, the settings on the signs are compared with those that are saved.
- That a drag of a slider, by mouse or finger, keeps the knob and the branch at the pointer, leaves them where it's let go, and is one step to undo. That's tested at 2, 10 and 60 frames a second, with several drags in one frame, and with keys and a second finger in the middle of one.
- That an undo sends the marshal to count again, and that a finger on a panel or the toolbar isn't part of a pinch.
- That two fingers move the view on every sign as they do on the field, and change nothing else. Touch is Chromium's emulation, and the page hasn't been tried on a real phone.
- That a gate's lane is refused for the right reason, and that the same strokes are refused as before there were two reasons.
- That the marshal gets to each merge, and counts again after a new lane and after each break.
- That a night whose lanes and settings were changed at 21:30, during a pause, is the same as one that began with them.
- What's worked out from the two times, which is each field's mean, all the cars' mean and the grass's colors, and the shares and the rounded ratios on the signs, including which fields have "none".
- That a panel calls a ratio the marshal's count just when it is, that all of a panel shows in windows down to 320x568, that no button of the toolbar or the zoom covers another, and that the header and the buttons leave the fields, the gates and their signs in sight. The room that's left for those bars is fixed for each width, and was measured in Chromium alone.
- The picture. Tests look in it for the parked cars, the braid, the colored grass, a lane that's being drawn, the marshal's buggy, the back gates, the woods and the festival, and they read the page's text. They use a GPU that's drawn in software, and the page hasn't been run on a real one.

The plait is only a way to draw a queue. Its strands pass over each other as real cars couldn't, and cars change seats within a rank, but they pass each merge in the order that the rules give.

## The code

It's all in site/src.

| | |
|-|-|
| The rules, in whole numbers | zipper, lane, merges, graft, exit, exits, traffic |
| What a tick has to do, for the proofs | turns |
| The ground | path, grounds, gates, track, sketch, plans |
| What goes on | night, marshal, course, world, roster |
| What's saved | layout |
| The picture | scene, and then grass, roads, braid, plait, cars, buggy, gateposts and scenery |
| The page | app, session, hand, report, signs, header, toolbar |

The page uses Stet's look, storage, icons, menus, toasts, tooltips, shortcuts and gestures. A merge's panel is a popover, restyled so that it moves to fit the window and needn't scroll. The page uses extra/zoomable's buttons and its rules for zooming, but not its frame, because a drag here draws a lane, and the canvas has to be drawn again at each scale.
