# Zipping Out of the Field

This is a small world, drawn in the browser, that shows how polite turn-taking can be unfair. A festival is over, and fifty thousand cars have one road to leave by. If every merge takes turns one for one, the farthest field gets half of half of half of the road, and waits for hours. You can draw exit lanes, set how each merge takes turns, call a marshal to set them for you, and open the back gates.

The traffic is drawn as a braid, in which each field's stripe is as thick as its share. The grass that the cars leave behind is colored by how long each spot waited, from green to violet.

## Running it

You need Stet, and a browser that has WebGPU. Run this in the project's folder, and then open http://127.0.0.1:8080.

    stet run

`stet prove` proves the rules in about a minute. `stet test` runs the tests, which need Chromium and take over ten minutes.

## Three nights to try

The red field's merge is the nearest to the road's gate, and the cream field is at the road's far end. At a night's end, each field's sign gives its cars' mean time to the gate. The figures stay for 20 seconds, or for as long as you pause.

1. Press **Polite**, choose **Fishbone** from the **Lanes** menu, and press **Fast**, which is the double arrow. Every merge takes turns one for one, and the night is over in about 45 seconds.
2. Press **Marshal**, and then **New night**. Each merge now takes turns by the number of cars behind it.
3. Choose **Four gates** from the **Lanes** menu. Its lanes open the three back gates, and the marshal stays on.

| Night | Red's sign | Cream's sign | The header |
|-|-|-|-|
| 1. The polite fishbone | 1 h 20 | 6 h 50 | All cars: 4 h 09, last at 05:07 |
| 2. With the marshal | 3 h 57 | 4 h 38 | All cars: 4 h 09, last at 05:07 |
| 3. With four gates too | 1 h 17 | 2 h 35 | All cars: 1 h 46, last at 01:13 |

The marshal shares out the time, but makes no gate faster, so the last car leaves just when it did. That usually evens out the fields, though on some lanes it doesn't. Opening the back gates is the way to shorten the night. Next, drag across a field to draw a lane of your own, or press a merge's sign to set its ratio.

## What's proved

A **tick** is half a second of the night. A merge's two **branches** are the lanes that meet there, and a **round** at 3:1 is three cars from one and one from the other. The road leads to the **main gate**, and the west, north and east gates are the **back gates**.

Each car has two times, which both run from the start of the night. Its **wait** ends when it pulls out of its spot. Its **time to the gate** runs on until it passes whichever gate it leaves by, so it includes the lanes.

These rules hold at every merge and behind every gate, whatever lanes you add or ratios you set, within the limits under "Where the proofs stop".

- **A merge follows its ratio exactly.** While both branches have a car waiting at it, neither gets a whole car ahead of its share, and any whole number of rounds is split exactly in the ratio. A car that goes while the other branch has none waiting doesn't use up a turn. (zipper.stet, turns.stet, traffic.stet)
- **A branch at 0 never takes a turn from the other.** Its cars go through the merge only when the other branch has none waiting there. No merge has both branches at 0. (zipper.stet, turns.stet, traffic.stet)
- **A merge keeps its place in a round.** A new ratio starts a new round at that merge alone, and moves no car. Setting the ratio that it already has, or opening a lane, starts no round again. When you leave a night alone, only a marshal's count does. (merges.stet, traffic.stet, night.stet, course.stet, world.stet)
- **No turn is held for an empty branch.** At each tick, if a car is waiting on either side of a merge, one goes through, unless the lane past it is full. A branch is empty whenever no car is waiting at the merge, even if some are on the way. (turns.stet, traffic.stet)
- **No car is held back on its way to a merge.** A field lets one pull out whenever its lane has room, and only the queue in front can delay it after that. (turns.stet, traffic.stet)
- **The marshal's ratio is the true counts.** At the moment of counting, it's exactly the number of cars behind one branch, parked or moving, to the number behind the other. If a branch has none left during the night, the ratio and the round stay as they were. (merges.stet)
- **A night begins with the marshal's ratios.** However it begins, each marshaled merge has the true counts before the first tick, or 1:1 if a branch has no cars behind it. (course.stet, world.stet)
- **The same lanes and settings give the same night,** if you leave it alone. Every car has the same two times at any pace or frame rate, with or without pauses, and however the night began. (course.stet, world.stet)
- **A merge has the ratio that you chose.** One that you made polite or set by hand keeps that ratio through new lanes and new nights, until you set it again, undo it or choose a ready-made set of lanes. The marshal leaves it alone. (settings.stet, world.stet)
- **The lanes outlast the night.** A new night has just the lanes that the last one had, whether you press New night or it begins by itself. (night.stet, world.stet)
- **Every car leaves once.** Each is always in exactly one place: parked, in a lane, or gone. The lanes can't lock up: while a gate has cars to come, another always passes in the end. (exit.stet, traffic.stet)
- **A car leaves by the gate that its lane leads to.** Once it has pulled out, it keeps its lane and its gate, whatever lanes are opened. A shut gate lets out none. (traffic.stet, night.stet)
- **A back gate never lets out cars on two ticks in a row,** and the car that's waiting there passes at any other tick. At the main gate, a waiting car passes at every tick. No gate waits for another. (exit.stet, traffic.stet)
- **A gate's two counts are true.** They're the number of cars that have passed it, and the number that are behind it, parked or moving. It gives its last car's time only once some have passed and none is to come. (exit.stet, night.stet)
- **An undo keeps tonight's turn.** If it starts the night again, and goes back to before any merge was set, every merge is polite or marshaled just as tonight was. Until you set a merge, no undo stops the nights from taking turns. (world.stet)
- **Opening a lane doesn't restart the night,** or move its clock. (world.stet)
- **A spot's wait is the tick at which its car left it,** whether that pulled out in its turn or stood in a new lane's way. A spot has no wait until then, and keeps it for the rest of the night. (traffic.stet, night.stet)
- **A car's time to the gate is the tick at which it passed its gate.** It has none until then. That's never before it pulled out, and never changes afterward. (night.stet)

### Where the proofs stop

- **The page.** That a press does what it says, and that the signs and the picture show what happened, are only tested. So is how many ticks are played in a second.
- **Reloads and undo.** That they bring back your lanes and settings isn't proved, and nor is what counts as one step to undo. It's proved that the settings only change by themselves as a night begins, but not that they're then saved.
- **Setting the same ratio again.** A merge that's handed the ratio that it has is proved to keep its round. That pressing Polite again, or an undo, hands it nothing else on the way isn't proved.
- **How long a drive takes.** It isn't proved that a car takes the whole of the drive's time, or that nothing slows it between the last merge and the gate.
- **Which lane a car counts for.** That decides its color, and which field's mean it's in. It's proved to be a lane to the car's own gate, but not to be the one that the car drove down.
- **Crashes.** The rules say nothing about a step that crashes, and it isn't proved that none does. In particular, each new lane is checked as it's opened, to see that it either opens a shut gate or joins at a free place on the way to its own. Tests scribble lanes to try to break that.

## What's only tested

What's under "The other rules" isn't proved. The tests play the three nights above, and check these things in particular.

- **Every car's two times** are compared with recorded figures, so that no change to the code can alter a night unnoticed. That's on all four sets of lanes, polite and marshaled, and under three ratios set by hand. None of those nights has a branch at 0, and only Four gates opens a back gate.
- **Lanes.** A stroke becomes a lane in the right place and opens the right gate, the right cars choose it, and the cars on the lane that it joins keep their order and their times. A gate's lane is refused for the right reason, and a recorded figure pins down which of 3,969 strokes from the back gates are refused.
- **Reloads and undo** bring back the same lanes, gates and ratios, whatever other tabs do and whichever night it is, and a new tab begins with the last change. After each event of every page test, the settings on the signs are compared with those that are saved.
- **The sliders** are dragged by mouse and by finger at 2, 10 and 60 frames a second, with several drags in one frame, and with keys and a second finger in the middle of one.
- **Two fingers** are tried on every sign, and on a panel and the toolbar. Touch is Chromium's emulation, and the page hasn't been tried on a real phone.
- **The marshal** gets to each merge, and counts again after a new lane, an undo and each break.
- **A night that's changed at 21:30,** in its lanes or its settings and during a pause, is the same as one that began with those changes.
- **The figures** are read back: each field's mean, all the cars' mean, the shares, which fields have "none", the rounded ratios, and when a panel calls a ratio the marshal's count.
- **Windows** of many sizes are checked for anything that's covered or cut off. The room that's left for the header and the buttons is fixed for each width, and was measured in Chromium alone.
- **The picture.** Tests look in it for the parked cars, the braid, the colored grass, a lane that's being drawn, the marshal's buggy, the back gates, the woods and the festival. They use a GPU that's drawn in software, and the page hasn't been run on a real one.

## The other rules

### Nights

- A night takes three minutes at the steady pace. It ends when the last car has passed any gate, and the next begins by itself.
- The toolbar changes the pace, starts a new night, and has three ready-made sets of lanes and a bare road. Only Four gates opens the back gates, and its night ends before 02:00, polite or marshaled.
- Until you set a merge, the nights are polite and marshaled in turn. Undoing a merge's setting doesn't start those turns again.
- The page opens 25 minutes into the night, which is the same one that New night gives.

### Lanes

- Drag across a field to draw an exit lane. It merges with the first lane that it meets.
- A lane gathers the cars that are nearest to its tip. A hedge can keep cars from it, since they only go through one if their own field has no tip.
- There can be 23 lanes. A stroke has at most 1,000 points, which are at least 4 m apart, and whatever you draw past that is left out.

### Gates

- A back gate is shut until a lane runs to it. Drag from its striped bar, or to it. A stroke that begins or ends within 60 m of a shut gate becomes its lane, which has no merge, and whose tip is the stroke's other end. Between two shut gates, it opens the one where it began.
- That lane stops 30 m short of the edge of the first lane or road in its way, and is refused if that leaves less than 60 m. The page then says to try another direction, or to draw a longer lane if the stroke would be too short with nothing in its way.
- Any other stroke makes a lane that merges, and it may merge with a gate's lane.
- A gate's lane is one of the 23, and is saved, undone and removed as any other is. Its gate shuts when it goes.
- The sign at the main gate, and at each open one, gives that gate's two counts. At the end, the time when its last car passed takes the place of the cars to come.

### Merges and their sliders

Press the sign at a merge to open its panel, which has a slider for each branch, from 0 to 16 turns. The panel says so if the ratio is the marshal's count. The sign begins with "≈" if its numbers are rounded.

- While you hold a slider, its knob is at the number nearest to the pointer, and that's the branch's turns from the next frame on. The branch keeps the number at which you let go, by mouse or finger, at any frame rate. A knob that you aren't holding follows the merge's ratio.
- Pressing a knob and letting go without moving it changes nothing, even if the marshal counts meanwhile.
- Once a drag has moved a slider, it has the last word until you let go or close the panel. Polite, Marshal and Undo don't take the branch off its number meanwhile, and the arrow keys don't move the knob.
- A slider at 0 holds its branch back. That's a ratio set by hand like any other, and the sign gives it as it was set, such as "1:0" or "0:5". The cars at 0 still go while the other branch's lane fills, and after its last car.
- Sliding a second branch to 0 moves the first up to 1. With a finger on each slider and both at 0, the one that got there last has the 0.
- The sliders are the browser's own, and Chromium's don't follow a finger that sets off up or down, until it's lifted and pressed again.

### The marshal

- You can call the marshal to one merge or to all. The marshal has nothing to do at a gate's lane, and works at the merges behind it as at any others.
- If you call the marshal, or open a lane, the buggy drives out at its own speed, even during a pause, and counts at each merge on getting there. It answers you before it goes on with a round. Any call that's still unanswered at the night's first tick is counted on the spot.
- A ratio drifts from the counts whenever one branch has no car at the merge, which is mostly while lanes fill. So after each break of 50 minutes, the marshal goes round to count again. That goes by the night's clock, and stops with a pause.

### What the page shows

- A field's sign gives its share of its own gate, which it names while any back gate is open.
- A field that's held back has "none" for its share, and the other fields' shares grow to match. Shares go by the cars to come, so it reads "none" while the other branch's lane fills too, and has a share again once that branch has no cars left.
- A field whose last car has passed its own merge shows its time to the gate, even if those cars are then held back at a later one.
- The grass is colored by the wait. The fields' signs, the header's range and dots, last night's figures and the closing sentence all give the mean time to the gate. A car counts for the lane that it leaves by, and one that's still parked or in a lane counts with the time so far.
- At a night's end, the header adds the mean of all 50,000 cars' times, and when the last one left. Both stay on as last night's.
- Tap a spot to see how long its car waited. Once the car has pulled out, that also names its gate, and later says when it passed.
- The braid is only a way to draw a queue. Its strands pass over each other as real cars couldn't, and cars change seats within a rank, but they pass each merge in the order that the rules give.
- With all the grounds shown, the header and the buttons cover no field, gate or gate's sign, in windows down to 844x390 and 320x568. All of a panel shows in windows down to 320x568, and no button of the toolbar or the zoom covers another.

### Moving about

- Scroll or pinch to zoom, and drag with Shift, the right button or two fingers to move about.
- The wheel and two fingers work over a sign as they do on the field, and never change a lane or a ratio. A finger on an open panel or the toolbar isn't part of a pinch.
- With a keyboard, Tab to the field and aim with the arrows. Enter starts a lane and then opens it, Escape gives it up, and Space asks about a spot. Zoom with + and -, and move about with Shift and the arrows.

### Undo

- Ctrl+Z, ⌘Z or the Lanes menu undoes any change to the lanes or their ratios, back to the last reload. If that changes the lanes, the night starts again.
- It takes back only what you did, so undoing a lane leaves the other merges' settings alone. Undoing a merge's setting sends the marshal to count again at the other marshaled merges.
- One drag of a slider is one step, even if it ends where it began, and so is each press of an arrow key. Polite or Marshal in the middle of a drag is a step of its own, and splits the drag in two.

### Saving

- The browser keeps your lanes and ratios, so a reload only starts the night again. It keeps tonight's turn at being polite or marshaled, and the turns go on after it.
- Each tab has its own lanes and ratios, even if you never changed anything in it, and a new tab begins with those that were changed last. Opening a tab, reloading it or leaving it to run isn't a change.
- A saved lane that merged still does, even if it ends beside a gate.

## The code

It's all in site/src.

| Job | Files |
|-|-|
| The rules, in whole numbers | zipper, lane, merges, graft, exit, exits, traffic |
| What a tick has to do, for the proofs | turns |
| The ground | path, grounds, gates, track, sketch |
| What a person chooses | settings, layout, plans |
| What goes on | night, marshal, course, world, roster |
| The picture | scene, and then grass, roads, braid, plait, cars, buggy, gateposts, scenery, trees and festival |
| What the picture is drawn with | lens, light, colors, crowd |
| Running the page | session, wishes, undo, saving, gpu_watch |
| What the page says | report, words |
| The views | app, hand, signs, panel, sliders, header, toolbar, tinted |
| Where the signs stand | sign_places, elbow_room |

A module's tests and styles are beside it, under the same name. held_branches.tests follows nights with a branch at 0, and helpers.tests and whole_nights.tests have what the tests of the rules share. The tests that open the page are in app.tests and in page_tests/, which has a file for each subject, and their shared helpers in visitor.tests, pixels.tests and knobs.tests.

The page uses Stet's look, storage, icons, menus, toasts, tooltips, shortcuts and gestures. A merge's panel is a popover, restyled so that it moves to fit the window and needn't scroll. The page uses extra/zoomable's buttons and its rules for zooming, but not its frame, because a drag here draws a lane, and the canvas has to be drawn again at each scale.
