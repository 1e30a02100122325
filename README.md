# Zipping Out of the Field

The festival is over, and fifty thousand cars have one road to leave by. If every merge takes turns one for one, the farthest field gets half of half of half of it, and waits for hours. The traffic is drawn as a braid, in which each field's stripe is as thick as its share. The grass that the cars leave behind is colored by how long each spot waited, from green to violet.

    stet run     # serves it at http://127.0.0.1:8080, for a browser that has WebGPU
    stet test    # runs the tests
    stet prove   # proves the rules

- **Drag across a field** to draw an exit lane. It merges with the first lane that it meets, and gathers the cars that are nearest to its tip. There can be 23.
- **Press the sign at a merge** to set its ratio, from 1 to 16 turns a side.
- **Call the marshal,** to one merge or to all, who drives there and makes the ratio the number of cars behind each branch. The gate is no faster for it, but the fields share the wait.
- **Tap a spot** to see how long it waited. Scroll or pinch to zoom, and drag with Shift, the right button or two fingers to move about.
- The toolbar changes the pace, starts a new night, and has two ready-made sets of lanes and a bare road.

A night takes three minutes, and the next begins by itself. Until you set a merge, the nights are polite and marshaled in turn.

## The rules, which are proved

These hold for any tree of lanes, whenever lanes are added or ratios are changed.

- **A merge follows its ratio exactly.** While both branches have a car waiting at it, neither gets a whole car ahead of its share, and any run of turns that's a whole number of rounds is split exactly in the ratio. Setting a ratio starts a new round, and nothing else changes one as the traffic moves. (zipper.stet, lane.stet)
- **No turn is held for an empty branch.** If there's room past a merge and a car is waiting on either side, one goes through. A branch counts as empty while its next car is still on the way. (lane.stet)
- **The marshal's ratio is the true counts.** At the moment of counting, it's exactly the number of cars behind one branch, parked or moving, to the number behind the other. No other merge changes. If a branch has none left, the ratio stays as it was. (merges.stet)
- **Every car leaves once.** Each is always in exactly one place: parked, in a lane, or gone. At each tick either a car passes the gate, or a bound on the time until one does goes down, so the lanes can't lock up. (traffic.stet)

## What's only tested

- That a stroke becomes a lane in the right place, and that the right cars choose it.
- That the marshal gets to each merge, counts again after a new lane and after each break, and leaves alone a ratio that was set by hand. Between visits, a ratio can drift a little from the counts.
- The waits, and the shares of the road on the signs. A wait ends when the car pulls out of its spot, so it leaves out the time in the lanes.
- The picture. Tests look in it for the parked cars, the braid, the colored grass, a lane that's being drawn, the marshal's buggy, the woods and the festival, and they read the page's text. They use a GPU that's drawn in software, and the page hasn't been run on a real one.

The plait is only a way to draw a queue. Its strands pass over each other as real cars couldn't, and cars change seats within a rank, but they pass each merge in the order that the rules give.

## The code

It's all in site/src.

| | |
|-|-|
| The rules, in whole numbers | zipper, lane, merges, graft, traffic |
| The ground | path, grounds, track, sketch, plans |
| What goes on | night, marshal, world, roster |
| The picture | scene, and then grass, roads, braid, plait, cars, buggy and scenery |
| The page | app, session, hand, report, signs, header, toolbar |

The page uses Stet's look, icons, menus, toasts, tooltips, shortcuts and gestures. It uses extra/zoomable's buttons and its rules for zooming, but not its frame, because a drag here draws a lane, and the canvas has to be drawn again at each scale.
