# Trains That Make Themselves

Fifty thousand passenger pods cross a city at night, each in the color of the district that it's going to. A pod that rides behind another meets much less drag, so pods linger at merges for company, slot into order by where they'll turn off, and peel apart at forks. It's written in Stet, and drawn in the browser by WebGPU.

- **Turn the dial** to set everyone's patience, from scattered sparks to long striped trains. The panel shows the drag that's saved and the waiting that it costs.
- **Draw and erase** guideways, on one of five ready-made webs or on a blank map. A web gets as much of the fleet as it has room for.
- **Tap a pod** to ride along with it, or zoom in on a junction in slow motion to watch a train zip together.
- **Call a crowd** to a station, and see white trains gather toward it.

Press `?` for the keys. Nothing is saved.

    stet run      # serves it at http://127.0.0.1:8080
    stet prove    # proves the claims
    stet test     # runs the tests, some of them in Chromium

## Drawing
Two open guideways cross only at a junction that they share. Wherever your line crosses a guideway or itself, it's taken through the closest place it can get to on that guideway which has a junction, or has room for one. What's already built never moves. Distances are in cells, and a cell is one pixel in Blank's opening view and 1.5 in Eddies'.

- **Junctions are at least 50 cells apart.**
- **A guideway strays less than 75 cells from your line.** A line that goes off the map is moved to its edge first.
- **A piece is left out** if no way is found to build it within those two limits, clear of every guideway that it doesn't join. The rest is built, and the page tells you. A line is built from its start, so its own earlier junctions take up room too. This happens where junctions are crowded, and to a loop or a whole stroke that's too small to hold two.

These get no message: a tap, which draws nothing; a stub at either end of the line that's too short for a junction of its own, which may be dropped; and a part that runs along or close beside a guideway, which uses that guideway. A line that comes within 22 cells of the web without crossing it joins it too. Erased guideways that are still emptying aren't joined.

## The rules
Each guideway is a pair of one-way links, measured in cells that are one pod long. In each tick a pod moves one cell or stands still. A link opens another lane whenever it needs one, so there are no traffic jams, and all standing still counts as waiting.

These are **proved**, in site/src/rules:
- **A pod never waits longer in total than its patience.** It's only given a wait that keeps its total within the dial's setting. Turning the dial down doesn't cancel a wait that's already agreed, and a pod that's over the new setting agrees to no more.
- **It waits only for a partner that shares its next link.** All of a train's pods take the same link and leave nose to tail in one lane, and one of them doesn't wait at all.
- **No pod is lost, doubled or sent somewhere else.** Every pod that's been released is held exactly once, with the destination that it was given. It gets another only for a trip that starts after this one ends.
- **No two pods are in one place.** No two on a link ever have the same lane and cell in the same tick.
- **Pods that couple are sorted** by the number that says how soon each turns off.

These are **only tested**:
- That pods do couple when they can, and that the number they're sorted by puts the first to leave at the back.
- That a pod goes from each link to one that adjoins it, takes its total wait with it, and gets to its destination even if its guideways are erased. A test follows every pod cell by cell while the web and the dial change at random.
- The rules for drawing, and that drawing never cuts off two stations that were connected. Tests draw and erase at random on every web, and look for crossings by a method of their own. Of 100 straight strokes on each web, tried one at a time, at least 98 have to be built whole.
- The routes, the erasing, the panel's figures and the picture. The page's tests look for pods, guideways, stations, the pencil's line, a followed pod's ring and a crowd.

The proofs are about lanes and cells, and not pixels. The picture eases each stop and lane change, and draws pods larger than life from far away. So pods can be drawn over each other where they cross a lane or a junction, and for some seconds on a guideway that a new stroke has just cut in two. The figure of 70% less drag for a follower is made up. The page has only been run on a software GPU.

## The code
It's all in site/src.

| | |
|-|-|
| rules/ | Pods, coupling, splitting and lanes, in whole numbers. Start with traffic.stet. |
| map/ | The web, its routes, the ready-made layouts, and strokes. sketch.stet divides a stroke into stretches, and survey.stet finds room for each. |
| world.stet | Steps those together with the demand for trips, and keeps each pod's present ride. |
| picture/ | The shaders. The GPU hears of a pod once for each link, and moves it from there. |
| stage.stet | Runs the world and draws each frame. |
| app.stet, views/ | The page and its controls. |

The page uses Stet's look, icons, dialog, toasts, tooltips, shortcuts and gestures, and the buttons of extra/zoomable. It leaves `Zoomable` itself, which scales an element, because this canvas is drawn afresh at each zoom.
