# Trains That Make Themselves

Fifty thousand passenger pods cross a city at night, each in the color of the district that it's going to. A pod that rides behind another meets much less drag, so pods linger at merges for company, slot into order by where they'll turn off, and peel apart at forks. It's written in Stet, and drawn in the browser by WebGPU.

- **Turn the dial** to set everyone's patience, from scattered sparks to long striped trains. The panel shows the drag that's saved and the waiting that it costs.
- **Draw and erase** guideways, on one of five ready-made webs or on a blank map. A web gets as much of the fleet as it has room for.
- **Tap a pod** to ride along with it, or zoom in on a junction in slow motion to watch a train zip together.
- **Call a crowd** to a station, and see white trains gather toward it.

Press `?` for the keys. Nothing is saved.

    stet run      # serves it at http://127.0.0.1:8080
    stet prove    # proves the claims
    stet test     # runs the tests, some of them in Chromium

## The rules
Each guideway is a pair of one-way links, measured in cells that are one pod long. In each tick a pod moves one cell or stands still. A link opens another lane whenever it needs one, so there are no traffic jams, and all standing still counts as waiting.

These are **proved**, in site/src/rules:
- **A pod never waits longer in total than its patience.** It's only given a wait that keeps its total within the dial's setting. Turning the dial down doesn't cancel a wait that's already agreed, and a pod that's over the new setting agrees to no more.
- **It waits only for a partner that shares its next link.** All of a train's pods take the same link and leave nose to tail in one lane, and one of them doesn't wait at all.
- **No pod is lost, doubled or sent somewhere else.** Every pod that's been released is held exactly once, with the destination that it was given. It gets another only for a trip that starts after this one ends.
- **No two pods are in one place.** No two on a link ever have the same lane and cell in the same tick.
- **Pods that couple are sorted** by the number that says how soon each turns off.

These are **only tested**:
- That pods do couple when they can, and that the number they're sorted by puts the first to leave at the back.
- That a pod goes from each link to one that adjoins it, takes its total wait with it, and gets to its destination even if its guideways are erased. A test follows every pod cell by cell while the web and the dial change at random.
- The routes, the drawing and erasing, the panel's figures and the picture. The page's tests look for pods, guideways, stations, the pencil's line, a followed pod's ring and a crowd.

The proofs are about lanes and cells, and not pixels. The picture eases each stop and lane change, and draws pods larger than life from far away. So pods can be drawn over each other where they cross a lane or a junction, and for some seconds on a guideway that a new stroke has just cut in two. The figure of 70% less drag for a follower is made up. The page has only been run on a software GPU.

## The code
It's all in site/src.

| | |
|-|-|
| rules/ | Pods, coupling, splitting and lanes, in whole numbers. Start with traffic.stet. |
| map/ | The web, its routes, the ready-made layouts, and strokes. |
| world.stet | Steps those together with the demand for trips, and keeps each pod's present ride. |
| picture/ | The shaders. The GPU hears of a pod once for each link, and moves it from there. |
| stage.stet | Runs the world and draws each frame. |
| app.stet, views/ | The page and its controls. |

The page uses Stet's look, icons, dialog, toasts, tooltips, shortcuts and gestures, and the buttons of extra/zoomable. It leaves `Zoomable` itself, which scales an element, because this canvas is drawn afresh at each zoom.
