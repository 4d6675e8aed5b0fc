# Trains That Make Themselves

Fifty thousand passenger pods cross a city at night, each in the color of the district that it's going to. A pod that rides behind another meets much less drag, so pods linger at merges for company, slot into order by where they'll turn off, and peel apart at forks. It's written in Stet, and drawn in the browser by WebGPU.

- **Turn the dial** to set everyone's patience, from scattered sparks to long striped trains. The panel shows the drag that's saved and the waiting that it costs.
- **Set the longest train** to see how much of the saving is left with short ones, and watch the long ones break up.
- **Draw and erase** guideways, on one of five ready-made webs or on a blank map. A web gets as much of the fleet as it has room for, and separate pieces share it by their size.
- **Tap a pod** to ride along with it, or zoom in on a junction in slow motion to watch a train zip together.
- **Call a crowd** to a station, and see white trains gather toward it from wherever has a way there.

Press `?` for the keys. Every tool works from the keyboard, at a crosshair in the middle of the map. What you draw can be undone, is saved in the browser, and can be passed on as a link.

    stet run      # serves it at http://127.0.0.1:8080
    stet prove    # proves the claims
    stet test     # runs the tests, some of them in Chromium; --scripts adds the crashes

## The longest train
The limit is 2, 4, 8, 16, 40 or 160 pods, and starts at 160. **No train is made up with more,** and a short link may allow fewer.

- **A train that's over the limit comes apart** at the first junction where its way on isn't already settled. That's settled when its first pod gets there, or earlier if a train ahead has agreed to wait for it.
- **It's cut from the front into full trains, and what's left over is last.** So at a limit of 8, twenty pods that all go the same way become 8, 8 and 4, however short the link is. The 4 may couple with others. Each part goes by the limit as it is when that part's own way is settled.
- **No pod stops to open a gap.** The parts take different lanes wherever they'd have fewer than 3 clear cells between them, and each has its own leader.
- **It's kept as the dial's setting is.** It stays when another web is opened, goes back to 160 on a reload, isn't a step, and isn't saved in a design. The pods run on, and the world hurries ahead after a change.

## Routes
**A trip takes the shortest open way between its stations,** whatever order the web was drawn in. Each turn at a junction counts as 40 cells for each square radian, rounded down. That's 24 cells for 45°, 98 for a right angle and 394 for turning back. Setting out and getting off count as no turn.

Of equal ways one is used, and a guideway that's on no best way stays empty. A trip whose best way is full doesn't start. After a change, the routes catch up a few stations at a time, which takes about a second on Eddies, and at most a tick for each station. A trip is booked on its first link up to 7 s before it starts.

## Drawing
Two open guideways cross only at a junction that they share. Wherever your line crosses a guideway or itself, it's taken through the closest place it can get to on that guideway which has a junction, or has room for one. Junctions never move, and a stroke that's drawn twice may add a guideway. Distances are in cells, and a cell is one pixel in Blank's opening view and 1.5 in Eddies'.

- **Junctions are at least 50 cells apart.**
- **A guideway strays less than 75 cells from your line.** A line that goes off the map is moved to its edge first.
- **A piece is left out** if no way is found to build it within those two limits, clear of every guideway that it doesn't join. The rest is built, and the page tells you. A line is built from its start, so its own earlier junctions take up room too. This happens where junctions are crowded, and to a loop or a whole stroke that's too small to hold two.
- **A map holds 2,000 open guideways.** A stroke is built from its start until its next piece would go over that, and the page then says so. A piece that cuts guideways in two needs room for up to three. Erasing makes room at once, even while pods are still leaving. An erased guideway is cleared away by later strokes, once no pod's route needs it, so drawing and erasing don't slow the world down.

These get no message: a tap, which draws nothing; a stub at either end of the line that's too short for a junction of its own, which may be dropped; and a part that runs along or close beside a guideway, which uses that guideway. A line that comes within about 20 cells of the web without crossing it joins it too, unless one of its own junctions has taken the room, as at the tip of a sharp hook. Erased guideways that are still emptying aren't joined, though a guideway or a junction that comes back in just the same place is used again.

A stroke keeps the tool that it began with. **A second finger gives it up,** however far the first has gone, and even if one of them is on a control. What it erased comes back, no step is made, Redo is kept, and nothing is saved. Two fingers on the map move the camera. A drag of the eraser that the browser interrupts is still a step. The eraser reaches 16 pixels, or half of an ordinary deck if that's more.

## Undo and Redo
A **step** is one pencil stroke or one drag of the eraser, if it changed something. Ctrl+Z undoes one and Ctrl+Shift+Z redoes it, with Cmd on a Mac. The last 100 are kept until another web is opened or the page is left, and a new step clears Redo. Renaming and duplicating keep them. Undo in the middle of an eraser's drag takes back the drag so far.

Time doesn't go back. Guideways that go are closed as if erased, and the dial, the longest train, the crowd and the view stay.

## Designs
A **design** is a name and its open guideways. The first step on a ready-made web makes one, such as "Eddies 1", or "My web 1" on Blank. It's saved after every step, undo and redo, and the buttons beside the Web menu rename, duplicate or delete it.

- **A name has 1 to 40 characters** after trimming, and can't be another that's in the menu, even in other capitals.
- **A numbered name gets the lowest free number,** and is shortened to make room for it. A copy of "Harbor" is "Harbor 1", and a copy of that is "Harbor 2". Duplicating goes on with the copy.
- **No letter changes the web while the menu's list is closed,** and the keys in the help work there as they do elsewhere. The arrows, Home and End choose a web, and so do letters once Space has opened the list.
- **The page opens on the web that was last in use.** A reload keeps to its own tab's.
- **After a crash,** it opens on that web with every step that was saved, though a step takes a moment to reach the disk. The page takes no input until it has looked for what a crash took, which is usually within a tenth of a second.
- **If a save fails,** the page says so, and asks before it changes webs or is left, until a save succeeds.
- **A tab never writes over what another has saved.** If the design was changed or deleted there, the next change here is saved under a new name. Deleting it here leaves the other tab's version. The page says so either way.

## Links
"Copy link" gives an address that holds the web, its name, the dial's setting and the longest train, after the `#`, so no server sees it. A link from before there was a choice sets the longest train to 160, as it then was. The grid of 70 guideways takes about 1,900 characters, and a full map 53,000. Opening one replaces no design. It becomes a design at the first step or when it's duplicated, numbered if its name is taken. Links and designs keep every bit of each guideway, so nothing drifts as they're passed on.

A link or a saved design is **refused whole**, with a message, if it's damaged or breaks one of these rules. Eddies then opens. A refused design stays in the menu, and its message offers to delete it.
- A link's patience and longest train are among the page's choices.
- It has at most 2,000 guideways, and none is more than 80 cells off the map.
- Its junctions are 50 cells apart, to the nearest cell.
- No two of its guideways cross or touch, except within 3 cells of a junction that they share.

Each stroke is checked by the same rules, and would be left out whole if it broke one. No test has seen that happen.

## The view
**Show all** fits the open guideways into the space that's clear of the controls, at no more than 1.5 pixels to a cell, and stops following a pod. On an empty map it shows the whole map. Designs and links open that way. Zooming all the way out ends on the whole map.

**A pod that you're riding with** is kept in the middle of the window. If the card or a control comes within 40 pixels of that, as on a phone, it's kept in the middle of the roomiest clear space instead.

An ordinary deck has four lanes each way. From closer than 2.5 pixels to a cell, it's widened wherever pods have used more, so **every pod has deck under it**.

## The panel and the card
- **Pods out** is how many of the 50,000 are on a trip. A grid of five lines each way that fills Blank's opening view gets about 15,000, or fewer if they wait less, as they do for short trains. The panel says that more guideways would bring out more if the fleet has had pods to spare for 5 s, so a large drawing says so too until it has filled. A ready-made web never does while it's untouched, nor in its first minute if it still has 100,000 cells of link. An empty Blank does.
- **Wait so far** is the average of what the cards of those pods would say, which is the time that each has stood on this trip.
- **Typical train** and **Drag saved** count a pod as part of its train for the whole of a link, even before it has joined. That flatters the drag by about three points, at the opening settings.
- **A card** says "Joining" until its pod reaches its place in a new train.

## Flyovers
Pods never give way. Junctions and changes of lane are flyovers, and from closer than 2.5 pixels to a cell, one train passes over the other and casts a shadow on it. **The train that was made up later is on top.** It keeps its level from link to link, and a pod takes a new train's level once it has slid into its place.

That rule has limits. Parties that are about to become one train may pass on different sides of another. The parts of a train that has split share a level until they couple again, so in the rare case that they meet, neither is on top. That goes for a train that was over the limit too: in the half minute after going from 160 to 2 on Eddies, it was about one overlap in 200. And there are about a million levels, which the whole fleet uses up in a few minutes, so for a moment then the older train is on top. From further away pods have no levels, and are drawn larger than life.

## The rules
Each guideway is a pair of one-way links, measured in cells that are one pod long. In each tick a pod moves one cell or stands still. A link opens another lane whenever it needs one, so there are no traffic jams, and all standing still counts as waiting. Between trips a pod is underground, and may come up at any station.

These are **proved** about pods, whatever is drawn, erased, dialed or chosen as the longest train:
- **A pod never waits longer in total than its patience.** It agrees to a wait only if all of its waits on this trip then add up to no more than the dial's setting. Turning the dial down cancels no wait that's been agreed. Nothing else delays a pod.
- **It waits only for a partner that shares its next link.** All of a train's pods take the same link and leave nose to tail in one lane, and one of them doesn't wait at all.
- **No train sets out along a link with more pods than the limit,** as the limit was when its way along that link was settled. A train that's too long is cut into a full train at the front and the rest behind. That no train is held to a lower limit than you chose, and that a long one becomes as few trains as it can, are only tested.
- **A train has at least 3 clear cells between it and any other in its lane** of a link.
- **No pod is lost, doubled or sent somewhere else.** It goes from each link to one that adjoins it, and gets off only at its destination. It's given a new destination only for a later trip.
- **No two pods are in one place.** No two on a link ever have the same lane and cell at the same time, and no pod is on two links at once.
- **Joining pods slot into order by where they'll leave.** Wherever two of them will part, the one that gets off, or whose turn ranks as sharper, is behind. So pods for different exits aren't mixed. This goes by the routes as they are when the train forms, and holds at the next junction. After a change to the web, a pod may be rerouted further on and leave from the middle.
- **Erasing takes nothing from under a pod.** The link that it's on, the one that it's been given next and the station that it's bound for all stay where they are. Keeping the rest of its route is checked as it runs.
- **The list of pods behind the picture and the panel is right.** It has just the pods that are on their way or have only just arrived, each with its link, lanes, wait and seat. The panel's totals count each of them once.
- **"Wait so far" counts only time that those pods have stood** on this trip. Dividing the total among them is only tested.

These are **proved** about what you draw, as far as each one says:
- **The map never has more than 2,000 open guideways.** Each stroke, link and saved design is checked against that and the other rules for a web, under Links, before it's used. That the check notices every crossing, every pair of junctions that are too close and every guideway that's off the map is only tested.
- **The world opens just the guideways that it's given,** each once, and that leaves every pod as it was. Where the stations stand is only tested.
- **Undo brings back just the guideways from before a step, and Redo then those from after.** That's proved only for a step that hasn't ended yet. The page always ends a step before it undoes it, so Undo and Redo as you use them are only tested.
- **Giving up a step brings back the guideways from before it,** and leaves the steps to undo and redo as they were. That a second finger gives one up is only tested.
- **A saved design or a link reads back as the same guideways,** and a link as the same name, patience and longest train too, if the name is one that's allowed.
- **A save writes only to a free name, or over the very text that this tab had there.** A browser has no lock, so two tabs that save within a few milliseconds could still miss each other.
- **A design is deleted only after you've agreed,** and a renamed one loses its old name only once the new one is saved. Either way, the page first checks that no other tab has changed it. That this check notices a change is only tested.
- **Another web is opened only if the page knows of no unsaved changes, or you've agreed to lose them.** That it knows when a save has failed is only tested.

That the page hands the web you see to the world, to "Copy link" and to a save after every step is only tested.

These are **checked as it runs**, and would stop the world:
- That a pod that isn't on its last link has a way on, after the routes have changed or erased guideways have been cleared away.
- That indexes and sums are in range, wherever that isn't proved.

These are **only tested**:
- That pods do couple when they can. A merge is compared with a plain model.
- That turns are ranked by how sharp they really are, which is floating-point geometry. Tests note where pods go at hubs of up to 16 spokes, along a long line and on changing webs, and judge each new train by that.
- That trips start, and that every pod arrives in the end, even if its guideways are erased. Tests follow every pod cell by cell, and check the rules from outside, while curved strokes, the eraser, the dial and a crowd change things at random. They do that with the whole fleet on Eddies, and with part of it on each other ready-made web and on webs of scribbles.
- That a web gets about as many pods as it would on a blank map, whatever stands or was erased elsewhere, while the fleet has some to spare.
- That a stroke is cut short only if it would go over the limit, and that drawing and erasing 100 times leaves the world's lists no more than twice as long, if the pods get home in between. They stay as long as they've ever had to be. A tick was timed by hand after 100 grids in quick succession, and took at most about half as long again.
- When the panel says that the web is too small, and what a card says.
- That of two trains that overlap, the same one is always on top, and that its shadow shows.
- That a pinch never changes a web, that another button never uses a tool, that the pencil and the eraser work at every zoom, that each tool works from the keyboard, and that the browser asks before a reload loses a drawing that isn't saved.
- That the keys for the tools, the dial, Pause and the help work on every control, and that no character changes the web while its menu is closed.
- That pods get home through 200 quick turns of Undo and Redo with the whole fleet out, and that a full map comes back with no crossings.
- Names and their numbers, which web the page opens on, what two tabs say, and that a link or a design with any character changed or cut off is refused. Showing the link when the browser won't copy it isn't tested.
- That the page comes back as it was left after a crash. The scripts in test/ kill Chromium after each kind of change. The page waits for Stet to put its storage back by reading a file, and Stet's guides don't promise that order, so only those scripts would notice if it changed.
- That Show all keeps clear of the controls, and that every pod has deck under it from close up.
- That a followed pod's ring is clear of the card and the controls, and that the card covers no control, in windows of random sizes from 320 by 568 and 568 by 320 up. In smaller ones there may be no room.
- That each notch of the dial is the number of seconds that it shows.
- That no new trip has a better way than the one it takes, once the routes have caught up. Tests follow trips on each ready-made web, and on webs that are drawn, erased and undone at random, and compare them with a plain search.
- The savings at limits of 2, 8, 16 and 160, that trains grow again, that each button and each link sets the limit that it names, that a link of the first version opens, and that the control works by the keys and is clear of the others.
- The rules for drawing, and that drawing never cuts off two stations that were connected. Tests draw and erase at random on every web, and look for crossings by a method of their own. Of 100 straight strokes on each web, tried one at a time, at least 98 have to be built whole.
- The erasing, turning the totals into the panel's figures, and turning the list of pods into the picture. The page's tests look for pods, guideways, stations, the pencil's line, a followed pod's ring and a crowd.

The proofs are about lanes and cells, and not pixels. The picture eases each stop and lane change. Pods pass over each other at flyovers, and for some seconds on a guideway that a new stroke has just cut in two, or that's drawn where one is still emptying. The proofs about the dial and the limit, about opening a web and about deleting one rely on Stet's experimental model of a page. The figure of 70% less drag for a follower is made up. The page has only been run on a software GPU.

## The code
It's all in site/src, apart from the scripts in test/ that crash a browser.

| | |
|-|-|
| rules/ | Pods, coupling, splitting and lanes, in whole numbers. Start with traffic.stet. logbook.stet ties each pod's links together for the proofs. |
| map/ | The web, its routes and connected pieces, the ready-made layouts, and strokes. plan.stet has a web's open guideways as a plain value. sketch.stet divides a stroke into stretches, and survey.stet finds room for each. |
| draft.stet | Draws on a plan, and undoes and redoes its steps. |
| keep/ | Names, the text of designs and links, and the browser's storage. |
| desk.stet | The web that's open. Each change is made and saved here at once. |
| world.stet | Steps the pods and the web together with the demand for trips, and follows the desk's plan. |
| room.stet | Clears away erased guideways that no pod needs, so that new ones can take their numbers. |
| fleet.stet | Keeps each pod's present ride, for the picture and the panel. |
| picture/ | The shaders. The GPU hears of a pod once for each link, and moves it from there. |
| stage.stet | Runs the world and draws each frame. |
| grip.stet | Turns the pointers and the Enter key into things to do to the world. |
| app.stet, views/ | The page and its controls. |

The page uses Stet's look, icons, dialog, menus, toasts, tooltips, shortcuts and gestures, extra/undo, and the buttons of extra/zoomable. It leaves `Zoomable` itself, which scales an element, because this canvas is drawn afresh at each zoom. The Web menu is the browser's own `<select>`, since its options are plain text, and Longest train is the look's segmented buttons. It uses `Storage` and not `storage.slot` or `storage.records`, because a save has to know at once whether it failed, and must not win over another tab's.
