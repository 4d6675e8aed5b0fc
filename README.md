# Trains That Make Themselves

This is a web page for people who dream up future transit. You draw a web of guideways, and up to fifty thousand passenger pods travel on it, each in the color of the district that it's going to. A pod that rides behind another meets much less drag, so pods linger at merges for company, slot into order by where they'll turn off, and peel apart at forks. A dial sets everyone's patience, and a panel shows how much drag their waiting saves.

It's written in Stet, and needs a browser that has WebGPU.

## Run it

    stet run

Open http://127.0.0.1:8080. The page starts on Eddies, which is one of five ready-made webs. Then try a web of your own:

1. Choose **Blank** from the menu in the toolbar. The Draw tool is chosen for you.
2. Drag two lines across and two lines down, so that they cross like a `#`. Let each span about half of the window. Pods appear, and the menu now says "My web 1".
3. Turn the dial down to **0 s**, by dragging it or with the `[` key. Wait until the hint above the toolbar stops saying "Hurrying ahead". The pods are now scattered sparks, and the panel says that a typical train has 2 pods and that about **18%** of the drag is saved.
4. Turn the dial up to **4 s**, by dragging it or with the `]` key, and wait again. A typical train now has about 30 pods, and about **67%** of the drag is saved.
5. Read **Wait so far**, which is about **1.2 s**. That's what the average pod has paid for the extra saving.

You can also set the longest train, erase guideways, call a crowd of white pods to a station, tap a pod to ride along with it, or zoom in on a junction in slow motion. Press `?` for the keys. Every tool works from the keyboard, at a crosshair in the middle of the map.

These commands check the program:

    stet prove             # proves the claims
    stet test --scripts    # runs the tests, many of them in Chromium, in about ten minutes

## Words
- A **cell** is the unit of distance, and is one pod long. It's one pixel in Blank's opening view, and 1.5 in Eddies'.
- A **tick** is a thirtieth of a second. In each one, a pod moves one cell or stands still.
- A **guideway** joins two **junctions**, and every junction is also a **station**. A guideway is **open** until it's erased.
- A **link** is one direction of a guideway. It opens another **lane** whenever it needs one, so there are no traffic jams, and all standing still counts as waiting.
- A **trip** takes a pod from one station to another. Between trips it's underground, and may come up at any station.
- A **stroke** is one drag of the pencil or the eraser, and it's a **step** if it changed something.
- A **design** is a web that you've saved, which is a name and its open guideways. A **shared link** is an address that holds a web.

## What's proved, checked and tested
### The brief's rules
These are proved, whatever is drawn, erased, dialed or chosen as the longest train.
- **A pod never waits longer in total than its patience.** It agrees to a wait only if all of its waits on this trip then add up to no more than the dial's setting, and nothing else delays it. Turning the dial down cancels no wait that has been agreed.
- **It waits only for a partner that shares its next link.** All of a train's pods take the same link and leave nose to tail in one lane, and one of them doesn't wait at all.
- **No pod is lost, doubled or sent somewhere else.** It goes from each link to one that adjoins it, and gets off only at its destination. It's given a new destination only for a later trip.
- **No two pods are in one place.** No two on a link ever have the same lane and cell at the same time, and no pod is on two links at once. This is about cells and not pixels, since the picture eases each stop and lets pods pass over each other.
- **Joining pods slot into order by where they'll leave.** Wherever two of them will part, the one that gets off, or whose turn ranks as sharper, is behind. This goes by the routes as they are when the train forms, and holds at the next junction. After a change to the web, a pod may be rerouted further on and leave from the middle.

It's only tested that trips do start, that pods do couple when they can, that every pod arrives even if its guideways are erased, and that turns are ranked by how sharp they really are.

### Also proved
- **No train sets out along a link with more pods than the longest train,** as that was set when its way along the link was settled. One that's too long is cut into a full train at the front and the rest behind. It's only tested that no train is held to a lower limit than you chose, and that a long one becomes as few trains as it can.
- **A train has at least 3 clear cells between it and any other in its lane** of a link.
- **Erasing takes nothing from under a pod.** The link that it's on, the one that it's been given next and the station that it's bound for all stay where they are.
- **The list of pods behind the picture and the panel is right.** It has just the pods that are on their way or have only just arrived. The panel's totals count each of them once, and count only the time that it has stood on this trip. Turning those into figures and pixels is only tested.
- **The map never has more than 2,000 open guideways.** Each stroke, shared link and saved design is checked against the rules for a web, which are listed below, before it's used. That the check notices a break of any other rule there is only tested.
- **The world opens just the guideways that it's given,** each once, and that leaves every pod as it was. Where the stations stand is only tested.
- **Undo straight after a step brings back just the guideways from before it,** and Redo then brings back those from after it. Longer runs of Undo and Redo are only tested.
- **Giving up a stroke brings back the guideways from before it,** and leaves the steps to undo and redo as they were. When one is given up is only tested.
- **A design or a shared link reads back as the same guideways,** to the last bit. A shared link also gives the same name, patience and longest train, if the name is one that's allowed.
- **A save writes only to a free name, or over the very text that this tab had there.** A browser has no lock, so two tabs that save within a few milliseconds could still miss each other.
- **A design is deleted only after you've agreed,** and a renamed one loses its old name only once the new one is saved. Either way, the page first checks that no other tab has changed it. That this check notices a change is only tested.
- **Another web is opened only if the page knows of no unsaved changes, or you've agreed to lose them.** That it knows when a save has failed is only tested.

The proofs about the dial, the longest train, opening a web and deleting one rely on Stet's experimental model of a page.

### Checked as it runs
The world would stop if either of these were false.
- A pod that isn't on its last link has a way on, even after the routes have changed or erased guideways have been cleared away.
- Indexes and sums are in range, wherever that isn't proved.

### Only tested
Nothing else is proved. Tests cover the example above, the routes, the pencil and the eraser, the pointer and the keys, names, damaged designs and links, crashes, the panel, the view, the layout and the picture. It's also only tested that the page hands the web you see to the world, to "Copy link" and to each save. The page has only been run in Chromium, on a software GPU and an imitated touch screen.

## The finer rules
### Trips
A trip takes the shortest open way between its stations, whatever order the web was drawn in. Each turn at a junction counts as 40 cells for each square radian, rounded down, which is 98 for a right angle. Setting out and getting off count as no turn. Of equal ways only one is used, and a guideway that's on no best way stays empty.

A trip whose best way is full doesn't start. So a web gets as many pods as it has room for, whatever stands elsewhere, until the fleet runs out. Separate pieces then share it by their size. A crowd draws trips from wherever has a way to its station.

After a change to the web, the routes catch up by at least one station in each tick. A trip is booked on its first link up to 7 s before it starts.

### The longest train
The choices are 2, 4, 8, 16, 40 and 160 pods, and a short link may allow fewer.

A train that's over the limit comes apart at the first junction where its way on isn't already settled. That's settled when its first pod gets there, or earlier if a train ahead has agreed to wait for it. It's cut from the front, so at a limit of 8, twenty pods that all go the same way become 8, 8 and 4, however short the link is. The 4 may couple with others. Each part has its own leader, and goes by the limit as it is when its own way is settled. No pod stops to open a gap, since the parts take different lanes wherever they'd be too close.

The limit and the dial stay as they are when you choose another web, and go back to 160 and 20 s on a reload. Changing one isn't a step, and isn't saved in a design. The pods run on, and the world hurries ahead while they settle, unless it's paused or in slow motion.

### The rules for a web
- A web has at most 2,000 open guideways, and none is more than 80 cells off the map.
- Its junctions are at least 50 cells apart, to the nearest cell.
- No two of its guideways cross or touch, except within 3 cells of a junction that they share.

A shared link or a saved design is refused whole if it breaks one of these or is damaged. So is a shared link whose patience or longest train isn't one of the page's choices. The page says so, and opens Eddies. A refused design stays in the menu, and the message offers to delete it. A stroke that broke one would be left out whole.

### Drawing and erasing
Wherever your line crosses a guideway or itself, it's taken through the closest place it can get to on that guideway which has a junction, or has room for one. A line that comes within about 20 cells of the web joins it too, unless one of its own junctions has taken the room, as at the tip of a sharp hook. Junctions never move, and drawing never cuts off two stations that were connected. A stroke that's drawn twice may add a guideway.

A guideway strays less than 75 cells from your line, and a line that goes off the map is moved to its edge first. A line is built from its start, so its own earlier junctions take up room too. The page tells you if it couldn't build all of it:
- **A piece is left out,** and the rest is built, if no way is found to build it within those limits. This happens where junctions are crowded, and to a loop or a stroke that's too small to hold two. On a ready-made web, 98 in 100 straight strokes are built whole.
- **The line stops** where its next piece would overfill the map. A piece that cuts guideways in two needs room for up to three.

There's no message for a tap, which draws nothing, or for a stub at either end that's too short for a junction, which may be dropped. Nor is there one for a part that runs along or close beside a guideway, which uses that guideway.

The eraser reaches 16 pixels, or half the width of an ordinary guideway if that's more. Erasing makes room at once, even while pods are still leaving. A new line doesn't join a guideway that's still emptying, though a guideway or a junction that comes back in just the same place is used again. Later strokes clear away whatever no pod's route needs, so drawing and erasing over and over doesn't keep slowing the world down.

A stroke keeps the tool that it began with, and only the main button uses a tool. A second finger gives the stroke up, however far the first has gone, and even if one of them is on a control. Nothing is then changed or saved, and two fingers on the map move the camera. A drag of the eraser that the browser interrupts is still a step.

### Undo and Redo
Ctrl+Z undoes a step and Ctrl+Shift+Z redoes it, with Cmd on a Mac. The last 100 steps are kept until another web is opened or the page is left, and renaming or duplicating keeps them. A new step clears Redo. Undo in the middle of an eraser's drag takes back the drag so far.

Time doesn't go back. Guideways that go are closed as if erased, and the dial, the longest train, the crowd and the view all stay.

### Designs and shared links
The first step on a ready-made web makes a design, such as "Eddies 1", or "My web 1" on Blank. It's saved in the browser after every step, undo and redo. The button beside the Web menu renames, duplicates or deletes it, and duplicating goes on with the copy.

- **A name has 1 to 40 characters** after trimming, and can't be another that's in the menu, even in other capitals. A numbered name gets the lowest free number, and is shortened to make room for it. So a copy of "Harbor" is "Harbor 1", and a copy of that is "Harbor 2".
- **The page opens on the web that was last in use,** and a reload keeps to its own tab's. After a crash it has every step that was saved, though a step takes a moment to reach the disk. It takes no input until it has looked for those.
- **If a save fails,** the page says so, and asks before it changes webs or is left, until a save succeeds.
- **If another tab has changed or deleted the design,** the next change here is saved under a new name, and deleting it here leaves the other tab's version. The page says so either way.
- **No letter changes the web while the menu's list is closed,** and the shortcuts work there as they do on every control. The arrows, Home and End choose a web, and so do letters once Space has opened the list.

"Copy link" gives a shared link, or shows it if the browser won't copy it. It holds the web, its name, the dial's setting and the longest train after the `#`, so no server sees them. A full map takes about 53,000 characters. Opening one replaces no design. It becomes a design at the first step or when it's duplicated, and is numbered if its name is taken. One from before the longest train could be chosen sets that to 160.

### The panel and a pod's card
- **Pods out** is how many of the 50,000 are on a trip. A five-by-five grid across Blank's opening view gets about 15,000.
- **Typical train** is the length of the train that the average pod is in. **Drag saved** supposes that a follower meets 70% less drag, which is a made-up figure. Both count a pod as part of its train for the whole of a link, which flatters the saving by about three points at the opening settings.
- **Wait so far** is the average of the time that each pod has stood on this trip, as its card would give it. A card says "Joining" until its pod reaches its place in a new train.
- **The panel advises more guideways** if the fleet has had pods to spare for 5 s, as on an empty Blank. It never does so for an untouched ready-made web, or in the first minute of any web that has 100,000 cells of link.

### The view and the picture
**Show all** fits the open guideways into the space that's clear of the controls, at no more than 1.5 pixels to a cell, and ends a ride. Designs and shared links open that way. With no guideways it shows the whole map. Zooming all the way out always ends on the whole map.

A pod that you're riding with is kept in the middle of the window. If its card or a control comes within 40 pixels of that, it's kept in the middle of the roomiest clear space instead. The pod and the controls stay clear of the card in windows from 320 by 568 or 568 by 320 up.

From far away, pods are drawn larger than life. From closer than 2.5 pixels to a cell, there's more to see:
- **Every pod has deck under it.** An ordinary guideway has four lanes each way, and is widened wherever pods have used more.
- **One train passes over another and casts a shadow on it.** Pods never give way, so junctions and changes of lane are flyovers. Pods also cross for some seconds on a guideway that has just been cut in two, or that's drawn where one is still emptying.
- **The train that was made up later is on top.** It keeps its level from link to link, and a pod takes a new train's level once it has slid into its place. So groups that are about to become one train may pass on different sides of another.

## Known limits
- With touch, the toolbar hides zoom buttons at widths of about 864 to 944 and 1088 to 1136, and runs off the edge at 320. The hint can overlap the panel, as it does at 768 by 600.
- If a shared link is opened while Rename is showing, that dialog comes back after the next stroke.
- Back doesn't leave a shared link, and opening the same one again does nothing.
- Two names can look alike, such as two that differ only by a doubled space.
- A web that's chosen while the world is paused has no pods until you press Play.
- A right click turns the dial.
- The parts of a train that has split share a level until they couple again, so neither is on top if they meet. The levels also start over every few minutes, and for a moment the older train is then on top.
- After a crash, the page waits for Stet to put its storage back by reading a file. Stet's guides don't promise that order, and only the scripts in test/ would notice if it changed.

## The code
The code is in site/src.

| File | What it does |
|-|-|
| rules/ | Moves, couples and splits pods, in whole numbers. Start with traffic.stet. |
| map/ | Has the web, its routes and the ready-made layouts. plan.stet holds the open guideways as a plain value, and sketch.stet turns a stroke into guideways. |
| world.stet | Steps the pods and the web together, and follows a plan. |
| demand.stet | Decides which trips start. |
| fleet.stet | Keeps each pod's present ride, for the picture and the panel. |
| room.stet | Clears away erased guideways that no pod needs. |
| draft.stet | Draws on a plan, and undoes and redoes its steps. |
| desk.stet, desk/ | Holds the web that's open, and edits it. Its parts have opening, saving, designs, shared links and dialogs. |
| keep/ | Has the rules for names, the text of designs and shared links, and the browser's storage. |
| grip.stet | Turns the pointers and Enter into requests, and says when a stroke is a step or is given up. |
| hand.stet, keys.stet | Carry out the map's events, and the page's shortcuts. |
| stage.stet | Runs the world in each frame, and draws it. |
| tempo.stet, readings.stet, device.stet | Keep time and hurry, keep the panel's history, and find the GPU. |
| camera.stet, viewpoint.stet, ride_along.stet | Work out what's in view, choose the opening view, and follow a pod. |
| picture/ | Has the shaders. The GPU hears of a pod once for each link, and moves it from there. |
| app.stet, views/, settings.stet | Are the page, its controls and what they're set to. app.stet has the claims about the whole page. |

The tests of x.stet are in x.tests. These are the others, and the ones whose names don't say what they cover.

| File | What it tests, or helps with |
|-|-|
| app.tests, picture/scene.tests | These test the page's layout, and its picture. |
| drawing.tests, readme.tests | These test drawing on a running page, and the example above. |
| follow.tests, limit.tests, trips.tests | These test a whole world through Undo and Redo, at each limit, and against a plain search for routes. |
| watcher.tests, outings.tests, map/inspection.tests | These check pods and webs from outside. Keep them apart from the code that they check. |
| pages.tests, controls.tests, pixels.tests, twin.tests | These help the page's tests to work it, check its layout, read its picture and know where its pods are. |
| worlds.tests, edits.tests, and each samples.tests | These help the world's tests to run it, draw on it and make samples. |
| test/, at the top of the project | These scripts crash a real browser, or have it refuse to copy. |

The page uses Stet's look, icons, dialog, menus, toasts, tooltips, shortcuts and gestures, extra/undo, and the buttons of extra/zoomable. It leaves `Zoomable` itself, which scales an element, because this canvas is drawn afresh at each zoom. The Web menu is the browser's own `<select>`, since its options are plain text, and Longest train is the look's segmented buttons. It uses `Storage` and not `storage.slot` or `storage.records`, because a save has to know at once whether it failed, and must not win over another tab's.
