# Reviews

## 2027-01-08, at 59387b4
Two bugs, both in the page. I found none in how pods travel or in the longest train.

### Bugs
**1. After a browser crash, a design opens without its latest strokes, and nothing says so.**
- **Input.** In Chromium, draw one line on Blank, rename it Harbor, and quit normally. Open the page again, and draw six more separate lines, 3 s apart. Wait 10 s, kill the browser with SIGKILL, and open the page in the same profile.
- **Right answer.** Harbor opens with its 7 guideways. README.md says that a design is saved after every step, and that the page opens on the web that was last in use.
- **What it did.** Harbor opened with 2 guideways and no message, and still had 2 after 5 s. "Copy link" passed on those 2. The next stroke said "Another tab has changed or deleted “Harbor”", though there was no other tab, and went on in a "Harbor 1" that had 3. That happened in four runs out of four, with waits of 1 to 10 s before the kill.
- The work looks lost, but isn't: the storage had all 7, and in a like run a reload showed the whole design. If the design was new just before the crash, the page opens on Eddies or an earlier design instead, even after a reload, and the new one is in the menu.

**2. On a tablet, the toolbar hides the zoom buttons and "Show all".**
- **Input.** Open the page with a touch screen (Chromium's emulation), in a window of 912 by 1368, or of 1112 by 834.
- **Right answer.** Zoom in, Zoom out and Show all can be seen and tapped, as they can with a mouse at the same widths. The page's own test is called "no control covers another or leaves the window, at any width".
- **What it did.** At 912, all three are under the toolbar and can't be seen. Play is on top of Zoom in, and Fast forward is on top of the other two. At 1112, "How it works" is on top of Zoom in. At a height of 834, they overlap at widths of about 864 to 944, and 1084 to 1168.
- Smaller faults of the same kind: with touch at 320 by 640, the toolbar and the hint run off the right edge, and at 768 by 600 the panel and the hint overlap.

### For the owner to decide
- **Back doesn't leave a link.** Paste a link into a tab that has a design open, and press Back. The address loses the link, but the linked web stays open.
- **Opening a link again in its own tab does nothing.** Open one that has a limit of 8, choose 2, and go to the same address. The limit stays at 2.
- **Two names can look the same.** Names that differ only by a doubled space are both allowed, and the menu shows them alike. A name that's one zero-width space is allowed too.
- **Waits still begin after the dial goes to 0,** as README.md allows. On Eddies, going from 30 s to 0, pods came to links with a wait already agreed for 10 s more, and the longest of those waits was 9 s.
- **The parts of a broken train can overlap with neither on top,** as README.md says. I also got about one overlap in 200 after going from 160 to 2, and next to none a minute later.

### What I tried
- **Pods.** 36 small worlds of 150 random changes each: strokes, the eraser, runs of Undo and Redo, the limit, the dial and a crowd, some with no tick in between. Every pod was followed cell by cell. None was lost, shared a cell or waited too long, and the trains left in order. I also ran each ready-made web at limits of 2 and 4. On Eddies at 30 s, no train over the limit set out more than 12 s after it went down to 2 or 8.
- **Drawing.** 9,263 hand-like strokes on all six webs, at five zooms and along the map's edge. None broke a rule, removed a guideway or crossed without a junction, and each web read back from its saved text.
- **The largest input.** I filled a map to 2,000 in the page, erased on it, undid that and opened its link. The slowest stroke was a scribble of 1,800 points over a full map, which held the page for 10 s.
- **The page, in Chromium with no GPU.** Odd names, damaged links, Back and Forward, refused storage, a refused clipboard, crashes, a drag that ends on the panel, the limit by the keys, and about 40 sizes of window.
- **The picture, on a software GPU.** Trains breaking up, riding along, and losing the GPU. I didn't try a real GPU, a real touch screen or another browser.
- **The claims.** In a scratch copy I made three slips at once, and all 261 claims were still proved: Undo did nothing once a step had ended, a design counted as unchanged whatever its text, and the spacing between two guideways' junctions wasn't checked. The committed code has none of these slips.

## 2027-01-08, at c2ca128
Four more bugs, none of which loses a saved design. This review looked where the last didn't: at the routes that pods take, the page while its world runs, the keys, and phones. The two bugs above are still open.

### Bugs
**1. Pods take the long way round, and a shortcut between two stations never gets one.**
- **Input.** On Blank, in its opening view, draw a half circle 170 pixels across. Then join its ends with a straight line, and let it run.
- **Right answer.** Pods between those two stations take the straight guideway, which is 170 cells long, rather than the curve, which is 264. README.md says that routes are good ones, and the panel says that more guideways would bring out more pods.
- **What it did.** In two minutes, 1,714 trips took the curve and none took the straight line. It was still empty after a reload.
- Untouched Eddies has it too. Trips between the stations at (1342, -50) and (1372, 56) go 418 cells round, though a guideway of 114 cells joins them, which is 14 s in place of 4 s. About 2% of the trips on Eddies, and up to 6% on webs of scribbles, are over a quarter longer than they'd be if they set out along another guideway.
- A cure would change how pods travel on Eddies at a limit of 160, which the last ticket held fixed and a test pins down.

**2. After the Web menu is used, the keys for the tools open other webs.**
- **Input.** Choose a design from the Web menu, and press E to erase.
- **Right answer.** The eraser is chosen and the design stays open. The help lists E as "Erase guideways".
- **What it did.** Eddies opened, and the tool was Look. In the same way C opens Cobweb, and D opens a design called "Downtown" if there is one. Otherwise D does nothing.
- It's enough to open the menu and close it with Escape. I did that after drawing on "Harbor", and pressed D. Downtown opened, and when I went back to Harbor, its steps could no longer be undone.

**3. On a phone, a pod's card hides the pod that you're riding with.**
- **Input.** With a touch screen (Chromium's emulation), in a window of 390 by 664, tap a pod.
- **Right answer.** The pod and its ring can be seen, as they can at 390 by 800. Watching it is the point of riding along.
- **What it did.** The camera kept the pod in the middle of the window, under the card, with only the top of its ring showing. The card covers the middle at 375 by 667 and 360 by 640 too, and at a width of 390 for every height that I tried from 560 to 680.

**4. "Rename this design" opens unasked.** This one is small.
- **Input.** Choose Rename on a design. With its dialog open, paste a link into the address bar. Then draw a line.
- **Right answer.** The line is drawn, and no dialog opens.
- **What it did.** The dialog went when the link opened. It came back after the stroke, now for the new design, and took the focus.

### For the owner to decide
- **A web that's chosen while paused has no pods.** The panel says 0 pods out, and after Play it fills without hurrying. A link starts a paused page, but the Web menu doesn't.
- **Some guideways are never used.** In ten minutes, five of Eddies' 330 carried no pod. Each is the longer of two between the same stations. Half of a ring that's 170 cells across stays empty too, though both halves are about as long.
- **A pinch can erase.** With the eraser chosen, if the first finger slides 12 pixels on a guideway before the second lands, the guideway goes and the design is saved without it. At 9 pixels it stays. README.md says that a second finger gives a stroke up, and that a pinch never uses a tool.
- **A right click turns the dial.**

### What I tried
- **Routes.** Every trip for five minutes on each ready-made web, the grid and six webs of scribbles, compared with the other ways out of its station.
- **Long runs and crowds.** An hour of Eddies at 30 s, in which the pods out, the trains and the lanes stayed steady. A crowd at the middle and at the edge of each ready-made web and the grid. Erasing a line right across Eddies under the whole fleet, and bridging it.
- **The page with its world running,** in Chromium on a software GPU. About 1,000 random actions, such as strokes, Undo, riding along, crowds, the pace, links, the keys and resizing down to one pixel. Nothing panicked or stopped. Also a window 8,600 device pixels wide, forced colors, and the card in 15 sizes of window, with and without touch.
- **The largest input, running.** Links to a grid of 1,934 guideways and to one winding line of 1,975 each had pods within 9 s. A drag of the eraser, an Undo and a stroke on each took a few seconds at most.
- **Storage that's really full,** with 101 copies of that grid. A duplicate and a rename failed and said so, and the next step was saved once another tab had made room. Renames and deletions held after a restart. Coming Back to the page after another tab had changed its design lost neither version.
- I didn't try a real GPU, a real touch screen or another browser.
