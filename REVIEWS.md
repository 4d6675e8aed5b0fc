# Reviews

## 2027-01-08, at 59387b4
Two bugs, both in the page. I found none in how pods travel or in the longest train.

### Bugs
**1. After a browser crash, a design opens without its latest strokes, and nothing says so.**
- **Input.** In Chromium, draw one line on Blank, rename it Harbor, and quit normally. Open the page again, and draw six more separate lines, 3 s apart. Wait 10 s, kill the browser with SIGKILL, and open the page in the same profile.
- **Right answer.** Harbor opens with its 7 guideways. README.md says that a design is saved after every step, and that the page opens on the web that was last in use.
- **What it did.** Harbor opened with 2 guideways and no message, and still had 2 after 5 s. "Copy link" passed on those 2. The next stroke said "Another tab has changed or deleted “Harbor”", though there was no other tab, and went on in a "Harbor 1" that had 3. That happened in four runs out of four, with waits of 1 to 10 s before the kill.
- The work looks lost, but isn't: the storage had all 7, and in a like run a reload showed the whole design. If the design was new just before the crash, the page opens on Eddies or an earlier design instead, even after a reload, and the new one is in the menu.

**2. On a tablet, the toolbar hides the zoom buttons and "Show all".**
- **Input.** Open the page with a touch screen (Chromium's emulation), in a window of 912 by 1368, or of 1112 by 834.
- **Right answer.** Zoom in, Zoom out and Show all can be seen and tapped, as they can with a mouse at the same widths. The page's own test is called "no control covers another or leaves the window, at any width".
- **What it did.** At 912, all three are under the toolbar and can't be seen. Play is on top of Zoom in, and Fast forward is on top of the other two. At 1112, "How it works" is on top of Zoom in. At a height of 834, they overlap at widths of about 864 to 944, and 1084 to 1168.
- Smaller faults of the same kind: with touch at 320 by 640, the toolbar and the hint run off the right edge, and at 768 by 600 the panel and the hint overlap.

### For the owner to decide
- **Back doesn't leave a link.** Paste a link into a tab that has a design open, and press Back. The address loses the link, but the linked web stays open.
- **Opening a link again in its own tab does nothing.** Open one that has a limit of 8, choose 2, and go to the same address. The limit stays at 2.
- **Two names can look the same.** Names that differ only by a doubled space are both allowed, and the menu shows them alike. A name that's one zero-width space is allowed too.
- **Waits still begin after the dial goes to 0,** as README.md allows. On Eddies, going from 30 s to 0, pods came to links with a wait already agreed for 10 s more, and the longest of those waits was 9 s.
- **The parts of a broken train can overlap with neither on top,** as README.md says. I also got about one overlap in 200 after going from 160 to 2, and next to none a minute later.

### What I tried
- **Pods.** 36 small worlds of 150 random changes each: strokes, the eraser, runs of Undo and Redo, the limit, the dial and a crowd, some with no tick in between. Every pod was followed cell by cell. None was lost, shared a cell or waited too long, and the trains left in order. I also ran each ready-made web at limits of 2 and 4. On Eddies at 30 s, no train over the limit set out more than 12 s after it went down to 2 or 8.
- **Drawing.** 9,263 hand-like strokes on all six webs, at five zooms and along the map's edge. None broke a rule, removed a guideway or crossed without a junction, and each web read back from its saved text.
- **The largest input.** I filled a map to 2,000 in the page, erased on it, undid that and opened its link. The slowest stroke was a scribble of 1,800 points over a full map, which held the page for 10 s.
- **The page, in Chromium with no GPU.** Odd names, damaged links, Back and Forward, refused storage, a refused clipboard, crashes, a drag that ends on the panel, the limit by the keys, and about 40 sizes of window.
- **The picture, on a software GPU.** Trains breaking up, riding along, and losing the GPU. I didn't try a real GPU, a real touch screen or another browser.
- **The claims.** In a scratch copy I made three slips at once, and all 261 claims were still proved: Undo did nothing once a step had ended, a design counted as unchanged whatever its text, and the spacing between two guideways' junctions wasn't checked. The committed code has none of these slips.
