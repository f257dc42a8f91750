# Reviews

## 2027-01-09, at 503911d

I read the code and ran the built program on a terminal.
- **Against a separate model:** about 7,000 drawn lawns, with every kind of slope and bags of 1 to 1,000. Each had a finish suggested from a random walk, and then up to 50 random keys that draw, walk, keep, delete, reverse and undo. That made about 2,900 reversals. The saved lawn, the best route, and the pages' directions, arrows, times and slopes were right each time.
- **By hand:** reversing the ticket's routes and a list of 12, damaged and cut-short files, links, a lawn inside another, two copies at once, pipes, terminals from 1 by 1 to 500 by 500, a closed terminal, Ctrl-C, Ctrl-Z, and a map that can't be removed or written.
- **On 120 by 80:** nine kinds of lawn. With 20 kept routes, a change was still saved in 0.53 s.

I found no wrong route, score or page. I didn't try power cuts, or a user who lacks permissions.

### Bugs
**1. An open lawn is saved over a different one that has taken its place, with no warning.**
- Input:
  1. Put `{"bag_size": 8, "map": ["H...", "...."], "routes": ["EEESWWWN"]}` in `front/lawn.json`, and run `tmp/main front`. Leave it open.
  2. In another terminal, run `mv front old` and `tmp/main front`, which starts a new lawn. Press `2`, `f`, Enter, `k` and `q`.
  3. In the first terminal, press `3`, `r` and `q`.
- Right answer: the new lawn and its route are still there, by rule 6 of NOTES.md. The first copy saves to its own lawn, or says that it can't.
- What it did: it said "Reversed Route 1." and exited with 0. `front` now has the old 4 by 2 lawn, and the new lawn is nowhere. `old` doesn't have the reversal.
- Two other ways to lose work like this:
  - For step 2, run `mv front old`, `cp -r old front` and `tmp/main front`, and keep the route ES. Both copies are now open on `front`, though NOTES.md says that only one can be. After step 3, ES is gone.
  - For step 2, replace just `lawn.json`, as from a backup, with one that also has the routes ESWN and EESWWN. At the first copy's next change, both are gone.

**2. A `numbered-map.txt` that's a link is deleted on opening, and the helper's copy goes out of date.**
- Input: open and quit the lawn above. Move its `numbered-map.txt` out of the folder, to where the helper prints it, and leave a symbolic link to it in its place. Open the lawn, wait a second, and press Right, `b` and `q`.
- Right answer: the linked map is kept up to date, or she's told that it won't be. NOTES.md has a map removed when it's no longer right, and on opening this one was right.
- What it did: it replaced the link with a plain file before any key was pressed, and showed nothing on the screen. The helper's copy still says to cut east along row 1, through the new bed. After `q` it exited with 0, and printed only a programmer's note that a link "was denied", with advice on package.stet.

**3. The Compare screen cuts a word short at 80 by 24.** This one is only cosmetic.
- Input: `H..` over `...` over `...`, with a bag of 5 and the one route ESWNEESS. Press `3` and `r`.
- Right answer: the row ends "best partial", since the ticket and README.md say that the screen fits.
- What it did: the row ends "best parti…". That's also so with seven kept routes.

### For the owner to decide
README.md or NOTES.md names each of these gaps, and each could hurt.
- **One crossing of a one-way slope stops a whole route from being reversed.** README.md's own example is refused, because of the two squares in row 12 of the rectory, though only load 4 of 5 goes over them. The screen says "a slope forbids that direction", and not which slope. Should the other outings be reversed?
- **A suggestion can freeze the screen for much longer than README.md's 3 seconds, on 120 by 80.** With a bed down the middle that has a gap at the far end, it took 7 s with a bag of 60, 19 s with 20, and 77 s with 5. With ten long beds to wind around, it took 10 s and 31 s, and I stopped it at 100 s with a bag of 5. Four ran at a time, on four cores. Should she be able to cancel it?
- **A walk that's cut back on opening is lost for good.** With the walk EEESWWWN, edit `lawn.json` to put a bed at column 3, row 1. She's warned, but the walk is saved as E, and `u` has nothing to undo. Kept routes are safe. Should `lawn.json` be left alone until she changes something?
