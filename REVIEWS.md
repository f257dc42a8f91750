# Reviews

## 2027-01-09, at 503911d

I read the code and ran the built program on a terminal.
- **Against a separate model:** about 7,000 drawn lawns, with every kind of slope and bags of 1 to 1,000. Each had a finish suggested from a random walk, and then up to 50 random keys that draw, walk, keep, delete, reverse and undo. That made about 2,900 reversals. The saved lawn, the best route, and the pages' directions, arrows, times and slopes were right each time.
- **By hand:** reversing the ticket's routes and a list of 12, damaged and cut-short files, links, a lawn inside another, two copies at once, pipes, terminals from 1 by 1 to 500 by 500, a closed terminal, Ctrl-C, Ctrl-Z, and a map that can't be removed or written.
- **On 120 by 80:** nine kinds of lawn. With 20 kept routes, a change was still saved in 0.53 s.

I found no wrong route, score or page. I didn't try power cuts, or a user who lacks permissions.

### Bugs
**1. An open lawn is saved over a different one that has taken its place, with no warning.**
- Input:
  1. Put `{"bag_size": 8, "map": ["H...", "...."], "routes": ["EEESWWWN"]}` in `front/lawn.json`, and run `tmp/main front`. Leave it open.
  2. In another terminal, run `mv front old` and `tmp/main front`, which starts a new lawn. Press `2`, `f`, Enter, `k` and `q`.
  3. In the first terminal, press `3`, `r` and `q`.
- Right answer: the new lawn and its route are still there, by rule 6 of NOTES.md. The first copy saves to its own lawn, or says that it can't.
- What it did: it said "Reversed Route 1." and exited with 0. `front` now has the old 4 by 2 lawn, and the new lawn is nowhere. `old` doesn't have the reversal.
- Two other ways to lose work like this:
  - For step 2, run `mv front old`, `cp -r old front` and `tmp/main front`, and keep the route ES. Both copies are now open on `front`, though NOTES.md says that only one can be. After step 3, ES is gone.
  - For step 2, replace just `lawn.json`, as from a backup, with one that also has the routes ESWN and EESWWN. At the first copy's next change, both are gone.

**2. A `numbered-map.txt` that's a link is deleted on opening, and the helper's copy goes out of date.**
- Input: open and quit the lawn above. Move its `numbered-map.txt` out of the folder, to where the helper prints it, and leave a symbolic link to it in its place. Open the lawn, wait a second, and press Right, `b` and `q`.
- Right answer: the linked map is kept up to date, or she's told that it won't be. NOTES.md has a map removed when it's no longer right, and on opening this one was right.
- What it did: it replaced the link with a plain file before any key was pressed, and showed nothing on the screen. The helper's copy still says to cut east along row 1, through the new bed. After `q` it exited with 0, and printed only a programmer's note that a link "was denied", with advice on package.stet.

**3. The Compare screen cuts a word short at 80 by 24.** This one is only cosmetic.
- Input: `H..` over `...` over `...`, with a bag of 5 and the one route ESWNEESS. Press `3` and `r`.
- Right answer: the row ends "best partial", since the ticket and README.md say that the screen fits.
- What it did: the row ends "best parti…". That's also so with seven kept routes.

### For the owner to decide
README.md or NOTES.md names each of these gaps, and each could hurt.
- **One crossing of a one-way slope stops a whole route from being reversed.** README.md's own example is refused, because of the two squares in row 12 of the rectory, though only load 4 of 5 goes over them. The screen says "a slope forbids that direction", and not which slope. Should the other outings be reversed?
- **A suggestion can freeze the screen for much longer than README.md's 3 seconds, on 120 by 80.** With a bed down the middle that has a gap at the far end, it took 7 s with a bag of 60, 19 s with 20, and 77 s with 5. With ten long beds to wind around, it took 10 s and 31 s, and I stopped it at 100 s with a bag of 5. Four ran at a time, on four cores. Should she be able to cancel it?
- **A walk that's cut back on opening is lost for good.** With the walk EEESWWWN, edit `lawn.json` to put a bed at column 3, row 1. She's warned, but the walk is saved as E, and `u` has nothing to undo. Kept routes are safe. Should `lawn.json` be left alone until she changes something?

## 2027-01-09, a second review, at c62e8f9

The code hasn't changed since the review above, so its bugs stand. That one checked the saved files, so I looked at the screens, and at saves that are interrupted or refused.
- **The screens, against a separate model:** about 6,100 lawns of up to 24 by 18, with blocks of beds, paths and slopes. After each of 76,000 steps, Spaces and undos, I read the Walk screen's counts, strips left behind and squares out of reach. Each walk ended with `h` or a suggestion. All were right.
- **Keys:** both dialogs, a long list of grass out of reach, deleting and undoing among 9 routes, keys typed ahead, a paste, and changing the lawn under a suggestion.
- **Saving:** files and folders that are read-only, links within the folder, odd folder names, odd JSON, a deleted folder, and a limit on file size that was then lifted. I sent four kinds of signal, and SIGTERM during a suggestion. None of 200 kills just after a change left a damaged lawn or a wrong map.
- **On 120 by 80:** suggestions on about 600 lawns, with no panic. The slowest took 17 s, with a bag of 30. A bank that's mown only across, from a path at one side, took 13 s with a bag of 60. That adds to the question above about freezing.

I found no wrong route or score. I didn't try power cuts, or a real printer.

### Bugs
Each starts from `{"bag_size": 8, "map": ["H...", "...."], "routes": ["EEESWWWN"]}` in `front/lawn.json`, unless it says otherwise.

**1. Ctrl-Z just after a change leaves it unsaved, and the old map in place, for as long as the program is suspended.**
- Input: run `tmp/main front` from a shell, and wait a second. Press `3`, `p`, `r` and Ctrl-Z, 0.2 s apart. Then `cat front/numbered-map.txt`, as she would to print it.
- Right answer: the map begins "Go south 1". README.md says that changes are saved within a second, and the screen had said "Reversed Route 1. Route 1 is best, and is the one in numbered-map.txt."
- What it did: 10 s later the route was still EEESWWWN and the map still began "Go east 1", with no warning. That happened in all four tries.
- With `+`, Right, `b` and Ctrl-Z, 0.1 s apart, the map still sends the helper through the new bed.
- It takes quick keys: 0.3 s apart, the first input was saved. So was the change after `fg`, or on closing the terminal.

**2. A read-only map that's already right makes the program say that the lawn isn't saved, when it is.** Nothing is lost.
- Input: open and quit the lawn, and run `chmod 444 front/numbered-map.txt`. As a user whom permissions apply to, open it and press `2`, Right and `q`.
- Right answer: it exits with 0, since the step is in `lawn.json` and the map is right.
- What it did: it showed "Not saved" in red, printed the lawn with "can't save, so lawn.json is printed above", and exited with 1. It does that even if she changes nothing. Yet a change to the best route replaces the read-only map, with no complaint.

**3. The ruler shows column 120 as "12", and 100 as "10", at the map's right edge.** This one is only cosmetic.
- Input: a lawn of 120 by 8, all grass, with the heap at the top left. At 80 by 24, press Right 119 times on the Draw screen.
- Right answer: the ruler ends "115 120", or leaves out the number that doesn't fit.
- What it did: it ends "115 12". After 87 presses it ends "95 10".

### For the owner to decide
- **If `lawn.json` can't be written, trying out a change costs her the map.** Open and quit the lawn, and make `lawn.json` read-only, or a link to another file in the folder. Open it, and press `3` and `r`, and a second later `u`. She's told "Not saved", and `lawn.json` is as it was. But the map, which was right for it, is gone, and neither undo nor reopening brings it back. README.md allows this. Should the map be written again when it's right for the saved lawn? With the link, the only reason on the screen is "access is denied".
- **Undoing the deletion of the last route leaves the one before it selected.** With the routes ES, EEESWWWN and EESWWN, select Route 3, and press `d`, `u` and `r`. That reverses Route 2. The marker does show it, but in a list of 9 the restored route is out of sight. For any other route, the restored one is selected. Should undo select the route that it changes?
- **README.md says that a failed check would stop the program, and in a suggestion it wouldn't.** I found no input that fails one, so I forced a failure in a scratch copy. The screen said "A bug stopped the last change", work went on and was saved, and `q` printed the panic and exited with 0. That's safe, but the sentence should change, and a script can't tell from the exit code that a check failed.
- **A misspelled name in `lawn.json` isn't pointed out.** With an extra `"route"`, the file is rightly left alone. But the message is `"*": isn't known to this version of the program, so a newer one may have saved it`. Should it say which name?
