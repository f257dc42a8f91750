# One Pass over the Lawn

This terminal program helps a groundskeeper plan how to mow an awkward lawn. You draw the grounds, walk a mower over them, and compare routes by time, turns, repeated ground and trips to empty the bag. The program can finish a route from any point. It saves the best route as a numbered map, which you can print and hand to a helper.

## Try it
Run these commands from the top of the project, in a terminal of at least 80 by 24. They build the program, and open a copy of a lawn that's already drawn.

    stet build
    cp -r examples/rectory tmp/
    tmp/main tmp/rectory

1. Press `2` for the Walk screen, and `f` to have a route suggested.
2. Press Enter to close the list of grass that can't be reached, and Enter again to take the suggestion.
3. Press `k` to keep the route, and `q` to quit.

The helper's map is now in the lawn's folder:

    $ head -5 tmp/rectory/numbered-map.txt
    Route 1, page 1 of 5

    Route 1, chosen for the shortest time
    Time 14:26, turns 81, repeated squares 97, trips to empty the bag 5.
    The bag holds the clippings of 60 squares.

To start a lawn of your own, name a new folder, as in `tmp/main front-lawn`. The same command reopens it next week.

## Using it
There are three screens, and each lists its keys. On all of them, `1`, `2` and `3` change screens, `u` undoes a change, `l` lists the grass that can't be reached and why, and `q` quits.

### 1. Draw the grounds
Each square is one cutting width.

| Key | What it does |
|-|-|
| Arrows | They move the cursor. |
| Space | It marks a corner, so that you can paint a whole rectangle. |
| `g` `b` `p` `x` | They paint grass, a bed or a path, or erase. |
| `s` | It paints a slope, and asks which directions are forbidden on it. |
| `h` | It moves the compost heap, which only covers the ground that it stands on. |
| `+` `-` `>` `<` | They change what the bag holds, by 1 square or by 10. |

A slope shows the ways that it may be crossed, as in `·↔`. The dot becomes `x` if the slope is out of reach, and `!` if your walk has left it behind. The ways are then drawn as one sign, so `↗` is north and east, and `┬` is every way but north.

### 2. Walk a route
A route starts at the heap, and a finished one ends there. Stepping onto the heap empties the bag. The blade is always turning, so with a full bag you have to go back over ground that's already cut. A route's time is an estimate, with 1 second for a step, 3 for a quarter turn and 45 to empty the bag.

| Key | What it does |
|-|-|
| Arrows | They take one step. |
| Space | It mows straight on. |
| `h` | It goes to the heap. |
| `f` | It suggests a finish, in lettered patches. Enter takes it, Space follows it a stretch at a time, and Esc drops it. |
| `k` `n` | They keep the route, or start a new one. |

### 3. Compare the kept routes
The best route is the one that leaves the least grass. Ties go to one that ends at the heap, then to the winner on the measure that you chose, then to the quickest, and then to the earliest.

| Key | What it does |
|-|-|
| Up, Down | They select a route. |
| Left, Right | They choose the measure, which suggestions aim for too. |
| Enter | It walks on from the selected route. |
| `r` | It reverses the route, so that the grass is cut the other way next week. |
| `d` | It deletes the route. |
| `p` | It turns the map's paper between upright and sideways, and the screen shows how many pages that makes. |

Reversing walks each outing backwards, where an outing goes from the heap and back to it. The outings stay in their order, and any steps after the last one stay as they are. If a route can't be reversed, the screen says why.

## The lawn's folder
Your changes are saved within a second, and always before a suggestion is worked out. If a save fails, the screen says why, and you can carry on while it's tried again. Ctrl-Z saves before it suspends the program, and doesn't suspend if that fails. If the lawn still can't be saved when you quit, the program prints it and exits with 1.

**`numbered-map.txt`** shows the best route, as plain ASCII pages with form feeds between them. An overview of the whole job comes first. Then each bag load has its own map, slopes and directions, so the helper can carry just that one. Upright paper holds 60 lines of 80 characters, and sideways paper holds 40 lines of 120.

The program replaces this file whenever it has to change, even if it's read-only. If it's a link, you're told that it has become an ordinary file, and the copy that it pointed to is left as it was. After a failed save or a crash, the map may be missing until the next save, because no map is better than a wrong one.

**`lawn.json`** holds the grounds, the routes and your choices.
- In `map`, `.` is grass, `#` is a bed, `=` is a path and `H` is the heap. A slope is a hexadecimal digit, the sum of the directions that it forbids: north 1, east 2, south 4 and west 8.
- `under_heap` is the mark of the ground that the heap covers, or a space if that's outside the grounds. It's grass if it's left out.
- `paper` is `upright` or `sideways`. It's upright in a new lawn, or if it's left out.

If something else changes, replaces or removes `lawn.json` while you have it open, your saves fail, and leave both files alone. Saving resumes if the old file is put back. Nothing is merged.

## Limits
- The program is meant for lawns of up to 120 by 80 squares. Larger ones still open and work, and may be slow.
- Suggestions are sensible, but not always the best possible.
- A suggestion can't be cancelled, even with Ctrl-C, and it takes longer with every trip to the heap. On 60 by 40 it takes less than a second, or a few with a tiny bag. On 120 by 80 it can take far more than 3 seconds. With a bed down the middle that has a gap at the far end, it took 7 seconds with a bag of 60, 22 with a bag of 20, and 97 with a bag of 5.
- One crossing of a one-way slope stops a whole route from being reversed, as it does in the rectory example.
- A walk that doesn't fit when you open the lawn is cut back. It's saved that way, and that can't be undone.
- While `lawn.json` can't be written, trying a change can remove the map, and undo doesn't bring it back.
- If another program writes `lawn.json` in the instant between a save's last check and its write, that change is lost. Two windows of this program don't lose each other's lawns. But whoever changes the lawn during a save, the map may be missing or wrong until it's next saved or opened.
- Undo keeps a copy of the grounds for each change to them, until you quit. A copy takes about 0.2 MB on 60 by 60, and 2 MB on 200 by 200.

## What's proved
`stet prove` proves the following. It doesn't prove that the program can't crash or hang.

**Routes**
- No route that's walked, suggested or chosen as the best overfills the bag, crosses a slope in a forbidden direction, or goes over a bed or off the grounds, even if it came from a file. Only the first pass over a square adds clippings.
- Your step is refused just if it would break one of those rules or leave no way back to the heap, and the reason is a true one. So you're never stranded.
- A route's turns, repeats, trips, time and uncut grass are those of the squares that it went over.
- The best route is chosen as described above, from the kept routes that fit the grounds as they're drawn now. If any route fits, there's a best one.
- A suggestion that's on show carries on from your present walk, and has the right score and the right squares left out. Taking it all gives you just that route.

**Drawing**
- Painting a rectangle changes exactly its squares, including the one under the heap, and leaves the heap where it is. Moving the heap changes no square's ground.
- Redrawing loses no kept route, and cuts your walk back to exactly the part that still fits.

**Reversing**
- The selected route is reversed as described above, and each outing cuts the same squares as before. Nothing else in the lawn changes, and reversing twice leaves it as it was.
- Reversing is refused just if the route or its reverse doesn't fit, the reverse is the same route or is already kept, or the route is kept twice. A refusal changes nothing, and adds nothing to undo.

**The numbered map**
- It's made from the best route, on the grounds as they're drawn now. The moves that are worked out for each load's directions are that load's steps, and the loads in order are the whole route.
- Each load's squares and time are those of its own steps, and they add up to the route's. Every load but the last has one trip and ends at the heap. None is more than a bagful, and none is empty unless it's the only one.
- No page is laid out wider or longer than its paper. The count of pages is never out of date, and turning the paper changes nothing else in the lawn.

**Saving**
- What's written for `lawn.json` reads back with the same grounds, ground under the heap, bag, walk, kept routes, measure and paper. Opening a folder starts a new lawn only if it has no `lawn.json`.
- A save removes and writes nothing until it has read `lawn.json` and found a lawn that this window read or tried to write, or the one that it's saving. After a save that succeeds, the window remembers only that lawn.
- A save first tries to remove the old map, unless that's still right, and then it's never written. Next it writes `lawn.json`, and last the new map. If it fails, it knows whether a wrong map may be left.
- A change counts as unsaved until both files have been written, or found to be right already. If both are found right, nothing can fail the save but an error in syncing the folder.

## What's checked as it runs
The planner isn't proved, and nor is the search for grass that's out of reach. Their answers are checked each time, and those checks are proved.
- Every suggestion has to keep the rules and end at the heap. The grass that it doesn't cut has to be exactly the grass that's listed as out of reach.
- Whenever the grounds change, the list may have only grass that no route could cut and get back from. Given that, it's proved that each square has the true reason: no way in, or else no way back, or else the bag. A square that's wrongly missing from the list would only be caught when a finish is suggested.

If a check failed, the program would drop what that key did, and say that a bug stopped it. On opening a lawn, the program would stop.

## What's only tested
`stet test --scripts` tests the following, and no proof covers it.
- **The planner.** It finds a finish, `h` finds the way to the heap, and the checks above never fail. The searches are compared with the proved one, and with every legal walk on small lawns. The tests also cover how good a suggestion is, how long it takes, and the shapes of its patches.
- **The screens and keys.** This includes which squares and ground your keys paint, keeping and deleting routes, undo, the strips left behind, the list of grass out of reach, and every notice and warning. It includes the reasons that are given for a route that no longer fits or can't be reversed. Labels are whole at 80 by 24, and a ruler's number is whole or left out.
- **The numbered map's text.** Its words, numbers, drawings and page breaks are read back on generated lawns, and in part on one of 120 by 80. The file has just the pages that were laid out, for the paper that you chose, and each load starts on the page that's given for it. Every square that's cut has its arrow or star just once, and the directions say where to empty the bag. A separate mower follows them over a lawn of 150 by 150.
- **Getting the same map again.** It's the same, word for word, next week, after moving the heap and moving it back, and after reversing twice. After one reversal, each load's map has the same squares. Only a slope can keep a fitting route's reverse from fitting.
- **When saves happen, and what the disk does with them.** The tests hold a key down, press Ctrl-Z, link the map, and cause crashes, power cuts and a full disk. They also cover that a window carries what it remembers from one save to the next, and that saving resumes after a change made elsewhere is taken back.

## Working on it
SPEC.md is the brief, and NOTES.md has the rules that must always hold and the finer ones. AGENTS.md says how the code is laid out.
