# One Pass over the Lawn

Draw your grounds, walk a mower over them, and compare routes by turns, repeated ground and trips to empty the bag. The program can finish a route from any point, and saves the best one as a numbered map to hand to a helper.

    stet build                      # writes tmp/main
    tmp/main tmp/front-lawn         # starts a new lawn in that folder, or reopens it

To try an awkward lawn that's already drawn, run this, and press `2`, `f`, Enter twice, `k` and `q`:

    cp -r examples/rectory tmp/
    tmp/main tmp/rectory
    cat tmp/rectory/numbered-map.txt

## Keys
Each screen lists its keys, and fits in 80 by 24. `1`, `2` and `3` change screens, `u` undoes any change, `l` lists the grass that can't be reached, and `q` quits.

| Screen | Keys |
|-|-|
| 1 Draw | The arrows move, and Space marks the corner of a rectangle. `g` paints grass, `b` a bed, `p` a path and `s` a slope, for which you choose the forbidden directions. `x` erases and `h` moves the compost heap. `+` and `-` change the bag by 1 square, and `>` and `<` by 10. |
| 2 Walk | The arrows step, and Space mows straight on. `h` goes to the heap, `k` keeps the route and `n` starts a new one. `f` suggests a finish, in lettered patches: Enter takes it, Space follows it a stretch at a time, and Esc drops it. |
| 3 Compare | Up and Down select a kept route. Left and Right choose what makes a route best, which suggestions aim for too. Enter walks on from a route, and `d` deletes it. |

A square is one cutting width. Routes start at the heap, and stepping onto it empties the bag. The blade is always turning, so with a full bag you go back over ground that's already cut. Time is an estimate: 1 second for a step, 3 for a quarter turn and 45 to empty the bag.

Suggestions are sensible, but not always the best possible. One takes about a tenth of a second on a lawn of 60 by 40 squares, and about 15 seconds on one of 200 by 200 that's dotted with trees. The screen waits meanwhile.

## The lawn's folder
Changes are saved within a second.
- `numbered-map.txt` is the best kept route, with directions. It's rewritten whenever the lawn changes.
- `lawn.json` has the grounds and the routes. In its map, `.` is grass, `#` a bed, `=` a path and `H` the heap. A slope is a hexadecimal digit, the sum of the directions that it forbids: north 1, east 2, south 4 and west 8.

## What's proved
- No route, whether walked, suggested or read from a file, overfills the bag, crosses a slope in a forbidden direction, or goes over a bed or off the grounds. Those rules refuse no other step.
- Only the first pass over a square adds clippings.
- Given the routes' scores, the one that's picked as best leaves the least grass. Among those that leave as little and end at the heap, none beats it on the chosen measure.

## What's checked on every suggestion
A suggestion carries on from your route, ends at the heap, and lists exactly the grass that it doesn't cut. No route that keeps the rules and gets back to the heap could cut anything on that list. It's proved that a suggestion which passes the check has all of that. That the planner always finds one is only tested, in part against a search of every legal walk on small lawns.

## What's only tested
Counting turns, repeats, trips and strips left behind. Refusing a step that would strand the mower. The shapes of the patches. The screens, including the wording of the list of what's out of reach, and undo. Saving and loading, through crashes and power cuts. The numbered map, whose directions a separate mower follows over a lawn of 150 by 150.
