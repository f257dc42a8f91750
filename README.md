# One Pass over the Lawn

Draw your grounds, walk a mower over them, and compare routes by turns, repeated ground and trips to empty the bag. The program can finish a route from any point, and saves the best one as a numbered map to hand to a helper, in pages that print, one bag load at a time.

    stet build                      # writes tmp/main
    tmp/main tmp/front-lawn         # starts a new lawn in that folder, or reopens it

To try an awkward lawn that's already drawn, run this, and press `2`, `f`, Enter twice, `k` and `q`:

    cp -r examples/rectory tmp/
    tmp/main tmp/rectory
    cat tmp/rectory/numbered-map.txt

## Keys
Each screen lists its keys, and fits in 80 by 24. `1`, `2` and `3` change screens, `u` undoes any change, `l` lists the grass that can't be reached, and `q` quits.

| Screen | Keys |
|-|-|
| 1 Draw | The arrows move, and Space marks the corner of a rectangle. `g` paints grass, `b` a bed, `p` a path and `s` a slope, for which you choose the forbidden directions. `x` erases and `h` moves the compost heap, which only covers its square. `+` and `-` change the bag by 1 square, and `>` and `<` by 10. |
| 2 Walk | The arrows step, and Space mows straight on. `h` goes to the heap, `k` keeps the route and `n` starts a new one. `f` suggests a finish, in lettered patches: Enter takes it, Space follows it a stretch at a time, and Esc drops it. |
| 3 Compare | Up and Down select a kept route. Left and Right choose what makes a route best, which suggestions aim for too. Enter walks on from a route, `r` reverses it, and `d` deletes it. `p` turns the paper between upright and sideways, and the screen shows how many pages that makes. |

A slope shows the ways that it may be crossed, as in `·↔`. If it's out of reach, that follows an `x`, as in `x↔`, and if it's left behind, a `!`. There the ways are one sign, so `↗` is north and east, and `┬` is every way but north.

A square is one cutting width. Routes start at the heap, and stepping onto it empties the bag. The blade is always turning, so with a full bag you go back over ground that's already cut. Time is an estimate: 1 second for a step, 3 for a quarter turn and 45 to empty the bag.

Reversing a route changes the way that the grass is cut, for next week. Each outing, from the heap and back to it, is walked backwards, and the outings stay in their order. A route that goes with a one-way slope can't be reversed, since it would then go against it. Whenever `r` is refused, the screen says why.

The program is meant for lawns of up to 120 by 80 squares. Larger ones still open and work, and may be slow.

Suggestions are sensible, but not always the best possible. On a lawn of 60 by 40 squares one takes less than a second, or a few with a tiny bag. It takes longer with every trip to the heap: on 120 by 80 that's dotted with trees, about 1 second with a bag of 200, and 3 with a bag of 60. On 200 by 200, that's 20 seconds and a minute. The screen waits meanwhile, and even Ctrl-C has to.

Undo keeps a copy of the grounds for each change to them, until you quit. That's about 0.2 MB on a lawn of 60 by 60, and 2 MB on one of 200 by 200.

## The lawn's folder
Changes are saved within a second, and always before a suggestion is worked out or Ctrl-Z suspends the program. If Ctrl-Z's save fails, the screen shows why, and it doesn't suspend. On 120 by 80 a change was saved in about 0.55 seconds with a bag of 60, and 0.9 with a bag of 1 on a lawn that's all slope.
- `numbered-map.txt` is the best kept route, as plain ASCII pages with form feeds between them. Upright paper holds 60 lines of 80 characters, and sideways paper 40 lines of 120. The whole job comes first, with an overview and the page where each bag load starts. Then each load has its own map, slopes and directions, so the helper can carry just that one. A map that's too large for a page is in panels. The file is replaced whenever it has to change, even if it's read-only, and is left alone if it's already right. No map is better than a wrong one, so after a failed save or a crash it may be missing, until the next save that succeeds. If an old map can't be removed, the failure's message says that it may be out of date. If the map is a link, it's replaced by an ordinary file, and the copy that it pointed to is neither touched nor kept up to date. You're told so on the screen, and again after you quit.
- `lawn.json` has the grounds and the routes. In its map, `.` is grass, `#` a bed, `=` a path and `H` the heap. A slope is a hexadecimal digit, the sum of the directions that it forbids: north 1, east 2, south 4 and west 8. `under_heap` is the mark of the ground that the heap covers, or a space if that's outside the grounds. If it's left out, the heap stands on grass. `paper` is `upright` or `sideways`, and is upright if it's left out.

If the saved lawn is changed, replaced or removed while you have it open, it and its map are left alone. At your next change, the screen says that your work isn't saved because the lawn was changed elsewhere. You can carry on, and saving resumes if the old one is put back. Otherwise quitting prints your lawn and exits with 1. Nothing is merged.

Two saves at the same instant can still clash. A save checks the lawn as it begins, and again just before it replaces `lawn.json`, so what another program writes in the instant after that is lost. Two windows of this program take turns there, and don't lose each other's lawns. But if the lawn changes while a save is under way, whoever changes it, the map may be missing or wrong until it's next saved or opened.

## What's proved
No proof says that the program can't crash or hang. The proofs also stop short of what you see. The screens and keys are only tested, and so is the numbered map's text: its words, numbers and drawings, and that every load and line gets onto a page.
- **Routes.** No route that's walked, suggested or chosen as the best overfills the bag, crosses a slope in a forbidden direction, or goes over a bed or off the grounds. That includes routes read from a file. Only the first pass over a square adds clippings.
- **Steps.** Your step is refused if it would break one of those rules or leave no way back to the heap, and never otherwise. The reason is a true one. So you're never stranded.
- **Drawing.** Painting a rectangle changes exactly its squares, including the one under the heap, and leaves the heap where it is. Moving the heap changes no square's ground. Redrawing loses no kept route, and cuts your walk back to exactly the part that still fits.
- **Scores.** A route's turns, repeats, trips, time and uncut grass are those of the squares that it went over.
- **The best route.** Among the kept routes that fit the grounds as they're drawn now, it leaves the least grass, then ends at the heap, then wins on the chosen measure, then on time, and then is the earliest. If any route fits, there's a best one.
- **Reversing.** The selected route's outings are each walked backwards, in their old order, and any steps after the last stay as they are. Each outing cuts the same squares as before. Nothing else in the lawn changes, and reversing twice leaves it as it was.
- **Refusing to reverse.** It's refused if the route or its reverse doesn't fit, the reverse is the same route or is already kept, or the route is kept twice, and never otherwise. A refusal changes nothing, and adds nothing to undo.
- **The numbered map** is made from the best route, on the grounds as they're drawn now. The moves that are worked out for each load's directions are that load's steps, and the loads in order are the whole route. Where the directions say to empty the bag is only tested.
- **Loads.** Each load's squares and time are those of its own steps, and they add up to the route's. Every load but the last has one trip and ends at the heap. None is more than a bagful, and none is empty unless it's the only one.
- **Pages.** No page is laid out wider or longer than its paper. That the file has just those pages, for the paper that you chose, is only tested. The count of pages is never out of date, and turning the paper changes nothing else in the lawn.
- **Suggestions.** One that's on show carries on from your present walk, and has the right score and the right squares left out. Taking it all gives you just that route. That it finishes the job is checked each time, as the next section says.
- **Saving.** What's written for `lawn.json` reads back with the same grounds, ground under the heap, bag, walk, kept routes, measure and paper. A change counts as unsaved until both that and the numbered map have been written, or found to be right already. If both are found right, nothing can fail the save but an error in syncing the folder. Opening a folder starts a new lawn only if it has no `lawn.json`.
- **The order of a save.** It first tries to remove the old map, unless that's still right, and then it's never written. Next it writes `lawn.json`, and last the new map. If it fails, it knows whether a wrong map may be left. Telling you so, when saves happen, and what the disk does with them, are only tested.
- **Other lawns.** A save removes and writes nothing until it has read `lawn.json` and found a lawn that this window read or tried to write, or the one that it's saving. After a save that succeeds, it remembers only that lawn. That the window carries this from one save to the next, the warning, and that saving resumes, are only tested.

## What's checked as it runs
The planner isn't proved, and nor is the search for grass that's out of reach. Their answers are checked each time, and the checks are proved. A failed check would drop what that key did, and the screen would say that a bug stopped it. On opening a lawn, it would stop the program. That none fails is only tested, in part against a search of every legal walk on small lawns.
- **On every suggestion:** it keeps the rules and ends at the heap, and the grass that it doesn't cut is exactly the grass that's listed as out of reach.
- **Whenever the grounds change:** no route that keeps the rules and gets back to the heap could cut anything on that list. Given that, it's proved that each square's reason is the true one: no way in, or else no way back, or else the bag.

So a square that's wrongly missing from the list would only be caught when a finish is suggested.

## What's only tested
- That the planner finds a finish, and that `h` finds the way to the heap. Their searches are tested against the proved one.
- How good a suggestion is and how long it takes, the shapes of its patches, and the strips left behind.
- That moving the heap and moving it back gives the same numbered map.
- That after a reversal each load's printed map has the same squares, and that reversing twice gives the same numbered map. The reason that's given for a refusal, and that only a slope can keep a fitting route's reverse from fitting.
- Which rectangle and ground your keys pick, keeping and deleting routes, undo, and the reason that's given for a kept route that no longer fits.
- The screens and their keys, including that labels are whole at 80 by 24, that a ruler's number is whole or left out, the warnings that routes moved with the heap or no longer fit, and turning the squares that are out of reach into the list that you see.
- Saving within a second, before a suggestion, before Ctrl-Z suspends and while a key is held down, and through crashes, power cuts and a full disk, including which map they leave. That next week's numbered map is the same, word for word.
- That a linked map is replaced, that you're told, and that its copy is left as it was.
- That every square that's cut has its arrow or star just once, in its own load's map. That, the overview, the panels, the lists of slopes and the rest of the numbered map's text are read back on generated lawns, and in part on one of 120 by 80. A separate mower follows the directions over a lawn of 150 by 150.
- Where lines wrap and pages break, and that each load starts on the page that's given for it.
