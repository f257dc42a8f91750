# Notes

## Open questions about the spec
- **Should lawn.json be saved when the old map can't be removed?** Rules 6 and 8 clash if the program then dies before it can tell her. Here the lawn is saved, since holding it back would lose her work and leave the same map in the folder. When she next opens the lawn, the map is mended or she's told.

## Rules that must always hold
1. No route overfills the bag.
2. No route crosses a slope in a direction that I've forbidden, or goes over a bed or off the grounds.
3. Only the first pass over a square adds clippings.
4. Wherever I've walked to, a suggested finish cuts every uncut square that can be reached, and lists exactly the others.
5. The numbered map shows the best route that I've kept, and it's right for the grounds as they're drawn now.
6. What I've drawn and kept is still there next week.
7. Moving the heap never changes the ground. Moving it anywhere and back gives me the same grounds and the same numbered map.
8. The folder never holds a numbered map that's wrong for the lawn saved beside it, unless I've been told so.

## Other rules
- Reachable means there and back: the mower can get to the square, and back to the heap, within the rules. A square that would strand it is listed with the reason, and isn't cut.
- Every route starts at the heap, and a finished one ends there.
- Steps by hand obey the same rules as suggestions, since any route may be handed to the helper.
- Crossing a slope is any step onto it or off it. Turning on the spot is allowed.
- The program is meant for lawns of up to 120 by 80 squares. Larger ones still open and work, and may be slow.
- There's one heap, and it only covers its square, which forbids nothing and has nothing to cut while the heap is there. A rectangle that takes it in paints or erases the ground beneath, but painting its square alone is refused. In a new lawn it stands on grass.
- A route is its steps from the heap, so moving the heap moves every route with it. If there's a walk or a kept route she's told so, even when it's undo that moves the heap.
- A step is refused if the mower couldn't get back to the heap afterward, so there's always a finish to suggest.
- A turn is a quarter turn, so an about-turn counts as two. Setting off is free.
- Repeated ground is each step onto grass that's already cut. Paths don't count.
- A trip is each arrival at the heap with something in the bag, including the last.
- A square is left behind if it can be reached, has cut grass on one side and nothing within reach to cut on the opposite side, and isn't right in front of the mower. Such squares that touch are one strip.
- An unfinished route can be kept. The best route leaves the least grass, then ends at the heap, then wins on the chosen measure, then on time. A tie goes to the earlier route.
- Kept routes are numbered by their position, so deleting one renumbers those after it. The same route isn't kept twice.
- Redrawing cuts the current walk back to the part that still fits. A kept route that no longer fits stays in the list, and can't be the best. If none fits, the numbered map says so in place of the old route.
- Opening a kept route or a lawn.json whose walk doesn't fit gives the part that does. She's warned whenever a walk is cut back, or redrawing spoils a kept route.
- Undo goes back to when the program was started.
- A map that's no longer right for what she has drawn is removed before anything is saved, even if lawn.json then can't be. So a map that changes is a new file, and doesn't keep the old one's permissions.
- Only one copy of the program can have a lawn open. A damaged lawn.json is reported and left alone. If the lawn can't be saved at exit, it's printed.
