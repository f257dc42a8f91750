# Notes

## Rules that must always hold
These are in the groundskeeper's words.
1. No route overfills the bag, crosses a slope in a direction that I've forbidden, or goes over a bed or off the grounds, whether it's walked by hand or suggested.
2. Only the first pass over a square adds clippings.
3. Wherever I've walked to, a suggested finish cuts every uncut square that can be reached, and lists exactly the others.
4. The numbered map shows the best route that I've kept, and it's right for the grounds as they're drawn now.
5. No page is ever wider or longer than its paper.
6. Every square that's cut has its arrow or star just once, in its own load's map.
7. The loads' directions, in order, are the best route step for step, and their squares and times add up to the route's.
8. Moving the heap never changes the ground. Moving it anywhere and back gives me the same grounds and the same numbered map.
9. After a route is reversed, each of its loads cuts just the squares that it cut before. Reversing it again gives me the same route and the same numbered map as I had.
10. What I've drawn and kept is still there next week. When Ctrl-Z gives me the shell, the saved lawn and its map already have every change that I've made.
11. The folder never holds a numbered map that's wrong for the lawn saved beside it, unless I've been told so. If the old map can't be removed, my lawn is saved all the same. Should the program die before it can tell me, the map is mended or I'm told when I next open the lawn.
12. A save never destroys a lawn that this window hasn't seen.
13. I'm told "Not saved" only when something isn't.

## Other rules
These are the ones that neither SPEC.md nor README.md gives.

### Drawing
- There's one heap. Its square forbids nothing and has nothing to cut while the heap is there. A rectangle that takes it in paints or erases the ground beneath, but painting its square alone is refused. In a new lawn it stands on grass.
- A route is its steps from the heap, so moving the heap moves every route with it. If there's a walk or a kept route she's told so, even when it's undo that moves the heap.
- A walk that doesn't fit is cut back to the part that does, whether she has redrawn the grounds, opened a kept route or opened the lawn. A kept route that no longer fits stays in the list, and can't be the best. She's warned whenever a walk is cut back, or redrawing spoils a kept route.

### Walking and scoring
- Reachable means there and back: the mower can get to the square, and back to the heap, within the rules.
- Crossing a slope is any step onto it or off it. Turning on the spot is allowed.
- A turn is a quarter turn, so an about-turn counts as two. Setting off is free.
- Repeated ground is each step onto grass that's already cut. Paths don't count.
- A trip is each arrival at the heap with something in the bag, including the last.
- A square is left behind if it can be reached, has cut grass on one side and nothing within reach to cut on the opposite side, and isn't right in front of the mower. Such squares that touch are one strip.

### Kept routes
- An unfinished route can be kept, but the same route isn't kept twice. Kept routes are numbered by their position, so deleting one renumbers those after it.
- An outing that cuts nothing is reversed like any other. A reversed route takes the old one's place and number, stays selected, and is scored afresh. She's told that it's reversed, and which route is best. It's one change to undo.
- A refusal to reverse gives the first of these reasons that applies: the route doesn't fit now; it would give the very same steps; the result is already kept, as a route that's named; the result would cross a slope in a forbidden direction; the route is itself kept twice. With no kept route, `r` does nothing.

### Undo and saving
- Undo goes back to when the program was started. It covers every change to the lawn, including the choice of paper.
- Only one copy of the program can have a folder open. A damaged lawn.json is reported on opening, and left alone.
- A change made elsewhere is noticed at the next save, and the screen then says that the lawn isn't saved because it was changed elsewhere. Once she has changed anything, every Ctrl-Z is a save.
- A lawn.json that's damaged or gone has been changed elsewhere. Lawns are compared by what's in them, so a copy or another layout of the same lawn is no change, and nor is the very lawn that's being saved. If lawn.json can't be read, it and its map are left alone too.
- A map that's no longer right for what she has drawn is removed before anything is saved, even if lawn.json then can't be written. So a map that changes is a new file, and doesn't keep the old one's permissions. If it can't be removed, the failure's message says that it may be out of date.
- A map that's already right isn't written again. If the saved lawn is right too, nothing is written, so read-only files are no failure. Otherwise lawn.json has to be written, even if only the map is missing.
- A map that's a symbolic link is replaced at the next save, and opening the lawn is one. A hard link is replaced once the map has to change. The notice of either stays on the screen until she quits, and is then printed to standard error, even after Ctrl-C or a failed save.

### The numbered map's pages
- Each page begins with a line like "Route 1, page 2 of 4". If no kept route fits, the file is just a line that says so, which counts as one page.
- The whole job has the summary, the key, the page where each load starts, an overview, the slopes and what's not cut. The overview maps all the grounds, and a square that's cut shows the last digit of its load's number. The key is printed just once, on page 1.
- A load ends with each trip. Steps after the last trip are one more load if they cut anything, and else belong to the load before. A route with no trip is one load. A turn belongs to the step that follows it.
- A load has a heading with its squares and time, then its map, its slopes and its directions. If it cuts something and has no trip, the heading says that the bag isn't emptied.
- A load's map is the smallest rectangle that holds what it cuts, and one square more on each side, within the overview's edges. A load that cuts nothing has none. Stretches' numbers run on from load to load. Grass that an earlier load cut is `.`, grass for a later one is `"`, and grass that's never cut is `x`.
- A load gives the forbidden directions of just the slopes that its printed panels show or that it goes over, even on the way there or back.
- A load starts on a new page, unless all of it fits on the rest of the current one. A page that carries a load on says which in its second line.
- A map that's too wide, or too tall to go on a page under its heading, is split into panels of about equal size that don't overlap. Each is whole on one page, and has the whole grounds' row and column numbers. A load leaves out the panels in which it cuts nothing, and the overview leaves out none.
- A long line wraps at a space, but never just before a number, so a direction keeps its count and a row or column its number. A line of directions stays on one page unless it's longer than a page can hold.
