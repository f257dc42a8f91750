# Notes

## Open questions about the spec
- **Has a lawn been "changed elsewhere" if its lawn.json is just gone?** It's no longer what the window last read or wrote, so I took it that it has: nothing is written until it's put back, and quitting prints the lawn. It may be halfway through a restore, or the folder may be a new lawn's. The other choice is to write it again.

## Rules that must always hold
1. No route overfills the bag.
2. No route crosses a slope in a direction that I've forbidden, or goes over a bed or off the grounds.
3. Only the first pass over a square adds clippings.
4. Wherever I've walked to, a suggested finish cuts every uncut square that can be reached, and lists exactly the others.
5. The numbered map shows the best route that I've kept, and it's right for the grounds as they're drawn now.
6. What I've drawn and kept is still there next week.
7. Moving the heap never changes the ground. Moving it anywhere and back gives me the same grounds and the same numbered map.
8. The folder never holds a numbered map that's wrong for the lawn saved beside it, unless I've been told so. If the old map can't be removed, my lawn is saved all the same. Should the program die before it can tell me, the map is mended or I'm told when I next open the lawn.
9. No page is ever wider or longer than its paper.
10. Every square that's cut has its arrow or star just once, in its own load's map.
11. The loads' directions, in order, are the best route step for step, and their squares and times add up to the route's.
12. After a route is reversed, each of its loads cuts just the squares that it cut before.
13. Pressing `r` twice gives me the same route and the same numbered map as I had.
14. A save never destroys a lawn that this window hasn't seen.
15. When Ctrl-Z gives me the shell, the saved lawn and its map have every change that I've made.
16. I'm told "Not saved" only when something isn't.

## Other rules
- Reachable means there and back: the mower can get to the square, and back to the heap, within the rules. A square that would strand it is listed with the reason, and isn't cut.
- Every route starts at the heap, and a finished one ends there.
- Steps by hand obey the same rules as suggestions, since any route may be handed to the helper.
- Crossing a slope is any step onto it or off it. Turning on the spot is allowed.
- The program is meant for lawns of up to 120 by 80 squares. Larger ones still open and work, and may be slow.
- There's one heap, and it only covers its square, which forbids nothing and has nothing to cut while the heap is there. A rectangle that takes it in paints or erases the ground beneath, but painting its square alone is refused. In a new lawn it stands on grass.
- A route is its steps from the heap, so moving the heap moves every route with it. If there's a walk or a kept route she's told so, even when it's undo that moves the heap.
- A step is refused if the mower couldn't get back to the heap afterward, so there's always a finish to suggest.
- A turn is a quarter turn, so an about-turn counts as two. Setting off is free.
- Repeated ground is each step onto grass that's already cut. Paths don't count.
- A trip is each arrival at the heap with something in the bag, including the last.
- A square is left behind if it can be reached, has cut grass on one side and nothing within reach to cut on the opposite side, and isn't right in front of the mower. Such squares that touch are one strip.
- An unfinished route can be kept. The best route leaves the least grass, then ends at the heap, then wins on the chosen measure, then on time. A tie goes to the earlier route.
- Kept routes are numbered by their position, so deleting one renumbers those after it. The same route isn't kept twice.
- An outing is the steps from leaving the heap to next arriving there, even if it cuts nothing. Reversing a kept route walks each outing backwards over the same squares. The outings stay in their order, and any steps after the last arrival stay as they are.
- A reversed route takes the old one's place and number, stays selected, and is scored afresh. She's told that it's reversed, and which route is best. It's one change to undo.
- Reversing is refused, with nothing to undo, for the first of these reasons that applies: the route doesn't fit now; it would give the very same steps; the result is already kept, as a route that's named; the result would cross a slope in a forbidden direction; the route is itself kept twice. With no kept route, `r` does nothing.
- Redrawing cuts the current walk back to the part that still fits. A kept route that no longer fits stays in the list, and can't be the best. If none fits, the numbered map says so in place of the old route.
- Opening a kept route or a lawn.json whose walk doesn't fit gives the part that does. She's warned whenever a walk is cut back, or redrawing spoils a kept route.
- Undo goes back to when the program was started.
- A map that's no longer right for what she has drawn is removed before anything is saved, even if lawn.json then can't be written. So a map that changes is a new file, and doesn't keep the old one's permissions.
- A map that's already right isn't written again. If the saved lawn is right too, nothing is written, so read-only files are no failure. Otherwise lawn.json has to be written, even if only the map is missing.
- A numbered map that's a symbolic link is replaced at the next save, and opening the lawn is one. A hard link is replaced, with the same notice, once the map has to change. The notice stays on the screen until she quits, and is then printed to standard error, even after Ctrl-C or a failed save.
- Only one copy of the program can have a folder open. A damaged lawn.json is reported and left alone. If the lawn can't be saved at exit, it's printed.
- A change made elsewhere is noticed at the next save. Once she has changed anything, every Ctrl-Z is a save. Lawns are compared by what's in them, so a copy or another layout of the same lawn is no change, and nor is the very lawn that's being saved. A lawn.json that's damaged or gone is a change. If it can't be read, it and its map are left alone too.

### The numbered map's pages
- They're plain ASCII, with form feeds between them, and each begins with a line like "Route 1, page 2 of 4". If no kept route fits, the file is just the line that says so, which counts as one page.
- Upright paper holds 60 lines of 80 characters, and sideways paper 40 lines of 120. The choice is saved with the lawn and can be undone. New and old lawns start upright.
- The whole job comes first: the summary, the key, the page where each load starts, an overview, the slopes and what's not cut. The overview maps all the grounds, and a square that's cut shows the last digit of its load's number. The key is printed just once, on page 1.
- A load ends with each trip. Steps after the last trip are one more load if they cut anything, and else belong to the load before. A route with no trip is one load. A turn belongs to the step that follows it.
- A load has a heading with its squares and time, then its map, its slopes and its directions. If it cuts something and has no trip, the heading says that the bag isn't emptied.
- A load's map is the smallest rectangle that holds what it cuts, and one square more on each side, within the overview's edges. A load that cuts nothing has none. Stretches' numbers run on from load to load. Grass that an earlier load cut is `.`, grass for a later one is `"`, and grass that's never cut is `x`.
- A load gives the forbidden directions of just the slopes that its printed panels show or that it goes over, even on the way there or back.
- A load starts on a new page, unless all of it fits on the rest of the current one. A page that carries a load on says which in its second line.
- A map that's too wide, or too tall to go on a page under its heading, is split into panels of about equal size that don't overlap. Each is whole on one page, and has the whole grounds' row and column numbers. A load leaves out the panels in which it cuts nothing, and the overview leaves out none.
- A long line wraps at a space, but never just before a number, so a direction keeps its count and a row or column its number. A line of directions stays on one page unless it's longer than a page can hold.
- On 120 by 80, changes are saved within a second, pages included.
