// The state of the interface, and what the groundskeeper can do to it. There are no ports here.
import ./fit { explain, is_longest_fit }
import ./folder { map_file }
import ./grounds { BagSize, Forbidden, Ground, Grounds, ground_at }
import ./lawn { Lawn, keeps_all_of, route_name }
import ./lemmas
import ./pages
import ./paper { turned }
import ./plan { Plan }
import ./reversing { Irreversible, can_reverse, has_reversed, reverse_kept }
import ./rules
import ./score { Measure }
import ./search
import ./square { Area, Direction, Square }
import ./square_list { list_squares }
import ./suggestion { Suggestion }

pub table Screen | title: Str | key: Char {
  draw           | "Draw"     | '1'
  walk           | "Walk"     | '2'
  compare        | "Compare"  | '3'
}

pub type App {
  pub readonly lawn: Lawn,
  pub screen: Screen = :draw,
  // For undo: the plan from before each change, and the screen on which it was made.
  history: List<(Frozen<Plan>, Screen)> = [],
  // Goes up whenever the plan changes.
  pub readonly revision: Int = 0,
  // What came of the last key, in the order that it happened. The next key clears them.
  pub notices: List<Text> = [],
  pub cursor: Square,
  // The other corner of the rectangle that's being marked.
  pub corner: Square? = none,
  // What the next slope will forbid. Up and down a bank is the usual danger.
  pub slope: Forbidden = Forbidden { north: true, south: true },
  pub is_choosing_slope: Bool = false,
  // It carries on from the walk, so any other change to the plan drops it.
  pub readonly suggestion: Frozen<Suggestion>? = none,
  // The lines of the list of squares that are out of reach, while that's open.
  pub listing: Frozen<List<Text>>? = none,
  // A position among the kept routes.
  pub selected: Size = 0,
  // The numbered map's pages, if they've been counted since the plan last changed.
  counted_pages: Int? = none,
}
  // A suggestion that's on show is never out of date.
  claim if @suggestion is some(suggestion) {
    suggestion.finishes(@lawn.plan.grounds, @lawn.plan.walk)
  }

  // Nor is the number of pages.
  claim if @counted_pages is some(count) { count == pages.count_in(@lawn.numbered_map()) }

  // Saving waits for a new revision, so no change can go without one.
  claim every method {
    @revision > old @revision or (@revision == old @revision and identical(@lawn, old @lawn))
  }

pub fn App.new(take plan: Plan) -> App {
  cursor = plan.grounds.heap
  step_count = plan.walk.size
  var app = App { lawn: Lawn.new(plan), cursor }
  app.warn_if_cut_back(step_count)
  app
}

// Says whether she has changed anything since opening the lawn, even if she has undone it.
pub fn App.has_been_changed(self) -> Bool {
  // Ctrl-Z's claim relies on this.
  claim if @revision > 0 { result }

  @revision > 0
}

// Every change that she makes goes through here, and is one step to undo. If a caller has already
// worked out the plan's lawn, it passes that too, so that no route is walked twice.
fn App.change_to(edit self, take plan: Plan, take worked_out: Lawn? = none) {
  claim keeps_all_of(@lawn.plan, old plan)
  claim if old plan != old @lawn.plan {
    @history.size == old @history.size + 1
      and if old worked_out is some(lawn) and identical(lawn.plan, old plan) {
        identical(@lawn.plan, old plan)
      }
  }

  proof lemmas.fewer_steps_fit(@lawn.plan.grounds, @lawn.plan.walk)
  if plan == @lawn.plan { return }
  @history.push((Frozen.of(@lawn.plan), @screen))
  @set_plan(plan, worked_out else @lawn)
}

// This is the part of a change that undo shares. What `lawn` has worked out is used again.
fn App.set_plan(edit self, take plan: Plan, take lawn: Lawn) {
  has_routes = not plan.walk.is_empty() or not plan.kept.is_empty()
  if has_routes and plan.grounds.heap != @lawn.plan.grounds.heap {
    @tell("Routes moved with the heap.")
  }

  lawn.change_to(plan)
  @lawn = lawn
  @suggestion = none
  @counted_pages = none
  @revision += 1
}

// Goes back to the screen of the change, so that nothing is undone out of sight.
pub fn App.undo(edit self) {
  (earlier, screen) = @history.pop() else return @tell("There's nothing to undo.")
  @screen = screen
  @set_plan(earlier.into_owned(), @lawn)
}

fn App.tell(edit self, notice: Str) { @notices.push(notice) }

fn App.warn_if_cut_back(edit self, steps_wanted: Size) {
  if @lawn.plan.walk.size < steps_wanted { @tell("Your walk was cut back to what fits.") }
}

// ## Drawing

pub fn App.move_cursor(edit self, direction: Direction) { @cursor = @cursor.next(direction) }

pub fn App.toggle_corner(edit self) {
  @corner = if @corner is none { @cursor } else { none }
}

pub fn App.selection(self) -> Area { Area.between(@corner else @cursor, @cursor) }

// Erases if `ground` is none.
pub fn App.paint(edit self, ground: Ground?) {
  area = @selection()
  @corner = none
  if area == Area.between(@lawn.plan.grounds.heap, @lawn.plan.grounds.heap) {
    return @tell("That's the heap. Move it first, with h.")
  }

  @redraw((edit drawn) => drawn.paint(area, ground))
}

pub fn App.paint_slope(edit self) {
  @is_choosing_slope = false
  @paint(:slope(@slope))
}

pub fn App.move_heap(edit self) {
  claim @lawn.plan.grounds.heap == old @cursor
  claim every square: Square {
    ground_at(@lawn.plan.grounds, square) == ground_at(old @lawn.plan.grounds, square)
  }

  square = @cursor
  @corner = none
  @redraw((edit drawn) => drawn.move_heap(square))
}

pub fn App.resize_bag(edit self, change: Int) {
  wanted = @lawn.plan.grounds.bag_size + change
  bag_size = BagSize.of(wanted) else return @tell("A bag can't hold {wanted} squares.")
  @redraw((edit drawn) => drawn.set_bag_size(bag_size))
}

fn App.redraw(edit self, change: fn(edit Grounds)) {
  // No kept route is lost, and nor is any of the walk that still fits.
  claim @lawn.plan.kept == old @lawn.plan.kept
  claim is_longest_fit(@lawn.plan.walk, @lawn.plan.grounds, old @lawn.plan.walk)

  var plan = @lawn.plan
  plan.grounds.edit_value(change)
  steps_before = plan.walk.size
  fitted_before = @lawn.kept.map(kept => kept is :fits(_))
  @change_to(plan)
  for position, kept in @lawn.kept {
    if fitted_before[position] and kept is :stops(_) {
      @tell("A kept route no longer fits.")
      break
    }
  }

  @warn_if_cut_back(steps_before)
}

// ## Walking

fn App.walk_on(edit self, steps: [Direction]) {
  claim identical(@lawn.plan.grounds, old @lawn.plan.grounds)
  claim @lawn.plan.kept == old @lawn.plan.kept
  claim if rules.fits(
    @lawn.plan.grounds,
    rules.trail_of(@lawn.plan.grounds, old @lawn.plan.walk.value + steps),
  ) {
    @lawn.plan.walk.value == old @lawn.plan.walk.value + steps
  }

  var plan = @lawn.plan
  plan.walk.edit_value(walk => walk.extend(steps))

  @change_to(plan)
}

pub fn App.step(edit self, direction: Direction) {
  spec further = (old @lawn).plan.walk.value + [direction]
  claim if rules.fits(@lawn.plan.grounds, rules.trail_of(@lawn.plan.grounds, further)) {
    @lawn.plan.walk.value == further
  } else {
    identical(@lawn, old @lawn)
  }

  if @lawn.stop_for(direction) is some(stop) {
    return @tell("The mower can't go {direction.name}: {explain(stop)}.")
  }

  @walk_on([direction])
}

// Takes a step straight ahead, and more for as long as there's uncut grass in front.
pub fn App.mow_on(edit self) {
  heading = @lawn.walk.route.heading else return @tell("Set off with an arrow first.")
  if @lawn.stop_for(heading) is not none { return @step(heading) }

  // The lawn cuts this back if the bag fills, or a slope is in the way.
  route = @lawn.walk.route
  var steps: List<Direction> = [heading], ahead = route.at.next(heading).next(heading)
  while route.is_uncut(ahead) {
    steps.push(heading)
    ahead = ahead.next(heading)
  }

  @walk_on(steps)
}

pub fn App.go_to_heap(edit self) {
  @walk_on(search.way_to_heap(@lawn.walk.route) else panic("a lawn's walk has a way back"))
}

pub fn App.start_over(edit self) { @change_to(Plan { ..@lawn.plan, walk: Frozen.of([]) }) }

// ## Finishing

pub fn App.suggest(edit self) {
  claim @suggestion is not none or rules.is_finished(@lawn.plan.grounds, @lawn.walk.route.trail)

  suggestion = Suggestion.to_finish(@lawn.walk.route, @lawn.plan.best_by)
  if not suggestion.left_out.is_empty() { @list_out_of_reach() }
  if suggestion.steps.size == @lawn.plan.walk.size {
    return @tell("This route is already finished.")
  }

  @suggestion = Frozen.of(suggestion)
  @cursor = @lawn.walk.route.at
}

pub fn App.drop_suggestion(edit self) { @suggestion = none }

pub fn App.take_suggestion(edit self) {
  claim if old @suggestion is some(suggestion) {
    @lawn.plan.walk.value == suggestion.steps
      and rules.is_finished(@lawn.plan.grounds, @lawn.walk.route.trail)
  }

  suggestion = @suggestion else return
  @walk_on(suggestion.steps[@lawn.plan.walk.size..])
}

pub fn App.take_next_stretch(edit self) {
  suggestion = @suggestion else return
  proof lemmas.fewer_steps_fit(@lawn.plan.grounds, suggestion.steps)
  @walk_on(suggestion.next_stretch(@lawn.plan.walk.size))
  @cursor = @lawn.walk.route.at
  if @lawn.plan.walk.size < suggestion.steps.size { @suggestion = suggestion }
}

pub fn App.list_out_of_reach(edit self) {
  lines = list_squares(
    @lawn.plan.grounds.bounds(),
    @lawn.plan.grounds.squares.keys(),
    square => @lawn.reach.reason(square)?.text,
  )
  if lines.is_empty() { return @tell("All of the grass can be reached.") }
  @listing = Frozen.of(lines)
}

// ## Comparing

pub fn App.keep(edit self) {
  var plan = @lawn.plan
  if plan.walk.is_empty() { return @tell("There's no route to keep yet.") }
  if plan.kept.find(plan.walk) is some(position) {
    return @tell("That's already kept as {route_name(position)}.")
  }

  @selected = plan.kept.size
  plan.kept.push(plan.walk)
  @change_to(plan)
  @tell("Kept as {route_name(@selected)}. {@verdict()}")
}

fn App.verdict(self) -> Text {
  best = @lawn.best() else return ""
  "{route_name(best)} is best, and is the one in {map_file}."
}

pub fn App.change_measure(edit self, by: Int) {
  best_by = Measure.all[(Int(@lawn.plan.best_by) + by).floor_mod(Measure.all.size)]
  @change_to(Plan { ..@lawn.plan, best_by })
  @tell(@verdict())
}

// Counting means laying the pages out, which is too slow to do whenever the screen is drawn.
pub fn App.page_count(edit self) -> Int {
  claim result == pages.count_in(@lawn.numbered_map())

  count = @counted_pages else pages.count_in(@lawn.numbered_map())
  @counted_pages = count
  count
}

pub fn App.turn_paper(edit self) {
  // The paper changes, and the routes and what they're judged by don't.
  claim @lawn.plan.paper != old @lawn.plan.paper
  claim @lawn.plan == Plan { ..old @lawn.plan, paper: @lawn.plan.paper }

  @change_to(Plan { ..@lawn.plan, paper: turned(@lawn.plan.paper) })
}

// If the route doesn't fit any more, this opens the part that does.
pub fn App.open_selected(edit self) {
  walk = @lawn.plan.kept.get(@selected) else return
  @change_to(Plan { ..@lawn.plan, walk })
  @warn_if_cut_back(walk.size)
  @screen = :walk
}

pub fn App.reverse_selected(edit self) {
  claim @selected == old @selected
  claim if can_reverse(old @lawn.plan, @selected) {
    has_reversed(@lawn.plan, old @lawn.plan, @selected) and @history.size == old @history.size + 1
  } else {
    identical(@lawn, old @lawn) and identical(@history, old @history)
  }

  if @selected >= @lawn.kept.size { return }
  name = route_name(@selected)
  var lawn = @lawn
  reverse_kept(edit lawn, @selected) catch reason { return @tell(why_not_reversed(name, reason)) }

  // So this is a change, and there's something to undo.
  prove lawn.plan.kept[@selected] != @lawn.plan.kept[@selected]
  @change_to(lawn.plan, worked_out: lawn)
  @tell("Reversed {name}. {@verdict()}")
}

fn why_not_reversed(name: Str, reason: Irreversible) -> Text {
  match reason {
    :does_not_fit => "{name} doesn't fit the grounds now, so it can't be reversed."
    :no_difference => "Reversing {name} makes no difference."
    :already_kept(other) => "The reverse of {name} is already kept as {route_name(other)}."
    :would_not_fit(stop) => "{name} can't be reversed: {explain(stop)}."
    :kept_twice(other) => "{name} is also kept as {route_name(other)}. Delete one of them first."
  }
}

pub fn App.delete_selected(edit self) {
  var plan = @lawn.plan
  if @selected >= plan.kept.size { return }
  _ = plan.kept.remove(@selected)
  @change_to(plan)
  @tell("Deleted. Press u to bring it back.")
}
