// The state of the interface, and what the groundskeeper can do to it. There are no ports here.
import ./grounds { BagSize, Forbidden, Ground, Grounds }
import ./lawn { Lawn }
import ./plan { Plan }
import ./square { Area, Direction, Square }

pub data App {
  lawn: Lawn,
  // The plans from before each change, for undo.
  history: List<Frozen<Plan>> = [],
  // Goes up whenever the plan changes.
  revision: Int = 0,
  save_problem: Text? = none,
  // What came of the last key.
  notice: Text = "",
  cursor: Square,
  // The other corner of the rectangle that's being marked.
  corner: Square? = none,
  // What the next slope will forbid. Up and down a bank is the usual danger.
  slope: Forbidden = Forbidden { north: true, south: true },
  is_choosing_slope: Bool = false,
}

pub fn App.new(take plan: Plan) -> App {
  cursor = plan.grounds.heap
  App { lawn: Lawn.new(plan), cursor }
}

// Every change to the plan goes through here or through `undo`.
fn App.change_to(edit self, take plan: Plan) {
  if plan == @lawn.plan { return }
  @history.push(Frozen.of(@lawn.plan))
  @lawn.change_to(plan)
  @revision += 1
}

pub fn App.undo(edit self) {
  earlier = @history.pop() else return @tell("There's nothing to undo.")
  @lawn.change_to(earlier.into_owned())
  @revision += 1
}

fn App.tell(edit self, notice: Str) { @notice = notice }

// ## Drawing

pub fn App.move_cursor(edit self, direction: Direction) { @cursor = @cursor.next(direction) }

pub fn App.toggle_corner(edit self) {
  @corner = if @corner is none { @cursor } else { none }
}

pub fn App.selection(self) -> Area { Area.between(@corner else @cursor, @cursor) }

// Erases if `ground` is none.
pub fn App.paint(edit self, ground: Ground?) {
  area = @selection()
  @corner = none
  if area == Area.between(@lawn.plan.grounds.heap, @lawn.plan.grounds.heap) {
    return @tell("That's the heap. Move it first, with h.")
  }

  @redraw((edit drawn) => drawn.paint(area, ground))
}

pub fn App.paint_slope(edit self) {
  @is_choosing_slope = false
  @paint(:slope(@slope))
}

pub fn App.move_heap(edit self) {
  square = @cursor
  @corner = none
  @redraw((edit drawn) => drawn.move_heap(square))
}

pub fn App.resize_bag(edit self, change: Int) {
  wanted = @lawn.plan.grounds.bag_size + change
  bag_size = BagSize.of(wanted) else return @tell("A bag can't hold {wanted} squares.")
  @redraw((edit drawn) => drawn.set_bag_size(bag_size))
}

fn App.redraw(edit self, change: fn(edit Grounds)) {
  var plan = @lawn.plan
  plan.grounds.edit_value(change)
  @change_to(plan)
}
