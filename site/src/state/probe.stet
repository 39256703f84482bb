// The integers that are being tried, and the part of the map that's in view.
import ../rules/budgets { TooHard }
import ../rules/conditions { Condition, Point }
import ../rules/regions
import ../rules/tracing { Trace }
import ../rules/viewport { Viewport }
import ./desk

pub var picked: Point? = none

// The case whose heading is under the pointer. The map fades all that's outside it.
pub var pointed_at: Int? = none

// The map stays around this point until a pick falls outside it.
var anchor: Point? = none
var wanted_across: Char? = none
var wanted_up: Char? = none

live smallest_allowed = smallest_satisfying(desk.skeleton.condition)
live center = @anchor else @smallest_allowed else Point {}

pub live current = @picked else @center
pub live trace = @picked.map(point => tracing.trace(desk.skeleton, point)) else Trace {}

pub live across = choose(@wanted_across, desk.variables)
pub live up = choose(@wanted_up, desk.variables.filter(variable => variable != @across))
pub live in_view: Viewport? = @across.map(it => viewport.around(desk.skeleton, @center, it, @up))

task start_afresh {
  restart on desk.open_id

  clear()
  @pointed_at = none
}

fn smallest_satisfying(condition: Condition) -> Point? {
  var budget = budgets.unlimited()
  regions.everything().within(condition, edit budget).example() catch TooHard {} { none }
}

fn choose(wanted: Char?, variables: [Char]) -> Char? {
  variables.first_where(variable => variable == wanted) else variables.first()
}

pub fn pick(point: Point) {
  @picked = point
  if @in_view is some(shown) and not shown.shows(point) { @anchor = point }
}

pub fn set_axes(across_variable: Char?, up_variable: Char?) {
  @anchor = @picked
  (@wanted_across, @wanted_up) = (across_variable, up_variable)
}

pub fn point_at(id: Int?) { @pointed_at = id }

pub fn clear() { (@picked, @anchor) = (none, none) }
