// Turns presses, drags and taps on the map into what the chosen tool does. aim.stet says what's
// under the pointer.
import extra/gestures
import ../rules/cities { City }
import ../world/hand { Hand, Target, Tool }
import ./aim { Pointer }
import ./game
import ./labels
import ./viewport

pub var hand = Hand {}
var pointers = gestures.Pointers.new()

// The city on which the pointer went down, if a drag from it would join it to another.
var pressed: City? = none

pub fn choose(tool: Tool) { (@hand, @pressed) = (Hand { tool }, none) }

pub fn let_go() { choose(@hand.tool) }

// A city that was picked may not be in a scene that has just opened, and with no fibers there's
// nothing to do but lay one.
pub fn begin_scene() {
  choose(if game.world.network.fibers.is_empty() { :fiber } else { @hand.tool })
}

task begin_first_scene { begin_scene() }

fn follow(event: PointerEvent) {
  point = viewport.point(event.x, event.y)
  pointer: Pointer = if event.touch { :finger } else { :mouse }
  @hand.at = viewport.lens.to_map(point)
  @hand.target = aim.target_at(game.world, labels.names, viewport.lens, pointer, point)
}

pub fn press(event: PointerEvent) {
  if event.button != 0 { return }
  @pointers.press(event)
  follow(event)
  @pressed = none
  if @pointers.count() > 1 { @hand.anchor = none }
  if @hand.tool.joins and @pointers.count() == 1 and @hand.target is :city(city) { @pressed = city }
}

pub fn move(event: PointerEvent) {
  if @pointers.move(event) is some(motion) {
    if @pressed is some(city) { @hand.anchor = city } else { viewport.follow(motion) }
  }

  follow(event)
}

pub fn lift(event: PointerEvent) {
  if event.button != 0 { return }
  is_tap = @pointers.lift(event)
  follow(event)
  if is_tap {
    tap(aim.target_of_tap(@pressed, @hand.target))
  } else if @pressed is some(from) {
    @hand.anchor = none
    if @hand.target is :city(to) and to != from { join(from, to) }
  }

  @pressed = none
  if event.touch { leave() }
}

pub fn scroll(event: PointerEvent) {
  event.prevent_default()
  viewport.follow(gestures.wheel(event, always_zooms: true))
}

pub fn cancel(event: PointerEvent) {
  @pointers.cancel(event)
  let_go()
}

// The keyboard's focus points at a city, as the pointer does.
pub fn aim_at(city: City) { (@hand.at, @hand.target) = (none, :city(city)) }

pub fn leave() { (@hand.at, @hand.target) = (none, :nothing) }

pub fn tap(target: Target) {
  match (@hand.tool, target) {
    (:connect | :fiber, :city(city)) => pick(city)
    (:connect, :fiber(_, some(id))) if @hand.anchor is none => game.inspect(id)
    (:converter, :city(city)) => game.toggle_converter(city)
    (:remove, :city(city)) => game.remove_converter(city)
    (:remove, :fiber(fiber, _)) => game.remove_fiber(fiber)
    else => @hand.anchor = none
  }
}

// The first city that's picked waits for a second. Picking it again lets it go.
fn pick(city: City) {
  match @hand.anchor.take() {
    none => @hand.anchor = city
    some(first) => if first != city { join(first, city) }
  }
}

fn join(from: City, to: City) {
  if @hand.tool == :fiber { game.lay_fiber(from, to) } else { game.request(from, to) }
}
