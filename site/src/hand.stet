// The player's hand: the tool that's in it, where its ring is, and the drag that it's making.
// Everything that begins or ends a drag is in this file, and so is whether Undo may run.
//
//   Holder      Takes the drag at       Lets go at
//   a pointer   its press               its release, its interruption, or another press
//   the keys    an arrow with Shift     Shift's release, the map's loss of focus, or a press
//
// The marsh takes a drag as a row of strokes. A change of tool breaks that row at the next stroke,
// and what follows is a new drag.
import shading { Vec2 }
import ./display
import ./rules/bay
import ./rules/tools { Stroke, Tool }
import ./viewing

// A press becomes a drag after this many cells. Until then it may be the start of a pinch.
const shortest_first_stroke = 1.5

// An arrow key moves the ring by this many cells.
const key_step = 2.0

// The keys hold only the tool that they took the drag with. A pointer holds whichever is in hand.
type Holder = nobody | pointer(Grip) | keys(Tool)

// `at` is where the pointer's next stroke starts.
data Grip { pointer: Int, at: Vec2, has_moved: Bool = false }

// What the player has asked of the marsh since the last frame.
pub type Request = draw(Stroke) | undo

// With no tool, a drag moves the map.
pub var tool: Tool? = Tool.reeds
pub var ring: Vec2? = none
pub var has_used_tool = false
var holder = Holder.nobody
var requests: List<Request> = []
var marsh_can_undo = false

// The end of the row of strokes, for as long as the marsh is waiting for more.
var last_stroke: Stroke? = none

pub fn choose(chosen: Tool?) { @tool = chosen }

pub fn take_requests() -> List<Request> { replace(edit @requests, []) }

// A new bay has no strokes to add to. A pointer that's still down starts a new drag there.
pub fn forget_bay() {
  @last_stroke = none
  @has_used_tool = false
  if not is_gripped() { @holder = :nobody }
}

// ---- Who holds the drag ----

pub fn is_gripped() -> Bool { @holder is :pointer(_) }

fn is_held_by_keys() -> Bool { @holder is :keys(held) and held == @tool }

// Whatever began a drag keeps it to the end, and no other pointer counts until it presses.
pub fn obeys(pointer: Int) -> Bool {
  if @holder is :pointer(grip) { grip.pointer == pointer } else { not is_held_by_keys() }
}

// A press or a key from before the map showed uses no tool.
fn may_start(time_stamp: F64) -> Bool { @tool is not none and display.had_shown_by(time_stamp) }

// No row of strokes starts without a GPU, but one that has started goes on.
fn may_stroke() -> Bool { display.has_gpu == true or @last_stroke is not none }

fn let_go() {
  end_strokes()
  @holder = :nobody
}

// ---- A pointer ----

// Any press ends a drag. The main button or a finger begins one, if no other pointer is down.
pub fn press(event: PointerEvent, at: Vec2, is_alone: Bool) {
  let_go()
  if event.button == 0 and is_alone and may_start(event.time_stamp) {
    @holder = :pointer(Grip { pointer: event.id, at })
  }
}

// The rest are for a pointer that the hand obeys. If the keys had a drag, then their tool has been
// changed, and the ring is the pointer's from here on.
pub fn point(at: Vec2?) {
  @ring = at
  if not is_gripped() { @holder = :nobody }
}

pub fn slide(to: Vec2) {
  :pointer(grip) = @holder else return
  if not grip.has_moved and (to - grip.at).length() < shortest_first_stroke { return }
  stroke(grip.at, to)
  @holder = :pointer(Grip { ..grip, at: to, has_moved: true })
}

// However short a press was, it makes a stroke.
pub fn release(at: Vec2) {
  if @holder is :pointer(grip) { stroke(grip.at, at) }
  let_go()
}

pub fn interrupt() { let_go() }

// ---- The keys ----

// An arrow moves the ring, and drags the tool while Shift is held. Enter and Space have no heading,
// and dab with it between drags. Returns where the ring is, unless the key was ignored.
pub fn press_key(key: KeyEvent, heading: Vec2) -> Vec2? {
  if is_gripped() or not may_start(key.time_stamp) { return none }
  from = if is_held_by_keys() { try @ring } else { viewing.window.in_view_or_middle(@ring) }
  to = (from + heading * key_step).max(Vec2.zero()).min(bay.size)
  @ring = to
  if heading == Vec2.zero() {
    if not key.repeat and not is_held_by_keys() { dab(to) }
  } else if key.shift and may_stroke() {
    stroke(from, to)
    @holder = :keys(try @tool)
  }

  to
}

// No key ends a drag that a pointer holds.
pub fn release_keys() {
  if not is_gripped() { let_go() }
}

fn dab(at: Vec2) {
  let_go()
  stroke(at, at)
  let_go()
}

// ---- Strokes ----

// It's made at the next frame. It adds to the row only if it goes on from the same place with the
// same tool.
fn stroke(from: Vec2, to: Vec2) {
  held = @tool else return
  if not may_stroke() { return }
  if @last_stroke is some(last) and (last.tool != held or last.to != from) { end_strokes() }
  next = Stroke { tool: held, from, to, is_held: true }
  @requests.push(:draw(next))
  @last_stroke = next
  @has_used_tool = true
}

fn end_strokes() {
  last = @last_stroke.take() else return
  @requests.push(:draw(Stroke { tool: last.tool, from: last.to, to: last.to }))
}

// ---- Undo ----

// A drag begins at the press, though the marsh hears of it only at its first stroke.
live is_free = @holder == :nobody

pub live can_undo = @is_free and @marsh_can_undo

pub fn note_offer(can_undo_now: Bool) { @marsh_can_undo = can_undo_now }

// What the marsh offered may be a frame old. So this waits its turn behind any strokes, and then
// the marsh decides.
pub fn undo() {
  if @is_free { @requests.push(:undo) }
}
