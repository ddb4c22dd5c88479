// What the mouse and the fingers do, and where they've been.
import browser
import ./gesture { Gesture, Hand }
import ./layout
import ./studio

data Sighting { at: F64 = 0.0, is_on_stage: Bool }

// Where the pointer was at each of the moves that were last reported together. The last of these
// says where it is now.
type Track = List<Sighting> where it.size > 0
var track: Track = [Sighting { is_on_stage: false }]

pub fn set_on_stage(is_so: Bool) { @track[@track.size - 1].is_on_stage = is_so }

fn is_on_stage_now() -> Bool { @track[@track.size - 1].is_on_stage }

// After a stall, a key is reported behind moves that were made later.
pub fn was_on_stage(time: F64) -> Bool {
  @track.last_where(sighting => sighting.at <= time)?.is_on_stage else is_on_stage_now()
}

pub fn act(event: PointerEvent, gesture: Gesture) {
  studio.act(:pointer(event.id), event.time_stamp, gesture)
}

// These are shares of the stage's width and height.
fn pointing(across: F64, down: F64) -> Gesture {
  :steer(:point(layout.pitch_at(down), layout.across_at(across)))
}

pub fn follow(event: PointerEvent) {
  act(event, pointing(event.x / event.width, event.y / event.height))
}

pub fn press(event: PointerEvent) {
  is_main_button = event.button == 0
  if not is_main_button { return }
  follow(event)
  act(event, :press)
}

pub fn release(event: PointerEvent) { act(event, :let_go) }

// A browser reports all the moves since the last frame as one, to whatever is under the last of
// them. A song needs each of the earlier ones that the stage would have had by itself.
pub fn retrace(stage: Element, merged: browser.PointerEvent) {
  if studio.recital is none { return }
  var moves = merged.get_coalesced_events() catch _ { return }
  target = merged.target?.as<Element>() else return
  captor = if target.has_pointer_capture(merged.pointer_id) { target } else { none }
  last = moves.pop() else merged
  earlier = moves.map(event => Move { event, is_on_stage: is_on(stage, event, captor) })
  keep_track(earlier, last.time_stamp)
  record_moves(stage, :pointer(merged.pointer_id), earlier)
}

data Move { event: browser.PointerEvent, is_on_stage: Bool }

// A pointer that's held counts as on whatever has captured it, wherever it goes.
fn is_on(stage: Element, event: browser.PointerEvent, captor: Element?) -> Bool {
  stage.is_same_node(captor else document.element_from_point(event.client_x, event.client_y))
}

fn keep_track(earlier: [Move], last_at: F64) {
  @track = earlier.map(move => Sighting {
    at: move.event.time_stamp,
    is_on_stage: move.is_on_stage,
  }) + [Sighting { at: last_at, is_on_stage: is_on_stage_now() }]
}

fn record_moves(stage: Element, by: Hand, moves: [Move]) {
  box = stage.get_bounding_client_rect()
  studio.record(moves.filter_map(move => {
    if not move.is_on_stage { return none }
    (x, y) = (move.event.client_x - box.x, move.event.client_y - box.y)
    studio.recital?.input(by, move.event.time_stamp, pointing(x / box.width, y / box.height))
  }))
}
