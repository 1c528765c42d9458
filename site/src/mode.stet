// The page is either playing a lane or editing it, and only this file asks which. The map, the keys
// and the buttons that serve both go through here.
import ./building
import ./editor
import ./playback
import ./rules/design { Design }
import ./rules/geometry { Point }
import ./rules/migration { Leg }
import ./rules/plan { Plan }

pub type Input =
  | press(Point, reach: Int)
  | drag_to(Point)
  | release
  | let_go
  | undo
  | redo
  | remove
  | play

pub fn send(input: Input) {
  if editor.is_open { send_to_editor(input) } else { send_to_play(input) }
}

fn send_to_play(input: Input) {
  match input {
    :press(point, reach) => building.press(point, reach)
    :drag_to(point) => building.drag_to(point)
    :release => building.release()
    :let_go => building.let_go()
    :undo => building.undo_step()
    :redo => building.redo_step()
    :remove => building.remove_picked()
    :play => playback.play_or_pause()
  }
}

fn send_to_editor(input: Input) {
  match input {
    :press(point, reach) => editor.press(point, reach)
    :drag_to(point) => editor.drag_to(point)
    :release => editor.release()
    :let_go => editor.let_go()
    :undo => editor.undo_step()
    :redo => editor.redo_step()
    :remove => editor.remove_picked()
    :play => {}
  }
}

pub data Status {
  // The plan that's on the map, with its level, and the trip whose season the map is in.
  plan: Plan,
  season: Leg,
  is_dragging: Bool,
  can_undo: Bool,
  can_redo: Bool,
  can_remove: Bool,
}

pub live status = if editor.is_open { @editor_status } else { @play_status }

live play_status = Status {
  plan: building.shown,
  season: playback.season,
  is_dragging: building.is_dragging,
  can_undo: building.can_undo,
  can_redo: building.can_redo,
  can_remove: building.picked is not none,
}

live editor_status = Status {
  plan: editor.plan_left,
  season: :outward,
  is_dragging: editor.is_dragging,
  can_undo: editor.can_undo,
  can_redo: editor.can_redo,
  can_remove: editor.picked is not none,
}

// A part of the page that differs between the two. The map is outside any of these, so that it
// keeps its size and the focus when the editor opens or closes.
pub view ByMode(playing: view(), editing: view(Design)) {
  if editor.shown is some(design) { editing(design) } else { playing() }
}
