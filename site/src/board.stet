// The picture of the field. The scenery seldom changes, so it has a canvas of its own underneath.
import browser
import ./building
import ./controls
import ./editor
import ./game
import ./hints
import ./mode { ByMode }
import ./paint/brush { Pen, fresh_pen }
import ./paint/handles
import ./paint/scenery
import ./paint/scenes
import ./paint/works
import ./playback
import ./rules/design { Design }
import ./rules/joints { Joinery }

var pixels = 1200

// Joinery compares every barrier with every other, so it follows only the plan.
live plan = mode.status.plan
live joinery = Joinery.of(@plan)

pub view Board() {
  // Even a plain screen gets two pixels for each of its own, which keeps thin trails smooth.
  fn follow_size(board: HTMLElement) {
    ResizeObserver(_ => {
      density = max(window.device_pixel_ratio, 2.0)
      @pixels = (board.get_bounding_client_rect().width * density).to_int_clamped(300, 3000)
    }).observe(board)
  }

  task repaint_scenery {
    restart on @pixels, @plan.level, mode.status.season

    await next_draw()
    pen = fresh_pen(document.element("canvas#scenery"), @pixels) else return
    scenery.paint(pen, @plan.level, mode.status.season)
  }

  <div class="board" on.mount={follow_size(element)}>
    <canvas id="scenery" aria-hidden="true"></canvas>
    <canvas
      id="field"
      role="application"
      tabindex="0"
      aria-describedby="coach"
      aria-label="Map of {game.lane.name}"
      on.keydown={controls.key_down(event)}
      on.blur={controls.lose_focus()}
      on.pointerdown={controls.pointer_down(event)}
      on.pointermove={controls.pointer_move(event)}
      on.pointerup={controls.pointer_up(event)}
      on.pointercancel={controls.pointer_cancel(event)}
    ></canvas>
    <ByMode playing={PlayPainter} editing={EditorPainter}/>
  </div>
}

// The two painters have no markup. Whichever is there keeps the upper canvas up to date.
view PlayPainter() {
  task repaint {
    restart on @pixels,
      controls.shown_cursor,
      game.lane.key,
      building.shown,
      building.picked,
      building.fence_in_hand,
      playback.now,
      playback.state.is_on_map,
      hints.chalk

    await next_draw()
    repaint_field(paint_play)
  }
}

view EditorPainter(design: Design) {
  task repaint {
    restart on @pixels, controls.shown_cursor, design, @plan, editor.picked, editor.in_progress

    await next_draw()
    repaint_field(pen => paint_edit(pen, design))
  }
}

fn repaint_field(paint: fn(Pen)) {
  pen = fresh_pen(document.element("canvas#field"), @pixels) else return
  paint(pen)
  if controls.shown_cursor is some(cursor) { works.paint_cursor(pen, cursor) }
}

fn paint_play(pen: Pen) {
  if hints.chalk is some(layout) { works.paint_chalk(pen, layout) }
  if building.picked is some(piece) { works.paint_highlight(pen, building.shown.layout, piece) }
  if playback.state.is_on_map and playback.replay is some(replay) {
    scenes.paint_replay(pen, replay, @joinery, playback.now)
  } else {
    if playback.replay is some(earlier) and earlier.plan.level == game.level {
      scenes.paint_old_mishaps(pen, earlier)
    }

    scenes.paint_building(pen, building.shown, @joinery)
  }

  if building.fence_in_hand is some(fence) { works.paint_length(pen, fence) }
}

fn paint_edit(pen: Pen, design: Design) {
  if editor.picked is some(feature) { handles.paint_picked(pen, feature.bar(design.ground)) }
  scenes.paint_editing(pen, @plan, @joinery)
  handles.paint_all(pen, design.ground)
  if editor.flaw is not none and editor.in_progress?.bar is some(bar) {
    handles.paint_refused(pen, bar)
  }
}
