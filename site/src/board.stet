// The picture of the field. The scenery seldom changes, so it has a canvas of its own underneath.
import browser
import ./controls
import ./game
import ./paint/brush { Pen, canvas_height, canvas_width, fresh_pen }
import ./paint/scenery
import ./paint/toads
import ./paint/works
import ./rules/forecast

pub view Board() {
  task repaint_scenery {
    restart on game.lane_index

    await next_draw()
    pen = fresh_pen(document.element("canvas#scenery")) else return
    scenery.paint(pen, game.lane.level, :outward)
  }

  task repaint_field {
    restart on game.shown, game.picked, game.fence_in_hand

    await next_draw()
    paint_field(fresh_pen(document.element("canvas#field")) else return)
  }

  <div class="board">
    <canvas id="scenery" width={canvas_width} height={canvas_height} aria-hidden="true"></canvas>
    <canvas
      id="field"
      width={canvas_width}
      height={canvas_height}
      role="img"
      aria-label="Map of {game.lane.name}"
      on.pointerdown={controls.pointer_down(event)}
      on.pointermove={controls.pointer_move(event)}
      on.pointerup={controls.pointer_up(event)}
      on.pointercancel={controls.pointer_cancel(event)}
    ></canvas>
  </div>
}

fn paint_field(pen: Pen) {
  layout = game.shown.layout
  routes = game.lane.level.routes()
  for route in routes { toads.paint_route(pen, route) }
  if game.picked is some(piece) { works.paint_highlight(pen, layout, piece) }
  for x in layout.tunnels { works.paint_tunnel(pen, x) }
  for x in layout.tunnels { works.paint_grating(pen, x) }
  for fence in layout.fences { works.paint_fence(pen, fence) }
  for turn in forecast.first_turns(routes, game.shown.barriers()) { toads.paint_turn(pen, turn) }
  for number, route in routes { toads.paint_toad(pen, number, route.from, route.direction()) }
  if game.fence_in_hand is some(fence) { works.paint_length(pen, fence) }
}
