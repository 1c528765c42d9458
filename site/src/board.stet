// The picture of the field.
import browser
import ./game
import ./paint/brush { canvas_height, canvas_width }
import ./paint/scenery

pub view Board() {
  task paint_scenery {
    restart on game.lane_index

    await next_draw()
    canvas = document.element("canvas#scenery")
    scenery.paint(brush.fresh_pen(canvas) else return, game.lane.level, :outward)
  }

  <div class="board">
    <canvas id="scenery" width={canvas_width} height={canvas_height} aria-hidden="true"></canvas>
  </div>
}
