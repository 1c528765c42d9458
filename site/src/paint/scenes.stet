// Puts the layers of the picture in order, for building, for editing and for a replay.
import browser
import ../rules/forecast
import ../rules/joints { Joinery }
import ../rules/plan { Plan }
import ../rules/replay { Playhead, Replay }
import ./brush { Pen }
import ./people
import ./toads
import ./trails
import ./works

pub fn paint_building(pen: Pen, plan: Plan, joinery: Joinery) {
  routes = plan.level.routes()
  for route in routes { toads.paint_route(pen, route) }
  works.paint_layout(pen, plan.layout, joinery, () => {
    for number, route in routes { toads.paint_toad(pen, number, route.from, route.direction()) }
  })

  for turn in forecast.first_turns(routes, joinery.barriers) { toads.paint_turn(pen, turn) }
}

// The plan can't be changed here, so it's faint.
pub fn paint_editing(pen: Pen, plan: Plan, joinery: Joinery) {
  pen.global_alpha = 0.35
  works.paint_layout(pen, plan.layout, joinery, () => {})
  pen.global_alpha = 1
  routes = plan.level.routes()
  for route in routes { toads.paint_route(pen, route) }
  for number, route in routes { toads.paint_toad(pen, number, route.from, route.direction()) }
}

// While the player mends a plan, the trails that went wrong last time stay faintly on the ground.
pub fn paint_old_mishaps(pen: Pen, replay: Replay) {
  pen.global_alpha = 0.3
  for walk in replay.trip(:outward).walks + replay.trip(:homeward).walks {
    if walk.outcome != :tunneled { trails.paint_whole_trail(pen, walk) }
  }

  pen.global_alpha = 1
}

pub fn paint_replay(pen: Pen, replay: Replay, joinery: Joinery, now: Playhead) {
  walks = replay.trip(now.leg).walks
  patrol = replay.patrol(now.leg)
  works.paint_layout(pen, replay.plan.layout, joinery, () => {
    for walk in walks { trails.paint_trail(pen, walk, now) }
    for number, route in replay.plan.level.routes() {
      if patrol.has_in_bucket(number, now.tick()) { continue }
      goal = if now.leg == :outward { route.to } else { route.from }
      trails.paint_walker(pen, number, walks[number], goal, now)
    }
  })

  people.paint_car(pen, now)
  people.paint_volunteer(pen, patrol, now)
}
