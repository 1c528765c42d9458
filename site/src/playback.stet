// The latest replay, and the controls that play it.
import ./building
import ./game
import ./rules/migration { Leg }
import ./rules/plan { Plan }
import ./rules/replay { Playhead, Replay }
import ./saves

// Two lanes can have the same ground and plan, so a replay is kept with its lane's key.
var played: (Text, Replay)? = none

pub live latest = if @played is some((key, replay)) and key == game.lane.key {
  some(replay)
} else {
  none
}

pub var now = Playhead {}
pub var is_playing = false
pub var has_seen_end = false

// A replay that's dismissed doesn't come back, but is kept for the trails that went wrong.
var is_dismissed = false

// A replay is shown only over the plan that it was made from, and a mend makes a whole new one. So
// no change to the fences can come between its two trips.
live standing = if not @is_dismissed and @latest?.plan == building.built { @latest } else { none }
pub live is_under_way = @standing is some(replay) and not replay.has_ended(@now)

// While a drag tries out another plan, a replay that's under way is off the map, but keeps its
// controls and counts.
pub live on_map = if @standing?.plan == building.shown { @standing } else { none }
pub live current = if @is_under_way { @standing } else { @on_map }
pub live is_at_end = @current is some(replay) and replay.has_ended(@now)

// The map is in spring, unless the way home is on it.
pub live season = if @on_map is none { Leg.outward } else { @now.leg }

// It doesn't come back even if the ground is changed back.
task forget_on_new_ground {
  restart on game.lane.key, game.level

  if @latest is some(replay) and replay.plan.level != game.level { @played = none }
}

pub fn pause() { @is_playing = false }

// Building on one lane leaves another's replay alone.
pub fn dismiss() {
  if @latest is not none { @is_dismissed = true }
}

// This comes just before the player's plan changes to `next`.
pub fn follow_change(next: Plan) {
  if not @is_under_way { return dismiss() }
  @played = (game.lane.key, Replay.resumed(next, @now))
  @has_seen_end = false
}

pub fn release_toads() {
  building.let_go()
  @played = (game.lane.key, Replay(building.shown))
  @now = Playhead {}
  @has_seen_end = false
  @is_dismissed = false
  @is_playing = true
  if Window.matches_media("(prefers-reduced-motion: reduce)") { show_end_of(:homeward) }
}

pub fn play_or_pause() {
  if @current is none { return release_toads() }
  if building.is_dragging { building.let_go() }
  if @is_at_end { @now = Playhead {} }
  @is_playing = not @is_playing

  // Once it's wound back, there's no need to wait for the time of an earlier mend.
  if @is_playing and edit @played is some((_, replay)) { replay.hold_past(@now) }
}

pub fn show_end_of(chosen: Leg) {
  replay = @current else return
  @is_playing = false
  go_to(replay.end_of(chosen))
}

pub fn scrub(tick: Int) {
  @is_playing = false
  go_to(Playhead { ..@now, time: F64(tick) })
}

fn go_to(moment: Playhead) {
  replay = @current else return
  @now = moment
  if @is_at_end {
    @is_playing = false
    @has_seen_end = true
    saves.keep(game.lane.source, :score(replay))
  }
}

task play {
  run while @is_playing and @current is not none and not building.is_dragging

  var last_frame = await Window.next_frame()
  loop {
    frame = await Window.next_frame()
    replay = @current else return

    // A hidden tab gets no frames, so a long gap counts as a short one.
    go_to(replay.after(@now, min(frame - last_frame, 250.0) / 1000.0))
    last_frame = frame
  }
}
