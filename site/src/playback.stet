// The open lane's replay, and the controls that play it. `replay` is the replay, whatever has
// become of it, and `state` says what has.
import ./building
import ./game
import ./rules/migration { Leg }
import ./rules/plan { Plan }
import ./rules/replay { Playhead, Replay }
import ./saves

pub table State | has_controls: Bool | is_on_map: Bool {
  // The player is building. If there's a replay, only the trails that went wrong are left of it.
  put_away      | false              | false
  // It's playing or paused, and a change to the plan mends it.
  under_way     | true               | true
  // It's under way, but a drag is trying out another plan on the map.
  being_mended  | true               | false
  // It's at the end of the way home, and a change to the plan puts it away.
  at_end        | true               | true
}

// A replay is judged once its end has been seen, until it's mended. One that's dismissed doesn't
// come back, even if its plan does.
type Viewing = unjudged | judged | dismissed

// Only one replay is kept. Two lanes can have the same ground and plan, so it has its lane's key.
var kept: (Text, Replay)? = none
var viewing = Viewing.unjudged
pub var now = Playhead {}
pub var is_playing = false

pub live replay = if @kept is some((key, replay)) and key == game.lane.key {
  some(replay)
} else {
  none
}

// A replay is shown only over the plan that it was made from, and a mend makes a whole new one. So
// no change to the fences can come between its two trips.
pub live state: State = if @viewing == :dismissed or @replay?.plan != building.built {
  :put_away
} else if building.shown == building.built {
  if @has_ended { :at_end } else { :under_way }
} else {
  if @has_ended { :put_away } else { :being_mended }
}

// This is apart from `state`, so that no plans are compared for each frame.
live has_ended = @replay is some(replay) and replay.has_ended(@now)

pub live is_judged = @viewing == :judged

// The map is in spring, unless the way home is on it.
pub live season = if @state.is_on_map { @now.leg } else { Leg.outward }

// It doesn't come back even if the ground is changed back.
task forget_on_new_ground {
  restart on game.lane.key, game.level

  if @replay is some(replay) and replay.plan.level != game.level { @kept = none }
}

pub fn pause() { @is_playing = false }

// Building on one lane leaves another's replay alone.
pub fn dismiss() {
  if @replay is not none { @viewing = :dismissed }
}

// This comes just before the player's plan changes to `next`.
pub fn follow_change(next: Plan) {
  match @state {
    :under_way | :being_mended => keep(Replay.resumed(next, @now))
    :at_end | :put_away => dismiss()
  }
}

fn keep(fresh: Replay) {
  @kept = (game.lane.key, fresh)
  @viewing = :unjudged
}

fn release_toads() {
  building.let_go()
  keep(Replay(building.shown))
  @now = Playhead {}
  @is_playing = true
  if Window.matches_media("(prefers-reduced-motion: reduce)") { show_end_of(:homeward) }
}

pub fn play_or_pause() {
  if @state == :put_away { return release_toads() }
  if building.is_dragging { building.let_go() }
  if @state == :at_end { @now = Playhead {} }
  @is_playing = not @is_playing
  if @is_playing and edit @kept is some((_, replay)) { replay.resume_at(@now) }
}

pub fn show_end_of(chosen: Leg) {
  if @state.has_controls and @replay is some(replay) { stop_at(replay.end_of(chosen)) }
}

pub fn scrub(tick: Int) { stop_at(Playhead { ..@now, time: F64(tick) }) }

fn stop_at(moment: Playhead) {
  @is_playing = false
  go_to(moment)
}

fn go_to(moment: Playhead) {
  if not @state.has_controls { return }
  @now = moment
  if @state == :at_end and @replay is some(replay) {
    @is_playing = false
    @viewing = :judged
    saves.keep(game.lane.source, :score(replay))
  }
}

task play {
  run while @is_playing and @state.has_controls and not building.is_dragging

  var last_frame = await Window.next_frame()
  loop {
    frame = await Window.next_frame()
    playing = @replay else return

    // A hidden tab gets no frames, so a long gap counts as a short one.
    go_to(playing.after(@now, min(frame - last_frame, 250.0) / 1000.0))
    last_frame = frame
  }
}
