// A migration, and how far through it the player has watched.
import ./migration { Leg, Migration, migrate }
import ./patrol { Patrol }
import ./plan { Plan }
import ./trip { Tally, Trip }

pub const ticks_per_second = 26.0

// Each trip's last picture is held for a moment.
const resting_ticks = 20

pub type Replay {
  pub readonly plan: Plan,
  pub readonly migration: Migration,
  outward_patrol: Patrol,
  homeward_patrol: Patrol,
  // The trip and the tick that it last went on from. That trip lasts beyond that tick, even if all
  // of its toads have finished.
  resumed_at: (Leg, Int)? = none,
}
  // The page draws the plan and counts the migration, so the two have to belong together.
  claim if migrate(@plan) returns year { @migration == year }

pub fn Replay.new(plan: Plan) -> Replay {
  claim result.plan == plan

  year = migrate(plan)
  Replay {
    plan,
    outward_patrol: Patrol(year.outward, :north),
    homeward_patrol: Patrol(year.homeward, :south),
    migration: year,
  }
}

pub fn Replay.trip(self, leg: Leg) -> read Trip { @migration.trip(leg) }

pub fn Replay.patrol(self, leg: Leg) -> read Patrol {
  if leg == :outward { @outward_patrol } else { @homeward_patrol }
}

pub data Playhead { leg: Leg = :outward, time: F64 = 0.0 }

// The time is in ticks, and its fraction places the toads between two steps.
pub fn Playhead.tick(self) -> Int { @time.floor().to_int() else panic("the time isn't a number") }

fn Replay.last_tick(self, leg: Leg) -> Int {
  // No trip ends before all of its toads have been counted.
  claim result >= @migration.trip(leg).last_tick()

  rested = max(@trip(leg).last_tick(), @patrol(leg).trail.size) + resting_ticks
  if @resumed_at is some((resumed, tick)) and resumed == leg {
    max(rested, tick + 1)
  } else {
    rested
  }
}

pub fn Replay.end_of(self, leg: Leg) -> Playhead { Playhead { leg, time: F64(@last_tick(leg)) } }

pub fn Replay.has_ended(self, now: Playhead) -> Bool {
  now.leg == :homeward and now.tick() >= @last_tick(:homeward)
}

// The replay of a mended plan, to go on with from `now`. Both of its trips are walked afresh.
pub fn Replay.resumed(plan: Plan, now: Playhead) -> Replay {
  claim result.plan == plan
  claim now.tick() < result.last_tick(now.leg)

  // If a mend could end the replay, the next one would send the player back to the start.
  claim not result.has_ended(now)

  var replay = Replay(plan)
  replay.resume_at(now)
  replay
}

// A mended trip may be over by `now`, and its last picture is then shown until just afterward. Only
// the latest call counts, so a trip that's wound back and played again has its own length.
pub fn Replay.resume_at(edit self, now: Playhead) {
  claim @plan == old @plan and @migration == old @migration
  claim now.tick() < @last_tick(now.leg)

  @resumed_at = (now.leg, now.tick())
}

// The way home follows the way out, and then the replay stays at its end.
pub fn Replay.after(self, now: Playhead, seconds: F64) -> Playhead {
  later = Playhead { ..now, time: now.time + seconds * ticks_per_second }
  if later.time < @end_of(now.leg).time { return later }
  if now.leg == :outward { Playhead { leg: :homeward } } else { @end_of(:homeward) }
}

pub fn Replay.tally(self, leg: Leg, now: Playhead) -> Tally {
  // Every toad is counted, unless its trip is still being watched.
  claim if leg != now.leg or now.tick() >= @migration.trip(leg).last_tick() {
    result == @migration.trip(leg).tally()
  }

  if leg == now.leg { @trip(leg).tally_at(now.tick()) } else { @trip(leg).tally() }
}
