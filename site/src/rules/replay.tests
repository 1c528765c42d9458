import ./field
import ./geometry { Point }
import ./gesture { Gesture }
import ./lanes
import ./plan { Layout }
import ./samples { mill_level, mill_win }

test "the bucket ends up across the lane, with just the toads that are counted as carried" {
  lane = lanes.all[each(0..lanes.all.size)]
  replay = Replay(Plan.of(lane.level, Layout { tunnels: lane.warden_plan.tunnels }))
  for leg in Leg.all {
    (round, end) = (replay.patrol(leg), replay.end_of(leg))
    expect round.bucket_at(end.tick()) == replay.tally(leg, end).carried
    for number, toad in replay.trip(leg).walks {
      expect round.has_in_bucket(number, end.tick()) == (toad.outcome == :carried)
      expect not round.has_in_bucket(number, toad.last_tick() - 1)
      expect round.trail.last().map(field.nearest_bank) == field.nearest_bank(toad.trail[0]).other()
    }
  }
}

test "the volunteer stays put if nobody needs her" {
  replay = Replay(Plan.of(mill_level, mill_win()))
  expect replay.patrol(:outward).trail.size == 1
}

test "a replay runs out, then home, and then stops" {
  replay = Replay(Plan.empty(mill_level))
  expect replay.after(Playhead {}, 0.5) == Playhead { time: 13.0 }
  expect replay.after(replay.end_of(:outward), 0.01) == Playhead { leg: :homeward }
  expect replay.after(Playhead { leg: :homeward }, 999.0) == replay.end_of(:homeward)
}

test "a resumed replay lasts beyond the present time, and is otherwise that of its plan" {
  won = Plan.of(mill_level, mill_win())
  fresh = Replay(won)
  (leg, other) = each((Leg.outward, Leg.homeward), (Leg.homeward, Leg.outward))
  end = fresh.end_of(leg).time
  (time, wanted) = each((0.0, end), (end - 0.5, end), (end, end + 1.0), (end + 300.5, end + 301.0))

  now = Playhead { leg, time }
  var replay = Replay.resumed(won, now)
  expect replay.end_of(leg).time == wanted and replay.end_of(other) == fresh.end_of(other)
  expect not replay.has_ended(now) and not replay.has_ended(replay.end_of(:outward))
  expect replay.has_ended(replay.after(replay.after(now, 999.0), 999.0))
  replay.resume_at(Playhead {})
  expect replay.end_of(leg).time == end
}

type Column = Int where -4 <= it <= 100
type Row = Int where -4 <= it <= 68
type Drags = List<(Column, Row, Column, Row)> where it.size <= 10

// The proofs are about calls that return, so this looks for a plan on which one doesn't. The drags
// are in half meters, and may leave the field.
test "whatever is drawn on any lane, its replay ends with every toad accounted for" (
  lane_number: u8,
  drags: Drags,
) {
  set_time_limit(120s)
  lane = lanes.all[Int(lane_number) % lanes.all.size]
  var drawn = Plan.of(lane.level, Layout { tunnels: lane.warden_plan.tunnels })
  for (x1, y1, x2, y2) in drags {
    var drag = Gesture(drawn, Point(500 * x1, 500 * y1), 600)
    drag.move_to(Point(500 * x2, 500 * y2))
    drawn = drag.draft
  }

  replay = Replay(drawn)
  toads = lane.level.families.sum(family => family.toads)
  for leg in Leg.all {
    end = replay.end_of(leg)
    tally = replay.tally(leg, end)
    expect tally.tunneled + tally.carried + tally.turned_back == toads
    expect replay.patrol(leg).bucket_at(end.tick()) == tally.carried
  }
}
