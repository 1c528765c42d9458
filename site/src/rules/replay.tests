import ./field
import ./lanes
import ./plan { Layout }

test "the bucket ends up across the lane, with just the toads that are counted as carried" {
  lane = lanes.all[each(0..lanes.all.size)]
  replay = Replay(Plan.of(lane.level, Layout { tunnels: lane.answer.tunnels }))
  for leg in Leg.all {
    (round, end) = (replay.patrol(leg), replay.end_of(leg))
    expect round.bucket_at(end.tick()) == replay.tally(leg, end).carried
    for number, toad in replay.trip(leg).walks {
      expect round.has_in_bucket(number, end.tick()) == (toad.outcome == :carried)
      expect not round.has_in_bucket(number, toad.last_tick() - 1)
      expect round.trail.last().map(field.nearest_bank) == field.nearest_bank(toad.trail[0]).other()
    }
  }
}

test "the volunteer stays put if nobody needs her" {
  replay = Replay(Plan.of(lanes.all[0].level, lanes.all[0].answer))
  expect replay.patrol(:outward).trail.size == 1
}

test "a replay runs out, then home, and then stops" {
  replay = Replay(Plan.empty(lanes.all[0].level))
  expect replay.after(Playhead {}, 0.5) == Playhead { time: 13.0 }
  expect replay.after(replay.end_of(:outward), 0.01) == Playhead { leg: :homeward }
  expect replay.after(Playhead { leg: :homeward }, 999.0) == replay.end_of(:homeward)
}
