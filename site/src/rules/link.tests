import ./field { line }
import ./level { Family }
import ./samples { church_corner, church_win, forged }
import ./trip { Tally }

fn tallies(ground: Ground, layout: Layout) -> (Tally, Tally) {
  year = migrate(Plan.of(Design.of("A", ground).level, layout))
  (year.outward.tally(), year.homeward.tally())
}

test "a link gives back its name, ground and plan, to the millimeter" {
  name = `<b>Toad & "Hall"</b> é🐸`
  layout = Layout { ..church_win, fences: church_win.fences + [line(1, 1, 1.707, 1.707)] }
  sent = Challenge.of(Design.of(name, church_corner), layout) else panic("that plan wins")
  expect read(write(sent)) == sent and write(sent) == forged(name: name, layout: layout)
}

test "a link that's cut off anywhere is refused" {
  whole = forged()
  expect read(whole) is not none
  for size in 0..whole.size { expect read(whole.first_bytes(size)) is none }
}

test "a link whose plan earns under three stars is refused" {
  (short, open) =
    (Layout { ..church_win, fences: church_win.fences[..5] }, Ground { ..church_corner, walls: [] })
  expect tallies(church_corner, short).1 == Tally { tunneled: 12, carried: 4 }
  expect tallies(open, church_win).0 == Tally { tunneled: 14, carried: 2 }
  expect read(forged(layout: short)) is none and read(forged(ground: open)) is none
}

test "a link whose plan is unlawful, or that breaks a limit, is refused" {
  crowd = Family { ..church_corner.families[0], toads: 1_000_000 }
  expect read(
    each(
      forged(ground: Ground { ..church_corner, roll_meters: 29 }),
      forged(ground: Ground { ..church_corner, families: [crowd] }),
      // With no toads, any plan would win.
      forged(ground: Ground { ..church_corner, families: [] }),
      forged(name: " "),
      forged(layout: Layout { ..church_win, tunnels: [13_000, 35_000, 5000] }),
      forged(layout: Layout { ..church_win, tunnels: [Int.min_value(), Int.max_value()] }),
      forged(layout: Layout { ..church_win, fences: List.filled(10_000, line(1, 1, 1, 1)) }),
    )
  ) is none
}

test "no link makes its reader panic" (text: Text, ground: Ground, layout: Layout) {
  expect read(text) is none
  _ = read(forged(ground: ground))
  _ = read(forged(layout: layout))
}
