// A lane that a player has laid out. An editor, a save or a link may propose any Ground, but only
// one that's within the limits becomes a Design.
import json { Json }
import unicode
import ./field { meter }
import ./geometry { Segment }
import ./level { Family, Level, WaterMain }
import ./plan { in_order, is_on_a_toad, may_stand, pins_a_toad, shortest_fence }
import ./snapping { grid }

pub const max_families = 3
pub const max_walls = 8
pub const max_mains = 2

// No field has a default, so that a saved ground which has lost one counts as damaged.
pub data Ground {
  roll_meters: Int,
  families: List<Family>,
  walls: List<Segment>,
  mains: List<WaterMain>,
}

pub Ground is Json

pub fn Ground.of(level: Level) -> Ground {
  Ground {
    roll_meters: level.roll / meter,
    families: level.families,
    walls: level.walls,
    mains: level.mains,
  }
}

// The pieces are put in order, so that the same ground makes the same Level however it was laid.
fn Ground.level(self) -> Level {
  claim result.roll == @roll_meters * 1000
  claim is_permutation(result.families, @families)
  claim is_permutation(result.walls, @walls.map(wall => wall.west_first()))
  claim is_permutation(result.mains, @mains)

  Level {
    roll: @roll_meters * meter,
    families: @families.sorted_by(it => (it.west, it.east, it.pond, it.pond_meters, it.toads)),
    walls: in_order(@walls),
    mains: @mains.sorted_by(main => (main.west, main.east)),
  }
}

pub table Flaw      | reason: Str {
  name_length       | "A name has to have 1 to 30 characters."
  roll_length       | "The roll has to be 10 to 100 whole meters."
  no_family         | "A lane needs at least one family."
  too_many_families | "A lane can have only three families."
  family_size       | "A family has to have 2 to 24 toads."
  wood_too_short    | "A wood has to be at least 2 m long."
  pond_width        | "A pond has to be 4 to 20 whole meters wide."
  too_many_walls    | "A lane can have only eight walls."
  wall_in_lane      | "A wall can't stand in the lane, or cross it."
  wall_too_short    | "A wall has to be at least half a meter long."
  wall_on_toad      | "That would put a toad's home or its place in the pond on a wall."
  too_many_mains    | "A lane can have only two water mains."
  main_too_short    | "A water main has to be at least 1 m long."
  off_map           | "Everything has to be wholly on the map."
  off_grid          | "Ends and ponds' middles have to be on the half-meter grid."
}

// Two designs have the same ground just when they have the same level.
pub type Design { pub readonly name: Text, pub readonly ground: Ground, pub readonly level: Level }
  claim is_lawful(@name, @ground) and @level == @ground.level()

pub spec fn is_lawful(name: Str, ground: Ground) -> Bool {
  1 <= name.char_count() <= 30
    and unicode.trim(name) == name
    and 10 <= ground.roll_meters <= 100
    and 1 <= ground.families.size <= 3
    and (every family in ground.families { may_settle(family) })
    and ground.walls.size <= 8
    and (every wall in ground.walls { may_stand(wall) and is_on_grid(wall) })
    and ground.mains.size <= 2
    and (every main in ground.mains { is_stretch(main.west, main.east, 1000) })
    and every wall in ground.walls { not pins_a_toad(ground.level(), wall) }
}

spec fn may_settle(family: Family) -> Bool {
  2 <= family.toads <= 24
    and is_stretch(family.west, family.east, 2000)
    and 4 <= family.pond_meters <= 20
    and is_stretch(
      family.pond - 500 * family.pond_meters,
      family.pond + 500 * family.pond_meters,
      0,
    )
}

spec fn is_stretch(west: Int, east: Int, least: Int) -> Bool {
  0 <= west and west + least <= east <= 48_000 and west % 500 == 0 and east % 500 == 0
}

spec fn is_on_grid(wall: Segment) -> Bool {
  wall.from.x % 500 == 0
    and wall.from.y % 500 == 0
    and wall.to.x % 500 == 0
    and wall.to.y % 500 == 0
}

// A link can hold any numbers, so each is checked before anything is worked out from it.
pub fn Design.of(name: Str, ground: Ground) -> Design fails Flaw {
  claim succeeds == is_lawful(name, ground)
  claim if succeeds { result.name == name and result.ground == ground }

  if not (1 <= name.char_count() <= 30) or unicode.trim(name) != name { fail Flaw.name_length }
  if not (10 <= ground.roll_meters <= 100) { fail Flaw.roll_length }
  if ground.families.is_empty() { fail Flaw.no_family }
  if ground.families.size > max_families { fail Flaw.too_many_families }
  if ground.walls.size > max_walls { fail Flaw.too_many_walls }
  if ground.mains.size > max_mains { fail Flaw.too_many_mains }
  for family in ground.families { check_family(family) }
  for wall in ground.walls { check_wall(wall) }
  for main in ground.mains { check_main(main) }
  level = ground.level()
  routes = level.routes()
  if ground.walls.any(wall => is_on_a_toad(wall, routes)) { fail Flaw.wall_on_toad }
  Design { name, ground, level }
}

pub fn Design.named_as(self, other: Design) -> Design { Design { ..self, name: other.name } }

fn check_family(family: Family) fails Flaw {
  claim succeeds == may_settle(family)

  if not (2 <= family.toads <= 24) { fail Flaw.family_size }
  check_place(family.west, field.width)
  check_place(family.east, field.width)
  if family.east - family.west < 2 * meter { fail Flaw.wood_too_short }
  if not (4 <= family.pond_meters <= 20) { fail Flaw.pond_width }
  check_place(family.pond, field.width)
  if min(family.pond, field.width - family.pond) < family.half_pond() { fail Flaw.off_map }
}

fn check_wall(wall: Segment) fails Flaw {
  claim succeeds == (may_stand(wall) and is_on_grid(wall))

  check_place(wall.from.x, field.width)
  check_place(wall.from.y, field.height)
  check_place(wall.to.x, field.width)
  check_place(wall.to.y, field.height)
  if not field.is_on_one_bank(wall) { fail Flaw.wall_in_lane }
  if wall.length() < shortest_fence { fail Flaw.wall_too_short }
}

fn check_main(main: WaterMain) fails Flaw {
  check_place(main.west, field.width)
  check_place(main.east, field.width)
  if main.east - main.west < meter { fail Flaw.main_too_short }
}

fn check_place(place: Int, edge: Int) fails Flaw {
  if not (0 <= place <= edge) { fail Flaw.off_map }
  if place % grid != 0 { fail Flaw.off_grid }
}
