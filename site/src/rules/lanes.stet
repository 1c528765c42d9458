// The puzzles, in the order that they are played.
import ./field { line, meter }
import ./level { Family, Level, WaterMain }
import ./plan { Layout }

pub data Lane {
  // Progress is saved under the name, so changing one loses that lane's.
  name: Text,
  brief: Text,
  hint: Text,
  level: Level,
  // One plan that earns three stars. It needn't be the shortest.
  warden_plan: Layout,
}

// This takes meters, which are easier to read.
fn family(west: Int, east: Int, pond: Int, pond_meters: Int, toads: Int) -> Family {
  Family { west: west * meter, east: east * meter, pond: pond * meter, pond_meters, toads }
}

pub const all: List<Lane> = [
  Lane {
    name: "Mill Lane",
    brief: "One wood, one pond, and a lane in between. Get the toads under it in spring, and again when they come home.",
    hint: "Dig a tunnel in the middle of the crowd, and make a wide V at each of its mouths.",
    level: Level { roll: 36 * meter, families: [family(17, 31, 24, 13, 20)] },
    warden_plan: Layout {
      tunnels: [24_000],
      fences: [
        line(17, 8.5, 23, 13.5), line(31, 8.5, 25, 13.5), line(18, 23, 23, 18.5),
        line(30, 23, 25, 18.5),
      ],
    },
  },
  Lane {
    name: "Two Copses",
    brief: "Two families, and a tunnel for each. One crowd narrows as it goes, and the other spreads out.",
    hint: "A tunnel at the edge of a crowd needs only one fence on each side of the lane.",
    level: Level {
      roll: 46 * meter,
      families: [family(4, 19, 12, 7, 12), family(33, 38, 35, 16, 12)],
    },
    warden_plan: Layout {
      tunnels: [12_000, 31_500],
      fences: [
        line(38.5, 8, 32.5, 13.5), line(18, 11, 13, 13.5), line(16, 21.5, 13, 18.5),
        line(40.5, 24.5, 32.5, 18.5), line(5.5, 10.5, 11, 13.5), line(8, 21.5, 11, 18.5),
      ],
    },
  },
  Lane {
    name: "The Long Slant",
    brief: "These toads come at the lane sideways, so an even funnel won't suit them.",
    hint: "To a toad on a slant, even a fence along the verge is at a shallow angle. On the way home it slides the other way.",
    level: Level { roll: 28 * meter, families: [family(3, 20, 37, 14, 20)] },
    warden_plan: Layout {
      tunnels: [21_000, 23_000],
      fences: [line(33, 18.5, 24, 18.5), line(14, 13.5, 20, 13.5), line(24, 6.5, 24, 13.5)],
    },
  },
  Lane {
    name: "Waterworks Road",
    brief: "A water main runs under the lane, just where the toads cross. You can't dig there.",
    hint: "Dig at both ends of the main, and part the crowd with a wedge on each side.",
    level: Level {
      roll: 42 * meter,
      families: [family(16, 34, 23, 14, 20)],
      mains: [WaterMain { west: 18 * meter, east: 33 * meter }],
    },
    warden_plan: Layout {
      tunnels: [17_000, 34_000],
      fences: [
        line(25, 9, 18, 13.5), line(24.5, 23.5, 18, 18.5), line(25, 22, 33, 18.5),
        line(26, 6.5, 33, 13.5),
      ],
    },
  },
  Lane {
    name: "Abbey Walls",
    brief: "Toads follow the old stone walls just as they do your fences. Some of those help, and some don't.",
    hint: "Let the two outer walls do some of your gathering, and dig where they point.",
    level: Level {
      roll: 46 * meter,
      families: [family(9, 35, 24, 18, 24)],
      walls: [
        line(8, 6, 14, 10.5), line(24, 8, 26, 8), line(35.5, 6, 32, 10), line(22.5, 24.5, 26.5, 21),
      ],
    },
    warden_plan: Layout {
      tunnels: [15_500, 31_500],
      fences: [
        line(23.5, 24, 30.5, 18.5), line(24.5, 6.5, 30.5, 13.5), line(24, 6.5, 16.5, 13.5),
        line(23.5, 25.5, 16.5, 18.5), line(13.5, 19.5, 14.5, 18.5),
      ],
    },
  },
  Lane {
    name: "Crossways",
    brief: "Each family was born in the farther pond, and nothing will persuade them to use the near one.",
    hint: "One fence along the north verge can send each family its own way, to a tunnel at either end.",
    level: Level {
      roll: 33 * meter,
      families: [family(3, 14, 39, 10, 14), family(27, 42, 9, 10, 14)],
    },
    warden_plan: Layout {
      tunnels: [18_000, 31_000],
      fences: [
        line(29.5, 24, 30, 18.5), line(19.5, 22.5, 19, 18.5), line(30, 13.5, 19, 13.5),
        line(13.5, 18.5, 17, 18.5), line(15.5, 13.5, 17, 13.5), line(33, 18.5, 32, 18.5),
      ],
    },
  },
  Lane {
    name: "Three Ponds",
    brief: "There are three families, and you still have only two tunnels. Somebody has to share.",
    hint: "Put one tunnel midway between the two western families. It's about as far as they will go.",
    level: Level {
      roll: 62 * meter,
      families: [family(3, 9, 8, 7, 8), family(18, 24, 22, 7, 8), family(39, 45, 38, 7, 8)],
    },
    warden_plan: Layout {
      tunnels: [14_500, 42_500],
      fences: [
        line(24.5, 7, 15.5, 13.5), line(24.5, 23.5, 15.5, 18.5), line(38, 10.5, 41.5, 13.5),
        line(36.5, 20.5, 41.5, 18.5), line(5, 25, 13.5, 18.5), line(2.5, 8, 13.5, 13.5),
      ],
    },
  },
  Lane {
    name: "The Big Night",
    brief: "It's the first warm rain of the year, and every toad in the parish is on the move.",
    hint: "The outermost toads come in on a slant, so their fences can lie almost flat. They leave the pond more squarely.",
    level: Level {
      roll: 62 * meter,
      families: [family(4, 20, 24, 17, 18), family(29, 44, 24, 17, 18)],
      mains: [WaterMain { west: 21 * meter, east: 27 * meter }],
    },
    warden_plan: Layout {
      tunnels: [20_000, 29_000],
      fences: [
        line(9, 12.5, 19, 13.5), line(17.5, 27, 19, 18.5), line(23, 10.5, 21, 13.5),
        line(39, 13, 30, 13.5), line(32.5, 23.5, 30, 18.5), line(24, 24, 21, 18.5),
        line(24.5, 24, 28, 18.5), line(26, 10, 28, 13.5),
      ],
    },
  },
]
