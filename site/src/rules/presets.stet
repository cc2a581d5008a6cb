// The four courses that come with the game, each with all that's known of it.
import ./layout { Layout }
import ./plane { Point, point }

pub data Preset {
  title: Text,
  blurb: Text,
  // What its record is saved under, so a change would lose the records that players hold.
  record_key: Text,
  // This picks the fields and woods that it's drawn over.
  scenery: Int,
  layout: Layout,
  // A good line round it, which the pilot follows.
  marks: List<Point>,
}

pub const valley = Preset {
  title: "The Long Valley",
  blurb: "Wide, easy bends.",
  record_key: "valley",
  scenery: 0,
  layout: Layout {
    truck: point(110.0, 800.0),
    heading: -0.15,
    lofts: [
      point(480.0, 850.0), point(880.0, 660.0), point(1260.0, 590.0),
      point(1020.0, 150.0), point(620.0, 360.0), point(230.0, 200.0),
    ],
  },
  marks: [
    point(550.0, 780.0), point(890.0, 720.0), point(1170.0, 600.0), point(1260.0, 380.0),
    point(970.0, 220.0), point(690.0, 360.0), point(220.0, 400.0),
  ],
}

pub const village = Preset {
  title: "The Village",
  blurb: "Close lofts, and no room to turn.",
  record_key: "village",
  scenery: 1,
  layout: Layout {
    truck: point(110.0, 520.0),
    heading: -0.3,
    lofts: [
      point(500.0, 370.0), point(1000.0, 400.0), point(560.0, 710.0), point(750.0, 240.0),
      point(740.0, 510.0), point(900.0, 720.0),
    ],
  },
  marks: [
    point(500.0, 330.0), point(760.0, 250.0), point(1050.0, 330.0), point(1120.0, 620.0),
    point(880.0, 760.0), point(560.0, 760.0), point(380.0, 560.0), point(750.0, 490.0),
  ],
}

// A leader that's left alone flies round the map's edge. Marigold stands a little in from its
// corner, or that would bring enough birds home for bronze.
pub const corners = Preset {
  title: "Four Corners",
  blurb: "Every ring is on a bend.",
  record_key: "corners",
  scenery: 2,
  layout: Layout {
    truck: point(330.0, 520.0),
    heading: 0.2,
    lofts: [
      point(1220.0, 180.0), point(200.0, 820.0), point(700.0, 340.0), point(180.0, 180.0),
      point(1220.0, 820.0), point(740.0, 680.0),
    ],
  },
  marks: [
    point(680.0, 710.0), point(1130.0, 790.0), point(1260.0, 520.0), point(1110.0, 120.0),
    point(760.0, 270.0), point(210.0, 190.0), point(90.0, 540.0), point(110.0, 800.0),
  ],
}

pub const moor = Preset {
  title: "Falcon Moor",
  blurb: "Cross its circle at the right time.",
  record_key: "moor",
  scenery: 3,
  layout: Layout {
    truck: point(110.0, 520.0),
    heading: 0.15,
    lofts: [
      point(720.0, 500.0), point(1060.0, 170.0), point(1090.0, 820.0), point(370.0, 810.0),
      point(340.0, 190.0), point(1230.0, 490.0),
    ],
    falcon: point(720.0, 500.0),
  },
  marks: [
    point(270.0, 800.0), point(750.0, 950.0), point(1100.0, 830.0), point(1320.0, 370.0),
    point(1100.0, 170.0), point(760.0, 400.0), point(460.0, 410.0), point(370.0, 140.0),
  ],
}
