// The levels, in the order that they're played.
import ./hazards { Jellyfish, Sunbeam }
import ./ledge { Ledge, Pattern }
import ./level { Level }
import ./point { Point, Way }

pub const all: List<Level> = [
  casting_on(), stair_stitch(), over_the_top(), frogging(), short_ball(), pincushion(),
  buying_time(), parasol(), jelly_tide(), place_marker(), lean_to(), zigzag(), binding_off(),
]

fn rock(x: F64, y: F64, span: u8) -> Ledge { Ledge { left: Point(x, y), span, ground: :rock } }

fn fabric(x: F64, y: F64, span: u8, pattern: Pattern, way: Way = :right) -> Ledge {
  Ledge { left: Point(x, y), span, ground: :fabric(pattern, way) }
}

// Urchins that sit on a rock whose top is at `y`.
fn urchins(y: F64, places: [F64]) -> List<Point> { places.map(x => Point(x, y - 14.0)) }

pub fn casting_on() -> Level {
  Level {
    name: "Casting On",
    tip: "Pace from pin to pin until the floor humps up. Then hold ↑ as you cross the top, to hook the shelf.",
    yarn: 220,
    bleach_speed: 1,
    head_start: 20,
    ledges: [rock(0, 560, 28), fabric(448, 560, 14, :hump), rock(560, 370, 26)],
    pearl: Point(452, 400),
    cool_water: Point(920, 334),
    route: [:right(8), :pace(5), :left(31), :right(16), :make(:hook), :right(21)],
  }
}

pub fn stair_stitch() -> Level {
  Level {
    name: "Stair Stitch",
    tip: "Each ledge folds its own way. The dotted ghost shows what your next row will make.",
    yarn: 450,
    bleach_speed: 3,
    head_start: 18,
    ledges: [
      rock(0, 590, 24),
      fabric(384, 590, 12, :stairs),
      rock(656, 420, 15),
      fabric(896, 420, 12, :stairs, way: :left),
      rock(432, 210, 23),
    ],
    pearl: Point(764, 162),
    cool_water: Point(490, 174),
    route: [
      :right(6), :pace(5), :left(13), :make(:hook), :right(15), :pace(7), :left(33), :make(:drop),
      :left(17),
    ],
  }
}

pub fn over_the_top() -> Level {
  Level {
    name: "Over the Top",
    tip: "You can't jump an urchin. Curl a bridge over it, walk out to the tip, and drop.",
    yarn: 440,
    bleach_speed: 3,
    head_start: 16,
    ledges: [
      rock(0, 560, 22), fabric(352, 560, 8, :curl), rock(480, 560, 25), fabric(880, 560, 10, :hump),
      rock(976, 400, 16),
    ],
    urchins: urchins(560, [566, 610]),
    pearl: Point(745, 410),
    cool_water: Point(1170, 364),
    route: [
      :right(6), :pace(8), :right(37), :make(:drop), :right(9), :pace(4), :right(14), :make(:hook),
      :right(11),
    ],
  }
}

pub fn frogging() -> Level {
  Level {
    name: "Frogging",
    tip: "Crochet a few rows, face the gap and tug. Each row that rips out flings you further.",
    yarn: 200,
    bleach_speed: 2,
    head_start: 14,
    ledges: [rock(0, 480, 18), fabric(288, 480, 12, :hump), rock(784, 480, 27)],
    pearl: Point(680, 245),
    cool_water: Point(1150, 444),
    route: [:right(4), :pace(4), :right(16), :wait(8), :make(:tug), :right(10)],
  }
}

pub fn short_ball() -> Level {
  Level {
    name: "Short Ball",
    tip: "There's too little yarn to leave any behind. Ripped rows wind back onto your ball.",
    yarn: 150,
    bleach_speed: 2,
    head_start: 12,
    ledges: [
      rock(0, 560, 13), fabric(208, 560, 8, :hump), fabric(592, 530, 8, :frill),
      fabric(976, 500, 8, :hump), rock(1056, 370, 12),
    ],
    pearl: Point(830, 390),
    cool_water: Point(1190, 334),
    route: [
      :right(1), :pace(3), :wait(4), :make(:tug), :right(6), :pace(3), :right(7), :wait(4),
      :make(:tug), :pace(3), :left(10), :make(:hook), :right(7),
    ],
    tight_route: [
      :right(1), :pace(3), :wait(4), :make(:tug), :right(6), :pace(3), :right(7), :wait(4),
      :make(:tug), :pace(3), :left(8), :right(1), :wait(4), :make(:tug),
    ],
  }
}

pub fn pincushion() -> Level {
  Level {
    name: "Pincushion",
    tip: "Aim with your feet: a tug from the top of a fold flies higher. Follow the dots.",
    yarn: 280,
    bleach_speed: 3,
    head_start: 12,
    ledges: [
      rock(0, 580, 14), fabric(224, 580, 12, :frill), rock(576, 570, 28),
      fabric(1024, 570, 10, :hump), rock(272, 300, 28),
    ],
    urchins: urchins(570, [605, 665, 725, 785]) + urchins(300, [690]),
    pearl: Point(830, 215),
    cool_water: Point(330, 264),
    route: [
      :right(2), :pace(4), :right(17), :wait(6), :make(:tug), :right(11), :pace(6), :right(23),
      :left(1), :wait(6), :make(:tug), :left(12),
    ],
  }
}

pub fn buying_time() -> Level {
  Level {
    name: "Buying Time",
    tip: "On sunlit rock the bleach races. It must follow every loop, so ruffle up a long lead.",
    yarn: 400,
    bleach_speed: 3,
    head_start: 12,
    ledges: [rock(0, 540, 16), fabric(256, 540, 14, :frill), rock(480, 540, 46)],
    sunbeams: [Sunbeam { left: 648, right: 1000, heat: 66 }],
    pearl: Point(368, 385),
    cool_water: Point(1150, 504),
    route: [:right(4), :pace(7), :left(29), :right(29), :right(41)],
  }
}

pub fn parasol() -> Level {
  Level {
    name: "Parasol",
    tip: "This sun is too fierce to outrun. Crochet a roof, and walk under it in the shade.",
    yarn: 400,
    bleach_speed: 3,
    head_start: 14,
    ledges: [
      rock(0, 570, 18), fabric(288, 570, 8, :curl), rock(416, 570, 21),
      fabric(752, 570, 12, :stairs), rock(1024, 400, 14),
    ],
    sunbeams: [Sunbeam { left: 440, right: 594, heat: 300 }],
    pearl: Point(470, 545),
    cool_water: Point(1190, 364),
    route: [:right(4), :pace(7), :right(21), :pace(5), :left(13), :make(:hook), :right(9)],
  }
}

pub fn jelly_tide() -> Level {
  Level {
    name: "Jelly Tide",
    tip: "Jellyfish keep to their own beat. Your rows have bought you time, so spend some waiting.",
    yarn: 300,
    bleach_speed: 3,
    head_start: 12,
    ledges: [
      rock(0, 570, 14), fabric(224, 570, 12, :hump), rock(720, 560, 12),
      fabric(912, 560, 12, :hump), rock(1024, 345, 14),
    ],
    jellyfish: [
      Jellyfish { center: Point(570, 430), sway: Point(0, 150), period: 60 },
      Jellyfish { center: Point(880, 385), sway: Point(190, 0), period: 96 },
    ],
    pearl: Point(640, 330),
    cool_water: Point(1195, 309),
    route: [
      :right(2), :pace(4), :right(17), :make(:tug), :pace(4), :right(13), :wait(36), :make(:tug),
    ],
  }
}

pub fn place_marker() -> Level {
  Level {
    name: "Place Marker",
    tip: "Mark a stitch with E near the right pin, once in each row. That leans the hump to the low shelf.",
    yarn: 200,
    // On any less, no way is known that takes the pearl.
    tight_cut: 23,
    bleach_speed: 1,
    head_start: 20,
    ledges: [rock(0, 560, 28), fabric(448, 560, 14, :hump), rock(672, 350, 5), rock(512, 307, 11)],
    pearl: Point(752, 448),
    cool_water: Point(560, 271),
    route: [
      :right(20), :mark, :right(4), :left(4), :mark, :left(15), :right(15), :mark, :right(8),
      :pace(2), :left(18), :make(:hook), :make(:hook), :left(7),
    ],
  }
}

pub fn lean_to() -> Level {
  Level {
    name: "Lean-To",
    tip: "These stairs are too steep for shade. Lean them right into a long roof, and don't dawdle.",
    yarn: 350,
    bleach_speed: 3,
    head_start: 12,
    ledges: [rock(0, 560, 18), fabric(288, 560, 12, :stairs), rock(480, 560, 36)],
    sunbeams: [Sunbeam { left: 500, right: 744, heat: 936 }],
    pearl: Point(664, 388),
    cool_water: Point(980, 524),
    route: [
      :right(16), :mark, :right(4), :left(4), :mark, :left(13), :right(14), :mark, :right(7),
      :pace(4), :left(24), :right(24), :right(30),
    ],
  }
}

pub fn zigzag() -> Level {
  Level {
    name: "Zigzag",
    tip: "Lean six rows right and tug from the top. That frees your markers, to lean the stairs left.",
    yarn: 220,
    // On any less, no way is known to the cool water.
    tight_cut: 25,
    bleach_speed: 2,
    head_start: 9,
    ledges: [
      rock(-64, 590, 10), fabric(96, 590, 14, :hump), fabric(976, 420, 12, :stairs),
      rock(1104, 205, 8),
    ],
    pearl: Point(660, 280),
    cool_water: Point(1200, 169),
    route: [
      :right(13), :mark, :right(4), :left(4), :mark, :left(15), :right(15), :mark, :right(8),
      :pace(3), :right(27), :wait(6), :make(:tug), :left(5), :right(3), :mark, :right(11),
      :left(13), :mark, :left(4), :right(7), :mark, :right(14), :pace(2), :left(17), :make(:hook),
      :right(3),
    ],
    tight_route: [
      :right(13), :mark, :right(4), :left(4), :mark, :left(15), :right(15), :mark, :right(8),
      :pace(3), :right(24), :wait(6), :make(:tug), :left(2), :right(3), :mark, :right(11),
      :left(13), :mark, :left(4), :right(7), :mark, :right(14), :pace(2), :left(17), :make(:hook),
      :right(3),
    ],
  }
}

pub fn binding_off() -> Level {
  Level {
    name: "Binding Off",
    tip: "The cool water is a long way up. You'll need every stitch that you know.",
    yarn: 760,
    bleach_speed: 5,
    head_start: 14,
    ledges: [
      rock(0, 590, 16),
      fabric(256, 590, 12, :stairs),
      rock(528, 420, 24),
      fabric(912, 420, 12, :hump),
      rock(800, 200, 12),
      fabric(672, 200, 8, :curl, way: :left),
      rock(272, 200, 25),
      fabric(112, 200, 10, :hump),
      rock(700, -40, 14),
      fabric(924, -40, 12, :frill),
      rock(1036, -165, 13),
    ],
    urchins: urchins(200, [586, 544]),
    jellyfish: [Jellyfish { center: Point(480, -110), sway: Point(0, 110), period: 72 }],
    sunbeams: [Sunbeam { left: 328, right: 424, heat: 96 }],
    pearl: Point(560, -120),
    cool_water: Point(1190, -201),
    route: [
      :right(2), :pace(5), :left(13), :make(:hook), :right(24), :pace(5), :left(19), :make(:hook),
      :left(12), :pace(7), :right(18), :make(:drop), :left(14), :pace(6), :left(19), :right(1),
      :make(:tug), :right(10), :pace(5), :left(11), :make(:hook), :right(5),
    ],
  }
}
