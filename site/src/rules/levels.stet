// The puzzles. silhouette.stet explains the drawings, and notation.stet the cards.
import ./level { Allowance, Level }
import ./notation { read_card }
import ./silhouette { Silhouette }

pub const levels: List<Level> = [
  hatchling,
  slow_worm,
  chameleon,
  egg,
  skink,
  anole,
  gecko,
  thorny_devil,
  komodo,
]

pub const hatchling = Level {
  id: "hatchling",
  name: "Hatchling",
  story: "Two cards have grown most of a lizard from the green cell, but its tail is a stump. "
    + "Add a card for the yellow cell, and click a square in its Then picture to give it a daughter.",
  hint: "Pink cells already know how to put a blue cell beside them. What if yellow made a "
    + "pink daughter on its left?",
  silhouette: Silhouette("""
    ..a.b.
    ut#O#h
    ..c.d.
    """),
  allowance: Allowance { cards: 4, colors: [:green, :yellow, :blue, :pink], has_mirror: false },
  injuries: [:tail, :lower_front_leg],
  given: ["???/?G?/??? divide B.B/Y.P/B.B", "???/?P?/??? divide .../B.B/..."].map(read_card),
  solution: [
    "???/?G?/??? divide B.B/Y.P/B.B",
    "???/?P?/??? divide .../B.B/...",
    "???/?Y?/??? divide .../P../...",
  ].map(read_card),
}

pub const slow_worm = Level {
  id: "slow_worm",
  name: "Slow worm",
  story: "This lizard has no legs, and you have only three colors. Cells of one color will "
    + "have to do different jobs, so use the When picture to tell them apart by their "
    + "neighbors.",
  hint: "Work outward from the first cell. Click the cell at the growing end, and make a card "
    + "from it. A card that looks back toward the body still matches after a cut.",
  silhouette: Silhouette("""
    u...O#h
    .tt#...
    """),
  allowance: Allowance { cards: 7, colors: [:green, :yellow, :blue], has_mirror: false },
  injuries: [:tail_tip, :tail],
  solution: [
    "???/?G?/??_ divide .../..B/Y..",
    "???/?B?/??? divide .../Y.Y/...",
    "???/?Y_/??? divide .../B../...",
    "???/?Y?/??? divide G../.../...",
  ].map(read_card),
}

pub const chameleon = Level {
  id: "chameleon",
  name: "Chameleon",
  story: "Someone left these cards on the bench. They grow a perfect chameleon that can't "
    + "heal. Run the test, then click the squares that go wrong to find out why.",
  hint: "There are two faults. One card changes the color of the only cell that knows how to "
    + "start a tail. Another only grows legs while both of them are missing.",
  silhouette: Silhouette("""
    u...a.b..
    t..##O##h
    .tt.c.d..
    """),
  allowance: Allowance { cards: 8, colors: [:green, :yellow, :blue, :pink], has_mirror: false },
  injuries: [:tail_tip, :tail, :lower_front_leg],
  given: [
    "???/?YY/G?? become P",
    "?_?/?Y?/?__ divide .P./Y.B/.P.",
    "???/?Y?/??P divide .../.../G..",
    "???/?Y?/??? divide .P./.../...",
    "??*/?G?/??? divide .../B../...",
    "???/?G?/??? divide .../Y.Y/...",
    "???/?B?/??? divide Y../..P/...",
  ].map(read_card),
  solution: [
    "???/?Y?/??_ divide .P./Y.B/.P.",
    "???/?Y?/??P divide .../.../G..",
    "???/?Y?/??? divide .P./.../...",
    "??*/?G?/??? divide .../B../...",
    "???/?G?/??? divide .../Y.Y/...",
    "???/?B?/??? divide Y../..P/...",
  ].map(read_card),
}

pub const egg = Level {
  id: "egg",
  name: "Egg",
  story: "The first cell is only the yolk, and it lies outside the body. It has to start the "
    + "lizard off, and then it has to die.",
  hint: "Put the card that kills the yolk above the one that divides it, and have it wait "
    + "until it sees a daughter. With the yolk gone, the body has to know how to regrow the "
    + "lower legs.",
  silhouette: Silhouette("""
    ...a.b..
    utt####h
    ...c.d..
    ....o...
    """),
  allowance: Allowance { cards: 8, colors: [:green, :yellow, :blue, :pink], has_mirror: false },
  injuries: [:tail, :lower_front_leg],
  solution: [
    "???/?GP/??? divide ..B/P../..B",
    "Y??/?G?/??? die",
    "???/?G?/??? divide Y.Y/.../...",
    "???/?Y?/??? divide GPP/.../...",
    "???/?P?/??? divide .../B.B/...",
  ].map(read_card),
}

pub const skink = Level {
  id: "skink",
  name: "Skink",
  story: "Cards can now be mirrored. A mirrored card also works upside down, so one card can "
    + "grow a leg on each side.",
  hint: "Give the front knees and the hind knees different colors. A knee can tell which side "
    + "it's on by where it sees the first cell.",
  silhouette: Silhouette("""
    .a...b.
    ..a.b..
    ut#O##h
    ..c.d..
    .c...d.
    """),
  allowance: Allowance { cards: 7, colors: [:green, :yellow, :blue] },
  injuries: [:tail, :upper_hind_leg, :lower_front_leg],
  solution: [
    "???/?G?/G?? divide ..B/.../..Y mirrored",
    "??G/?Y?/??? divide Y../.../B.. mirrored",
    "???/?G?/??? divide Y.G/.../... mirrored",
    "???/?Y?/??? divide .../B.B/...",
  ].map(read_card),
}

pub const anole = Level {
  id: "anole",
  name: "Green anole",
  story: "It's green from nose to tail. With just one color, all that a cell can go by is the "
    + "shape of the body around it.",
  hint: "Grow the four legs first, and let the legs build the spine. Each cell of the spine "
    + "sees a different pattern of legs.",
  silhouette: Silhouette("""
    ..a.b..
    ut#O##h
    ..c.d..
    """),
  allowance: Allowance { cards: 6, colors: [:green] },
  injuries: [:tail, :upper_hind_leg, :lower_front_leg],
  solution: [
    "_?_/_G_/??? divide .../.../G.G mirrored",
    "???/?G?/*?? divide G../..G/... mirrored",
    "??G/?G?/??? divide .../G.G/...",
  ].map(read_card),
}

pub const gecko = Level {
  id: "gecko",
  name: "Gecko",
  story: "A gecko has a long spine and sticky feet, and it drops its tail at the first sign of "
    + "trouble. Some cards will have to do two jobs.",
  hint: "A daughter is only born in an empty square. So one card that divides both left and "
    + "right can build the head at one end and the tail at the other.",
  silhouette: Silhouette("""
    ..aa..bb..
    ...a..b...
    utt##O###h
    ...c..d...
    ..cc..dd..
    """),
  allowance: Allowance { cards: 10, colors: [:green, :yellow, :blue, :pink] },
  injuries: [:tail, :upper_hind_leg, :lower_front_leg],
  solution: [
    "???/?G?/*?? divide .YY/.../..P mirrored",
    "???/?G?/??? divide ..G/Y../..G",
    "???/?YG/??? divide Y../P../Y..",
    "?P?/?Y?/??? divide B../.../YY. mirrored",
    "???/?P?/??? divide .../Y.B/...",
    "???/?B?/??? divide .../P.Y/...",
  ].map(read_card),
}

pub const thorny_devil = Level {
  id: "thorny_devil",
  name: "Thorny devil",
  story: "This one is broad and spiky, so its cells will compete for the same squares. The "
    + "order of your cards decides who wins.",
  hint: "Lay the back out like a checkerboard, in two colors. Keep the third for the spikes, "
    + "the feet and the two ends.",
  silhouette: Silhouette("""
    ..a.....b..
    ...a.#.b...
    ...#####...
    utt##O####h
    ...#####...
    ...c.#.d...
    ..c.....d..
    """),
  allowance: Allowance { cards: 10, colors: [:green, :yellow, :blue] },
  injuries: [:tail, :upper_hind_leg, :lower_front_leg],
  solution: [
    "?_?/_G_/??? divide .../Y.Y/G.G mirrored",
    "???/?G?/_?_ divide .../B.B/... mirrored",
    "???/?G?/??? divide .../G.G/...",
    "???/?Y?/??? divide .B./.../.B.",
    "?Y_/?B?/??? divide .../.../..B mirrored",
    "???/?B?/_Y? divide B../.../... mirrored",
  ].map(read_card),
}

pub const komodo = Level {
  id: "komodo",
  name: "Komodo dragon",
  story: "The largest lizard alive takes thirty-eight cells. The last cut takes its tail and "
    + "all four legs at once.",
  hint: "A color can repeat along the spine for as long as the flanks keep it company. Build "
    + "the flanks first, and let them measure out the tail.",
  silhouette: Silhouette("""
    ...aa....bb...
    ....a.....b...
    .....#####..h.
    uuttt##O####hh
    .....#####..h.
    ....c.....d...
    ...cc....dd...
    """),
  allowance: Allowance { cards: 14, colors: [:green, :yellow, :blue, :pink] },
  injuries: [:tail, :lower_front_leg, :every_limb],
  solution: [
    "??B/?P?/??? divide .../.../BP. mirrored",
    "???/_G_/??? divide YY./..P/P.. mirrored",
    "_?_/?G?/?_? divide .../Y.P/... mirrored",
    "???/?B?/?G? divide P../.../... mirrored",
    "G??/_Y?/??? divide .../.../BB. mirrored",
    "???/?G?/??? divide ..Y/G../..Y",
    "???/GP?/??? divide .P./..P/.P.",
    "???/?YG/??? divide .../Y../...",
    "???/?Y?/??? divide .../B.G/...",
  ].map(read_card),
}
