// The twelve crossings of the story, each of which teaches or tests one thing.
import ./bag { Bag }
import ./chart
import ./tale { Tale }

pub const chapters: List<Tale> = [
  Tale {
    id: :chapter(1),
    title: "The First Knot",
    story: "Grandmother left you three camels and a bag that sighs at night.",
    lesson: "Reach the town. Each wind moves every dune, and if that leaves the outlined squares clear, the caravan walks on.",
    par: 3,
    crossing: chart.read(
      start_column: 3,
      road: "nn nn nn",
      dunes: """
        . . . . . . . .
        . . . 3 . . . .
        . . . . . . . .
        . . . . . . . .
        . . 3 3 4 . . .
        . . . . . . . .
        . . . . . . . .
        """,
      bag: Bag { north: 3, east: 3, south: 3, west: 3 },
      skins: 6,
    ),
  },
  Tale {
    id: :chapter(2),
    title: "Hare and Tortoise",
    story: "The young dunes race ahead. The old ones have seen it all before.",
    lesson: "A dune of size 1 travels three squares, a 2 travels two, and anything larger only one.",
    par: 4,
    crossing: chart.read(
      start_column: 2,
      road: "nn nee ne nn",
      dunes: """
        . . 2 . . . . .
        . . . . . . . .
        . . . . 3 . . .
        . . 1 . . . . 2
        . . 1 . . . . .
        . . . . . . . .
        . . . . . . . 1
        """,
      bag: Bag { north: 3, east: 3, south: 3, west: 3 },
      skins: 6,
    ),
  },
  Tale {
    id: :chapter(3),
    title: "What the Sand Swallows",
    story: "No grain is ever lost, the old guides say. It only changes its name.",
    lesson: "A dune that catches up with another joins it. One slow dune is easier to dodge than two.",
    par: 4,
    crossing: chart.read(
      start_column: 5,
      road: "nnw wwn ne nn",
      dunes: """
        . . . 2 . 1 . .
        . . . . . 3 . .
        . . 2 . . . . .
        . . 3 . . . 1 .
        . . . . 4 . . .
        . . . . . . . .
        . . . . . . . .
        """,
      bag: Bag { north: 3, east: 3, south: 3, west: 3 },
      skins: 6,
    ),
  },
  Tale {
    id: :chapter(4),
    title: "The Widow's Well",
    story: "She dug it with a spoon, and the desert has been jealous ever since.",
    lesson: "Each day empties a waterskin. Camp beside an uncovered well, and they're all filled.",
    par: 4,
    crossing: chart.read(
      start_column: 1,
      road: "nne een/w ee nnn",
      dunes: """
        . . . . . . . .
        . . . . . . 2 .
        . . . . 3 . . .
        . . . 1 . 3 . .
        2 . 1 . 4 . . .
        . . . . . . . .
        . . . . . . . .
        """,
      bag: Bag { north: 3, east: 3, south: 3, west: 3 },
      skins: 3,
    ),
  },
  Tale {
    id: :chapter(5),
    title: "The Two Sisters",
    story: "They quarreled long ago, and seldom show their faces on the same day.",
    lesson: "The wind that clears your road has to leave the well uncovered too.",
    par: 5,
    crossing: chart.read(
      start_column: 6,
      road: "nw www/s nnn eee/s nn",
      dunes: """
        . . . . . . . .
        . . . . . 3 . .
        . . . . . 1 . .
        . . . . . 2 . .
        . . 2 3 . . . .
        . . 1 . . . 2 .
        . . 4 . . . . .
        """,
      bag: Bag { north: 3, east: 3, south: 3, west: 3 },
      skins: 2,
    ),
  },
  Tale {
    id: :chapter(6),
    title: "The Stolen Wind",
    story: "A djinn crept into camp, and made off with every wind that blows north.",
    lesson: "Sand that leaves by one edge comes back by the other, so there's always a long way round.",
    par: 6,
    crossing: chart.read(
      start_column: 1,
      road: "eee een/e nn www/s wnn een",
      dunes: """
        4 . . . 3 . . .
        . . . . . . . .
        . . 1 . . . . .
        . . . . . 2 1 .
        . . . 2 . . . 1
        . . . . . . 2 5
        . . 3 . . . . .
        """,
      bag: Bag { north: 0, east: 3, south: 3, west: 3 },
      skins: 3,
    ),
  },
  Tale {
    id: :chapter(7),
    title: "The Patient Camel",
    story: "The hasty guide reached the well first, and found it full of sand.",
    lesson: "The caravan walks whenever it can. Sometimes you have to block your own road for a day.",
    par: 7,
    crossing: chart.read(
      start_column: 6,
      road: "www nn/e ww nn/w eee nn",
      dunes: """
        . . . . 2 . . .
        . 1 . . . . . .
        4 . . . 2 . . .
        . 3 . . . . . .
        3 1 . . 2 . . .
        . . . 1 . . . .
        . . . . . 2 . .
        """,
      bag: Bag { north: 2, east: 2, south: 2, west: 2 },
      skins: 2,
    ),
  },
  Tale {
    id: :chapter(8),
    title: "A Thousand Ripples",
    story: "Here the dunes are small and skittish, and run like gazelles.",
    lesson: "Herd the small dunes into the large ones early, and the road stays quieter.",
    par: 6,
    crossing: chart.read(
      start_column: 0,
      road: "nnn ees/e see/s enn nww/n wnn",
      dunes: """
        . . . 2 . . . .
        . . . 2 . 1 . .
        . . 2 1 . . . .
        . 4 . . . . . .
        2 . . 1 . 1 . .
        . . 1 3 . . . .
        . . . . 1 . . .
        """,
      bag: Bag { north: 2, east: 3, south: 2, west: 3 },
      skins: 3,
    ),
  },
  Tale {
    id: :chapter(9),
    title: "The Miser's Bag",
    story: "The wind seller counted out two of each, and then counted them again.",
    lesson: "Think about which wind you'll need on the last day, and don't spend it on the first.",
    par: 7,
    crossing: chart.read(
      start_column: 7,
      road: "nww www/s wnn eee/s een nww/n wwn",
      dunes: """
        . . 2 1 2 . . .
        . . . . . 4 . .
        . . . . . . . .
        . . . 1 . 1 . .
        . 3 . . 5 . . .
        . . . 2 . . 2 .
        . . 3 . 3 . . .
        """,
      bag: Bag { north: 2, east: 2, south: 2, west: 2 },
      skins: 3,
    ),
  },
  Tale {
    id: :chapter(10),
    title: "The Sleeping Kings",
    story: "Under each great dune lies a king, who turns over when the wind blows.",
    lesson: "Great dunes all keep the same pace, so a pass between them stays open as it moves.",
    par: 7,
    crossing: chart.read(
      start_column: 0,
      road: "nnn nne/n ess sse/s eee nnw/w nnn",
      dunes: """
        . 1 . . . 1 . .
        3 . . . . . . .
        . . . . . . . .
        2 . 1 1 2 . 4 .
        . . . 3 5 . . 2
        . . 2 . 3 . . .
        . . . 6 . . . .
        """,
      bag: Bag { north: 3, east: 2, south: 3, west: 2 },
      skins: 2,
    ),
  },
  Tale {
    id: :chapter(11),
    title: "The Serpent Road",
    story: "It was laid out by a man who was paid by the mile.",
    lesson: "If the way is lost, ask for a hint. The hoopoe knows how many days to undo.",
    par: 9,
    crossing: chart.read(
      start_column: 4,
      road: "www wnn/e nee ese ees/s enn nww/n www nn",
      dunes: """
        . . 1 . . 3 . .
        . . . . . 3 . .
        . 5 . . 4 . . 1
        1 . . . . . . .
        . 2 . 2 . 2 . .
        . . . . . 1 . 3
        2 2 . . . . 4 .
        """,
      bag: Bag { north: 3, east: 3, south: 3, west: 3 },
      skins: 3,
    ),
  },
  Tale {
    id: :chapter(12),
    title: "The Last Wind",
    story: "Beyond this sand is the town where Grandmother first tied the bag.",
    lesson: "You'll need all that the desert has taught you, and patience most of all.",
    par: 10,
    crossing: chart.read(
      start_column: 7,
      road: "www nww/s wwn nne/n ese eee/s enn www/s wn",
      dunes: """
        . . 4 . . . . .
        . 1 . 3 . 1 . .
        . . . . 3 . . 1
        2 . . 2 2 . 2 .
        . . . . 3 . 2 .
        . 4 . . 2 . . .
        . . 5 1 1 . . .
        """,
      bag: Bag { north: 3, east: 3, south: 3, west: 3 },
      skins: 2,
    ),
  },
]
