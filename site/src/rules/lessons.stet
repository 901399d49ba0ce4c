// The ponds that come with the page. The first four each teach one idea, and so do the last two.
import ./arrows { Arrow }

// A sighting numbers the frogs from 0, in reading order.
pub data Lesson { title: Text, advice: Text, sketch: Text, sightings: List<Arrow> = [] }

pub const lessons: List<Lesson> = [
  Lesson {
    title: "First Puff",
    advice: "Bigger than me? We'll see. Press a frog that shows a ?, and drag outward to puff it up. A frog keeps growing until it touches something.",
    sketch: """
      . . . . . . . . .
      . . . . . . . # .
      . . ? . . 3 . . . =3
      . . . . . . . . .
      . . . . . . . . .
      . . . . . . . . .
      . . . ? . . . . .
      . . . . . . . 3 .
      . . . . . . . . .
      - - - - - - - - -
      """,
  },
  Lesson {
    title: "The Squeeze",
    advice: "Ada had room to grow, and yet she's only 1 wide. Somebody must have got there first.",
    sketch: """
      . . . . . . . . #
      . . . . . . . . .
      . 1 . . ? . . . .
      . . . . . . . . .
      . . . . . . . ? .
      . . . . . . . . .
      . . . . ? . . . .
      . ? . . . . . . .
      . . . . . . . # .
      - - - - 1 - - - -
      """,
  },
  Lesson {
    title: "Open Water",
    advice: "Each number on the bank counts the cells in its row or column that end up with no frog and no rock.",
    sketch: """
      . . . . . . . . . .
      . . . . . . . . # .
      . . . . . . . . . .
      . . . ? . . . . . .
      . . . . . . ? . . .
      . . . . . . . . . .
      . . . . . . . . . . =2
      . . 3 . . . . . . .
      . . . . . ? . . . .
      . . . . . . . . . .
      - - - 6 - - - - - -
      """,
  },
  Lesson {
    title: "After You",
    advice: "Two sets of sizes fit this total. But two frogs can't each have been stopped by the other. Draw the arrows, and see.",
    sketch: """
      . . . . . . . . .
      . . . . . . . . #
      . . . . ? . . . .
      . . . . . . . . .
      . . . . . . . . .
      . . . ? . . . . .
      . . . . . . . . .
      . . . . . . . 3 .
      . # . . . . . . .
      - - - 3 - - - - -
      """,
  },
  Lesson {
    title: "Duckweed",
    advice: "Touching at a corner is enough to stop a frog.",
    sketch: """
      . . . . . . . . . .
      . # . . . . . . . .
      . . . . . . . ? . .
      . . . . ? . . . . . =4
      . . . . . . . . . .
      . . . . . . . . 3 .
      . . . . . . 1 . . .
      . . . ? . . . . . .
      . . . . . . ? . . .
      . . . . . . . . . .
      - - - - - 2 - - - -
      """,
  },
  Lesson {
    title: "The Shallows",
    advice: "Cross out the sizes that a frog can't be. When one is left, that's its size.",
    sketch: """
      . . . . . . . . . .
      . . . . . . . . . .
      . . 3 . . . ? . . .
      . . . . . . . . . .
      . . . . . . . . . .
      . . ? . . . . ? . .
      . . . . . . . . . .
      . . . . . . . . . .
      . . ? . 1 . # . # . =4
      . . . . . . . . . .
      - - - - - - - 4 - -
      """,
  },
  Lesson {
    title: "Heron's Reach",
    advice: "Start from a frog whose size is given, and ask what could have stopped it.",
    sketch: """
      . . . . . . . . . . . . .
      . . ? . . . . . . . . 1 .
      . . . . . . . . . . . . .
      . # . . . ? . . ? . . ? .
      . . . . . . . . . . . . .
      . . . . . . . . . . . ? .
      . . ? . . . . . . . . . .
      . . . . . # . . . . . . .
      . . . . . . . . . . . . .
      . . . . . . . . . ? . . . =1
      . . . 5 . . . . . . . . .
      . . . . . . . . . . . . .
      . . . . . . . . . . . . .
      - - 2 - - - - - 3 - - - -
      """,
  },
  Lesson {
    title: "Knock-On",
    advice: "One frog stops the next, who stops the next. Arrows will keep the line-up straight for you.",
    sketch: """
      . . . . . . . . . . . . .
      . . . . . # # . . . . . .
      . . . . . . . . . . 5 . . =8
      . . . . . . . . . . . . .
      . . ? . . ? . . . . . . .
      . . . . . . . . . . . . .
      . . . . . . . . . . . . .
      . . . ? . . ? . . . ? . .
      . . . . . . . . . . . . .
      . . . . . . . . . . . . .
      . . . . 3 . . ? . . ? . .
      . . . . . . . . . . . . .
      . . . . . . . . . . . . . =13
      - - - - - - - - 3 - - - -
      """,
  },
  Lesson {
    title: "Mill Pond",
    advice: "Follow the arrows backward from any frog, and you must come to one who needed nobody to go first.",
    sketch: """
      . . . . . . . . . . . . .
      . . . . . . . . . # . . .
      . . ? . . ? . . . . . . .
      . . . . . . . . . . . . .
      . . . . . . . . . . . . .
      . . . . . . . . . . 3 . .
      . . . . . ? . . . . . . .
      . . ? . . . . . . ? . . .
      . . . . . . . . . . . . .
      . . . . . . . . . . . . . =2
      . . . ? . . . ? . . 3 . .
      . . . . . . . . . . . . .
      . . . . . . . . . . . . .
      13 - - - - - - - - - - 7 -
      """,
  },
  Lesson {
    title: "Bulrush Mere",
    advice: "A total with very little water, or a great deal, tells you the most.",
    sketch: """
      . . . . . . . . . . . . . . .
      . . . # # . . . . . . . . . .
      . . . . . . . . . ? . . . . .
      . . . . . . . . . . . . ? . .
      . . . ? . . ? . . # . . . . .
      . . . . . . . . . . . . . . .
      . . . . . . . . . . . . ? . .
      . . . . . . . . ? . . . . . .
      . . ? . . . . . . . . . . . .
      . . . . . ? . . . . . . . . . =2
      . . . . . . . . . . . . . . .
      . 1 . . . . . . . . . ? . . .
      . . . . . . ? . . . . . . . .
      . 1 . ? . . . . . . . . . . .
      . . . . . . . . . . . . . . .
      - - - - - - 8 - - - 5 - 2 - -
      """,
  },
  Lesson {
    title: "The Long Fen",
    advice: "If the sizes fit and no order works, look for a circle.",
    sketch: """
      . . . . . . . . . . . . . . .
      . . . . . . . 1 . . . . . . .
      . . . . . . . . . . ? . . ? .
      . . . . ? . . . . . . . . . .
      . # . . . . . . . . . . . . .
      . . . . . . . . . 3 . . ? . .
      . . . . ? . . . . . . . . . .
      . . . . . . ? . . . . . . . .
      . . . . . . . . # . . . ? . .
      . . . . . . . . . . . . . . .
      . . ? . . ? . . . . . . . . .
      . . . . . . . . . . . . . . .
      . . . . . . . . . ? . . ? . . =9
      . . . . . . . . . . . . . . .
      . . . . . . . . . . . . . . .
      - - - - - 4 4 11 - - - - - - -
      """,
  },
  Lesson {
    title: "The Ox's Ford",
    advice: "This is where I cross. I'm beginning to feel a little crowded myself.",
    sketch: """
      . . . . . . . . . . . . . . .
      . # . . . . . . . . . . . . .
      . . . . . . . . . . . . . . .
      . . . . . . ? . . . . . ? . .
      . . ? . . . . . . . . . . . . =2
      . . . . . . . . . . . . . . .
      . . . . . . . . . . . . . . .
      . . . ? . . . . . . . . . . . =8
      . 1 . . . . . ? . . . ? . . .
      . . . ? . ? . . . . . . . . .
      . . . . . . . . . . . . . . .
      . . ? . . . . . . . . . . . .
      . . . . . 3 . . ? . . ? . . .
      . # # . . . . . . . . . . . .
      . . . . . . . . . . . . . . .
      15 - - - - - - - - - 2 - - - -
      """,
  },
  Lesson {
    title: "Eyewitness",
    advice: "Two sets of sizes fit this total, but I saw Dot puff before Bo. A frog can't have been stopped by one that went later.",
    sketch: """
      . . . . . . . . .
      . . ? . . . . . .
      . . . . . ? . . .
      . ? . . . . . . .
      . . . . . . . . .
      . . . . . . . . .
      . . # . . ? . . .
      . . . . . . . . .
      . . . . . . . . .
      - - - 4 - - - - -
      """,
    sightings: [Arrow { from: 3, to: 1 }],
  },
  Lesson {
    title: "Hearsay",
    advice: "I never saw whether Fay or Eli went first. But put my two sightings end to end, and you'll know who couldn't have stopped whom.",
    sketch: """
      . . . . . . . . . .
      . . . . . . . . ? .
      . . ? . . ? . . . .
      . . . . . . . . . .
      . . . . . # . 1 . .
      . . . . . . . . . .
      . . . . . . . . . .
      . . ? . . ? . . . .
      . . . . . . . . . .
      . . . . . . . . . .
      - - - - 2 - - - 7 -
      """,
    sightings: [Arrow { from: 2, to: 4 }, Arrow { from: 5, to: 2 }],
  },
]
