import ../drawing { Creature, Face, dot, one, oval, pair }

pub const creatures: List<Creature> = [
  Creature {
    name: "Moonmoo",
    fact: "Jumped, and stayed.",
    coat: "#f4f1ff",
    trim: "#ffdf5c",
    face: Face { y: 54, spread: 12, mouth: :snout },
    shapes: [
      one(:trim, "M24 6Q30 26 50 26Q70 26 76 6Q88 42 50 44Q12 42 24 6Z"),
      pair(:coat, "M26 46Q10 38 5 50Q14 60 26 56Z"),
      one(:coat, oval(50, 61, 28, 28)),
      one(:ink, "M54 34Q66 35 72 44Q58 48 54 34Z"),
      one(:trim, dot(50, 90, 5)),
    ],
  },
  Creature {
    name: "Drizzlamb",
    fact: "Count enough of them, and it rains.",
    coat: "#e9f0ff",
    trim: "#69b8ff",
    face: Face { y: 42, spread: 7, eyes: :sleepy },
    shapes: [
      pair(:trim, "M28 74q-8 12 0 13q8-1 0-13Z"),
      one(:trim, "M50 79q-8 12 0 13q8-1 0-13Z"),
      one(
        :coat,
        "M20 34Q20 16 37 18Q48 5 61 17Q80 14 80 33Q97 40 89 54Q86 70 68 66Q52 77 36 66Q14 72 11 54Q3 40 20 34Z",
      ),
      pair(:ink, "M36 36Q22 34 22 45Q30 48 37 42Z"),
      one(:cream, oval(50, 44, 17, 17)),
    ],
  },
  Creature {
    name: "Comeow",
    fact: "Wants to be let in every 76 years.",
    coat: "#ffa54d",
    trim: "#ffe680",
    face: Face { x: 40, y: 61, spread: 11, eyes: :merry },
    shapes: [
      one(:trim, "M30 40Q52 14 84 6L74 22L95 16L82 36L96 36Q82 62 60 80Z"),
      one(:coat, "M16 52L14 28L34 38H46L66 28L64 52Z"),
      one(:coat, oval(40, 62, 27, 25)),
      one(:line, "M19 65L5 62M19 70L7 75M61 65l13-3M61 70l12 5M40 38v8M33 39l1 6M47 39l-1 6"),
    ],
  },
  Creature {
    name: "Orbowl",
    fact: "Turns its head all the way round once a year.",
    coat: "#c590f0",
    trim: "#7fe6d2",
    face: Face { y: 43, spread: 12, mouth: :beak },
    shapes: [
      pair(:coat, "M25 36L22 12L44 24Z"),
      one(:trim, "M24 52Q3 56 3 64H97Q97 56 76 52Z"),
      one(:coat, oval(50, 53, 30, 33)),
      pair(:cream, dot(38, 43, 11)),
      one(:trim, "M3 64Q50 90 97 64L84 60Q50 76 16 60Z"),
    ],
  },
  Creature {
    name: "Batellite",
    fact: "Gets four hundred channels, all upside down.",
    coat: "#a7aec9",
    trim: "#5d8dff",
    face: Face { y: 54, spread: 8, mouth: :teeth },
    shapes: [
      one(:line, "M50 36V18M42 13q8-8 16 0"),
      one(:cream, dot(50, 18, 3)),
      pair(:trim, "M34 48L5 32L3 68Q11 60 17 70Q25 62 34 68Z"),
      pair(:line, "M17 39V69M4 50l29 7"),
      pair(:coat, "M33 46L31 23L46 36Z"),
      pair(:line, "M44 76v9"),
      one(:coat, oval(50, 57, 20, 22)),
    ],
  },
  Creature {
    name: "Snoozanova",
    fact: "Will explode in five more minutes.",
    coat: "#ffe05c",
    trim: "#ff7fa3",
    face: Face { y: 55, eyes: :sleepy, mouth: :gasp },
    shapes: [
      one(:coat, "M50 12L63 37L92 42L72 63L77 91L50 79L23 91L28 63L8 42L37 37Z"),
      one(:trim, "M36 35Q40 2 62 6Q76 10 78 22Q68 16 61 20L65 35Z"),
      one(:cream, "M34 32H66V40H34Z"),
      one(:cream, dot(79, 24, 5)),
      one(:line, "M12 14h9l-9 10h9"),
    ],
  },
]
