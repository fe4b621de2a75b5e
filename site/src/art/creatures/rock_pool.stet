import ../drawing { Creature, Face, dot, one, oval, pair }

pub const creatures: List<Creature> = [
  Creature {
    name: "Clampire",
    fact: "Only comes out at low tide.",
    coat: "#b792f2",
    trim: "#7c2350",
    face: Face { y: 38, spread: 11, eyes: :cross, mouth: :hidden },
    shapes: [
      one(:trim, "M17 50H83L79 72H21Z"),
      one(:coat, "M14 52Q10 34 24 30Q26 16 40 18Q50 8 60 18Q74 16 76 30Q90 34 86 52Z"),
      one(:coat, "M12 69H88Q84 89 50 89Q16 89 12 69Z"),
      pair(:cream, "M31 52l5 13l6-13Z"),
      pair(:line, "M40 18l1 6M24 30l4 4M30 70l4 15M44 70l1 17"),
    ],
  },
  Creature {
    name: "Snorkeel",
    fact: "Can breathe underwater, but doesn't trust it.",
    coat: "#5fd0a5",
    trim: "#ff8a4c",
    face: Face { y: 36, spread: 8, mouth: :gasp },
    shapes: [
      one(:trim, "M62 54H72Q83 54 83 42V12H75V42Q75 46 70 46H62Z"),
      one(
        :coat,
        "M29 42Q28 18 50 18Q72 18 70 44Q68 58 57 66Q50 75 63 77Q77 77 86 63Q90 91 56 91Q30 89 33 69Q35 58 31 52Z",
      ),
      one(:cream, "M34 27H66Q73 35 66 43H34Q27 35 34 27Z"),
      one(:cream, dot(16, 30, 5)),
      one(:cream, dot(21, 15, 3)),
    ],
  },
  Creature {
    name: "Jellybrella",
    fact: "Has never once been dry.",
    coat: "#ff94c2",
    trim: "#ffd3e6",
    face: Face { y: 34, eyes: :merry },
    shapes: [
      pair(:trim, "M25 48Q17 62 25 70Q29 78 20 86Q38 82 33 68Q29 62 36 50Z"),
      one(:line, "M50 8V84Q50 92 44 92Q38 92 38 86"),
      one(:coat, "M11 55Q13 16 50 16Q87 16 89 55Q78 47 69 56Q60 48 50 56Q40 48 31 56Q22 47 11 55Z"),
    ],
  },
  Creature {
    name: "Bubblub",
    fact: "Is surprised by everything.",
    coat: "#ffc93f",
    trim: "#ff7a59",
    face: Face { x: 40, y: 50, spread: 11, mouth: :gasp },
    shapes: [
      one(:trim, "M72 56L94 37Q88 56 94 75Z"),
      one(:trim, "M34 31Q48 6 66 33Z"),
      one(:coat, oval(46, 56, 32, 29)),
      one(:trim, "M58 64Q74 62 70 78Q58 78 58 64Z"),
      one(:cream, dot(13, 24, 6)),
      one(:cream, dot(23, 11, 3)),
    ],
  },
  Creature {
    name: "Crabbit",
    fact: "Hops sideways.",
    coat: "#ff7560",
    trim: "#ffd0c4",
    face: Face { y: 61, mouth: :teeth },
    shapes: [
      pair(:line, "M27 72L13 80M33 79L24 91"),
      pair(:coat, "M36 50Q23 7 36 7Q49 9 47 48Z"),
      pair(:trim, "M39 40Q33 16 37 16Q42 18 42 40Z"),
      pair(:coat, "M25 64Q2 62 7 37L14 48L21 36Q31 50 25 64Z"),
      one(:coat, oval(50, 65, 28, 21)),
    ],
  },
  Creature {
    name: "Quadropus",
    fact: "Half the legs, twice the confidence.",
    coat: "#6aa7ff",
    trim: "#cfe2ff",
    face: Face { y: 46, spread: 11 },
    shapes: [
      one(
        :coat,
        "M24 48Q22 18 50 18Q78 18 76 48Q76 66 92 69Q90 85 71 75Q73 92 58 89Q52 85 50 75Q48 85 42 89Q27 92 29 75Q10 85 8 69Q24 66 24 48Z",
      ),
      one(:cream, "M33 23L37 8H63L67 23Q50 28 33 23Z"),
      pair(:trim, dot(38, 80, 3)),
      one(:line, "M36 17Q50 21 64 17"),
    ],
  },
]
