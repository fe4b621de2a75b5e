import ../drawing { Creature, Face, dot, one, oval, pair }

pub const creatures: List<Creature> = [
  Creature {
    name: "Mushgrump",
    fact: "Is not a fun guy.",
    coat: "#f2564d",
    trim: "#fff0cf",
    face: Face { y: 66, spread: 9, eyes: :cross, mouth: :frown },
    shapes: [
      one(:trim, "M31 48H69Q79 90 50 90Q21 90 31 48Z"),
      one(:coat, "M9 48Q13 11 50 11Q87 11 91 48Q50 58 9 48Z"),
      one(:cream, dot(50, 25, 7)),
      pair(:cream, dot(27, 38, 5)),
    ],
  },
  Creature {
    name: "Thistlehog",
    fact: "Would love a hug.",
    coat: "#f3d2a4",
    trim: "#a46be0",
    face: Face { y: 60, spread: 12 },
    shapes: [
      one(
        :trim,
        "M16 74L4 60L16 54L8 38L24 38L22 20L37 27L41 9L51 23L62 9L66 27L80 21L77 38L93 39L85 54L96 60L84 74Z",
      ),
      pair(:coat, oval(35, 86, 8, 5)),
      one(:coat, oval(50, 63, 29, 23)),
    ],
  },
  Creature {
    name: "Glowsnail",
    fact: "Travels at the speed of slight.",
    coat: "#9fd86b",
    trim: "#ffe14d",
    face: Face { x: 27, y: 58, spread: 7, eyes: :sleepy },
    shapes: [
      one(:line, "M22 44L17 30M32 44L36 30M66 21V12M84 28l6-7M50 26l-4-6"),
      one(:trim, dot(17, 28, 4)),
      one(:trim, dot(36, 28, 4)),
      one(:coat, "M8 88Q12 72 11 57Q11 42 27 42Q43 42 43 58L45 72H80Q92 78 95 88Z"),
      one(:trim, dot(66, 53, 23)),
      one(:line, "M66 54q-6-1-4-7q4-7 12-1q7 9-2 17q-11 6-18-4"),
    ],
  },
  Creature {
    name: "Acornet",
    fact: "One day it will be a very angry oak.",
    coat: "#ffb938",
    trim: "#96603a",
    face: Face { y: 53, eyes: :cross },
    shapes: [
      pair(:cream, "M30 50Q2 26 5 48Q6 64 30 60Z"),
      one(:ink, "M46 84l4 12l4-12Z"),
      one(:coat, "M25 40H75Q78 76 50 87Q22 76 25 40Z"),
      one(:ink, "M32 71Q50 77 68 71L63 77Q50 82 37 77Z"),
      one(:trim, "M46 20Q46 10 54 6L58 10Q54 14 54 20Z"),
      one(:trim, "M21 42Q21 18 50 18Q79 18 79 42Z"),
      one(:line, "M32 34l4-7M44 35l4-9M56 35l4-9M67 35l3-6"),
    ],
  },
  Creature {
    name: "Bumblebear",
    fact: "Makes the honey, then eats the honey.",
    coat: "#ffd23f",
    trim: "#b9793f",
    face: Face { y: 42, spread: 11, eyes: :merry, mouth: :snout },
    shapes: [
      pair(:cream, "M26 56Q0 32 4 54Q6 70 26 66Z"),
      pair(:trim, dot(29, 23, 9)),
      pair(:trim, oval(37, 88, 8, 5)),
      one(:coat, oval(50, 54, 29, 34)),
      one(:ink, "M23 65Q50 74 77 65L75 70Q50 80 25 70Z"),
      one(:ink, "M32 80Q50 86 68 80Q50 95 32 80Z"),
    ],
  },
  Creature {
    name: "Radishark",
    fact: "Circles the vegetable patch.",
    coat: "#f0588f",
    trim: "#62c462",
    face: Face { y: 49, spread: 13, eyes: :cross, mouth: :hidden },
    shapes: [
      pair(:trim, "M48 34Q22 30 24 10Q44 10 48 34Z"),
      one(:trim, "M42 32Q42 10 60 4Q54 18 60 32Z"),
      pair(:coat, "M24 54Q8 60 5 74Q18 72 28 68Z"),
      one(:coat, "M50 29Q82 29 80 56Q78 77 56 83L49 96L44 83Q22 77 20 56Q18 29 50 29Z"),
      one(:cream, "M32 61H68Q64 76 50 76Q36 76 32 61Z"),
      one(:line, "M35 63l5 7l5-7l5 8l5-8l5 7l5-7"),
    ],
  },
]
