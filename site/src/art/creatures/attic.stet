import ../drawing { Creature, Face, dot, one, oval, pair }

pub const creatures: List<Creature> = [
  Creature {
    name: "Fluffalo",
    fact: "Roams under the spare bed in great herds.",
    coat: "#b9b3cc",
    trim: "#f7c9c0",
    face: Face { y: 50, spread: 12, eyes: :sleepy, mouth: :snout },
    shapes: [
      pair(:cream, "M28 36Q6 34 11 10Q18 24 34 25Z"),
      pair(:ink, "M31 78h10v13h-10Z"),
      one(
        :coat,
        "M22 42Q18 26 35 26Q40 13 52 20Q66 14 69 28Q84 28 80 44Q94 52 84 63Q88 80 70 79Q62 89 50 83Q36 89 30 79Q12 80 16 63Q6 52 22 42Z",
      ),
      one(:line, "M41 33q3 6 8 1q5 6 10-1"),
    ],
  },
  Creature {
    name: "Sockodile",
    fact: "Ate the other one.",
    coat: "#6cc96b",
    trim: "#ff7d6b",
    face: Face { x: 36, y: 44, spread: 8, mouth: :hidden },
    shapes: [
      one(:cream, "M60 66l6 7l4-8l6 8l4-9l6 7l4-9Z"),
      one(:coat, "M18 20H54V49H82Q95 51 94 62L54 68L90 79Q87 88 76 88H40Q18 88 18 66Z"),
      one(:trim, "M16 9H56V25H16Z"),
      one(:line, "M26 10v14M36 10v14M46 10v14"),
      one(:trim, "M18 66Q38 66 38 88Q18 87 18 66Z"),
      one(:ink, dot(85, 55, 1)),
    ],
  },
  Creature {
    name: "Mothmoose",
    fact: "Can't get its antlers into the lampshade.",
    coat: "#c68e5e",
    trim: "#c9b4ff",
    face: Face { y: 48, spread: 8, mouth: :snout },
    shapes: [
      pair(:trim, "M38 50Q4 30 4 54Q6 66 22 66Q8 84 24 88Q38 86 40 68Z"),
      pair(:cream, dot(17, 53, 5)),
      pair(:cream, "M42 34Q16 34 15 14L23 21L25 8L32 20L38 10Q38 24 46 30Z"),
      one(:coat, oval(50, 58, 19, 29)),
      one(:line, "M39 75q11 5 22 0"),
    ],
  },
  Creature {
    name: "Bookwyrm",
    fact: "Hoards endings.",
    coat: "#ff8f5a",
    trim: "#4f86e0",
    face: Face { y: 35, spread: 9 },
    shapes: [
      pair(:cream, "M36 22L30 6L45 16Z"),
      pair(:trim, "M36 52L12 38Q17 48 12 56Q24 54 26 64L38 62Z"),
      one(:coat, "M38 76V54Q28 48 28 36Q28 16 50 16Q72 16 72 36Q72 48 62 54V76Z"),
      one(:line, "M40 59q10 4 20 0M40 66q10 4 20 0"),
      one(:trim, "M7 76H93V92H7Z"),
      pair(:cream, "M50 76Q32 65 12 70V86Q32 82 50 90Z"),
      pair(:line, "M20 77q11-2 22 3"),
    ],
  },
  Creature {
    name: "Tickatoo",
    fact: "Repeats everything on the hour.",
    coat: "#58c4dd",
    trim: "#ffd23f",
    face: Face { y: 51, mouth: :beak },
    shapes: [
      one(:trim, "M42 30Q28 18 32 8Q42 12 46 20Q44 6 52 3Q58 12 55 20Q62 10 71 11Q69 24 58 30Z"),
      pair(:line, "M36 82L30 93h-6"),
      pair(:coat, "M23 48Q4 54 7 74Q20 72 27 66Z"),
      one(:coat, dot(50, 57, 30)),
      one(:cream, dot(50, 57, 23)),
      one(:line, "M50 36v3M50 75v3M29 57h2M69 57h2"),
    ],
  },
  Creature {
    name: "Wickwisp",
    fact: "Is afraid of birthdays.",
    coat: "#ece6ff",
    trim: "#ffab2e",
    face: Face { y: 60, spread: 9, mouth: :gasp },
    shapes: [
      one(:trim, "M52 4Q68 22 59 30Q50 36 41 29Q35 20 45 14Q47 20 52 4Z"),
      one(:line, "M50 27V40"),
      pair(:coat, "M30 58Q14 50 13 60Q16 70 30 70Z"),
      one(:coat, "M28 40Q50 34 72 40V90L64 83L57 91L50 83L43 91L36 83L28 90Z"),
      one(:cream, "M28 40Q50 34 72 40V52Q66 56 64 46Q56 50 50 46Q42 44 38 49Q30 52 28 46Z"),
    ],
  },
]
