import ../drawing { Creature, Face, dot, one, oval, pair }

pub const creatures: List<Creature> = [
  Creature {
    name: "Toastoad",
    fact: "Always lands butter side down.",
    coat: "#d9964a",
    trim: "#ffe9b5",
    face: Face { y: 30, spread: 17, mouth: :hidden },
    shapes: [
      pair(:coat, "M24 66Q4 62 10 80L4 90H28Z"),
      one(:coat, "M22 50Q10 44 14 31Q20 14 50 20Q80 14 86 31Q90 44 78 50V88H22Z"),
      one(:trim, "M29 47Q19 42 21 33Q26 22 50 27Q74 22 79 33Q81 42 71 47V81H29Z"),
      one(:line, "M35 47Q50 60 65 47"),
      one(:cream, "M42 64l15-2l2 12l-15 2Z"),
    ],
  },
  Creature {
    name: "Bananaconda",
    fact: "Sheds its skin where people will step on it.",
    coat: "#fff3c4",
    trim: "#ffd83a",
    face: Face { y: 27, spread: 8, eyes: :sleepy, mouth: :hidden },
    shapes: [
      one(:coat, "M38 62V42Q30 38 30 27Q30 11 50 11Q70 11 70 27Q70 38 62 42V62Z"),
      one(:line, "M43 36q7 4 14 0M50 38v8l-3 3m3-3l3 3"),
      one(:trim, "M36 56H64Q64 76 90 76L92 84Q38 104 36 56Z"),
      pair(:trim, "M44 56Q18 42 10 72Q26 60 40 68Z"),
      one(:trim, "M38 55H62Q60 70 50 78Q40 70 38 55Z"),
    ],
  },
  Creature {
    name: "Pengwich",
    fact: "Huddles together, cut into triangles.",
    coat: "#46507a",
    trim: "#74cf5e",
    face: Face { y: 51, spread: 8, mouth: :beak },
    shapes: [
      pair(:coat, "M28 52Q8 54 5 68L22 68Z"),
      pair(:ink, oval(36, 90, 9, 3)),
      one(
        :trim,
        "M12 76H88Q94 88 80 86Q72 93 64 86Q56 92 50 87Q42 93 35 86Q26 93 20 86Q6 88 12 76Z",
      ),
      one(:coat, "M45 13Q50 6 55 13L88 73Q91 80 83 80H17Q9 80 12 73Z"),
      one(:cream, "M50 26L77 74H23Z"),
    ],
  },
  Creature {
    name: "Pearrot",
    fact: "Is ripe for about ten minutes.",
    coat: "#b5dc55",
    trim: "#ff6f61",
    face: Face { y: 43, spread: 9, mouth: :beak },
    shapes: [
      one(:line, "M50 18V8M42 86v7h-5M58 86v7h5"),
      one(:trim, "M51 13Q58 0 74 7Q66 20 51 13Z"),
      one(:coat, "M50 17Q68 17 69 42Q82 56 80 69Q76 88 50 88Q24 88 20 69Q18 56 31 42Q32 17 50 17Z"),
      pair(:trim, "M27 54Q6 60 10 82Q32 78 27 54Z"),
      one(:line, "M42 70q4 5 8 0q4 5 8 0"),
    ],
  },
  Creature {
    name: "Donewt",
    fact: "Feels that something is missing.",
    coat: "#e8b16a",
    trim: "#ff8fc0",
    face: Face { y: 34, spread: 15, mouth: :hidden },
    shapes: [
      one(:coat, "M70 76Q92 80 90 54Q104 92 62 88Z"),
      pair(:coat, "M26 68L10 78L16 81L15 88L22 85L34 78Z"),
      one(:coat, oval(50, 53, 34, 34)),
      one(
        :trim,
        "M17 50Q19 19 50 19Q81 19 83 50Q82 66 72 64Q68 78 56 74Q46 82 38 72Q26 74 26 64Q16 62 17 50Z",
      ),
      one(:ink, oval(50, 56, 9, 8)),
      one(:line, "M44 40q6 5 12 0M28 53l4 3M68 55l4-3M42 69l3 1M60 66l3-2"),
    ],
  },
  Creature {
    name: "Teapotamus",
    fact: "Wallows for three to five minutes.",
    coat: "#9aa8ee",
    trim: "#ffd0dd",
    face: Face { y: 47, spread: 11, mouth: :snout },
    shapes: [
      one(:line, "M78 44Q97 40 93 58Q90 70 78 70M9 28q-5-6 0-10q4-4 0-9"),
      one(:coat, "M24 70Q8 64 5 38L14 36Q16 50 26 52Z"),
      pair(:coat, "M30 78h13v13h-13Z"),
      pair(:trim, dot(29, 33, 6)),
      one(:coat, oval(50, 57, 31, 28)),
      one(:trim, dot(50, 17, 5)),
      one(:trim, "M35 32Q37 21 50 21Q63 21 65 32Z"),
    ],
  },
]
