// The classmates' heads and shoulders.
import ../rules/classmates { Classmate }
import ./drawing { dot }

pub type Mood = calm | sly | pleased | doubtful | scornful

data Looks { skin: Literal, hair: Literal, top: Literal, back_hair: Text, fringe: Text }

fn looks_of(who: Classmate) -> Looks {
  match who {
    :priya => Looks {
      skin: "#c58a5a",
      hair: "#2f2538",
      top: "#7d6ce0",
      back_hair: "M22 44Q20 12 50 12Q80 12 78 44L82 80H18Z",
      fringe: "M24 44Q22 14 50 14Q78 14 76 44Q62 38 50 23Q38 38 24 44Z",
    }
    :dex => Looks {
      skin: "#f4c9a3",
      hair: "#f08a24",
      top: "#3d4668",
      back_hair: "M66 22L94 28Q94 37 74 36Z",
      fringe: "M24 37Q22 11 50 11Q78 11 76 37Q50 29 24 37Z",
    }
    :mabel => Looks {
      skin: "#94603f",
      hair: "#3a2428",
      top: "#ff7fa3",
      back_hair: dot(23, 20, 15) + dot(77, 20, 15),
      fringe: "M24 44Q22 16 50 16Q78 16 76 44Q70 29 50 29Q30 29 24 44Z",
    }
    :otto => Looks {
      skin: "#ffdcc2",
      hair: "#f5cf4e",
      top: "#2fb3cc",
      back_hair: "",
      fringe: "M24 44L18 26L28 26L26 11L39 17L46 5L54 15L66 7L68 20L81 20L76 44L68 30L58 34L50 28L40 34L32 30Z",
    }
    :wren => Looks {
      skin: "#ecbb90",
      hair: "#b9502e",
      top: "#6bb85a",
      back_hair: "M20 44Q18 12 50 12Q82 12 80 44Q88 66 72 68H28Q12 66 20 44Z",
      fringe: "M23 46Q20 14 50 14Q80 14 77 44Q70 36 66 26Q48 40 23 46Z",
    }
  }
}

// The left eyebrow, the right eyebrow and the mouth.
table expression(mood: Mood) -> Str {
  :calm     => "M35 40h8M57 40h8M43 59q7 6 14 0"
  :sly      => "M35 39l9 3M56 38q5-4 9-1M42 61q10 3 17-5"
  :pleased  => "M35 39q4-3 8 0M57 39q4-3 8 0M41 57h18q-2 10-9 10t-9-10"
  :doubtful => "M35 41l8-3M57 40h8M44 62q3-3 6 0t6-1"
  :scornful => "M35 38l9 4M56 42l9-4M43 64q7-7 14 0"
}

pub view Portrait(who: Classmate, mood: Mood) {
  looks = looks_of(who)

  <svg
    viewBox="0 0 100 100"
    aria-hidden="true"
    data-mood={mood.name}
    stroke="#2d2440"
    stroke-width="2.2"
    stroke-linecap="round"
    stroke-linejoin="round"
  >
    <path d={looks.back_hair} fill={looks.hair}/>
    <path d="M16 102Q16 74 50 72Q84 74 84 102Z" fill={looks.top}/>
    <path d="M36 73L42 85L50 77L58 85L64 73Z" fill="white"/>
    <path d={dot(24, 50, 5) + dot(76, 50, 5)} fill={looks.skin}/>
    <ellipse cx="50" cy="47" rx="26" ry="27" fill={looks.skin}/>
    <path d={looks.fringe} fill={looks.hair}/>
    <path d={dot(39, 49, 2) + dot(61, 49, 2)} fill="#2d2440"/>
    <path d={dot(32, 57, 4) + dot(68, 57, 4)} fill="#ff6f61" opacity="0.3" stroke="none"/>
    <path d={expression(mood)} fill={if mood == :pleased { "white" } else { "none" }}/>
    if who == :priya {
      <path d="{dot(39, 49, 7)}{dot(61, 49, 7)}M46 48h8" fill="#ffffff40" stroke-width="1.8"/>
    }
  </svg>
}
