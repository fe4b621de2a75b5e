// Three infants peering over their fence. A narrow window shows only the middle.
import ./drawing { dot }
import ./packet_art { PacketArt }

data Infant { x: Int, y: Int, skin: Literal, hair: Literal, hairdo: Text }

const fringe = "M-20-2Q-21-21 0-21Q21-21 20-2Q12-12 0-11Q-12-12-20-2Z"
const bobble_hat = dot(0, -28, 5) + "M-21-7Q-20-25 0-25Q20-25 21-7Q0-13-21-7Z"

const infants: List<Infant> = [
  Infant {
    x: 280,
    y: 50,
    skin: "#94603f",
    hair: "#3a2428",
    hairdo: dot(-22, -12, 7) + dot(22, -12, 7) + fringe,
  },
  Infant { x: 350, y: 46, skin: "#ffdcc2", hair: "#7d6ce0", hairdo: bobble_hat },
  Infant {
    x: 475,
    y: 52,
    skin: "#ecbb90",
    hair: "#f08a24",
    hairdo: "M-2-20q-3-9 6-10q-3 5 0 10Z" + fringe,
  },
]

pub view FenceArt(has_packet: Bool) {
  <svg
    viewBox="0 0 760 110"
    preserveAspectRatio="xMidYMid slice"
    aria-hidden="true"
    width="100%"
    height="100%"
    stroke-linecap="round"
    stroke-linejoin="round"
  >
    <rect width="760" height="110" fill="#c9ecfa"/>
    <path
      d="M160 36q0-14 16-12q10-14 24-2q18-2 16 14ZM540 30q0-12 14-10q10-14 24-2q16-2 16 12Z"
      fill="white"
    />
    <path
      d="M0 110V50q30-34 60-6q34-14 44 20q30-6 36 16H610q8-30 38-26q8-38 48-24q32-26 64 8V110Z"
      fill="#a5d98c"
    />
    <g stroke="#2d2440" stroke-width="2">
      for infant in infants key infant.x { <InfantArt infant={infant}/> }
      if has_packet {
        <path d="M372 78L394 52" stroke-width="12"/>
        <path d="M372 78L394 52" stroke="#6fd39b" stroke-width="8"/>
        <svg x="386" y="8" width="39" height="52" stroke-width="1"><PacketArt/></svg>
        <circle cx="393" cy="53" r="6" fill="#ffdcc2"/>
      }
      <path d="M-2 86H762v10H-2Z" fill="#e5a68b"/>
      for picket in 0..30 {
        <path d="M{picket * 26 - 6} 112V76l9-8l9 8V112Z" fill="#fff8e6"/>
      }
    </g>
  </svg>
}

view InfantArt(infant: Infant) {
  <g transform="translate({infant.x} {infant.y})">
    <path d="M-22 64Q-26 18 0 18Q26 18 22 64Z" fill="#6fd39b"/>
    <circle r="20" fill={infant.skin}/>
    <path d={infant.hairdo} fill={infant.hair}/>
    <path d={dot(-7, 1, 1) + dot(7, 1, 1)} fill="#2d2440"/>
    <path d={dot(-13, 7, 3) + dot(13, 7, 3)} fill="#ff6f61" opacity="0.3" stroke="none"/>
    <path d="M-4 9q4 4 8 0" fill="none"/>
  </g>
}
