// The backdrop behind the classmates.

const flag_colors: List<Literal> = ["#ff7fa3", "#ffd23f", "#6fd39b", "#8a86dd"]

pub view Schoolyard() {
  <svg
    viewBox="0 0 760 170"
    preserveAspectRatio="xMidYMin slice"
    aria-hidden="true"
    width="100%"
    height="100%"
  >
    <rect width="760" height="170" fill="#c9ecfa"/>
    <path
      d="M120 44q0-14 16-12q10-14 24-2q18-2 16 14ZM580 36q0-12 14-10q10-14 24-2q16-2 16 12Z"
      fill="white"
    />
    <path
      d="M0 110V70q30-34 60-6q34-14 44 20q30-6 36 26ZM620 110q4-34 34-30q8-38 46-24q30-30 60 4V110Z"
      fill="#a5d98c"
    />
    <path d="M230 110V56H530V110Z" fill="#f2c9a8"/>
    <path d="M218 58L246 32H350L380 14L410 32H514L542 58Z" fill="#e0998a"/>
    for window in 0..7 {
      <rect x={250 + window * 40} y="68" width="20" height="24" rx="3" fill="#fff8e6"/>
    }
    <rect y="104" width="760" height="66" fill="#e5a68b"/>
    <path d="M0 120H760M0 136H760M0 152H760" stroke="#f3c9b6" stroke-width="2"/>
    <path
      d="M0 112H760M-22 128H760M0 144H760"
      stroke="#f3c9b6"
      stroke-width="16"
      stroke-dasharray="2 42"
    />
    for flag in 0..26 {
      <path d="M{flag * 30} 0h22l-11 15Z" fill={flag_colors[flag % flag_colors.size]}/>
    }
  </svg>
}
