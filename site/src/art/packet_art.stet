// A sealed foil packet.

const outline = "M4 4l6 3l5-3l5 3l5-3l5 3l5-3l5 3l5-3l5 3l6-3V76l-6-3l-5 3l-5-3l-5 3l-5-3l-5 3l-5-3l-5 3l-5-3l-6 3Z"
const burst = "M30 20l5 8l9-3l-1 9l9 5l-8 5l3 9l-10-1l-5 9l-6-8l-9 3l1-10l-9-5l9-5l-3-9l10 1Z"

pub view PacketArt() {
  <svg
    class="packet-art"
    viewBox="0 0 60 80"
    aria-hidden="true"
    stroke="#2d2440"
    stroke-linejoin="round"
  >
    <path d={outline} fill="#e8483a" stroke-width="2"/>
    <path d="M5 46L40 14H52L5 58Z" fill="white" opacity="0.25" stroke="none"/>
    <path d="M4 13H56M4 67H56" stroke-dasharray="2 2"/>
    <path d={burst} fill="#ffd23f" stroke-width="1.5"/>
    <path
      d="M26 36q0-5 5-5t5 4q0 3-5 6v2m0 5v.5"
      fill="none"
      stroke-width="3"
      stroke-linecap="round"
    />
  </svg>
}
