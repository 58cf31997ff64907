// The basement's walls and furniture.
import ./layout { floor_y, height, shelf_y, width }

pub view Walls() {
  <defs>
    <pattern id="bricks" width="72" height="48" patternUnits="userSpaceOnUse">
      <path d="M 0 1 H 72 M 0 25 H 72 M 18 1 V 25 M 54 25 V 48" stroke="#282a35" stroke-width="2"/>
    </pattern>
    <radialGradient id="gloom" cx="50%" cy="45%" r="70%">
      <stop offset="0" stop-color="#444556"/>
      <stop offset="1" stop-color="#22232d"/>
    </radialGradient>
  </defs>
  <rect width={width} height={height} fill="url(#gloom)"/>
  <rect width={width} height={floor_y} fill="url(#bricks)" opacity="0.6"/>
  <rect y={floor_y} width={width} height={height - floor_y} fill="#1b1b23"/>
  <rect width={width} height="60" fill="#1b1b23"/>
  <path d="M 0 60 H {width}" stroke="#5d6070" stroke-width="6"/>
  <Stairs/>
}

view Stairs() {
  <g transform="translate(1152 {floor_y})">
    <path d="M 0 0 V -190 H 76 V 0" fill="#e8c87c" stroke="#17161c" stroke-width="5"/>
    <path d="M 3 0 v -22 h 15 v -22 h 15 v -22 h 15 v -22 h 15 v -22 h 11 V 0 Z" fill="#8d6c3f"/>
    <path d="M 0 0 H 76 L 60 45 H -30 Z" fill="#e8c87c" opacity="0.12"/>
    // Somebody has left an umbrella by the door.
    <path d="M -12 0 V -84 a 5 5 0 0 1 10 0" fill="none" stroke="#c79a62" stroke-width="3"/>
    <path d="M -12 -4 L -20 -66 H -4 Z" fill="#3f9a98"/>
  </g>
}

pub view Shelf() {
  <path
    d="M 104 {shelf_y + 20} v 34 l 26 -34 M 1196 {shelf_y + 20} v 34 l -26 -34"
    fill="none"
    stroke="#17161c"
    stroke-width="5"
  />
  <rect
    x="60"
    y={shelf_y}
    width="1160"
    height="24"
    rx="2"
    fill="#7a5a3c"
    stroke="#17161c"
    stroke-width="2"
  />
}
