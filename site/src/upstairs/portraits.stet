// The staff's faces.
import ../world/people { Person }

data Look {
  skin: Literal,
  hair: Literal,
  clothes: Literal,
  fringe: Literal,     // The outline of the hair that's in front of the face.
  mane: Literal = "",  // The outline of the hair that's behind it.
}

const cropped: Literal = "M -23 -4 Q -28 -34 0 -34 Q 28 -34 23 -4 Q 20 -19 10 -20 Q -18 -22 -23 -4"
const parted: Literal = "M -24 0 Q -28 -34 0 -33 Q 28 -34 24 0 Q 20 -14 8 -22 Q -6 -10 -24 0"

const balding: Literal =
  "M -22 4 Q -30 -14 -17 -22 Q -19 -8 -22 4 M 22 4 Q 30 -14 17 -22 Q 19 -8 22 4"

const spiky: Literal = "M -23 -4 L -27 -26 l 9 2 l 1 -13 l 10 6 l 7 -11 l 7 11 l 11 -6 v 13 l 9 -2 L 23 -4 Q 14 -22 0 -17 Q -16 -22 -23 -4"
const hood: Literal = "M -25 4 Q -28 -35 0 -35 Q 28 -35 25 4 Q 16 -20 0 -21 Q -16 -20 -25 4"
const curls: Literal = "M -24 12 a 10 10 0 0 1 -5 -18 a 11 11 0 0 1 7 -20 a 12 12 0 0 1 22 -8 a 12 12 0 0 1 22 8 a 11 11 0 0 1 7 20 a 10 10 0 0 1 -5 18"
const bun: Literal = "M -11 -30 a 12 11 0 1 1 22 0"
const bob: Literal = "M -29 20 Q -36 -36 0 -35 Q 36 -36 29 20"
const long: Literal = "M -31 38 Q -38 -38 0 -36 Q 38 -38 31 38"

table look_of(person: Person) -> Look {
  :maureen => Look { skin: "#f0c3a4", hair: "#a8502e", clothes: "#7c5ba6", fringe: cropped, mane: curls }
  :finch   => Look { skin: "#ecc8ae", hair: "#77726e", clothes: "#3d4658", fringe: balding }
  :edith   => Look { skin: "#f3d5c0", hair: "#fbfaf5", clothes: "#2f6b57", fringe: parted, mane: bun }
  :joyce   => Look { skin: "#eac291", hair: "#26222a", clothes: "#d8566a", fringe: cropped, mane: bob }
  :ines    => Look { skin: "#d6a274", hair: "#4c2e1e", clothes: "#e0a030", fringe: parted, mane: long }
  :noor    => Look { skin: "#c48c60", hair: "#3c7fa8", clothes: "#3c7fa8", fringe: hood, mane: long }
  :colin   => Look { skin: "#eab096", hair: "#6b4a30", clothes: "#94703f", fringe: cropped }
  :wilf    => Look { skin: "#ebc0a2", hair: "#fbfaf5", clothes: "#66703f", fringe: balding }
  :kit     => Look { skin: "#f5cfb2", hair: "#de8330", clothes: "#4a9a6a", fringe: spiky }
  :dev     => Look { skin: "#b0784c", hair: "#1e1a1c", clothes: "#ea7630", fringe: parted }
  :stan    => Look { skin: "#e6b898", hair: "#9a9792", clothes: "#27365c", fringe: cropped }
  :bea     => Look { skin: "#8a5636", hair: "#241c1c", clothes: "#fbfaf5", fringe: cropped, mane: curls }
}

// Draws a face inside a circle of radius 50, round the origin.
pub view Face(person: Person) {
  look = look_of(person)

  <circle r="50" fill="hsl({Int(person) * 67 + 30} 38% 76%)"/>
  <path d={look.mane} fill={look.hair}/>
  <path d="M -31 39 Q -26 26 0 23 Q 26 26 31 39 A 50 50 0 0 1 -31 39" fill={look.clothes}/>
  <ellipse cy="-1" rx="22" ry="28" fill={look.skin}/>
  <path d={look.fringe} fill={look.hair}/>
  <g fill="none" stroke="#2a2024" stroke-width="1.8" stroke-linecap="round">
    <path d="M -9 -1 v 1 M 9 -1 v 1" stroke-width="4.5"/>
    <path d="M -7 15 q 7 6 14 0"/>
    if person is :maureen | :finch | :edith | :wilf {
      <circle cx="-9.5" r="7.5"/>
      <circle cx="9.5" r="7.5"/>
      <path d="M -2 -1 h 4"/>
    }
  </g>
  if person is :colin | :stan | :wilf {
    <path d="M -13 15 Q -8 6 0 9 Q 8 6 13 15 Q 0 12 -13 15" fill={look.hair}/>
  }
  if person == :stan {
    <path d="M -23 -16 L -29 -30 Q 0 -46 29 -30 L 23 -16 Q 0 -6 -23 -16" fill={look.clothes}/>
  }
}

pub view Portrait(person: Person, size: Int = 40) {
  <svg viewBox="-50 -50 100 100" width={size} height={size} style.flex="none" aria-hidden="true">
    <Face person={person}/>
  </svg>
}
