// The picture on the farewell card. Whoever was noticed in time is out of the rain.
import ../world/people { Person }
import ./portraits { Face }

pub view Umbrella(sheltered: List<Person>) {
  <svg
    viewBox="0 0 360 340"
    width="100%"
    role="img"
    aria-label="{sheltered.size} of the staff under an umbrella"
  >
    <rect width="360" height="340" rx="6" fill="#33475c"/>
    for drop in 0..90 {
      <path
        d="M {6 + drop * 97 % 352} {drop * drop * 31 % 326} l -3 11"
        stroke="#8fb0cc"
        stroke-linecap="round"
      />
    }
    <path d="M 68 128 H 292 V 340 H 68 Z" fill="#f6e2a8"/>
    <path
      d="M 180 18 V 312 a 10 10 0 0 0 20 0"
      fill="none"
      stroke="#8d6238"
      stroke-width="5"
      stroke-linecap="round"
    />
    <path
      d="M 60 144 A 120 112 0 0 1 300 144 q -30 -22 -60 0 q -30 -22 -60 0 q -30 -22 -60 0 q -30 -22 -60 0"
      fill="#c9503f"
    />
    <path
      d="M 180 32 Q 124 62 120 144 q 30 -22 60 0 Z M 180 32 Q 236 62 240 144 q 30 -22 60 0 A 120 112 0 0 0 180 32"
      fill="#e2705a"
    />
    for place, person in sheltered key place {
      <g
        class="dry"
        data-person={person.name}
        transform="translate({99 + place % 4 * 54} {280 - place / 4 * 52}) scale(0.46)"
      >
        <Face person={person}/>
      </g>
    }
    for place, person in Person.all.filter(other => not sheltered.has(other)) key place {
      <g
        class="wet"
        style.filter="grayscale(0.8) brightness(0.8)"
        transform="translate({31 + place % 2 * 298} {308 - place / 2 * 52}) scale(0.42)"
      >
        <Face person={person}/>
      </g>
    }
  </svg>
}
