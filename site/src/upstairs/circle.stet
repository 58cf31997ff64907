// The staff in a ring, with a line between each two who are known to know each other.
import ../rules/knowledge { has_met, has_visited }
import ../rules/workarounds { are_friends }
import ../session
import ../world/jobs { jobs_of }
import ../world/people { Person, are_acquainted }
import ./portraits { Face }

const sample = "M 0 6 H 26"

fn place_of(person: Person) -> Text {
  angle = F64(360 * Int(person) / Person.all.size).to_radians()
  "{(165.0 * angle.sin()).to_fixed(0)} {(-138.0 * angle.cos()).to_fixed(0)}"
}

pub view Circle(edit chosen: Person?) {
  <svg class="circle" viewBox="-210 -172 420 360" role="group" aria-label="Who knows whom">
    for person in Person.all {
      for other in Person.all[..Int(person)] { <Tie from={other} to={person}/> }
    }
    for person in Person.all {
      <g
        class="colleague"
        class.met={has_met(session.year, person)}
        transform="translate({place_of(person)})"
        role="button"
        tabindex="0"
        aria-label={person.title}
        aria-pressed={@chosen == person}
        on.click={@chosen = person}
        on.keydown.enter={@chosen = person}
        on.keydown.space.prevent={@chosen = person}
      >
        <circle class="ring" r="26"/>
        <g class="face" transform="scale(0.47)"><Face person={person}/></g>
        <text y="39">{person.title}</text>
      </g>
    }
  </svg>
  <Key/>
}

view Key() {
  <ul class="key" aria-label="Key">
    <li><svg aria-hidden="true"><path class="favour" d={sample}/></svg>"Doing a favour"</li>
    <li><svg aria-hidden="true"><path class="friendship" d={sample}/></svg>"Friends"</li>
    <li><svg aria-hidden="true"><path class="acquaintance" d={sample}/></svg>"Acquainted"</li>
  </ul>
}

// Anyone can see a favour or a friendship, but you only hear of an acquaintance over tea.
view Tie(from: Person, to: Person) {
  curve = "M {place_of(from)} Q 0 0 {place_of(to)}"
  was_told = has_visited(session.year, from) or has_visited(session.year, to)

  if is_doing_a_favour(from, to) or is_doing_a_favour(to, from) {
    <path class="favour" data-between="{from.name} {to.name}" d={curve}/>
  } else if are_friends(session.year.workarounds, from, to) {
    <path class="friendship" data-between="{from.name} {to.name}" d={curve}/>
  } else if was_told and are_acquainted(from, to) {
    <path class="acquaintance" d={curve}/>
  }
}

fn is_doing_a_favour(colleague: Person, person: Person) -> Bool {
  jobs_of(person).any(job => session.year.way_for(job)?.colleague() == colleague)
}
