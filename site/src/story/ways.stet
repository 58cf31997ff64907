// Each kind of workaround in words, while it's in use and as it's handed back.
import ../rules/workarounds { Way }
import ../world/machines { Kind }
import ../world/people { Person }

// Help by hand is always told with its helper's month.
pub fn way_in_words(person: Person, way: Way) -> Text {
  words = arrangement(person, way)
  if way is :by_hand(helper) and helper.busy_month is some(month) {
    return "{words} {helper.title}'s busy month is {month.title}."
  }

  words
}

fn arrangement(person: Person, way: Way) -> Text {
  name = person.title
  match way {
    :lead(machine) => "{name} has run a lead down the stairs to {machine.title}."
    :borrow(job) => "{name} shares {job.person.title}'s {equipment(job.cable.kind())}."
    :by_hand(:edith) => "{name} just asks Miss Marlow, who remembers everything."
    :by_hand(:joyce) => "Joyce types it all out for {name}, on her mother's Olivetti."
    :by_hand(:noor) => "Noor does it all for {name} in pen and ink."
    :by_hand(:kit) => "Kit fetches and carries for {name} by bicycle."
    :by_hand(:dev) => "Dev gets word through for {name}, by way of some lorry drivers."
    :by_hand(helper) => "{helper.title} sees to it for {name}, by a pocket watch."
  }
}

pub fn handing_back(way: Way) -> Text {
  match way {
    :lead(machine) => "takes up the lead to {machine.title}"
    :borrow(job) => "hands back {job.person.title}'s {equipment(job.cable.kind())}"
    :by_hand(helper) => "hands the favour back to {helper.title}"
  }
}

pub table equipment(kind: Kind) -> Str {
  :print   => "printer"
  :records => "terminal"
  :phone   => "phone line"
  :clock   => "timer"
}
