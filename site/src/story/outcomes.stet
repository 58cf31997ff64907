// What the technician did, and what came of it, in words.
import ../rules/farewell { awaits_amends }
import ../rules/game { Game }
import ../rules/logbook { Move }
import ../rules/past { way_found_on }
import ../rules/troubles { Trouble }
import ../rules/workarounds { Way, friendships }
import ../world/calendar { month_of, short_date }
import ../world/machines { Kind }
import ../world/people { Person }

pub fn move_in_words(move: Move) -> Text {
  match move {
    :disconnect(:machine(machine)) => "Switched off {machine.title}"
    :disconnect(:cable(cable)) => "Unplugged {cable.title()}"
    :reconnect(:machine(machine)) => "Switched on {machine.title}"
    :reconnect(:cable(cable)) => "Plugged {cable.title()} back in"
    :reroute(cable, machine) => "Rerouted {cable.title()} to {machine.title}"
    :spare(machine) => "Put the dust sheet over {machine.title}"
    :uncover => "Took the dust sheet off"
    :trace(cable) => "Traced {cable.title()}"
    :visit(person) => "Had tea with {person.title}"
    :wait => "Waited a week"
  }
}

pub table equipment(kind: Kind) -> Str {
  :print   => "printer"
  :records => "terminal"
  :phone   => "phone line"
  :clock   => "timer"
}

// Help by hand is always told with its helper's month.
pub fn way_in_words(person: Person, way: Way) -> Text {
  words = arrangement(person, way)
  if way is :by_hand(helper) and helper.busy_month is some(month) {
    return "{words} {helper.title}'s busy month is {month.title}."
  }

  words
}

fn arrangement(person: Person, way: Way) -> Text {
  name = person.title
  match way {
    :lead(machine) => "{name} has run a lead down the stairs to {machine.title}."
    :borrow(job) => "{name} shares {job.person.title}'s {equipment(job.cable.kind())}."
    :by_hand(:edith) => "{name} just asks Miss Marlow, who remembers everything."
    :by_hand(:joyce) => "Joyce types it all out for {name}, on her mother's Olivetti."
    :by_hand(:noor) => "Noor does it all for {name} in pen and ink."
    :by_hand(:kit) => "Kit fetches and carries for {name} by bicycle."
    :by_hand(:dev) => "Dev gets word through for {name}, by way of some lorry drivers."
    :by_hand(helper) => "{helper.title} sees to it for {name}, by a pocket watch."
  }
}

pub fn friendships_in_words(game: Game) -> List<Text> {
  var friends = Map<Person, List<Text>>()
  for (person, friend) in friendships(game.workarounds) {
    friends.get_or_insert(person, []).push(friend.title)
  }

  friends.map((person, names) => thanks_in_words(person, names.join(" and ")))
}

fn thanks_in_words(person: Person, name: Str) -> Text {
  match person {
    :maureen => "Maureen is knitting {name} something long."
    :finch => "Mr Finch has told {name} his first name."
    :edith => "Miss Marlow has {name} up for sherry on Fridays."
    :joyce => "Joyce saves {name} the easy half of the crossword."
    :ines => "Inês is teaching {name} to swear in Portuguese."
    :noor => "Noor has named a shade of green after {name}."
    :colin => "Colin has put {name} on the darts team."
    :wilf => "Wilf is teaching {name} the Sicilian Defence."
    :kit => "Kit has made {name} a tape."
    :dev => "Dev drives {name} home when it rains."
    :stan => "Stan leaves tomatoes for {name} in the night."
    :bea => "Bea gives {name} the corner piece of the crumble."
  }
}

pub fn outcome_in_words(game: Game, trouble: Trouble) -> Text {
  require game.troubles.has(trouble)
  claim never panics

  report = ending_in_words(game, trouble)
  some(:by_hand(helper)) = trouble.symptom.way else return report
  "{helper.title} was busy in {month_of(trouble.symptom.day).title}. {report}"
}

fn ending_in_words(game: Game, trouble: Trouble) -> Text {
  require game.troubles.has(trouble)

  job = trouble.symptom.job
  ending = trouble.ending else return wait_in_words(game, trouble)
  date = short_date(ending.day)
  opening = match ending.outcome {
    :mended => return "You had it working again on {date}."
    :resumed(helper) => return "{helper.title} had time again on {date}."
    :helped => "You found another way together, on {date}."
    :coped => "{job.person.title} gave up on you, and found another way on {date}."
  }

  way = way_found_on(game, job, ending.day)
    else panic("a trouble that's helped or coped with ends with a workaround")
  var report = "{opening} {way_in_words(job.person, way)}"
  if suggests_tea(game, trouble) { report.add(" A cup of tea might make amends.") }

  report
}

pub fn suggests_tea(game: Game, trouble: Trouble) -> Bool {
  awaits_amends(game, trouble) and not game.is_over()
}

fn wait_in_words(game: Game, trouble: Trouble) -> Text {
  (name, deadline) = (trouble.symptom.job.person.title, short_date(trouble.deadline()))
  if game.is_over() { return "It was never put right." }
  if game.can_run(trouble.symptom.job) {
    return "It should work now. {name} will try it this week."
  }

  if trouble.was_left_too_long(game.today) {
    return "{name} waited until {deadline}, and is doing without."
  }

  "{name} will wait until {deadline}. Mend it, or go up for tea and look for another way."
}
