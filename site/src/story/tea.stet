// What's said over tea.
import ../rules/game { Game }
import ../rules/knowledge { has_heard }
import ../rules/past { was_handed_back_on, way_found_at_tea, workarounds_after_tea }
import ../rules/promises { was_promised_on }
import ../rules/workarounds { Way, out_of_reach, taken_by }
import ../world/calendar { Day, month_of }
import ../world/jobs { Job, jobs_of }
import ../world/people { Person }
import ./ways { equipment, handing_back, way_in_words }

pub table small_talk(person: Person) -> Str {
  :maureen => "Twenty-six years, and never a brown envelope late. People have standing orders, you see. And once a year I write to the Queen, in a manner of speaking."
  :finch   => "Switch off what you like, it won't affect me. I have a ledger. It is on a sort of television these days, but it's a ledger."
  :edith   => "There were four Daughters, you know. Now there's me, and Winifred's tree on the roof, and a Christmas list that gets shorter."
  :joyce   => "I just have a head for birthdays. Well, Len did set up a little something, in 1988. But that was only temporary."
  :ines    => "I came for one year, to learn the English for umbrella. Tuesdays are best. Lisbon always adds a line about the weather."
  :noor    => "Eight panels, and they've all got to meet. I'm up here on my own for the north light. You're my first visitor since the window cleaner."
  :colin   => "Hooter goes, they start. Hooter goes, they stop. Once a year we count everything. I honestly don't know what I'm for."
  :wilf    => "Guaranteed for life, it says, and it doesn't say whose. Don't mind the curtain. That's only a test line."
  :kit     => "I'm only the post. Is it hard, what you do? Did you need exams? I'm asking for a mate."
  :dev     => "This is Gerald. He does the labels. We've been through a lot together, and I wouldn't want him to hear about your project."
  :stan    => "Don't get many callers at this hour. I pin up the weather before I go home, so they know somebody's been here."
  :bea     => "Sit down, you're thin. I've nothing to do with computers. The ovens come on, and the menu comes out of that box on the fridge."
}

// What someone finally says about a quiet job that stopped.
table confession(job: Job) -> Str {
  :forecast     => "The weather stopped coming. I thought it had been decided, so I didn't like to ask."
  :menu         => "My menu box went quiet. It's hardly an emergency. People just look so lost at the hatch."
  :chess        => "Arthur missed his move. First time in six years. I didn't dare ring the house."
  :birthdays    => "My list didn't come up. I couldn't tell anyone, because nobody knows there's a list."
  :night_school => "The line was dead on entry day. I thought it was probably a sign."
  :lemon_tree   => "The little heater didn't come on. I took up a hot-water bottle, but it's a great many stairs."
  else          => "It stopped working."
}

// Tells what came of a visit, given the game just before it and just after.
pub fn news(before: Game, after: Game, person: Person) -> List<Text> {
  var lines = List<Text>()
  for job in jobs_of(person) {
    owns_up = before.troubles.any(
      trouble => trouble.symptom.job == job and not has_heard(before, trouble.symptom)
    )
    if owns_up { lines.push("“{confession(job)}”") }

    if way_found_at_tea(after, job, before.today) is some(way) {
      lines.push("You find another way for {job.title}. {way_in_words(person, way)}")
    } else if before.way_for(job) is some(way) and was_handed_back_on(after, job, before.today) {
      lines.push(
        "{person.title} no longer needs another way for {job.title}, and {handing_back(way)}."
      )
    } else if was_promised_on(after, job, before.today) {
      lines.push(promise_in_words(after, job, before.today))
    } else {
      var line = "{person.title} counts on {job.title}, {job.schedule.in_words()}."
      if before.way_for(job) is some(way) and way is :by_hand(_) {
        line.add(" {way_in_words(person, way)}")
      }

      lines.push(line)
    }
  }

  lines
}

fn promise_in_words(game: Game, job: Job, day: Day) -> Text {
  made = workarounds_after_tea(game, day)
  var text = "{job.person.title} knows no other way to manage {job.title}."
  for way in out_of_reach(game.log, made, job, day) {
    text.add(" {obstacle(way, taken_by(made, way), job, day)}.")
  }

  "{text} You promise to mend it."
}

// Says why a favour can't be had for the job that wants it.
fn obstacle(way: Way, holder: Job?, wanting: Job, day: Day) -> Text {
  busy = "is busy all {month_of(day).title}"
  match (way, holder) {
    (:borrow(lender), some(job)) => "{lender.person.title}'s {equipment(lender.cable.kind())} is already lent to {job.person.title}"
    (:by_hand(helper), some(job)) if job != wanting => {
      helping = "{helper.title} is already helping {job.person.title}"
      if helper.is_busy_on(day) { "{helping}, and {busy}" } else { helping }
    }
    (:by_hand(helper), _) => "{helper.title} {busy}"
    else => panic("only help by hand can be out of reach without being taken")
  }
}
