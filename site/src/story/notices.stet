// The notices that people pin up whenever one of their quiet jobs has run.
import ../rules/game { Game }
import ../world/calendar { Day, month_of }
import ../world/jobs { Job }
import ../world/people { Person }

pub data Notice {
  key job: Job,
  day: Day,
  heading: Text,
  text: Text,
  is_stale: Bool,  // A newer one should have replaced it by now.
}

const forecasts: List<Text> = [
  "Drizzle by ten. Good for business.",
  "Dry all day, I'm sorry to say.",
  "Showers from the west. The fox was back.",
  "Stair rods. Take one from the seconds bin.",
  "Clearing later. Lovely moon at three.",
  "Spitting. Whoever left the kettle warm, thank you.",
  "Heavy at home time. Mind the step.",
]

const dishes: List<Text> = [
  "Toad in the hole. Jam roly-poly.",
  "Jollof rice, by popular demand. Custard with everything.",
  "Fish pie. Rhubarb crumble, one corner each.",
  "Hotpot. Do not ask what's in it, Colin.",
  "Pepper soup, for all these colds. Treacle sponge.",
]

const arthurs_moves: List<Text> = [
  "e4", "Nf3", "d4", "dxe5", "Qxf3", "Bc4", "Qb3", "Nc3", "Bg5", "Nxb5", "Bxb5+", "O-O-O", "Rxd7",
  "Rd1", "Bxd7+", "Qb8+", "Rd8 mate",
]

const arthurs_news: List<Text> = [
  "He asks after everyone.",
  "He got as far as the gate on Sunday.",
  "He says I'm getting slow.",
  "He says the nurses can't furl.",
]

pub fn pinned(game: Game) -> List<Notice> {
  Job.all.filter_map(job => {
    day = game.last_runs.get(job) else job.schedule.last_before(0)
    (heading, text) = try wording(job, day)
    Notice { job, day, heading, text, is_stale: job.schedule.first_from(day + 1) < game.today }
  })
}

fn wording(job: Job, day: Day) -> (Text, Text)? {
  week = day.floor_div(7)
  is_late = not job.schedule.falls_on(day)
  match job {
    :forecast => ("Today's rain", in_turn(forecasts, day + week))
    :menu => ("This week's dinners", in_turn(dishes, week))
    :chess => (
      "For those following",
      "Arthur plays {in_turn(arthurs_moves, week)}. {in_turn(arthurs_news, week)}",
    )
    :birthdays => ("{month_of(day).title} birthdays", birthday_greeting(day))
    :night_school if day < 0 => ("wanted", "loan of a calculator for one afternoon. no reason")
    :night_school if is_late => (
      "wanted",
      "loan of a fiver. missed the day for my exam and had to beg for a late entry. they charge extra",
    )
    :night_school => ("wanted", "loan of a soldering iron. its for an exam. level 2!!")
    :lemon_tree if day < 0 =>
      ("Lemons", "Winifred's tree is snug for the winter. There are two lemons.")
    :lemon_tree if is_late => (
      "Lemons",
      "The frost came before the heater did. Four of the five lemons are lost. The tree will live, I think.",
    )
    :lemon_tree => (
      "Lemons",
      "Safely through the first frost again. There are five this year. Do come and look.",
    )
    else => none
  }
}

// There happens to be one birthday in each month.
fn birthday_greeting(day: Day) -> Text {
  person = Person.all[Int(month_of(day))]
  if person == :joyce {
    return "Only mine. Please don't make a fuss. (Coffee and walnut.)"
  }

  "Many happy returns to {person.title}! Cake at the front desk."
}

fn in_turn(texts: [Text], turn: Int) -> Text { texts[turn.floor_mod(texts.size)] }

expect Job.all.all(job => job.is_quiet() == (wording(job, 0) is not none))
