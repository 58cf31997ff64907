import ../rules/farewell { regard }
import ../rules/logbook { Move }
import ../rules/plain_year { PlainYear }
import ../rules/playing {
  colin_needs_two_friends, off, played, plug_in, stan_helps_bea, unplug, until, weeks,
}
import ../rules/random_years { random_year }
import ../world/cables { Cable }
import ./outcomes { outcome_in_words }

test "tea takes no credit, and makes no amends, for a way that someone finds alone later that day" {
  // Bea makes friends with Noor and then Colin, who so comes to know Stan. Stan has no way to get
  // the forecast until Colin turns to him, after tea, and introduces Wilf.
  introductions: List<Move> = [
    unplug(:menu), unplug(:payslips), :wait, :visit(:bea), plug_in(:payslips), unplug(:ovens),
    :wait, :visit(:bea),
  ]
  cuts: List<Move> = [off(:tock), unplug(:hooter), off(:pigeon)]
  before = played(introductions + cuts + weeks(2))
  after = played(introductions + cuts + weeks(2) + [Move.visit(:stan)])
  expect news(before, after, :stan) == [
    "“{confession(:forecast)}”",
    "Stan knows no other way to manage the rain forecast. You promise to mend it.",
  ]
  his = after.troubles.filter(trouble => trouble.symptom.job == :forecast)
  expect his.map(trouble => outcome_in_words(after, trouble)) == [
    "Stan gave up on you, and found another way on Mon 15 Feb. Stan shares Wilf's phone line. A cup of tea might make amends.",
  ]
  expect regard(after, :stan) == :hurt(:forecast)
}

test "tea tells of a way that comes from a friend who was made at that tea" {
  waiting = colin_needs_two_friends() + weeks(2)
  (before, after) = (played(waiting), played(waiting + [Move.visit(:colin)]))
  expect news(before, after, :colin) == [
    "You find another way for the factory hooter. Colin shares Kit's timer.",
    "You find another way for the stocktake. Colin shares Wilf's terminal.",
  ]
  expect outcome_in_words(after, after.troubles[1])
    == "You found another way together, on Mon 1 Mar. Colin shares Kit's timer."
}

test "tea tells of each kind of workaround that's handed back" {
  (cable, person, report) = each(
    (
      Cable.labels,
      Person.dev,
      "Dev no longer needs another way for the parcel labels, and takes up the lead to BERTHA.",
    ),
    (
      :menu,
      :bea,
      "Bea no longer needs another way for the canteen menu, and hands back Noor's printer.",
    ),
    (
      :ovens,
      :bea,
      "Bea no longer needs another way for the oven timer, and hands the favour back to Stan.",
    ),
  )
  mended = [unplug(cable), :wait, :visit(person), plug_in(cable)]
  expect tea_after(mended, person).has(report)
}

fn tea_after(moves: [Move], person: Person) -> List<Text> {
  news(played(moves), played(moves + [Move.visit(person)]), person)
}

test "a tea that finds no way says whether the helper is taken, busy or both" {
  (start, monday, reason) = each(
    (stan_helps_bea(), "1 Feb", "Stan is already helping Bea"),
    (weeks(0), "1 Nov", "Stan is busy all November"),
    (stan_helps_bea(), "1 Nov", "Stan is already helping Bea, and is busy all November"),
  )
  moves = until(start + [Move.trace(:lemon_tree)], monday) + [unplug(:lemon_tree)]
  expect tea_after(moves, :edith)[0]
    == "Miss Marlow knows no other way to manage the lemon tree's heater. {reason}. You promise to mend it."
}

test "someone's own helper is only said to be busy" {
  expect tea_after(until(stan_helps_bea(), "1 Nov") + [unplug(:lemon_tree)], :bea)[0]
    == "Bea knows no other way to manage the oven timer. Stan is busy all November. You promise to mend it."
}

test "a loan that's taken is only named if it would have worked" {
  moves = [
    :trace(:payslips), :trace(:patterns), unplug(:payslips), :visit(:maureen), unplug(:patterns),
    off(:quill),
  ]
  expect tea_after(moves, :noor) == [
    "Noor knows no other way to manage the cutting patterns. Bea's printer is already lent to Maureen. You promise to mend it.",
  ]
  expect tea_after(moves + [unplug(:menu)], :noor)
    == ["Noor knows no other way to manage the cutting patterns. You promise to mend it."]
}

test "tea gives the month with help by hand, whether it's new or was already arranged" {
  help = "Stan sees to it for Bea, by a pocket watch. Stan's busy month is November."
  expect tea_after([unplug(:ovens), :wait], :bea)[0]
    == "You find another way for the oven timer. {help}"
  expect tea_after(stan_helps_bea(), :bea)[0]
    == "Bea counts on the oven timer, every working day. {help}"
}

test "every tea in a random year confesses just the untold silences, and tells just what it did" {
  set_time_limit(120s)
  var game = Game(), model = PlainYear {}
  for move in random_year(each(0..40)) {
    before = copy game
    if game.play(move) and move is :visit(person) {
      expect news(before, game, person) == expected_news(model, person)
    }

    _ = model.play(move)
  }
}

fn expected_news(model: PlainYear, person: Person) -> List<Text> {
  var lines = List<Text>(), after = copy model
  after.have_tea(person)
  made = after.workarounds[model.workarounds.size..]
  for job in jobs_of(person) {
    if model.unspoken.any(at => model.troubles[at].symptom.job == job) {
      lines.push("“{confession(job)}”")
    }

    if made.first_where(other => other.job == job)?.way is some(way) {
      lines.push("You find another way for {job.title}. {way_in_words(person, way)}")
    } else if model.habits.get(job) is some(way) and not after.habits.has(job) {
      lines.push(
        "{person.title} no longer needs another way for {job.title}, and {handing_back(way)}."
      )
    } else if after.known_cables.has(job.cable) and after.is_down(job) {
      lines.push(
        "{person.title} knows no other way to manage {job.title}.{expected_obstacles(after, job)} You promise to mend it."
      )
    } else if after.habits.get(job) is some(:by_hand(helper)) {
      help = way_in_words(person, :by_hand(helper))
      lines.push("{person.title} counts on {job.title}, {job.schedule.in_words()}. {help}")
    } else {
      lines.push("{person.title} counts on {job.title}, {job.schedule.in_words()}.")
    }
  }

  lines
}

fn expected_obstacles(model: PlainYear, job: Job) -> Text {
  var text = ""
  for (way, _) in model.ideas_for(job) {
    if model.basement.parts_for(way).any(part => model.basement.cuts.has(part)) { continue }
    holder = Job.all.first_where(other => model.habits.get(other) == way)
    text.add(" {obstacle(way, holder, job, model.today)}.")
  }

  text
}
