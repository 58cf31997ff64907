// Everything that reaches the help desk.
import ../rules/game { Game }
import ../rules/past { count_retired_on, job_held_on }
import ../rules/troubles { Trouble }
import ../world/calendar { Day }
import ../world/people { Person }
import ./complaints { complaint_about }
import ./rota { Duty, rota }

pub data Message {
  key id: Text,
  day: Day,
  person: Person?,  // This is none for a memo from the director, whom nobody has ever seen.
  subject: Text,
  body: Text,
  reply: Text? = none,
  trouble: Trouble? = none,
}

pub fn Message.sender(self) -> Str { @person?.title else "Mr Strake" }

// Lists the messages, newest first.
pub fn inbox(game: Game) -> List<Message> {
  var messages = old_tickets() + memos(game) + rota().filter_map(duty => warning(game, duty))
  for at, trouble in game.troubles {
    if ticket(at, trouble) is some(message) { messages.push(message) }
  }

  messages.sorted_by(message => message.day).reversed()
}

// Counts the weeks of waiting until a message comes or the year ends. A silence doesn't stop it.
pub fn weeks_until_next(take game: Game) -> Size {
  seen = inbox(game).map(message => message.id)
  var weeks = 0
  while inbox(game).all(message => seen.has(message.id)) and game.play(:wait) { weeks += 1 }
  weeks
}

fn ticket(at: Size, trouble: Trouble) -> Message? {
  symptom = trouble.symptom
  complaint = try complaint_about(symptom.job)
  var message = Message {
    id: "ticket-{at}",
    day: symptom.day,
    person: symptom.job.person,
    subject: complaint.subject,
    body: complaint.body,
    trouble,
  }

  if symptom.way is some(way) {
    message.body.add(match way {
      :lead(_) => " And my own lead has stopped helping."
      :borrow(job) => " And {job.person.title}'s has gone the same way."
      :by_hand(helper) => " And {helper.title} has no time for it this month."
    })
  }

  // A ticket comes back to the top, as a new message, when it's closed.
  if trouble.ending is some(ending) {
    message.id.add("-closed")
    message.day = ending.day
    if ending.outcome == :mended and ending.day <= trouble.deadline() {
      message.reply = complaint.thanks
    }
  }

  message
}

// A helper only writes if they hold a job at the end of that day.
fn warning(game: Game, duty: Duty) -> Message? {
  day = duty.warning_day()
  if day >= game.today { return none }
  job = try job_held_on(game, duty.helper, day)
  Message {
    id: "busy-{duty.helper.name}",
    day,
    person: duty.helper,
    subject: "Busy in {duty.month.title}",
    body: duty.warning(job),
  }
}

// Each memo has its day, and how many machines should have gone by then.
const checkpoints: List<(Day, Int)> = [(81, 2), (172, 4), (263, 6), (333, 8)]

fn memos(game: Game) -> List<Message> {
  sent = checkpoints.filter(((day, _)) => day < game.today)
  [first_memo()] + sent.map(((day, target)) => progress_memo(game, day, target))
}

fn first_memo() -> Message {
  body = "There are sixteen machines in the basement, and I pay for their electricity. Have eight of them off by 31 December, when your contract ends.\n\nYour predecessor, Len, said that it was “not as simple as that”. He has left you some old tickets. I suggest that you start with TELEX."
  Message { id: "memo-0", day: 0, person: none, subject: "The basement", body }
}

fn progress_memo(game: Game, day: Day, target: Int) -> Message {
  retired = count_retired_on(game, day)
  verdict = if retired >= target {
    "That is satisfactory. Do not let it go to your head."
  } else {
    "I understand that they have switches on them."
  }

  body = "By now I had hoped to see {target} machines retired. Your log shows {retired}. {verdict}"
  Message { id: "memo-{day}", day, person: none, subject: "Progress", body }
}

// Last year's tickets hint at which of the dark cables are alive.
fn old_tickets() -> List<Message> {
  [
    old_ticket(
      -27,
      :edith,
      "With thanks",
      "Dear Leonard, the new ribbon did beautifully, and all eighty-one went off in time. I shall not trouble you again until next December. E.M.",
    ),
    old_ticket(
      -60,
      :stan,
      "Light on roof",
      "Not a fault as such. Small orange glow on the roof since the first frost. Same last November. Miss Marlow says to leave it be.",
    ),
    old_ticket(
      -97,
      :colin,
      "Stores terminal sticky",
      "The 7 key sticks. It can wait, we won't be counting ribs and ferrules again for a year, thank God.",
    ),
    old_ticket(
      -150,
      :joyce,
      "Chairs",
      "Is it all right to go on putting broken chairs in the typing pool? The Parasol Division is full, and we haven't had an Annexe for years.",
    ),
    old_ticket(
      -202,
      :kit,
      "that spare line",
      "thanks for letting me use the spare len. they only take entries the one day in june. please dont say anything in case i fail",
    ),
    old_ticket(
      -264,
      :maureen,
      "Soil in keyboard",
      "It's the one that I do Her Majesty's forms on. No hurry now until next April. The plant is fine.",
    ),
  ]
}

fn old_ticket(day: Day, person: Person, subject: Str, body: Str) -> Message {
  Message { id: "old{day}", day, person, subject, body }
}
