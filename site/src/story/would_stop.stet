// The panel's line about what a cut would stop.
import ../rules/foresight { Foresight }
import ../rules/game { Game }
import ../rules/knowledge { knows_job }
import ../world/cables { Cable }
import ../world/jobs { Job }

pub fn foresight_in_words(game: Game, sight: Foresight) -> Text {
  if sight.is_harmless() { return "Would stop nothing today." }

  var doubts = List<Text>()
  for job in sight.doubtful {
    doubts.push(if knows_job(game, job) { named(job) } else { "a job of {job.person.title}'s" })
  }

  if not sight.untraced.is_empty() {
    doubts.push("whatever is on untraced {numbered(sight.untraced)}")
  }

  if sight.stopped.is_empty() { return "Might stop: {doubts.join(", ")}." }
  certain = "Would stop: {sight.stopped.map(named).join(", ")}."
  if doubts.is_empty() { certain } else { "{certain} Might also stop: {doubts.join(", ")}." }
}

fn named(job: Job) -> Text { "{job.title} ({job.person.title})" }

fn numbered(cables: [Cable]) -> Text {
  require not cables.is_empty()

  var numbers = cables.map(cable => "{cable.number()}")
  last = numbers.remove(numbers.size - 1)
  if numbers.is_empty() { "cable {last}" } else { "cables {numbers.join(", ")} and {last}" }
}
