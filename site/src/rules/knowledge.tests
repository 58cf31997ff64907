import ./logbook { Move }
import ./playing { finished, off, played }
import ./troubles { Ending }
import ./workarounds { Workaround }

fn heard_jobs(game: Game) -> List<Job> { heard_troubles(game).map(trouble => trouble.symptom.job) }

test "a silence is only heard over tea with the person who kept it" {
  cut: List<Move> = [:visit(:bea), off(:dot), :wait]
  expect played(cut).troubles.size == 2
  expect heard_jobs(played(cut + [Move.visit(:stan)])) == [:labels]
  expect heard_jobs(played(cut + [Move.visit(:bea)])) == [:labels, :menu]
  expect heard_jobs(finished(cut)) == [:labels, :menu]
}

test "tea on the morning that a job first fails is too early to hear of it" {
  game = played([off(:pigeon), :visit(:stan)])
  expect game.troubles.map(trouble => trouble.symptom.day) == [0]
  expect heard_jobs(game).is_empty() and not knows_far_end(game, :forecast)
}

test "tea ends a trouble with a workaround" {
  game = played([off(:gossip), :wait, :visit(:wilf)])
  expect game.troubles[0].ending == Ending { day: 7, outcome: :helped }
  expect game.workarounds == [Workaround { day: 7, job: :chess, way: :by_hand(:kit) }]
}

test "one tea helps with both of someone's troubles" {
  game = played([off(:cuckoo), off(:dot), :wait, :visit(:bea)])
  expect game.workarounds == [
    Workaround { day: 7, job: :ovens, way: :by_hand(:stan) },
    Workaround { day: 7, job: :menu, way: :borrow(:payslips) },
  ]
  hers = game.troubles.filter(trouble => trouble.symptom.job.person == :bea)
  expect hers.filter_map(trouble => trouble.ending?.outcome) == [:helped, :helped]
}

test "a warning prevents the complaint, but only if the cable is known to be theirs" {
  expect finished([:trace(:letters), off(:quill), :visit(:edith)]).troubles.is_empty()
  expect heard_jobs(finished([off(:quill), :visit(:edith)])) == [:letters]
}

test "tea tells what someone does, and tracing tells which cable it takes" {
  game = played([:visit(:maureen), :trace(:chess)])
  expect knows_job(game, :tax) and not knows_far_end(game, :tax)
  expect knows_far_end(game, :chess) and not knows_job(game, :guarantees)
  expect Person.all.filter(person => has_met(game, person)) == [:maureen, :wilf]
}
