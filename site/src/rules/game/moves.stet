// Playing a move, and letting the days that it takes go by.
part of game

// Moves that are refused are skipped, since saved ones may come from two tabs at once.
pub fn replay(moves: [Move]) -> Game {
  claim result.has_missed_nothing()

  // No save can hang or crash the game, whatever moves it holds.
  claim terminates
  claim never panics

  var game = Game()
  for move in moves { _ = game.play(move) }
  game
}

// Makes a move, and lets the time that it takes go by. Returns false if the move is refused.
pub fn Game.play(edit self, move: Move) -> Bool {
  claim result == (old @refusal(move) is none)
  claim if not result { identical(self, old self) }
  claim if result { @today == old @today + 7 * move.weeks() }
  claim if move.weeks() == 0 { @workarounds == old @workarounds }
  claim if old @has_missed_nothing() { @has_missed_nothing() }

  // The log is only ever added to, and every move but a wait goes in it under its own date.
  claim if result and move != :wait {
    @log == old @log + [Entry { day: old @today, move }]
  } else {
    @log == old @log
  }

  // A tea finds a way for each broken job of theirs that has ever failed or been traced, if they
  // know of one.
  claim every job: Job {
    if result
        and move == :visit(job.person)
        and old @comes_up_at_tea(job)
        and not can_run(@log, job, old @way_for(job), old @today)
        and choose(@log, old @workarounds, job, old @today) is not none {
      was_worked_around_on(@workarounds, job, old @today)
    }
  }

  // A tea leaves no workaround on a job of theirs whose own chain is whole.
  claim every job: Job {
    if result and move == :visit(job.person) and @has_own_chain(job) { @way_for(job) is none }
  }

  // Nobody waits beyond the fortnight who knew, when the move began, of a way that's free and
  // works.
  claim @leaves_nobody_waiting_needlessly(old self)

  if @refusal(move) is not none { return false }
  if move != :wait {
    entry = Entry { day: @today, move }
    @log.push(entry)
    proof refusals.keeps_basement_sound(old @log, @log, entry)
  }

  spec start = self
  for passed in 0..7 * move.weeks() {
    invariant every made in old @workarounds { @workarounds.has(made) }
    invariant passed > 0 or identical(self, start)
    invariant every job: Job {
      if passed > 0
          and move == :visit(job.person)
          and start.comes_up_at_tea(job)
          and start.could_work_around(job, old @today) {
        was_worked_around_on(@workarounds, job, old @today)
      }
    }

    invariant every job: Job {
      if passed > 0 and move == :visit(job.person) and @has_own_chain(job) { @way_for(job) is none }
    }

    invariant @leaves_nobody_waiting_needlessly(old self)
    invariant @today == old @today + passed
    invariant if old @has_missed_nothing() { @has_missed_nothing() }

    // pass_day speaks of the ways that were known that morning, which include those known at first.
    proof knowledge_only_grows(old @workarounds, @workarounds)
    @pass_day(if passed == 0 and move is :visit(person) { person } else { none })
  }

  true
}

// Any tea comes before the day's work. The date moves on first, so that whatever then happens is
// dated before `today`, as Game's claims require.
fn Game.pass_day(edit self, host: Person?) {
  proved require @weeks_left() >= 0
  proved require if host is some(person) { not @is_over() and had_tea_on(@log, person, @today) }
  claim @today == old @today + 1 and @log == old @log
  claim if old @has_missed_nothing() { @has_missed_nothing() }
  claim every made in old @workarounds { @workarounds.has(made) }
  claim every job: Job {
    if host == job.person and old @comes_up_at_tea(job) and old @could_work_around(job, @today) {
      was_worked_around_on(@workarounds, job, old @today)
    }
  }

  claim every job: Job {
    if @has_own_chain(job) and (host == job.person or old @way_for(job) is none) {
      @way_for(job) is none
    }
  }

  claim @leaves_nobody_waiting_needlessly(old self)

  // Nobody works on the weekend that ends the last week.
  claim if old @today > last_day and host is none {
    (@troubles, @workarounds) == old (@troubles, @workarounds)
  }

  day = @today
  @today += 1
  if host is some(person) { @have_tea(person, day) }

  // do_work speaks of the ways that were known after tea, which include those known before it.
  proof knowledge_only_grows(old @workarounds, @workarounds)
  if day <= last_day { @do_work(day) }
}
