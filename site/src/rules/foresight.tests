import ./logbook { Move }
import ./playing { back_on, finished, off, played, plug_in, unplug, weeks }

fn sees(stopped: List<Job>, doubtful: List<Job>, untraced: List<Cable>) -> Foresight? {
  Foresight { stopped, doubtful, untraced }
}

test "a cut reaches through links, and jobs come in the order of their turns" {
  game = played([:trace(:payslips), :trace(:ledger), :trace(:orders), :trace(:parasols)])
  expect foresee(game, :cable(:mother_link))
    == sees([:orders, :ledger, :payslips], [], [:prestel, :typing_pool])
}

test "there's nothing to foresee of a cut that can't be made" {
  game = played([off(:dot), unplug(:tax), :spare(:tock)])
  expect foresee(game, :machine(:dot)) is none and foresee(game, :cable(:tax)) is none
  expect foresee(game, :machine(:tock)) is none and foresee(game, :cable(:franking)) is not none
  expect foresee(finished([]), :machine(:dot)) is none
}

test "an untraced cable is in doubt whether or not it goes to anybody, unless it's broken already" {
  cable: Cable = each(:bombay, :labels)
  expect foresee(Game(), :cable(cable)) == sees([], [], [cable])
  expect foresee(played([off(cable.first_machine)]), :cable(cable)) == sees([], [], [])
}

test "a complaint tells whose a cable is, and a silence doesn't until it's heard" {
  lapse = [off(:dot), :wait, back_on(:dot)]
  expect foresee(played(lapse), :machine(:dot)) == sees([:labels], [], [:menu])
  expect foresee(played(lapse + [Move.visit(:bea)]), :machine(:dot))
    == sees([:labels, :menu], [], [])
}

test "a loan that follows an unheard silence is in doubt, whether or not its own cable is back" {
  var moves: List<Move> = [unplug(:menu), :trace(:patterns), :wait]
  if each(false, true) { moves.push(plug_in(:menu)) }
  expect foresee(played(moves), :machine(:caxton)) == sees([:patterns], [:menu], [])
}

test "a lead that follows an unheard silence is in doubt, though no cable is" {
  game = played([unplug(:night_school), unplug(:bombay)] + weeks(27))
  expect game.way_for(:night_school) == :lead(:telex)
  expect foresee(game, :machine(:telex)) == sees([], [:night_school], [])
}

test "an untraced cable that's lent only gives away a borrower whose own cable is known" {
  unheard = played([unplug(:menu)] + weeks(3))
  expect unheard.way_for(:menu) == :borrow(:patterns)
  expect foresee(unheard, :cable(:patterns)) == sees([], [], [:patterns])

  known = played([:trace(:payslips), unplug(:payslips), :visit(:maureen)])
  expect foresee(known, :cable(:menu)) == sees([:payslips], [], [:menu])
}
