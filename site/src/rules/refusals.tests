import ./playing { finished, off, played, plug_in, unplug, weeks }

test "a plug needs a free socket of its own kind, on a machine that's running" {
  game = played([off(:bertha)])
  expect game.refusal(:reroute(:menu, :magpie)) == :wrong_kind
  expect game.refusal(:reroute(:menu, :quill)) == :no_socket
  expect game.refusal(:reroute(:menu, :bertha)) == :switched_off
  expect game.refusal(:reroute(:menu, :caxton)) is none
}

test "a plug can't go back once its socket has been given away" {
  game = played([unplug(:letters), :reroute(:menu, :quill)])
  expect game.refusal(plug_in(:letters)) == :no_socket
}

test "a link can't be plugged into its own machine, or into one that needs it" {
  expect played([]).refusal(:reroute(:mother_link, each(Machine.mother, :bertha))) == :wrong_kind
}

test "nothing is done twice" {
  game = played([off(:dot), :trace(:tax), :spare(:tock)])
  expect game.refusal(each(off(:dot), Move.trace(:tax), Move.spare(:tock))) == :already_done
}

test "the dust sheet only ever covers a running machine" {
  game = played([off(:dot), :spare(:tock)])
  expect game.refusal(:spare(:dot)) == :switched_off
  expect game.refusal(off(:tock)) == :under_sheet
}

test "no move runs past the end of the year" {
  expect played(weeks(50)).refusal(:trace(:tax)) is none
  expect played(weeks(51)).refusal(:trace(:tax)) == :no_time
  expect finished([]).refusal(off(:dot)) == :year_is_over
}
