import ./logbook { Move }

fn log_of(moves: [Move]) -> List<Entry> { moves.map(move => Entry { day: 0, move }) }

test "the payslips hang on three machines" {
  expect chain([], :cable(:payslips)) == [
    :cable(:payslips), :machine(:bertha), :cable(:bertha_link), :machine(:mother),
    :cable(:mother_link), :machine(:big_ben),
  ]
}

test "every cut along a chain is blamed, and no other entry" {
  log = log_of([
    :disconnect(:machine(:big_ben)), :disconnect(:machine(:dot)), :disconnect(:cable(:bertha_link)),
  ])
  expect cuts_in_chain(log, :cable(:payslips)) == [2, 0]
  expect cuts_in_chain(log, :cable(:ledger)) == [0]
  expect cuts_in_chain(log, :cable(:ovens)).is_empty()
}

test "a cut that was undone isn't blamed, but its repeat is" {
  log = log_of([
    :disconnect(:machine(:dot)), :reconnect(:machine(:dot)), :disconnect(:machine(:dot)),
  ])
  expect not is_broken(log[..2], :cable(:menu))
  expect cuts_in_chain(log, :cable(:menu)) == [2]
}

test "a rerouted cable leaves its old chain, and takes on its new machine's" {
  log = log_of([
    :disconnect(:cable(:menu)), :reroute(:menu, :caxton), :disconnect(:machine(:dot)),
    :disconnect(:machine(:cuckoo)),
  ])
  expect cuts_in_chain(log, :cable(:menu)) == [3]
  expect plugged_into(log, :caxton) == [:menu, :patterns]
  expect (free_sockets(log, :dot), free_sockets(log, :caxton)) == (1, 1)
}

test "the dust sheet covers one machine at a time" {
  log = log_of([:disconnect(:machine(:telex)), :spare(:dot), :spare(:tock), :uncover])
  expect spared(log[..3]) == :tock and is_on(log[..3], :tock)
  expect (count_off(log[..3]), count_retired(log[..3])) == (1, 2)
  expect spared(log) is none and count_retired(log) == 1
}
