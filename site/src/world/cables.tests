test "no machine starts with more plugs than sockets, or has two links" {
  machine = Machine.all[each(0..16)]
  expect Cable.all.count(cable => cable.first_machine == machine) <= machine.sockets
  expect Cable.all.count(cable => cable.serves == machine) <= 1
}

table depth(kind: Kind) -> Int {
  :print or :phone => 0
  :records         => 1
  :clock           => 2
}

test "a link always leads to a deeper kind of machine, so no rerouting can make a loop" {
  for cable in Cable.all {
    if cable.serves is some(machine) { expect depth(cable.kind()) > depth(machine.kind) }
  }
}
