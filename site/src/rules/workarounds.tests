fn without(machines: [Machine]) -> List<Entry> {
  machines.map(machine => Entry { day: 0, move: :disconnect(:machine(machine)) })
}

test "Dev tries the two machines that he knows, and has nobody to ask" {
  expect choose(without([:dot]), [], :labels, 0) == Way.lead(:bertha)
  expect choose(without([:dot, :mother]), [], :labels, 0) == Way.lead(:caxton)
  expect choose(without([:dot, :mother, :caxton]), [], :labels, 0) is none
}

test "Maureen borrows Bea's printer before she asks Joyce to type" {
  expect choose(without([:bertha]), [], :payslips, 0) == Way.borrow(:menu)
  expect choose(without([:bertha, :dot]), [], :payslips, 0) == Way.by_hand(:joyce)
}

test "a friendship goes both ways, and introduces the friend's acquaintances" {
  history = [Workaround { day: 20, job: :orders, way: :by_hand(:dev) }]
  expect are_friends(history, :ines, :dev) and are_friends(history, :dev, :ines)
  expect not knows_person([], :dev, :noor) and knows_person(history, :dev, :noor)
  expect not knows_person(history, :dev, :stan) and not knows_person(history, :dev, :dev)
  expect choose(without([:dot, :mother, :caxton]), history, :labels, 0) == Way.by_hand(:noor)
}

test "a lead makes no friends" {
  history = [Workaround { day: 20, job: :labels, way: :lead(:bertha) }]
  expect Person.all.all(other => not are_friends(history, :dev, other))
}

test "a favor that's returned is still one friendship" {
  history = [
    Workaround { day: 20, job: :menu, way: :borrow(:payslips) },
    Workaround { day: 90, job: :payslips, way: :borrow(:menu) },
  ]
  expect friendships(history) == [(:bea, :maureen)]
}
