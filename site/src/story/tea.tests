import ../rules/logbook { Move }
import ../rules/playing { off, played, weeks }
import ./outcomes { outcome_in_words }

test "tea takes no credit for a way that someone finds alone later that day" {
  // Colin has no way to sound the hooter until he's friends with Wilf, who knows Kit.
  rewiring: List<Move> = [
    :trace(:stocktake), :disconnect(:cable(:stocktake)), :reroute(:guarantees, :squirrel),
    :disconnect(:cable(:magpie_link)), :reroute(:franking, :cuckoo), off(:tock),
    :disconnect(:cable(:hooter)),
  ]
  before = played(rewiring + weeks(2))
  after = played(rewiring + weeks(2) + [Move.visit(:colin)])
  expect news(before, after, :colin) == [
    "Colin knows no other way to manage the factory hooter. You promise to mend it.",
    "You find another way for the stocktake. Colin shares Wilf's terminal.",
  ]
  expect outcome_in_words(after, after.troubles[1])
    == "Colin gave up on you, and found another way on Mon 1 Mar. Colin shares Kit's timer."
}
