import ../rules/logbook { Move }
import ../rules/playing { played, unplug }

fn plug_after(moves: [Move], cable: Cable) -> Point {
  draw_cables(played(moves).log)[Int(cable)].plug
}

test "a cable runs from its hole in the ceiling to its machine's socket" {
  expect draw_cables([])[2].path == "M 145 56 C 145 183 149 120 149 247"
}

test "no two plugs share a socket" {
  expect Set.of(draw_cables([]).map(drawn => drawn.plug)).size == 32
}

test "a plug stays put when its neighbor is pulled, and a newcomer takes the empty socket" {
  moves: List<Move> = [unplug(:labels), :reroute(:letters, :dot)]
  expect plug_after(moves, :menu) == plug_after([], :menu)
  expect plug_after(moves, :letters) == plug_after([], :labels)
  expect plug_after(moves, :labels).y < plug_after([], :labels).y
}
