// What's at the far end of a cable, whether or not the technician has followed it there.
import ../rules/game { Game }
import ../rules/knowledge { has_traced }
import ../rules/wiring
import ../world/cables { Cable }

// A chain is cut while any part of it is unplugged or switched off.
type Chain = whole | cut

// You can know of a cable without a trip, from its trouble or because the year is over.
type Trip = traced | untraced

pub fn far_end(game: Game, cable: Cable) -> Text {
  trip: Trip = if has_traced(game, cable) { :traced } else { :untraced }
  if not wiring.is_broken(game.log, :cable(cable)) { return scene(cable, :whole, trip) }
  "{scene(cable, :cut, trip)} Nothing is getting through."
}

// A scene has to be true whenever its row fits. So one that shows the job running is only for a
// whole chain, and one with the technician in it, or somebody talking to them, is only for a traced
// cable. The hooter's traced scene does both, so its cut scene is shown even on a trip.
table scene(cable: Cable, chain: Chain, trip: Trip) -> Str {
  :orders         | :whole | _         => "It ends in Export, where Inês is reading an order aloud in Portuguese, for the pleasure of hearing some."
  :orders         | :cut   | _         => "It ends in Export, where Inês is reading an old order aloud in Portuguese, for the pleasure of hearing some."
  :ovens          | _      | _         => "It drops down behind the canteen ovens. Bea believes that they come on at five because they know her."
  :labels         | _      | _         => "It ends at a label printer in the loading bay. Dev has drawn a face on it, and says good morning to the face."
  :payslips       | _      | :untraced => "It comes up under the desk of Maureen, who has never once lost her place in a column."
  :payslips       | _      | :traced   => "It comes up under the desk of Maureen, who lifts her feet for you without losing her place in a column."
  :parasols       | _      | _         => "It ends in the Parasol Division, which closed after the wet summer of 1985. The deckchairs are still out."
  :menu           | _      | _         => "It ends at a printer on top of the canteen fridge. Bea has been told that her handwriting puts people off their food."
  :bombay         | _      | _         => "It goes out through the wall, toward an agent in Bombay. His last message is still on the roll: RETIRING STOP GOOD MONSOON STOP."
  :prestel        | _      | _         => "It ends at a television in a cupboard, bought in 1983 to replace all shops. The service closed five years ago."
  :guarantees     | _      | :untraced => "It ends at Wilf's bench. He mends umbrellas that were sold in 1934, and knows who bought them."
  :guarantees     | _      | :traced   => "It ends at Wilf's bench. He's mending an umbrella that was sold in 1934, and can tell you who bought it."
  :patterns       | :whole | _         => "It climbs four floors to a plotter, where Noor is watching a pen draw one eighth of next spring."
  :patterns       | :cut   | _         => "It climbs four floors to the plotter, on which Noor draws next spring, one eighth at a time."
  :typing_pool    | _      | _         => "It ends in the typing pool, which is now where the broken chairs go. The far plug has been painted over twice."
  :tax            | _      | _         => "It ends at a terminal in Wages with a spider plant on it. Maureen moves the plant once a year."
  :ledger         | _      | :untraced => "It ends in Accounts. Mr Finch believes that he doesn't use computers. He just types the figures into the ledger."
  :ledger         | _      | :traced   => "It ends in Accounts. Mr Finch says that he doesn't use computers. He just types the figures into the ledger."
  :chess          | _      | _         => "It's no test line. Behind a curtain, Wilf has a screen and a chessboard. Arthur had the next bench for thirty years, and can't manage the telephone since his stroke."
  :hooter         | :whole | :untraced => "It ends at the factory hooter. Colin sets his watch by it, at one o'clock exactly."
  :hooter         | :whole | :traced   => "It ends at the factory hooter. You establish this at one o'clock exactly, from a foot away. Colin helps you down."
  :hooter         | :cut   | _         => "It ends at the factory hooter. Colin is looking from it to his watch, and back."
  :letters        | _      | _         => "It ends in the old boardroom. Miss Marlow writes to everyone who ever retired from here. For some, it's the only letter that comes."
  :stopwatch      | _      | _         => "It ends in Time and Motion, a department that studied itself in 1987 and acted on the findings."
  :lemon_tree     | _      | _         => "It goes right up to the roof, to a heater in a tiny greenhouse. Miss Marlow's sister grew the tree from a pip."
  :forecast       | _      | _         => "It crosses the yard to the gatehouse. At four each morning it brings Stan the forecast, and it's the only thing that speaks to him all night."
  :night_school   | _      | :untraced => "It ends behind the mail sacks, by a pile of electronics textbooks. Kit would rather that nobody knew."
  :night_school   | _      | :traced   => "It ends behind the mail sacks, by a pile of electronics textbooks. Kit goes red, and asks you not to tell anyone."
  :stocktake      | _      | :untraced => "It ends in the stores, at a terminal under a tarpaulin. It's only for counting, and it haunts Colin."
  :stocktake      | _      | :traced   => "It ends in the stores, at a terminal under a tarpaulin. Colin says that it's only for counting, and looks haunted."
  :franking       | _      | :untraced => "It ends at the franking machine, which asks the basement for the date each month. Kit thinks that it just knows."
  :franking       | _      | :traced   => "It ends at the franking machine, which asks the basement for the date each month. Kit thought that it just knew."
  :drawing_office | _      | _         => "It heads for the Annexe, which was knocked down in 1990. It ends in mid-air, over the car park. A sparrow uses it."
  :birthdays      | _      | _         => "It ends under the front desk. Joyce has never forgotten a birthday, and would like people to go on thinking that it's a gift."
  _               | _      | _         => "It only goes to another machine."
}
