// Whether the director got half of the basement retired.
import ../world/machines { Machine, quota }
import ./game { Game }
import ./wiring

// The quota is met on paper if it takes the machine under the dust sheet to make up the number.
pub type Quota = met | met_on_paper | missed

pub fn quota_result(game: Game) -> Quota {
  spec off = Machine.all.count(machine => not wiring.is_on(game.log, machine))
  claim (result == :met) == (off >= 8)
  claim (result == :met_on_paper)
    == (off == 7 and wiring.spared(game.log) is some(machine) and wiring.is_on(game.log, machine))

  if wiring.count_off(game.log) >= quota { return :met }
  if wiring.count_retired(game.log) >= quota { :met_on_paper } else { :missed }
}
