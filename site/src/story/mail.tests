import ../rules/playing { finished, off, played, weeks }

fn senders_this_year(game: Game) -> List<Text> {
  inbox(game).filter(message => message.day > 0).map(message => "{message.sender()}")
}

test "a complaint reaches the help desk, and a silence doesn't" {
  game = played([off(:gossip), off(:bertha), off(:caxton)] + weeks(4))
  expect game.troubles.size == 3 and senders_this_year(game) == ["Maureen", "Noor"]
}

test "a memo counts what was retired on its own day" {
  game = finished([off(:telex)] + weeks(12) + [off(:squirrel)])
  bodies = inbox(game).filter(message => message.subject == "Progress").map(message => message.body)
  expect bodies.size == 4
  expect bodies[3].contains("see 2 machines retired. Your log shows 1.")
  expect bodies[2].contains("see 4 machines retired. Your log shows 2.")
}
