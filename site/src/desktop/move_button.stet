import ../rules/logbook { Move }
import ../session
import ./once_button { OnceButton }

// A button that makes a move. It says how long that takes, and why it can't be done if it can't.
pub view MoveButton(move: Move, label: Str, ...button) {
  live refusal = session.year.refusal(move)

  <OnceButton
    aria-disabled={@refusal is not none}
    data-tip={@refusal?.text}
    on.press={session.play(move)}
    ...
  >
    {label}
    if move.weeks() > 0 {
      <small>" ({move.weeks().with_noun("week", "weeks")})"</small>
    }
  </OnceButton>
}
