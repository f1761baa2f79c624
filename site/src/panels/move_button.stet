// A button that makes a move, and so must ignore a slip of the hand.
import ../game

// The caller's style sheet reaches the button only if the caller gives it a class.
pub view MoveButton(children: view(), on.press, ...button) {
  <button ... on.click={if not game.is_slip(event) { on.press() }}>
    children()
  </button>
}
