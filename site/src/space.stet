// Who gets Space. Outside a dialog, it presses a button only if the person reached that by the
// keyboard, and hasn't aimed since. Otherwise it rolls. A browser gives Space to whichever button
// has the focus, so the rule is kept by deciding where the focus goes.
import browser
import ./stage

// Take back counts as aiming, since it puts the aim on the roll that it undoes.
pub type Aimer = arrow | take_back | pointer

// Aiming takes the focus off any button, so that the next Space rolls.
pub fn note_aim(by: Aimer) {
  takes_focus = match by {
    :arrow => true
    :take_back => stage.can_take_back
    :pointer => is_a_button_focused()
  }

  if takes_focus { Window.focus("slope") }
}

// For a mouse press on a button. It leaves the focus where it was, or the next Space would work the
// button, even after a press that was backed out of.
pub fn keep_focus_off_button(press: PointerEvent) { press.prevent_default() }

// For a key that's pressed among the buttons. The game's keys don't hear a Space that's a button's.
pub fn leave_to_focused_button(key: KeyEvent) {
  if key.key == " " and is_a_button_focused() { key.stop_propagation() }
}

// A dialog that was opened by a key may leave the focus on what's around the buttons.
fn is_a_button_focused() -> Bool { document.query_selector("button:focus") is not none }
