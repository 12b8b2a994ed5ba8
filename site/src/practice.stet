// The state of the Rehearse screen.
import ./drills { drills_for }
import ./layout { Layout }
import ./player { InputId }
import ./rehearsal { Refusal, Rehearsal }
import ./state

// These keys work his first ten inputs, in the order that they're listed.
pub const keys: List<Text> = ["1", "2", "3", "4", "5", "6", "7", "8", "9", "0"]

pub data Session {
  layout: Layout,
  drill_index: Int = 0,
  rehearsal: Rehearsal,
  refused: (InputId, Refusal)? = none,
  // This stays true after he lets go.
  is_done: Bool = false,
  passed: Set<Int> = Set(),
}

var last_session: Session? = none

// What he has rehearsed only counts for the layout that he rehearsed it on, whatever is pinned.
pub live session = if @last_session is some(last)
    and last.layout.under_pins_of(state.layout.mode) == state.layout {
  last
} else {
  Session { layout: state.layout, rehearsal: @drills.first()?.start() else Rehearsal {} }
}

pub live drills = drills_for(state.layout)
pub live drill = @drills.get(@session.drill_index)

pub live hint = if @session.is_done {
  none
} else {
  @drill?.next_move(state.layout, @session.rehearsal)
}

pub fn begin(drill_index: Int) {
  rehearsal = @drills[drill_index].start()
  @last_session = Session { layout: state.layout, drill_index, rehearsal, passed: @session.passed }
}

// He has one pointer, so a click holds an input down, and a second click lets it go.
pub fn click(input: InputId) {
  if @session.rehearsal.held.has(input) { release(input) } else { press(input) }
}

fn press(input: InputId) {
  var next = copy @session
  next.refused = next.rehearsal.refusal(state.layout, input).map(why => (input, why))
  next.rehearsal = next.rehearsal.after_press(state.layout, input)
  if @drill?.is_met(state.layout, next.rehearsal) == true {
    next.is_done = true
    next.passed.add(next.drill_index)
  }

  @last_session = next
}

fn release(input: InputId) {
  if not @session.rehearsal.held.has(input) { return }
  @last_session = Session {
    ..@session,
    rehearsal: @session.rehearsal.after_release(input),
    refused: none,
  }
}

// This goes by the key's place, since what it types depends on Shift and on the keyboard's layout.
fn input_for(key: KeyEvent) -> InputId? {
  state.player.inputs.keys().get(try keys.find(try key.code.strip_prefix("Digit")))
}

pub fn key_down(key: KeyEvent) {
  if key.repeat or key.in_text_field or key.ctrl or key.alt or key.meta { return }
  press(input_for(key) else return)
}

pub fn key_up(key: KeyEvent) { release(input_for(key) else return) }

// A key that's let go in another window is never reported.
task release_on_blur {
  loop {
    await Window.wait_for(["blur"])
    for input in copy @session.rehearsal.held { release(input) }
  }
}
