// The state of the Rehearse screen.
import ./drills { drills_for }
import ./layout { Layout }
import ./player { InputId }
import ./rehearsal { Refusal, Rehearsal }
import ./state

// These keys work his first ten inputs, in the order that they're listed.
pub const keys: List<Text> = ["1", "2", "3", "4", "5", "6", "7", "8", "9", "0"]

pub data Session {
  layout: Layout,
  drill_index: Int = 0,
  rehearsal: Rehearsal,
  refused: (InputId, Refusal)? = none,
  // This stays true after he lets go.
  is_done: Bool = false,
  passed: Set<Int> = Set(),
}

// There's one for each layout that he has rehearsed.
var sessions: List<Session> = []

// What he has rehearsed only counts for the layout that he rehearsed it on, whatever is pinned.
fn Session.is_for(self, layout: Layout) -> Bool { @layout.under_pins_of(layout.mode) == layout }

pub live session = @sessions.first_where(it => it.is_for(state.layout))
  else Session { layout: state.layout, rehearsal: @drills.first()?.start() else Rehearsal {} }

fn keep(take next: Session) {
  @sessions.retain(it => not it.is_for(state.layout))
  @sessions.push(next)
}

pub live drills = drills_for(state.layout)
pub live drill = @drills.get(@session.drill_index)

pub live hint = if @session.is_done {
  none
} else {
  @drill?.next_move(state.layout, @session.rehearsal)
}

pub fn begin(drill_index: Int) {
  rehearsal = @drills[drill_index].start()
  keep(Session { layout: state.layout, drill_index, rehearsal, passed: @session.passed })
}

// He has one pointer, so a click holds an input down, and a second click lets it go.
pub fn click(input: InputId) {
  if not @session.rehearsal.held.has(input) { return press(input) }
  var next = copy @session
  next.release(input)
  keep(next)
}

fn press(input: InputId) {
  var next = copy @session
  next.refused = next.rehearsal.refusal(state.layout, input).map(why => (input, why))
  next.rehearsal = next.rehearsal.after_press(state.layout, input)
  if @drill?.is_met(state.layout, next.rehearsal) == true {
    next.is_done = true
    next.passed.add(next.drill_index)
  }

  keep(next)
}

fn Session.release(edit self, input: InputId) {
  if not @rehearsal.held.has(input) { return }
  @rehearsal = @rehearsal.after_release(input)
  @refused = none
}

// This goes by the key's place, since what it types depends on Shift and on the keyboard's layout.
fn input_for(key: KeyEvent) -> InputId? {
  state.player.inputs.keys().get(try keys.find(try key.code.strip_prefix("Digit")))
}

pub fn key_down(key: KeyEvent) {
  if key.repeat or key.in_text_field or key.ctrl or key.alt or key.meta { return }
  press(input_for(key) else return)
}

pub fn key_up(key: KeyEvent) { release_everywhere(input_for(key) else return) }

// He may have opened another mode since the key went down.
fn release_everywhere(input: InputId) {
  for edit it in @sessions { it.release(input) }
}

// A key that's let go in another window is never reported.
task release_on_blur {
  loop {
    await Window.wait_for(["blur"])
    for input in state.player.inputs.keys() { release_everywhere(input) }
  }
}
