// What a player has to play with: his inputs, which of them he can work at once, and his habits.
import json { Json }
import ./names { is_same_name, unused_number }

pub type InputId = distinct Int
pub InputId is Json

// What he does to work an input. A joystick steers, and all the others are on or off.
pub table Source | label: Str {
  joystick       | "Joystick"
  sip            | "Sip"
  puff           | "Puff"
  head           | "Head switch"
  other          | "Other switch"
}

pub table Effort | label: Str | weight: Int {
  easy           | "Easy"     | 1
  moderate       | "Moderate" | 2
  tiring         | "Tiring"   | 4
}

pub data Input { name: Text, source: Source, effort: Effort = :easy, can_hold: Bool = true }

pub fn Input.is_joystick(self) -> Bool { @source == :joystick }

// In his usual setup, an action of this name is on this input.
pub data Habit { name: Text, input: InputId }

pub type LayerLimit = Int where 1 <= it <= 4

pub data Player {
  inputs: Map<InputId, Input> = Map(),
  // Two inputs can't be combined unless he has said that they can.
  pairs: List<(InputId, InputId)> = [],
  habits: List<Habit> = [],
  // The most layers that he's willing to keep track of, counting the main one.
  layer_limit: LayerLimit = 3,
}

pub fn Player.can_combine(self, a: InputId, b: InputId) -> Bool {
  a != b and (@pairs.has((a, b)) or @pairs.has((b, a)))
}

pub fn Player.set_combinable(edit self, a: InputId, b: InputId, can_combine: Bool) {
  claim @can_combine(a, b) == (can_combine and a != b)
  claim @can_combine(b, a) == @can_combine(a, b)
  claim every c: InputId {
    every d: InputId {
      if c != a and c != b { @can_combine(c, d) == old @can_combine(c, d) }
    }
  }

  @pairs.retain(pair => pair != (a, b) and pair != (b, a))
  if can_combine and a != b { @pairs.push((a, b)) }
}

pub fn Player.add_input(edit self, input: Input) -> InputId {
  claim every other: InputId { not @can_combine(result, other) }

  id = InputId(unused_number(@inputs.keys().map(taken => Int(taken))))

  // A backup that was edited by hand may still speak of an input that had this id.
  @remove_input(id)
  @inputs[id] = input
  id
}

pub fn Player.remove_input(edit self, id: InputId) {
  claim every a: InputId {
    every b: InputId {
      @can_combine(a, b) == (a != id and b != id and old @can_combine(a, b))
    }
  }

  @inputs.retain((other, _) => other != id)
  @pairs.retain(pair => pair.0 != id and pair.1 != id)
  @habits.retain(habit => habit.input != id)
}

pub fn Player.input_name(self, id: InputId) -> Text {
  claim if @inputs.get(id) is some(input) { result == input.name }

  @inputs.get(id)?.name else "a removed input"
}

pub fn usual_input(habits: [Habit], name: Str) -> InputId? {
  habits.first_where(habit => is_same_name(habit.name, name))?.input
}

pub fn Player.set_habit(edit self, name: Str, input: InputId) {
  if @habits.find_where(habit => is_same_name(habit.name, name)) is some(at) {
    @habits[at].input = input
  } else {
    @habits.push(Habit { name, input })
  }
}

pub fn Player.forget_habit(edit self, name: Str) {
  @habits.retain(habit => not is_same_name(habit.name, name))
}
