// What a player has to play with: his inputs, which of them he can work at once, and his habits.
import json { Json }
import ./lists { has_same_items }
import ./names { is_same_name, unused_number }

pub type InputId = distinct Int
pub InputId is Json

// What he does to work an input. A joystick steers, and all the others are on or off.
pub table Source | label: Str {
  joystick       | "Joystick"
  sip            | "Sip"
  puff           | "Puff"
  head           | "Head switch"
  other          | "Other switch"
}

pub table Effort | label: Str | weight: Int {
  easy           | "Easy"     | 1
  moderate       | "Moderate" | 2
  tiring         | "Tiring"   | 4
}

// A long press is an input of its own, which `Player.set_input` makes from its switch.
pub data Input {
  name: Text,
  source: Source,
  effort: Effort = :easy,
  can_hold: Bool = true,
  long_press_of: InputId? = none,
  // What he called it when he added it, if he has renamed it since.
  first_name: Text? = none,
} where long_press_of is none or (source != :joystick and not can_hold)

pub fn Input.is_joystick(self) -> Bool { @source == :joystick }

pub fn Input.is_long_press(self) -> Bool { @long_press_of is not none }

pub fn Input.offers_long_press(self) -> Bool { @can_hold and not @is_joystick() }

fn Input.name_when_added(self) -> Text { @first_name else @name }

pub fn long_press_name(switch: Str) -> Text { "{switch} (long press)" }

pub table LongPressTime | label: Str    | duration: Duration {
  half_second           | "0.5 seconds" | 500ms
  one_second            | "1 second"    | 1s
  two_seconds           | "2 seconds"   | 2s
}

// In his usual setup, an action of this name is on this input.
pub data Habit { name: Text, input: InputId }

pub type LayerLimit = Int where 1 <= it <= 4

pub data Player {
  inputs: Map<InputId, Input> = Map(),
  // Two inputs can't be combined unless he has said that they can.
  pairs: List<(InputId, InputId)> = [],
  habits: List<Habit> = [],
  // The most layers that he's willing to keep track of, counting the main one.
  layer_limit: LayerLimit = 3,
}

// Unlike `==`, this doesn't care in what order he entered his pairs and habits, or which way round.
pub fn Player.is_same_as(self, other: Player) -> Bool {
  claim if identical(self, other) { result }

  Player { ..self, pairs: other.pairs, habits: other.habits } == other
    and has_same_items(@habits, other.habits)
    and @has_pairs_of(other)
    and other.has_pairs_of(self)
}

fn Player.has_pairs_of(self, other: Player) -> Bool {
  other.pairs.all(pair => @pairs.has(pair) or @pairs.has((pair.1, pair.0)))
}

pub fn Player.is_long_press(self, id: InputId) -> Bool {
  @inputs.get(id) is some(input) and input.is_long_press()
}

pub fn Player.has_long_press(self) -> Bool { @inputs.any((_, input) => input.is_long_press()) }

pub fn Player.long_press_on(self, switch: InputId) -> InputId? {
  @inputs.keys().first_where(id => @inputs[id].long_press_of == switch)
}

// What he works for an input: the switch of a long press, or else the input itself.
pub fn Player.switch_of(self, id: InputId) -> InputId { @inputs.get(id)?.long_press_of else id }

// His joysticks and switches, without their long presses.
pub fn Player.equipment(self) -> Map<InputId, Input> {
  @inputs.filter((_, input) => not input.is_long_press())
}

// All that he can press, counting each long press as a switch of its own.
pub fn Player.switches(self) -> List<InputId> {
  @inputs.keys().filter(id => not @inputs[id].is_joystick())
}

pub fn Player.without_long_presses(self) -> Player {
  Player {
    ..self,
    inputs: @equipment(),
    habits: @habits.filter(it => not @is_long_press(it.input)),
  }
}

// A long press has its switch's pairs.
pub fn Player.can_combine(self, a: InputId, b: InputId) -> Bool {
  (first, second) = (@switch_of(a), @switch_of(b))
  first != second and (@pairs.has((first, second)) or @pairs.has((second, first)))
}

pub fn Player.set_combinable(edit self, a: InputId, b: InputId, can_combine: Bool) {
  claim @can_combine(a, b) == (can_combine and @switch_of(a) != @switch_of(b))
  claim @can_combine(b, a) == @can_combine(a, b)
  claim every c: InputId {
    every d: InputId {
      if @switch_of(c) != @switch_of(a) and @switch_of(c) != @switch_of(b) {
        @can_combine(c, d) == old @can_combine(c, d)
      }
    }
  }

  (first, second) = (@switch_of(a), @switch_of(b))
  @pairs.retain(pair => pair != (first, second) and pair != (second, first))
  if can_combine and first != second { @pairs.push((first, second)) }
}

pub fn Player.add_input(edit self, input: Input) -> InputId {
  claim input.is_long_press() or every other: InputId { not @can_combine(result, other) }

  id = InputId(unused_number(@inputs.keys().map(taken => Int(taken))))

  // A backup that was edited by hand may still speak of an input that had this id.
  @remove_input(id)
  @inputs[id] = input
  id
}

// Its long press follows it, and is listed right after it. One that he no longer has is removed.
pub fn Player.set_input(edit self, id: InputId, input: Input, can_long_press: Bool) {
  added_as = @inputs.get(id)?.name_when_added() else input.name
  @inputs[id] = Input { ..input, first_name: if added_as == input.name { none } else { added_as } }
  found = @long_press_on(id)
  if not (can_long_press and input.offers_long_press()) {
    if found is some(long) { @remove_input(long) }
    return
  }

  press = Input {
    ..input,
    name: long_press_name(input.name),
    can_hold: false,
    long_press_of: id,
    first_name: none,
  }

  long = found else @add_input(press)
  var listed = Map<InputId, Input>()
  for other, kept in @inputs {
    if other != long { listed[other] = kept }
    if other == id { listed[long] = press }
  }

  @inputs = listed
}

// Its long press goes with it.
pub fn Player.remove_input(edit self, id: InputId) {
  claim every a: InputId {
    every b: InputId {
      if (old @inputs).get(a)?.long_press_of != id and (old @inputs).get(b)?.long_press_of != id {
        @can_combine(a, b) == (a != id and b != id and old @can_combine(a, b))
      }
    }
  }

  @habits = @habits.filter(habit => habit.input != id and @switch_of(habit.input) != id)
  @inputs.retain((other, input) => other != id and input.long_press_of != id)
  @pairs.retain(pair => pair.0 != id and pair.1 != id)
}

pub fn Player.input_name(self, id: InputId) -> Text {
  claim if @inputs.get(id) is some(input) { result == input.name }

  @inputs.get(id)?.name else "a removed input"
}

// Gives each input the name that it has for `later`. One that merely has its id is another input.
pub fn Player.with_new_names_from(self, later: Player) -> Player {
  var renamed = self
  for id, _ in @inputs {
    switch = @switch_of(id)
    is_same = later.switch_of(id) == switch
      and later.inputs.get(switch)?.name_when_added() == @inputs.get(switch)?.name_when_added()
    if is_same and later.inputs.get(id) is some(now) { renamed.inputs[id].name = now.name }
  }

  renamed
}

pub fn usual_input(habits: [Habit], name: Str) -> InputId? {
  habits.first_where(habit => is_same_name(habit.name, name))?.input
}

pub fn Player.set_habit(edit self, name: Str, input: InputId) {
  if @habits.find_where(habit => is_same_name(habit.name, name)) is some(at) {
    @habits[at].input = input
  } else {
    @habits.push(Habit { name, input })
  }
}

pub fn Player.forget_habit(edit self, name: Str) {
  @habits.retain(habit => not is_same_name(habit.name, name))
}
