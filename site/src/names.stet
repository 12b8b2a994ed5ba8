// The names and numbers by which things are told apart.
import unicode

pub fn is_same_name(a: Str, b: Str) -> Bool { unicode.name_key(a) == unicode.name_key(b) }

// Says why a name can't be given to something, when the others of its kind have those in `taken`.
pub fn name_problem(name: Str, taken: [Text]) -> Text? {
  if unicode.trim(name).is_empty() { return "Give it a name." }
  "There's already one called {try taken.first_where(other => is_same_name(other, name))}."
}

// Those of `names` that aren't taken, each once.
pub fn free_names(names: [Text], taken: [Text]) -> List<Text> {
  var free = List<Text>()
  for name in names {
    if name_problem(name, taken) is none and name_problem(name, free) is none { free.push(name) }
  }

  free
}

// Returns the first number from 1 up that isn't taken.
pub fn unused_number(taken: [Int]) -> Int {
  claim not taken.has(result)

  var number = 1
  while taken.has(number) { number += 1 }
  number
}

expect unused_number([]) == 1
expect unused_number([4, 1, 2]) == 3
expect is_same_name(" Éclair", "éCLAIR") and not is_same_name("Jump", "Jumps")
expect free_names(["Jump", "Aim", "jump", "Map"], ["aim"]) == ["Jump", "Map"]
