// Which of the page's screens is showing.

pub table Step | label: Str {
  inputs       | "My inputs"
  game         | "The game"
  pairings     | "Pairings"
  rehearse     | "Rehearse"
  sheet        | "Setup sheet"
}

pub var current = Step.pairings

pub fn go_to(step: Step) {
  @current = step
  Window.scroll_to("top")
}
