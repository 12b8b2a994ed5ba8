// Saved text that the page couldn't read, which is kept until he discards it.
import storage
import ./state { workspace_key }
import ./workspace { read_workspace }

// Before it saves over such a text, the slot copies it to this key, or else to this with ".2", ".3"
// and so on. If there's no room for that, it doesn't save.
const copy_prefix = "{workspace_key}.unread"

pub var texts: List<Text> = []

live other_tabs = storage.watch(workspace_key, on.outside_change: gather())

task follow_saves {
  restart on state.workspace, state.is_unreadable

  gather()
}

fn stored(key: Str) -> Text? { Storage.get(:unsent, key) }

fn copy_key(number: Int) -> Text {
  if number == 1 { copy_prefix } else { "{copy_prefix}.{number}" }
}

fn copy_keys() -> List<Text> {
  Storage.keys(:unsent).filter(key => key.starts_with(copy_prefix))
}

fn gather() {
  var found = Set.of(copy_keys().filter_map(key => stored(key)))
  if state.is_unreadable and stored(workspace_key) is some(text) and read_workspace(text) is none {
    // It's copied at once, since a second text could take its place before the next save. If
    // there's no room, it's offered from where it is.
    if not found.has(text) { _ = Storage.set(:unsent, free_key(), text) }
    found.add(text)
  }

  @texts = found.keys()
}

fn free_key() -> Text {
  var number = 1
  while stored(copy_key(number)) is not none { number += 1 }
  copy_key(number)
}

pub fn discard(text: Str) {
  // The original goes first, or another tab would copy it again.
  if stored(workspace_key) == text { state.save_afresh() }
  for key in copy_keys() {
    if stored(key) == text { _ = Storage.set(:unsent, key, none) }
  }

  gather()
}
