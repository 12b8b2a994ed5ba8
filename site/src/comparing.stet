// The three ways to ask whether a layout has changed. Which is right depends on where the two sides
// come from.
import ./game { Gesture, Job, Lock }
import ./layout { Layout }
import ./lists { has_same_items }

// Whether the adapter would be set up in the same way for both. This goes by ids, so it's only for
// two layouts of the same inputs and actions, as when his finished drills are looked up.
pub fn plays_alike(a: Layout, b: Layout) -> Bool {
  claim if result {
    a.layer_count == b.layer_count and every job: Job {
      a.pairing_of(job) == b.pairing_of(job) and a.is_toggle(job) == b.is_toggle(job)
    }
  }

  a.layer_count == b.layer_count
    and a.pairings.all(it => b.pairings.has(it) and a.is_toggle(it.job) == b.is_toggle(it.job))
    and b.pairings.all(it => a.pairings.has(it))
}

// Whether a mode isn't as he locked it, for good or until he puts something back. This compares a
// layout with its own lock, so it needs no earlier layout, and still knows after a reload.
pub fn is_marked_as_changed(layout: Layout) -> Bool {
  claim result
    == (layout.mode.lock is some(lock) and (lock.has_changed or not is_all_of(layout, lock)))

  lock = layout.mode.lock else return false
  lock.has_changed
    or layout.layer_count != lock.layer_count
    or not has_same_items(layout.pairings, lock.pairings)
    or not has_same_items(layout.toggles(), lock.toggles)
}

spec fn is_all_of(layout: Layout, lock: Lock) -> Bool {
  layout.layer_count == lock.layer_count
    and every it in lock.pairings { layout.pairings.has(it) }
    and every it in layout.pairings {
      lock.pairings.has(it) and layout.is_toggle(it.job) == lock.toggles.has(it.job)
    }
    and every job in lock.toggles {
      any it in layout.pairings { it.job == job }
    }
}

// Whether a mode's sheet asks for the same setup in both, and lists the same actions as unplaced.
// This goes by names, so it's the one for notices: after a backup, an id may mean something else.
pub fn reads_alike(a: Layout, b: Layout) -> Bool {
  claim result
    == (a.mode.name == b.mode.name
      and a.layer_count == b.layer_count
      and has_each_setting(a, b)
      and has_each_setting(b, a)
      and leaves_each_unplaced(a, b)
      and leaves_each_unplaced(b, a))

  prove has_same_items(settings_of(a), settings_of(b))
    == (has_each_setting(a, b) and has_each_setting(b, a))
  prove has_same_items(unplaced_names(a), unplaced_names(b))
    == (leaves_each_unplaced(a, b) and leaves_each_unplaced(b, a))
  a.mode.name == b.mode.name
    and a.layer_count == b.layer_count
    and has_same_items(settings_of(a), settings_of(b))
    and has_same_items(unplaced_names(a), unplaced_names(b))
}

spec fn has_each_setting(layout: Layout, other: Layout) -> Bool {
  every theirs in other.pairings {
    any own in layout.pairings {
      layout.mode.name_of(own.job) == other.mode.name_of(theirs.job)
        and layout.player.input_name(own.input) == other.player.input_name(theirs.input)
        and layout.mode.action(own.job)?.gesture == other.mode.action(theirs.job)?.gesture
        and own.layers == theirs.layers
        and layout.is_toggle(own.job) == other.is_toggle(theirs.job)
    }
  }
}

spec fn leaves_each_unplaced(layout: Layout, other: Layout) -> Bool {
  every theirs in other.unplaced() {
    any own in layout.unplaced() { layout.mode.name_of(own) == other.mode.name_of(theirs) }
  }
}

data Setting { action: Text, gesture: Gesture?, is_toggle: Bool, input: Text, layers: List<Int> }

fn settings_of(layout: Layout) -> List<Setting> {
  layout.pairings.map(it => Setting {
    action: layout.mode.name_of(it.job),
    gesture: layout.mode.action(it.job)?.gesture,
    is_toggle: layout.is_toggle(it.job),
    input: layout.player.input_name(it.input),
    layers: it.layers,
  })
}

fn unplaced_names(layout: Layout) -> List<Text> {
  layout.unplaced().map(job => layout.mode.name_of(job))
}
