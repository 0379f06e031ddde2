// The logbook in the browser's storage, which may have been damaged there.
import storage
import ./navigation
import ./rules/salvage { read_sound }
import ./rules/survey { Logbook, Loss }

const storage_key = "logbook"

// The slot refuses damaged text, so it copies that to "logbook.unread" before it saves over it.
live saved =
  storage.slot(storage_key, Logbook {}, from_text: read_sound, on.outside_change: catch_up())

// The slot doesn't report text that it has refused.
live other_tabs = storage.watch(storage_key, on.outside_change: look_for_damage())

// What can be read of damaged text, until the next save replaces it.
var salvaged = salvage_if_damaged()

pub live logbook = @salvaged else @saved.value

// After a save has failed, the slot has newer work than the text does.
fn salvage_if_damaged() -> Logbook? {
  if not @saved.is_unreadable or @saved.has_failed { return none }
  salvage.salvage(try Storage.get(:local, storage_key))
}

fn look_for_damage() {
  @saved.read_again()
  if salvage_if_damaged() != @salvaged { catch_up() }
}

fn catch_up() {
  @salvaged = salvage_if_damaged()
  navigation.catch_up()
}

pub fn change(make_change: pure fn(edit Logbook)) {
  @saved.read_again()
  if salvage_if_damaged() is some(mended) { @saved.set(mended) }
  @salvaged = none
  @saved.change(make_change)
}

// Another tab may have just found more damage, of which the player has yet to be told.
pub fn dismiss(told: Loss) {
  change(it => if it.loss == told { it.loss = none })
}
