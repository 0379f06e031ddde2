// Which cave is open, and the player's saved survey of it. No other part of the page may look up a
// cave (see package.stet), so all that the page can know of one is what's `pub` here.
import ./rules/atlas { CaveNumber, Outside, cave_numbered, outside_of }
import ./rules/cave { Cave }
import ./rules/network { Network }
import ./rules/notebook { Sheet }
import ./rules/traces { Traces }
import ./rules/trial { Trial }
import ./saving

// Caves come through a port, so that a test can hide another cave in the same hill.
pub port Atlas {
  cave(number: CaveNumber) pure -> Cave
}

pub data RealAtlas {}

pub RealAtlas is Atlas {
  fn cave(self, number: CaveNumber) -> Cave { cave_numbered(number) }
}

pub live logbook = saving.logbook

// This isn't read from the logbook again, so that two tabs can have different caves open.
pub var number: CaveNumber = @logbook.last_open

pub live survey = @logbook.survey(@number)
pub live trials = @survey.trials
pub live map = @survey.map

// These three are secret.
live cave = Atlas.cave(@number)
live real = Traces(@cave.hill, @cave.network)
live is_map_right = @cave.accepts(@map)

pub live outside = outside_of(@cave)
pub live hill = @cave.hill
pub live hinted = @survey.hinted(@cave)
pub live has_hints_left = @survey.has_hints_left(@cave)
pub live revealed = @survey.revealed(@cave)

pub fn outside_numbered(other: CaveNumber) -> Outside { outside_of(Atlas.cave(other)) }

pub fn sheets(drawn: Traces, clock: Size?) -> List<Sheet> {
  notebook.sheets(@real, drawn, @trials, clock)
}

pub fn open(next: CaveNumber) {
  @number = next
  saving.change(it => it.last_open = next)
}

pub fn record(trial: Trial) {
  current = @number
  saving.change(it => it.edit_survey(current, work => work.record(trial)))
}

pub fn set_map(edited: Network) {
  current = @number
  saving.change(it => it.edit_survey(current, work => work.map = edited))
}

pub fn take_hint() {
  (current, hidden) = (@number, @cave)
  saving.change(it => it.edit_survey(current, work => work.take_hint(hidden)))
}

// Returns whether the map was accepted.
pub fn submit_map() -> Bool {
  (current, hidden) = (@number, @cave)
  saving.change(it => it.edit_survey(current, work => _ = work.submit(hidden)))
  @is_map_right
}

pub fn start_over() {
  current = @number
  saving.change(it => _ = it.surveys.swap_remove(current))
}
