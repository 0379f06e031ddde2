// Which cave is open, and the player's saved survey of it.
import storage
import ./navigation
import ./rules/atlas { CaveNumber, cave_numbered }
import ./rules/network { Network }
import ./rules/survey { Logbook }
import ./rules/traces { Traces }
import ./rules/trial { Trial }

live saved = storage.slot("logbook", Logbook {}, on.outside_change: navigation.drop_work_in_hand())
pub live logbook = @saved.value

// This isn't read from the logbook again, so that two tabs can have different caves open.
pub var number: CaveNumber = @logbook.last_open

pub live cave = cave_numbered(@number)
pub live survey = @logbook.survey(@number)
pub live trials = @survey.trials
pub live map = @survey.map

pub live is_map_right = @cave.accepts(@map)

pub live real = Traces(@cave.hill, @cave.network)

pub fn open(next: CaveNumber) {
  @number = next
  @saved.change(it => it.last_open = next)
}

pub fn record(trial: Trial) {
  current = @number
  @saved.change(it => it.edit_survey(current, work => work.record(trial)))
}

pub fn set_map(edited: Network) {
  current = @number
  @saved.change(it => it.edit_survey(current, work => work.map = edited))
}

pub fn take_hint() {
  (current, hidden) = (@number, @cave)
  @saved.change(it => it.edit_survey(current, work => work.take_hint(hidden)))
}

pub fn submit_map() {
  (current, hidden) = (@number, @cave)
  @saved.change(it => it.edit_survey(current, work => _ = work.submit(hidden)))
}

pub fn start_over() {
  current = @number
  @saved.change(it => _ = it.surveys.swap_remove(current))
}
