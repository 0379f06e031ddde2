// All that the player has done, as it's saved in the browser.
import json { Json }
import ./network { Network }
import ./trial { Trial }

// The player's work on one cave.
pub type Survey { pub readonly trials: List<Trial> = [], pub map: Network = Network {} }
pub Survey is Json

pub fn Survey.new() -> Survey { Survey {} }

pub fn Survey.record(edit self, trial: Trial) { @trials.push(trial) }

pub type CaveNumber = Int where 1 <= it <= 8

pub data Logbook { last_open: CaveNumber = 1, surveys: Map<CaveNumber, Survey> = Map() }
pub Logbook is Json

pub fn Logbook.survey(self, number: CaveNumber) -> Survey { @surveys.get(number) else Survey() }

pub fn Logbook.edit_survey(edit self, number: CaveNumber, change: fn(edit Survey)) {
  change(edit @surveys.get_or_insert(number, Survey()))
}
