// All that the player has done, as it's saved in the browser.
import json { Json }
import ./atlas { CaveNumber, last_cave, last_named_cave }
import ./cave { Cave, logger_count }
import ./hill { Hill }
import ./network { Network }
import ./trial { Dye, Trial }

// An accepted map can earn three stars. `thrifty` is for few trials, `tidy` for few chambers, and
// `unaided` for taking no hints.
pub type Star = thrifty | tidy | unaided
pub Star is Json

// The player's work on one cave.
pub type Survey {
  pub readonly trials: List<Trial> = [],
  pub map: Network = Network {},
  pub readonly hints: Size = 0,
  pub readonly is_solved: Bool = false,
  pub readonly stars: List<Star> = [],
}

pub Survey is Json

pub fn Survey.new() -> Survey {
  claim not result.is_solved and result.hints == 0
  claim result.trials.is_empty() and result.stars.is_empty()

  Survey {}
}

pub fn Survey.record(edit self, trial: Trial) {
  claim @trials == old @trials + [trial]
  claim identical(self, Survey { ..old self, trials: @trials })

  @trials.push(trial)
}

// Each hint gives away one more of the real chambers, from the top down.
pub fn Survey.take_hint(edit self, cave: Cave) {
  claim if cave.network.chambers() returns real {
    @hints == old @hints + (if old @hints < real.size { 1 } else { 0 })
  }

  claim old @hints <= @hints <= old @hints + 1
  claim identical(self, Survey { ..old self, hints: @hints })

  if @has_hints_left(cave) { @hints += 1 }
}

pub fn Survey.has_hints_left(self, cave: Cave) -> Bool { @hints < cave.network.chambers().size }

// The part of the real cave that the hints have given away: those chambers, with the passages that
// join them to each other and to the surface.
pub fn Survey.hinted(self, cave: Cave) -> Network {
  claim if @hints == 0 { result == Network {} }
  claim every passage in result.passages { cave.network.passages.has(passage) }
  claim every pool in result.pools {
    cave.network.pools.has(pool) and result.has_chamber(pool)
      or @hints >= cave.network.chambers().size
  }

  claim every i, chamber in cave.network.chambers() {
    i < @hints or not result.has_chamber(chamber)
  }

  // A passage is left out only if it touches a chamber that's still secret.
  claim if @hints > 0 and cave.network.chambers() returns real {
    every passage in cave.network.passages {
      result.passages.has(passage) or any i in @hints..real.size { passage.touches(real[i]) }
    }
  }

  chambers = cave.network.chambers()
  if @hints == 0 { return Network {} }
  var known = cave.network
  for secret in chambers[min(@hints, chambers.size)..] { known.erase_at(secret) }
  known
}

// The whole cave, once a map of it has been accepted.
pub fn Survey.revealed(self, cave: Cave) -> Cave? {
  claim (result is not none) == @is_solved
  claim if result is some(shown) { shown == cave }

  if @is_solved { cave } else { none }
}

// Tests the map against the cave. A better map can win more stars later, and none is ever lost.
pub fn Survey.submit(edit self, cave: Cave) -> Bool {
  claim result == cave.accepts(old @map)
  claim if result { @is_solved } else { identical(self, old self) }
  claim every star in old @stars { @stars.has(star) }
  claim @trials == old @trials and @map == old @map and @hints == old @hints
  claim if result and trials_needed(cave.hill) returns needed {
    @stars.has(:thrifty) == ((old @stars).has(:thrifty) or @trials.size <= needed)
  }

  claim if result and @map.chambers() returns drawn and cave.network.chambers() returns real {
    @stars.has(:tidy) == ((old @stars).has(:tidy) or drawn.size <= real.size)
  }

  claim if result {
    @stars.has(:unaided) == ((old @stars).has(:unaided) or @hints == 0)
  }

  if not cave.accepts(@map) { return false }
  @is_solved = true
  for star in Star.all {
    if @deserves(star, cave) and not @stars.has(star) { @stars.push(star) }
  }

  true
}

fn Survey.deserves(self, star: Star, cave: Cave) -> Bool {
  match star {
    :thrifty => @trials.size <= trials_needed(cave.hill)
    :tidy => @map.chambers().size <= cave.network.chambers().size
    :unaided => @hints == 0
  }
}

// The fewest trials that can watch every spring for dye from every sinkhole.
pub fn trials_needed(hill: Hill) -> Int {
  rounds = hill.sinkholes.size.ceil_div(Dye.all.size)
  max(rounds, (rounds * hill.springs.size).ceil_div(logger_count))
}

// The caves whose saved work couldn't be read, and whether there was more whose cave can't be told.
pub data Loss { caves: List<CaveNumber> = [], has_unnamed: Bool = false }
pub Loss is Json

// A loss is kept until its notice is dismissed, so that a reload doesn't hide it.
pub data Logbook {
  last_open: CaveNumber = 1,
  surveys: Map<CaveNumber, Survey> = Map(),
  loss: Loss? = none,
}

pub Logbook is Json

pub fn Logbook.survey(self, number: CaveNumber) -> Survey { @surveys.get(number) else Survey() }

// The named caves, the wild ones that have been reached, and one more.
pub fn Logbook.caves_on_offer(self) -> List<CaveNumber> {
  furthest = max(@surveys.keys().max() else 0, max(@last_open - 1, last_named_cave))
  List.filled_by(min(furthest + 1, last_cave), i => CaveNumber(i + 1))
}

pub fn Logbook.edit_survey(edit self, number: CaveNumber, change: fn(edit Survey)) {
  change(edit @surveys.get_or_insert(number, Survey()))
}
