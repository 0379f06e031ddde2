// Reads a saved logbook a cave at a time, so that damage to one cave's work costs no other.
import json { Json, Node }
import ./atlas { CaveNumber }
import ./survey { Logbook, Loss, Survey }

// One item in a save's list of surveys. A stray is one whose cave can't be told.
type Entry = sound(number: CaveNumber, survey: Survey) | damaged(number: CaveNumber) | stray

// These faults are let through here, so that they spoil only the survey that they're in.
const leniently = json.Options { allow_duplicates: true, keep_deeper_raw: true }

const unnamed_loss = Loss { has_unnamed: true }

// The logbook, unless its text has any damage.
pub fn read_sound(text: Str) -> Logbook? {
  logbook = try json.try_decode<Logbook>(text)
  if json.encode(logbook) == text { return logbook }

  // A loss that's already noted can hide a new one, so the entries are looked at too.
  save = json.parse_with(text, leniently) catch _ { return none }
  is_sound = entries_of(save.root()).all(it => it is :sound(_, _)) and salvage(text) == logbook
  if is_sound { logbook } else { none }
}

// All that can be read of any text, with a note of what couldn't.
pub fn salvage(text: Str) -> Logbook {
  save = json.parse_with(text, leniently) catch _ { return Logbook { loss: unnamed_loss } }
  (surveys, loss) = sort_out(entries_of(save.root()))
  earlier = if save.at("loss").has_value() {
    read_whole<Loss>(save.at("loss")) else unnamed_loss
  } else {
    Loss {}
  }

  all_lost = Loss {
    caves: earlier.caves + loss.caves.filter(it => not earlier.caves.has(it)),
    has_unnamed: earlier.has_unnamed or loss.has_unnamed,
  }

  Logbook {
    last_open: save.at("last_open").decode<CaveNumber>() catch _ { 1 },
    surveys,
    loss: if all_lost == Loss {} { none } else { all_lost },
  }
}

fn entries_of(save: Node) -> List<Entry> {
  members = save.as_object() else return [:stray]
  if save.get("surveys") is none { return [:stray] }
  var entries = List<Entry>()
  for member in members {
    if member.name != "surveys" { continue }
    entries.append(member.value.as_list()?.map(it => entry_of(it)) else [:stray])
  }

  entries
}

fn entry_of(item: Node) -> Entry {
  number = item.item(0).decode<CaveNumber>() catch _ { return :stray }
  survey = read_whole<Survey>(item.item(1)) else return :damaged(number)
  if item.item(2).value() is :missing { :sound(number, survey) } else { :damaged(number) }
}

// Decoding fills in whatever is null, missing or misspelled, so by itself it would drop work
// without a word.
fn read_whole<T: Json + Owned>(saved: Node) -> T? {
  value = saved.decode<T>() catch _ { return none }
  written = json.parse(json.encode(value)) catch _ { panic("what was encoded is JSON") }
  if has_gap(saved, written.root()) { none } else { value }
}

// Whether anything that the game would write is null or missing in what was saved.
fn has_gap(saved: Node, written: Node) -> Bool {
  if not saved.has_value() { return true }
  if written.as_list() is some(items) {
    return any i, item in items.list() { has_gap(saved.item(i), item) }
  }

  (written.as_object() else return false).any(it => has_gap(saved.at(it.name), it.value))
}

// A damaged cave gets an empty survey, so that the wild caves up to it are still on offer.
fn sort_out(entries: [Entry]) -> (Map<CaveNumber, Survey>, Loss) {
  // A cave has its own sound work, whatever else is damaged. If it has two lots, that's the first.
  claim every i, entry in entries {
    if entry is :sound(number, survey) and not has_sound(entries[..i], number) {
      result.0.get(number) == survey
    }
  }

  // Nothing else is loaded, and a cave that's named has really been lost.
  claim every number, survey in result.0 {
    entries.has(:sound(number, survey)) or result.1.caves.has(number)
  }

  claim every number in result.1.caves {
    entries.has(:damaged(number)) and result.0.get(number) == Survey()
  }

  // Whatever isn't loaded is told of, by name if its cave has no sound work.
  claim if entries.has(:stray) { result.1.has_unnamed }
  claim every entry in entries {
    if entry is :sound(number, survey) { result.0.get(number) == survey or result.1.has_unnamed }
  }

  claim every entry in entries {
    if entry is :damaged(number) {
      if has_sound(entries, number) { result.1.has_unnamed } else { result.1.caves.has(number) }
    }
  }

  var surveys = Map<CaveNumber, Survey>(), loss = Loss {}
  for i, entry in entries {
    invariant every number, _ in surveys { has_sound(entries[..i], number) }

    :sound(number, survey) = entry else continue
    if surveys.has(number) { loss.has_unnamed = true } else { surveys[number] = survey }
  }

  for entry in entries {
    invariant every number, _ in surveys { loss.caves.has(number) or has_sound(entries, number) }

    match entry {
      :sound(_, _) => {}
      :damaged(number) if not surveys.has(number) => {
        surveys[number] = Survey()
        loss.caves.push(number)
      }
      else => loss.has_unnamed = true
    }
  }

  (surveys, loss)
}

spec fn has_sound(entries: [Entry], cave: CaveNumber) -> Bool {
  any entry in entries { entry is :sound(number, _) and number == cave }
}
