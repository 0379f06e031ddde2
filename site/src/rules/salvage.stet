// Reads a saved logbook a cave at a time, so that damage to one cave's work costs no other.
import json { Json, Node }
import ./atlas { CaveNumber }
import ./survey { Logbook, Loss, Survey }

// One item in a save's list of surveys. A stray is one whose cave can't be told.
type Entry = sound(number: CaveNumber, survey: Survey) | damaged(number: CaveNumber) | stray

// These faults are let through here, so that they spoil only the survey that they're in.
const leniently = json.Options { allow_duplicates: true, keep_deeper_raw: true }

const unnamed_loss = Loss { has_unnamed: true }

// The logbook, unless its text has any damage.
pub fn read_sound(text: Str) -> Logbook? {
  logbook = try json.try_decode<Logbook>(text)
  if json.encode(logbook) == text or salvage(text) == logbook { logbook } else { none }
}

// All that can be read of any text, with a note of what couldn't.
pub fn salvage(text: Str) -> Logbook {
  save = json.parse_with(text, leniently) catch _ { return Logbook { loss: unnamed_loss } }
  (surveys, loss) = sort_out(entries_of(save.root()))
  earlier = if save.at("loss").has_value() {
    read_whole<Loss>(save.at("loss")) else unnamed_loss
  } else {
    Loss {}
  }

  all_lost = Loss {
    caves: earlier.caves + loss.caves.filter(it => not earlier.caves.has(it)),
    has_unnamed: earlier.has_unnamed or loss.has_unnamed,
  }

  Logbook {
    last_open: save.at("last_open").decode<CaveNumber>() catch _ { 1 },
    surveys,
    loss: if all_lost == Loss {} { none } else { all_lost },
  }
}

fn entries_of(save: Node) -> List<Entry> {
  members = save.as_object() else return [:stray]
  var entries = List<Entry>()
  for member in members {
    if member.name == "surveys" and member.value.has_value() {
      entries.append(member.value.as_list()?.map(it => entry_of(it)) else [:stray])
    } else if member.name is not "surveys" | "last_open" | "loss" and save.get("surveys") is none {
      // This may be the list, with its name misspelled.
      entries.push(:stray)
    }
  }

  entries
}

fn entry_of(item: Node) -> Entry {
  number = item.item(0).decode<CaveNumber>() catch _ { return :stray }
  survey = read_whole<Survey>(item.item(1)) else return :damaged(number)
  if item.item(2).value() is :missing { :sound(number, survey) } else { :damaged(number) }
}

// Decoding skips a name that it doesn't know and fills in one that's missing, so by itself it would
// drop all that's under a misspelled name without a word.
fn read_whole<T: Json + Owned>(saved: Node) -> T? {
  value = saved.decode<T>() catch _ { return none }
  written = json.parse(json.encode(value)) catch _ { panic("what was encoded is JSON") }
  if has_misspelling(saved, written.root()) { none } else { value }
}

// Whether some record has a name that the game doesn't write, in place of one that it does.
fn has_misspelling(saved: Node, written: Node) -> Bool {
  if written.as_list() is some(items) {
    return any i, item in items.list() { has_misspelling(saved.item(i), item) }
  }

  fields = (written.as_object() else return false).list()
  names = (saved.as_object() else return false).map(it => it.name)
  names.any(name => written.get(name) is none) and fields.any(it => not names.has(it.name))
    or fields.any(it => has_misspelling(saved.at(it.name), it.value))
}

// A damaged cave gets an empty survey, so that the wild caves up to it are still on offer.
fn sort_out(entries: [Entry]) -> (Map<CaveNumber, Survey>, Loss) {
  // A cave has its own sound work, whatever else is damaged. If it has two lots, that's the first.
  claim every i, entry in entries {
    if entry is :sound(number, survey) and not has_sound(entries[..i], number) {
      result.0.get(number) == survey
    }
  }

  // Nothing else is loaded, and a cave that's named has really been lost.
  claim every number, survey in result.0 {
    entries.has(:sound(number, survey)) or result.1.caves.has(number)
  }

  claim every number in result.1.caves {
    entries.has(:damaged(number)) and result.0.get(number) == Survey()
  }

  // Whatever isn't loaded is told of, by name if its cave has no sound work.
  claim if entries.has(:stray) { result.1.has_unnamed }
  claim every entry in entries {
    if entry is :sound(number, survey) { result.0.get(number) == survey or result.1.has_unnamed }
  }

  claim every entry in entries {
    if entry is :damaged(number) {
      if has_sound(entries, number) { result.1.has_unnamed } else { result.1.caves.has(number) }
    }
  }

  var surveys = Map<CaveNumber, Survey>(), loss = Loss {}
  for i, entry in entries {
    invariant every number, _ in surveys { has_sound(entries[..i], number) }

    :sound(number, survey) = entry else continue
    if surveys.has(number) { loss.has_unnamed = true } else { surveys[number] = survey }
  }

  for entry in entries {
    invariant every number, _ in surveys { loss.caves.has(number) or has_sound(entries, number) }

    match entry {
      :sound(_, _) => {}
      :damaged(number) if not surveys.has(number) => {
        surveys[number] = Survey()
        loss.caves.push(number)
      }
      else => loss.has_unnamed = true
    }
  }

  (surveys, loss)
}

spec fn has_sound(entries: [Entry], cave: CaveNumber) -> Bool {
  any entry in entries { entry is :sound(number, _) and number == cave }
}
