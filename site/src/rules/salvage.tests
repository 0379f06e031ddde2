import ./grid { spot }
import ./named_caves { network }
import ./trial { Trial }

fn some_work() -> Survey {
  var survey = Survey(), trial = Trial()
  trial.place_bottle(:green, spot(8, 0))
  trial.toggle_logger(spot(3, 8))
  survey.record(trial)
  survey.map = network([[(8, 0), (6, 4), (3, 8)]], pools: [(6, 4)])
  survey
}

test "a slip in any one letter of a cave's work is either loaded as it stands or told of" {
  work = json.encode(some_work())
  slip = each("", "x", "1", "9", "-", `"`, ",", "]", `}`)
  for at in 0..work.size {
    slipped = concat([work.bytes[..at], slip, work.bytes[at + 1..]]).utf8_lossy()
    text = `{"last_open":1,"surveys":[` + "[1,{work}],[2,{slipped}],[3,{work}]" + `]}`
    logbook = salvage(text)
    expect (read_sound(text) is none) == (logbook.loss is not none)
    if json.try_decode<json.RawJson>(text) is none {
      expect logbook == Logbook { loss: Loss { has_unnamed: true } }
    } else if logbook.loss is none {
      expect json.encode(logbook) == text
    } else {
      expect logbook.loss == Loss { caves: [2] }
      expect [1, 2, 3].map(it => logbook.survey(CaveNumber(it)))
        == [some_work(), Survey(), some_work()]
    }
  }
}

test "a sound logbook is read back whole" (logbook: Logbook) {
  text = json.encode(logbook)
  expect read_sound(text) == logbook and salvage(text).surveys == logbook.surveys
}

// The value with each part of it in turn, however deep, made null or taken from its record.
fn with_gaps(whole: Node) -> List<Text> {
  var found: List<Text> = ["null"]
  items = whole.as_list()?.map(it => (Text(""), it)) else []
  members = whole.as_object()?.map(it => ("\"{it.name}\":", it.value)) else []
  parts = items + members
  texts = parts.map(((name, part)) => name + part.json())
  for i, (name, part) in parts {
    var variants = with_gaps(part).map(it => texts[..i] + [name + it] + texts[i + 1..])
    if not name.is_empty() { variants.push(texts[..i] + texts[i + 1..]) }
    for it in variants {
      found.push(if name.is_empty() { "[{it.join(",")}]" } else { "\{{it.join(",")}\}" })
    }
  }

  found
}

test "any gap in a cave's work costs that cave alone, and is told of" {
  work = json.encode(some_work())
  gapped = with_gaps(json.parse(work).root())
  expect gapped.size > 60
  for spoiled in gapped {
    text = `{"last_open":1,"surveys":[` + "[1,{work}],[2,{spoiled}]" + `]}`
    logbook = salvage(text)
    expect read_sound(text) is none and logbook.loss == Loss { caves: [2] }
    expect logbook.survey(1) == some_work() and logbook.survey(2) == Survey()
  }
}

// Text that `read_sound` refuses is copied before it's replaced.
test "no gap in a save loses work untold or uncopied, even while a notice is waiting" {
  var saved = Logbook { loss: each(none, Loss { has_unnamed: true }, Loss { caves: [2] }) }
  saved.surveys[2] = some_work()
  for text in with_gaps(json.parse(json.encode(saved)).root()) {
    logbook = salvage(text)
    if logbook.surveys == saved.surveys { continue }
    loss = logbook.loss else panic("nothing is told of {text}")
    expect read_sound(text) is none and (loss.has_unnamed or loss.caves.has(2))
  }
}

test "no save that the game writes is taken for damaged, however it's spaced" (logbook: Logbook) {
  // The game leaves out a loss of nothing.
  written = Logbook { ..logbook, loss: if logbook.loss == Loss {} { none } else { logbook.loss } }
  text = json.encode(written).replace(",", ", ")
  expect read_sound(text) == written and salvage(text) == written
}
