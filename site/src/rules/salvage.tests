import ./grid { spot }
import ./named_caves { network }
import ./trial { Trial }

fn some_work() -> Survey {
  var survey = Survey(), trial = Trial()
  trial.place_bottle(:green, spot(8, 0))
  trial.toggle_logger(spot(3, 8))
  survey.record(trial)
  survey.map = network([[(8, 0), (6, 4), (3, 8)]], pools: [(6, 4)])
  survey
}

test "a slip in any one letter of a cave's work is either loaded as it stands or told of" {
  work = json.encode(some_work())
  slip = each("", "x", "1", "9", "-", `"`, ",", "]", `}`)
  for at in 0..work.size {
    slipped = concat([work.bytes[..at], slip, work.bytes[at + 1..]]).utf8_lossy()
    text = `{"last_open":1,"surveys":[` + "[1,{work}],[2,{slipped}],[3,{work}]" + `]}`
    logbook = salvage(text)
    expect (read_sound(text) is none) == (logbook.loss is not none)
    if json.try_decode<json.RawJson>(text) is none {
      expect logbook == Logbook { loss: Loss { has_unnamed: true } }
    } else if logbook.loss is none {
      expect json.encode(logbook) == text
    } else {
      expect logbook.loss == Loss { caves: [2] }
      expect [1, 2, 3].map(it => logbook.survey(CaveNumber(it)))
        == [some_work(), Survey(), some_work()]
    }
  }
}

test "a sound logbook is read back whole" (logbook: Logbook) {
  text = json.encode(logbook)
  expect read_sound(text) == logbook and salvage(text).surveys == logbook.surveys
}
