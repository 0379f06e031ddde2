// A key to what each kind of pulse means, at the back of the notebook.
import ../rules/sharing { pool_twentieths }

// A small sketch of some cave, and the pulses that it gives as pairs of an hour and a height.
data Lesson {
  key title: Text,
  meaning: Text,
  passages: Text,
  has_pool: Bool = false,
  bars: List<(Int, Int)>,
}

const lessons = [
  Lesson {
    title: "A late pulse",
    meaning: "Water takes an hour for each square down and each square across, so it has gone out of its way.",
    passages: "M 12 3 Q 62 20 12 41",
    bars: [(7, 32)],
  },
  Lesson {
    title: "Half a dose",
    meaning: "A fork shares its dye evenly. The rest went another way.",
    passages: "M 22 3 V 16 Q 8 24 8 41 M 22 16 Q 36 24 36 41",
    bars: [(3, 22)],
  },
  Lesson {
    title: "Two pulses",
    meaning: "The passage splits and rejoins, and one branch is longer.",
    passages: "M 12 3 V 41 M 12 10 Q 64 22 12 34",
    bars: [(2, 22), (7, 22)],
  },
  Lesson {
    title: "A fading tail",
    meaning: "A pool lets dye go over seven hours. It doesn't delay the first of it.",
    passages: "M 22 3 V 41",
    has_pool: true,
    bars: List.filled_by(pool_twentieths.size, hour => (2 + hour, 4 * pool_twentieths[hour])),
  },
]

pub view FieldGuide() {
  <details open>
    <summary>"Reading the pulses"</summary>
    for lesson in lessons {
      <div class="lesson">
        <svg viewBox="0 0 120 44" aria-hidden="true">
          <path class="walls" d={lesson.passages}/>
          <path class="stream" d={lesson.passages}/>
          if lesson.has_pool { <ellipse cx="22" cy="22" rx="13" ry="8"/> }
          for (hour, size) in lesson.bars key hour {
            <rect x={56 + 6 * hour} y={40 - size} width="4" height={size}/>
          }
          <path class="floor" d="M 54 40 H 116"/>
        </svg>
        <p><strong>"{lesson.title}. "</strong> {lesson.meaning}</p>
      </div>
    }
  </details>
}
