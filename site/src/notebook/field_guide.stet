// A key to what each kind of pulse means, at the back of the notebook.
import ../rules/pulses { units_at }
import ../rules/sharing { pool_twentieths }

// A small sketch of some cave, and the pulses that it gives as pairs of an hour and a height.
data Lesson {
  key title: Text,
  meaning: Text,
  passages: Text,
  pools: List<(Int, Int)> = [],
  bars: List<(Int, Int)>,
  hour_width: F64 = 6.0,
}

const lessons = [
  Lesson {
    title: "A late pulse",
    meaning: "Water takes an hour for each square down and each square across, so it has gone out of its way.",
    passages: "M 12 3 Q 62 20 12 41",
    bars: [(7, 32)],
  },
  Lesson {
    title: "Half a dose",
    meaning: "A fork shares its dye evenly. The rest went another way.",
    passages: "M 22 3 V 16 Q 8 24 8 41 M 22 16 Q 36 24 36 41",
    bars: [(3, 22)],
  },
  Lesson {
    title: "Two pulses",
    meaning: "The passage splits and rejoins, and one branch is longer.",
    passages: "M 12 3 V 41 M 12 10 Q 64 22 12 34",
    bars: [(2, 22), (7, 22)],
  },
  Lesson {
    title: "A fading tail",
    meaning: "A pool lets dye go over seven hours. It doesn't delay the first of it.",
    passages: "M 22 3 V 41",
    pools: [(22, 22)],
    bars: List.filled_by(pool_twentieths.size, hour => (2 + hour, 4 * pool_twentieths[hour])),
  },
  Lesson {
    title: "Overlapping tails",
    meaning: "Pulses in the same hour add up. A tail that jumps up again hides a second route, which starts at the jump.",
    passages: "M 14 3 V 41 M 14 20 Q 66 30 14 38",
    pools: [(14, 14)],
    bars: List.filled_by(10, hour => (hour, 3 * (tail(hour) + tail(hour - 3)))),
  },
  Lesson {
    title: "Two pools in a row",
    meaning: "The second spreads each hour of the first one's tail. That makes a swell of 13 hours, whose front still isn't delayed.",
    passages: "M 22 3 V 41",
    pools: [(22, 13), (22, 31)],
    bars: List.filled_by(13, hour => (hour, swell(hour).ceil_div(2))),
    hour_width: 4.6,
  },
]

// What has passed one pool, and two, this many hours after the first of it.
fn tail(hour: Int) -> Int { units_at(pool_twentieths, hour) }

fn swell(hour: Int) -> Int {
  List.filled_by(pool_twentieths.size, delay => tail(delay) * tail(hour - delay)).sum()
}

expect List.filled_by(14, hour => 4 * swell(hour))
  == [196, 224, 232, 208, 212, 168, 152, 88, 56, 32, 20, 8, 4, 0]

pub view FieldGuide() {
  <details open>
    <summary>"Reading the pulses"</summary>
    for lesson in lessons {
      <div class="lesson">
        <svg viewBox="0 0 120 44" aria-hidden="true">
          <path class="walls" d={lesson.passages}/>
          <path class="stream" d={lesson.passages}/>
          for (x, y) in lesson.pools key y { <ellipse cx={x} cy={y} rx="13" ry="8"/> }
          for (hour, size) in lesson.bars key hour {
            <rect
              x={56.0 + lesson.hour_width * F64(hour)}
              y={40 - size}
              width={lesson.hour_width * 2.0 / 3.0}
              height={size}
            />
          }
          <path class="floor" d="M 54 40 H 116"/>
        </svg>
        <p><strong>"{lesson.title}. "</strong> {lesson.meaning}</p>
      </div>
    }
  </details>
}
