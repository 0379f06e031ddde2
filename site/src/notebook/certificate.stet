// What the notebook says once a cave has been mapped.
import ../game
import ../navigation
import ../rules/atlas { CaveNumber }
import ../rules/cave { Cave }
import ../rules/survey { Star, trials_needed }

pub view Certificate(cave: Cave) {
  <section class="certificate" aria-label="Result">
    <h3 role="status">"Map accepted"</h3>
    <p>{remark(cave)}</p>
    <ul>
      for star in Star.all {
        is_won = game.survey.stars.has(star)
        <li class.won={is_won}>
          <span role="img" aria-label={if is_won { "Won" } else { "Not won" }}>
            if is_won { "★" } else { "☆" }
          </span>
          {condition(star, cave)}
        </li>
      }
    </ul>
    if CaveNumber.of(game.number + 1) is some(next) {
      <button class="primary" on.click={navigation.open_cave(next)}>"Next cave"</button>
    }
  </section>
}

fn remark(cave: Cave) -> Str {
  real = cave.network
  is_same = Set.of(game.map.passages) == Set.of(real.passages)
    and Set.of(game.map.pools) == Set.of(real.pools)
  if not cave.accepts(game.map) {
    "You've changed it since, and now it doesn't match."
  } else if is_same {
    "You've drawn the very cave, passage for passage."
  } else {
    "The real cave has another shape, but no dye could tell the two apart. See both in the cutaway."
  }
}

fn condition(star: Star, cave: Cave) -> Text {
  match star {
    :thrifty => "At most {trials_needed(cave.hill).with_noun("trial", "trials")}"
    :tidy => "At most {cave.network.chambers().size.with_noun("chamber", "chambers")}"
    :unaided => "No hints"
  }
}
