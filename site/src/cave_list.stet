// The dialog in which a cave is chosen.
import widgets/dialog
import ./game
import ./navigation
import ./rules/atlas { CaveNumber }
import ./rules/survey { Star, Survey }

pub view CaveList(on.close) {
  <dialog.Dialog class="caves" aria-label="Caves" on.close={on.close()}>
    <h2>"Caves"</h2>
    <p class="muted">
      "The first eight each bring in a new idea. Beyond them, every hill is wild."
    </p>
    <ol>
      for number in game.logbook.caves_on_offer() {
        <CaveCard
          number={number}
          on.choose={
            navigation.open_cave(number)
            on.close()
          }
        />
      }
    </ol>
    <footer><button on.click={on.close()}>"Close"</button></footer>
  </dialog.Dialog>
}

view CaveCard(number: CaveNumber, on.choose) {
  live cave = game.outside_numbered(number)
  live survey = game.logbook.survey(number)
  live openings = "{@cave.hill.sinkholes.size.with_noun("sinkhole", "sinkholes")}, {@cave.hill.springs.size} springs"
  live progress = progress_of(@survey)

  <li>
    <button
      class="plain"
      aria-label="{number}, {@cave.name}, {@openings}, {@progress}{spoken_stars(@survey)}"
      aria-current={number == game.number}
      autofocus={number == game.number}
      on.click={on.choose()}
    >
      <span class="numeral">"{number}"</span>
      <strong>{@cave.name}</strong>
      <small>{@openings}</small>
      <small class="progress">
        if @survey.is_solved {
          <span class="stars">
            for star in Star.all {
              if @survey.stars.has(star) { "★" } else { "☆" }
            }
          </span>
        }
        {@progress}
      </small>
    </button>
  </li>
}

fn progress_of(survey: Survey) -> Str {
  if survey.is_solved { "Mapped" } else if survey == Survey() { "Unexplored" } else { "Under way" }
}

fn spoken_stars(survey: Survey) -> Text {
  if not survey.is_solved { return "" }
  ", {Star.all.count(it => survey.stars.has(it))} of {Star.all.size} stars"
}
