// The dialog in which a cave is chosen.
import widgets/dialog
import ./game
import ./navigation
import ./rules/atlas { CaveNumber }
import ./rules/survey { Star, Survey }

pub view CaveList(on.close) {
  <dialog.Dialog class="caves" aria-label="Caves" on.close={on.close()}>
    <h2>"Caves"</h2>
    <p class="muted">
      "The first eight each bring in a new idea. Beyond them, every hill is wild."
    </p>
    <ol>
      for number in game.logbook.caves_on_offer() {
        <CaveCard
          number={number}
          on.choose={
            navigation.open_cave(number)
            on.close()
          }
        />
      }
    </ol>
    <footer><button on.click={on.close()}>"Close"</button></footer>
  </dialog.Dialog>
}

view CaveCard(number: CaveNumber, on.choose) {
  live cave = game.outside_numbered(number)
  live survey = game.logbook.survey(number)

  <li>
    <button
      class="plain"
      aria-label={@cave.name}
      aria-current={number == game.number}
      autofocus={number == game.number}
      on.click={on.choose()}
    >
      <span class="numeral">"{number}"</span>
      <strong>{@cave.name}</strong>
      <small>
        "{@cave.hill.sinkholes.size.with_noun("sinkhole", "sinkholes")}, "
        "{@cave.hill.springs.size} springs"
      </small>
      <small class="progress">
        if @survey.is_solved {
          <span class="stars">
            for star in Star.all {
              if @survey.stars.has(star) { "★" } else { "☆" }
            }
          </span>
          "Mapped"
        } else if @survey == Survey() {
          "Unexplored"
        } else {
          "Under way"
        }
      </small>
    </button>
  </li>
}
