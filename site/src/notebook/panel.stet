// The caver's notebook, beside the hill.
import widgets/dialog
import ../following
import ../game
import ../navigation
import ../playback
import ../rules/survey { Survey, trials_needed }
import ../tracing
import ./certificate { Certificate }
import ./field_guide { FieldGuide }
import ./followed { FollowBar, FollowedSheet }
import ./sheets { SinkholeSheet }

pub view Notebook() {
  live cursor: Int? = if navigation.mode == :cutaway {
    playback.whole_hour
  } else {
    tracing.whole_hour
  }

  <aside id="notebook" class="notebook light" aria-label="Notebook" tabindex="0">
    <hgroup>
      <p class="cave-number">
        "Cave {game.number} · {game.trials.size.with_noun("trial", "trials")}"
      </p>
      <h2>{game.outside.name}</h2>
      <p class="rumor">{game.outside.rumor}</p>
    </hgroup>
    if game.revealed is some(cave) { <Certificate cave={cave}/> }
    <div class="sheets">
      if navigation.mode == :map { <FollowBar/> }
      if following.sheet is some(sheet) and following.spread is some(spread) {
        <FollowedSheet sheet={sheet} spread={spread}/>
      }
      for sheet in tracing.sheets key sheet.sinkhole.name {
        if following.sinkhole == sheet.sinkhole.spot { continue }
        <SinkholeSheet sheet={sheet} cursor={@cursor}/>
      }
      if game.trials.is_empty() and not game.survey.is_solved { <Briefing/> }
    </div>
    <FieldGuide/>
    if game.survey != Survey() {
      <footer><button class="link" on.click={start_over()}>"Start this cave over"</button></footer>
    }
  </aside>
}

view Briefing() {
  <p class="briefing">
    "Nobody can get into this cave, but dye can. Pour some in, see when it reaches the springs, and "
    "draw a cave that would do the same. You should need no more than "
    "{trials_needed(game.hill).with_noun("trial", "trials")}."
  </p>
}

action start_over() {
  skip if running

  is_sure = await dialog.confirm(
    "Start {game.outside.name} over?",
    detail: "This tears out all that you've done in this cave.",
    accept: "Start over",
    is_destructive: true,
  )

  if is_sure { navigation.start_over() }
}
