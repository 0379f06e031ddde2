// The top of the notebook in the Map step, where a sinkhole's dye is followed through the map.
import ../following
import ../game
import ../mapping
import ../rules/grid { Spot }
import ../rules/notebook { Sheet }
import ../rules/spread { Spread }
import ./route_list { RouteList }
import ./sheets { Comparison, SheetHeading, SpringEntry }
import ./words { is_read, onward, reading, title }

pub view FollowBar() {
  <div
    id="follow"
    class="follow"
    role="group"
    aria-label="Follow a sinkhole's dye through your map"
  >
    <span aria-hidden="true">"Follow" <span class="narrow-only">" the dye from"</span></span>
    for sinkhole in game.hill.sinkholes {
      is_followed = following.sinkhole == sinkhole.spot
      <button
        class="small"
        aria-label="Follow {sinkhole.name}"
        aria-pressed={is_followed}
        on.click={if is_followed { following.stop() } else { start(sinkhole.spot) }}
      >
        {sinkhole.name}
        if is_followed { <span aria-hidden="true">"×"</span> }
      </button>
    }
  </div>
}

fn start(sinkhole: Spot) {
  following.start(sinkhole)
  Window.scroll_to("follow")
}

// The charts come together, so that no amount of words about one can push another out of view.
pub view FollowedSheet(sheet: Sheet, spread: Spread) {
  <section class="followed" aria-label="Following {sheet.sinkhole.name}">
    <SheetHeading sheet={sheet}/>
    <div class="charts">
      for entry in sheet.entries key entry.spring.name {
        <SpringEntry
          entry={entry}
          is_mapped={sheet.is_mapped}
          cursor={none}
          mark={following.first_hour_at(entry.spring.spot)}
        />
      }
    </div>
    <Tally spread={spread}/>
    for entry in sheet.entries key entry.spring.name {
      <section aria-label="To {entry.spring.name}">
        <h4>"To {entry.spring.name}"</h4>
        <RouteList entry={entry} dosing={spread.dosing}/>
        <Comparison entry={entry} is_mapped={sheet.is_mapped}/>
      </section>
    }
    <Chambers spread={spread}/>
  </section>
}

view Tally(spread: Spread) {
  live tally = spread.tally()

  <section aria-label="Tally">
    <h4>"Where your map sends the dose"</h4>
    <ul class="ends">
      for i, spring in spread.dosing.hill.springs key spring.name {
        <li>"{spring.name} " <b>{@tally.springs[i].with_commas()}</b></li>
      }
      <li class.trapping={@tally.trapped > 0}>"Trapped " <b>{@tally.trapped.with_commas()}</b></li>
    </ul>
  </section>
}

// A finger can't point at the map without using the tool, and a screen reader can't see its labels.
view Chambers(spread: Spread) {
  <details class="chambers" open>
    <summary><h4>"Chambers, as (across, down)"</h4></summary>
    <ul>
      for stop in spread.stops key stop.spot {
        if not is_read(spread.dosing, stop) { continue }
        <li>
          <button class="link" on.click={mapping.point_out(stop.spot)}>
            {title(spread.dosing, stop.spot)}
          </button>
          " {reading(spread.dosing, stop)} "
          <span class="onward">{onward(spread.dosing, stop)}</span>
        </li>
      }
    </ul>
  </details>
}
