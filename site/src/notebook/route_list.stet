// The routes on the player's map from the followed sinkhole to one spring.
import ../following
import ../rules/notebook { Entry }
import ../rules/routes { Route, listing }
import ../rules/water { Dosing }
import ./words { grouped, name_of }

pub view RouteList(entry: Entry, dosing: Dosing) {
  live spring = entry.spring.spot
  live listed = listing(dosing, @spring, following.route)

  // A route changes as it's dragged, so a row is known by its position.
  <ol class="routes" aria-label="Routes to {entry.spring.name}" tabindex="-1">
    for i, route in @listed.routes key i {
      is_chosen = route.passages == following.route
      <li>
        <button
          id={if is_chosen { "chosen-route" } else { none }}
          class="plain route"
          aria-pressed={is_chosen}
          on.click={toggle(route)}
        >
          <span class="figures">{figures(route, dosing)}</span>
          <span class="way">" {way(route, dosing)}"</span>
          if entry.has_too_much_at(route.hours) {
            <span class="flag">
              <span aria-hidden="true">" ⚑"</span>
              " too much at {route.hours} h"
            </span>
          }
        </button>
      </li>
    }
  </ol>
  if @listed.routes.is_empty() { <p class="rest">"No route"</p> }
  if @listed.more > 0 {
    <p class="rest">
      "{grouped(@listed.more)} more {if @listed.more == 1 { "route" } else { "routes" }}"
    </p>
  }
}

// On a phone, the route's chart comes into view just where its row may have been.
fn toggle(route: Route) {
  following.toggle(route.passages)
  Window.scroll_into_view("chosen-route")
}

fn figures(route: Route, dosing: Dosing) -> Text {
  count = route.pools(dosing)
  pools: Text = if count == 0 { "no pool" } else { count.with_noun("pool", "pools") }
  share: Text = if route.parts == 1 { "whole dose" } else { "1/{grouped(route.parts)}" }
  "{route.hours} h, {pools}, {share}"
}

fn way(route: Route, dosing: Dosing) -> Text {
  names = route.chambers().map(it => name_of(dosing.hill, it))
  if names.is_empty() { "direct" } else { "by {names.join(" ")}" }
}
