# Green Dye, Hidden River

A puzzle in a web page. Streams vanish into a limestone hill and come out at springs round its foot.
Nobody can get in, so you map the cave with dye.

1. **Trace.** Stand up to three dyes at sinkholes, put your two loggers at springs, and pour. The
   notebook charts what arrives in each hour.
2. **Map.** Draw passages and pools until your pulses sit on the measured ones. The charts follow
   your hand as you drag. It works by mouse, by touch and by keyboard.
3. **Cutaway.** Watch green water run through your map. Once that's accepted, you can see the real
   cave too, which often has another shape.

Eight caves teach the ideas, and 192 wild ones follow. Each has three stars: for few trials, for no
more chambers than the real cave, and for taking no hints. Progress is saved in the browser.

    stet run --watch    # serves it at http://127.0.0.1:8080
    stet test           # needs Node 22.15 or later, and Chromium
    stet prove
    stet release        # writes the site to site/dist

It's written in Stet, whose pages are experimental. This one has been tried only in Chromium.

## How the water behaves

The brief left these open.

- A dose is 1,600 units, and a trial lasts 32 hours.
- A passage ends lower than it starts, so it can't be level either. It takes an hour for each square
  down and each square across. Passages that only cross don't mix.
- A fork shares dye evenly, and odd units go to the passages that were drawn first.
- A pool lets dye go over seven hours: 7, 4, 3, 2, 2, 1 and 1 twentieths. The first share, with any
  odd units, passes straight through. Fixed shares mean that a pool above a fork gives the same
  pulses as a pool in each branch, as long as the units divide exactly. In the real caves they do.
- Dye that reaches a dead end on your map stays there.
- The charts' heights go by the square root of the units, so that a faint tail shows.

## What's proved

These hold for every network, and not just the caves that come with the game.

- **No dye is lost or made.** In every hour, each whole unit of a dose is underground or has left by
  a spring. The three figures that are worked out for the cutaway always add up.
- **Water never flows uphill.** No passage can exist that doesn't descend, no step sends a parcel
  of dye to a higher spot, and none is ever above its sinkhole.
- **A map is accepted exactly when its pulses match** the real cave's, for every sinkhole, spring
  and hour, watched or not. Testing a wrong map changes nothing, and testing never takes a star away.
- **The notebook never rules out a spring that dye really reaches.**
- A trial never has two dyes in one sinkhole, one dye in two, or more than two springs watched.

The proofs are about calls that return. That following a dose always comes to an end is only tested.

## What's only tested

- The pulses themselves. The proof of acceptance uses the same simulation for both networks, so its
  hours and shares are checked against sums worked by hand, and against a slow model on generated
  networks.
- All 200 caves can be drawn with the player's tools, empty within one trial and need no rounding.
- A passage is drawn on screen going downhill all the way.
- The drawing tools, hints, which stars are won, saving, two tabs at once, and the figures and bars
  that the page shows.

## The code

| In site/src | |
|-|-|
| rules/ | The game, with no vars or views. Begin with flow.stet and cave.stet. |
| game, tracing, mapping, playback, navigation | The page's state. |
| picture/ | The hill's geometry and drawings. |
| notebook/ | The charts, the field guide and the result. |
| The rest | The page, its controls and its dialogs. |

A saved survey knows its cave only by number, so changing a cave or the generator spoils saves. A
test in rules/atlas.tests watches for that.

The page uses Stet's look, icons, tabs, dialogs, tooltips, shortcuts and extra/undo. It leaves out
extra/zoomable, since dragging on the hill draws, and extra/panes, since the hill's size follows the
window's height. It has no table for extra/data_table, and its messages stay in the line under the
hill instead of being toasts, since they change in the middle of a drag.
