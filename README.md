# Green Dye, Hidden River

This is a puzzle in a web page. Streams vanish into a limestone hill and come out at springs round
its foot. Nobody can get into the cave, so you map it with dye. You pour dye into the sinkholes, read
the pulses that reach the springs, and draw a cave that would give the same pulses. Then you watch
green water run through a cutaway of the hill.

Eight caves teach the ideas, and 192 wild ones follow. You can play by mouse, by touch or by keyboard,
and your progress is saved in the browser.

## Run it, and play the first cave

The game is written in Stet, whose pages are experimental, and it has been tried only in Chromium. You
need `stet`, and Node 22.15 or later. Run this in the project's folder, and then open
http://127.0.0.1:8080.

    stet run --watch

A first visit opens cave 1, The First Pour.

1. Press the sinkhole Crow Pot to stand a bottle of dye there, and press the spring Lady Well to watch it.
2. Press "Pour the dye", and then wait, or press "Skip to the end". The notebook says that Lady Well
   got "1,600 at 13 h". That's the whole dose, so none can have gone to Mill Keld.
3. Press "Draw your map", and drag from Crow Pot to Lady Well. That passage goes eight squares down and
   five across, so its label says "13 h". The line under the hill says "Every pulse fits. Test your map!"
4. Press "Test my map". The notebook says "Map accepted", with three stars, and the cutaway plays.
   Press "The real cave" to see that it has another shape, which no dye could tell from yours.

To check a change, run `stet test`, which also needs Chromium, and then `stet prove`. To publish the
game, run `stet release`, which writes the site to site/dist.

## What's proved and what's only tested, in short

The water and the verdicts are proved, for every map that could be drawn. No dye is lost or made, water
never flows uphill, the notebook shows the true pulses, and a map is accepted exactly when its pulses
match the real cave's. So are the sums for following dye, and what a merge does to a map.

The page is only tested. That covers what it shows and where, what a press is aimed at, Undo, and that
you're told of a damaged save. That each of the 200 caves can be won is only tested too.
[How it's checked](#how-its-checked) has the detail, after [the rules](#the-rules) and
[the known limits](#known-limits). [The code](#the-code) comes last.

## The rules

SPEC.md is the owner's brief, and these rules settle what it left open. Spots are written as
(across, down).

### The three steps

1. In **Trace**, you stand up to three dyes at sinkholes, put your two loggers at springs, and pour. The
   notebook charts what arrives in each hour.
2. In **Map**, you draw passages and pools until your pulses sit on the measured ones. The charts follow
   your hand as you drag.
3. In **Cutaway**, water runs through your map. Once that's accepted, you can see the real cave too.

Each cave has three stars: for few trials, for no more chambers than the real cave, and for taking no
hints. They're for the player's own pleasure, so "Start this cave over" forgets hints and trials. The
list of caves tells a screen reader all that it shows, with the stars in words.

### The water

- A dose is 1,600 units, and a trial lasts 32 hours.
- A passage ends lower than it starts, so it can't be level either. It takes an hour for each square
  down and each square across. Passages that only cross don't mix.
- A fork shares dye evenly, and odd units go to the passages that were drawn first.
- A pool lets dye go over seven hours: 7, 4, 3, 2, 2, 1 and 1 twentieths. The first share, with any
  odd units, passes straight through. Fixed shares mean that a pool above a fork gives the same
  pulses as a pool in each branch, as long as the units divide exactly. In the real caves they do.
- Dye that reaches a dead end on your map stays there.

### The notebook

- The charts' heights go by the square root of the units, so that a faint tail shows.
- Followed or not, a spring that "differs" says what's "Missing" and what's "Too much". In each hour,
  those are the measured units beyond your map's, and your map's beyond the measured. An empty one is
  left out. All that your map gives after hour 32, or at a spring that's ruled out, is too much.
- A route is flagged when its first hour has too much.
- "Hour by hour" is offered for a measured tail, and for any spring that differs. Once the sinkhole
  has a passage, it gives your map's units beside the measured ones.

### The tools

- A stroke that starts or ends on a passage joins it at the nearest dot. If that dot is level with
  one of the passage's ends, or the stroke runs along one passage, it's refused with the reason.
- Move and Pool take a chamber from anywhere in its square, except within a few pixels of a passage's
  middle, where they take the passage. One that goes down just one square can't be bent or flooded, so
  that's refused with a reason. A new passage joins a chamber from anywhere in its square.
- Erase takes the chamber or pool under the pointer, or else the passage, or else a chamber close by.
- By keyboard, Erase takes the passage that's marked, or else the chamber at the ring. N marks each
  passage that ends at the ring in turn, and then none if that's a chamber. Away from a chamber it
  also marks those that run by. A screen reader is told the marked passage's two ends.
- Nothing is drawn while several fingers are on the hill.
- "Clear the map" doesn't ask first, since Undo is beside it. Undo is emptied by a reload, by opening
  another cave, and when another tab changes the same cave's map.

### Merging

With Move, dropping a chamber on another merges them. It's shown before you let go, when the line
under the hill says that they'll merge, and it's one step for Undo.

- The merged chamber is where you dropped it, and is a pool exactly when either was. It has the
  passages of both, in the order they were drawn. No other passage or pool changes.
- A passage between the two goes.
- If both had a passage from the same spot, or to the same spot, those become one, which counts as
  drawn when the first was. A fork that had both then has one way fewer. That can change the pulses at
  another spring, and the two merge all the same, with just the usual warning.
- A merge is refused, with the reason, if any other passage would be level or run uphill. So is one
  of two chambers that have only the passage between them, since no chamber would be left. The map is
  then as it was.
- A chamber can't be dropped on a sinkhole or a spring, nor the middle of a passage on a chamber.

### Following

In the Map step you can follow one sinkhole's dye through your own map, even before any trial, to see
which part is to blame. Press its name at the top of the notebook, and again to stop. Its sheet then
comes first, with its charts together and the words about each spring below them.

- Passages that carry its dye stand out, and their labels give their total units too. The others
  fade, and can still be edited. Each dead end that traps some says how much, and a sinkhole with no
  passage traps the whole dose. A tally gives each spring's units, however late, and those trapped.
- The notebook lists when dye reaches each chamber, when it leaves each pool, and what each passage
  carries on. Pointing at a chamber, or pressing it in that list, reads it in the line under the hill.
  A pool that's a dead end traps its dye, and lets none go.
- "Not yet" or a refusal's reason shows first, even over a chamber. It gives way when you next point at
  a chamber or press one in the list, and comes back when you point away. To read the chamber that a
  stroke was refused on, point away and back, or press it in the list.
- A **route** is one chain of passages from the sinkhole to a spring. Its share is divided at each
  fork and ignores odd units, so a route is listed even if no whole unit takes it.
- The earliest route comes first, and then the larger share. After that it goes by where they part:
  the higher next spot, and then the one further left. A spring lists six, and counts the rest.
- Choosing a route picks it out on the map, and marks its first hour on the chart, or at the chart's
  end if that's after 32. It stays chosen while its chambers are moved or merged, its passages are
  bent or joined, or its pools are changed. Below sixth it's listed as a seventh, and isn't counted
  again.
- Any other change that takes one of its passages from where it was drops the choice for good. That
  includes another tab's, and Undo or Redo, even of a move or a merge. So does pressing the route
  again, or following another sinkhole.
- Following costs nothing, isn't saved, and isn't a step for Undo. It waits while you visit the other
  steps, and ends when you stop it, open another cave or start over.

### How the map is drawn

- A passage's label of hours lies on it, clear of other labels, of chambers and pools, and of
  crossings. If it's clear at the middle it stays there. Otherwise it moves to the nearest clear
  place, away from chambers and other passages if it can.
- **A label that has no clear place stays at the middle,** and may cover something or be covered.
  That can happen on a passage of a square or two, or on a crowded map, and sooner on a phone, whose
  labels are larger. Labels move one at a time, and a clear one never makes way for another.
- While dye is followed, a label that gives units too is larger, and is placed by the same rules. A
  dead end's label goes on its emptiest side, and to another if that isn't clear. With no clear side
  it stays where it began.
- A passage that runs over a chamber or a pool without joining it breaks off on each side.

### How the cutaway is drawn

- Passages open into each other where they share an end. Of two that only cross, one runs in front
  between its own walls, and the other's dye goes out of sight behind it.
- A passage runs in front of a chamber or a pool that it doesn't join. Two chambers side by side have
  a wall between them, unless a passage joins them.
- Some overlaps can't be shown clearly:
  - A passage that lies along another can hide much of it.
  - Two passages that share an end are open to each other for as long as they overlap.
  - If two passages each run over one of the other's chambers, one is in front at both. It may then
    look closed at its own chamber.
  - Dye that's held in a chamber or a pool shows through whatever is in front.

### What's in view at each size

From 320 pixels wide, no control is cut off at the side. There are three layouts.

- **At a desk,** the controls are under the hill, and the notebook is to its right. At 1366 by 768,
  starting to follow puts all of that sinkhole's charts in view beside the map.
- **Under 896 pixels wide,** the notebook goes below the controls. While you follow at 390 by 800, the
  map, the tools and the chosen route's chart are in view together, with any refusal or warning of a
  merge.
- **A phone on its side,** or any wide window up to 512 pixels high, has the hill and its line on the
  left, the step's controls on the right, and the notebook below. In the Map step a swipe on the hill
  draws, and one anywhere else scrolls. Starting to follow brings that sinkhole's charts into view.

### Saves

Damage to one cave's saved work never costs another cave's, and the player is always told when a
damaged save has lost work. All of the caves share one saved text, so that has two limits.

1. A save that isn't JSON, or whose list of caves is spoiled, null or missing, can't be read at all.
   One stray quote or bracket in a cave's work is enough. Every cave then starts afresh, with the notice.
2. If damage turns one cave's number into another's, there's no telling which work is whose. If two lots
   of work then have one number, the first that can be read is kept. If only one has, it's taken for
   that cave's, with no notice.

Any other save is read a cave at a time.

- A cave whose saved work can't be read starts afresh, whole. A passage that doesn't descend, a trial
  that breaks the rules, and any part that's null, missing or misnamed all count as unreadable. That
  goes for its hints and "solved" as well as its lists. An empty list isn't damage.
- Work whose cave's number is bad is lost. If only the number of the open cave is bad, cave 1 opens,
  and nothing is lost or announced.
- Whenever work is lost, a notice names the caves, or says that it can't tell which. It stays through
  play and reloads, in every tab, until it's dismissed. It doesn't come back for the same damage.
- Damaged text is copied to "logbook.unread" before anything replaces it. If an earlier copy is
  there, the next is "logbook.unread.2", and so on.
- A hand-edited save that can be read is believed, with its trials, hints, stars and "solved". So is
  one with whole items taken out of a list, since the game could have written that.
- A passage that such a save has twice is two passages, as it is to the water, and is still there twice
  after a merge. Each has its own units and routes, and routes that differ in nothing else are chosen
  together.

## Known limits

These are besides the limits that the rules give for merges, labels, the cutaway and saves.

- On an upright phone, a merge's warning and Undo can scroll out of sight unless dye is followed. The
  hill stays in view and still takes the drag, so two chambers can merge with no words shown.
- On an upright phone, testing a map while the page is scrolled down can leave "Map accepted", the stars
  and "Next cave" behind the hill, and the cutaway's three figures out of sight.
- At 320 pixels wide, the openings' names overlap in some caves once they're ticked. A review counted 44
  such caves, including cave 71, and none at 390.
- A cleared map is lost for good after a reload, or a look at another cave, since those empty Undo.
- After tapping a passage to a loose end, a drag draws on from that end, and not from where the finger
  lands. Undo takes it back.
- A double click with Erase can take a passage, and then a chamber close by with all of its passages.
  Each is a step for Undo.
- A hint is drawn and never put into words, so a player who can't see the map gives up a star and learns
  nothing.

## How it's checked

### What's proved

rules/water.stet has the rules of [the water](#the-water) as formulas, which call none of the game's
code. What follows holds for every network, and not just the caves that come with the game.

- **The pulses are those of the formulas,** to the unit, at every spring and in every hour. That
  covers travel times, forks of any width, pools and odd units.
- **Working out a dose's pulses always ends,** with no panic, and all of its dye has stopped by hour
  168. Testing a map and working out the cutaway's film always end too.
- **No dye is lost or made.** In every hour, each whole unit of a dose is underground or has left by
  a spring. The three figures that are worked out for the cutaway always add up.
- **Water never flows uphill.** No passage can exist that doesn't descend, no step sends a parcel
  of dye to a higher spot, and none is ever above its sinkhole.
- **A map is accepted exactly when its pulses match** the real cave's, for every sinkhole, spring
  and hour, watched or not. Testing a wrong map changes nothing, and testing never takes a star away.
- **The notebook is true.** A spring that was watched has the real pulses of hours 0 to 32, or up to
  the clock while its trial runs, and any other has none. "Units found" is their sum. Your map's pulses
  are those of the formulas. A spring that dye really reaches is never ruled out.
- **The notebook agrees with the test.** A spring "fits" exactly when it's been logged or ruled out,
  and the map has its real pulses. If everything fits, the map is accepted. If the map would be
  accepted, nothing "differs".
- **A followed dose adds up.** What each spot gets and lets go is what the formulas give, in every
  hour. The units on the passages into a chamber equal those that it sends on or traps. Each spring's
  units are the sum of the map's pulses there. The springs' units and those trapped come to 1,600, in
  any hill whose springs are at different spots.
- **The routes listed are really the first,** in order, with their true hours and shares. There are
  six unless there are fewer, and the rest are counted exactly. None is listed twice, on a map that has
  no passage twice. A chosen route that's on the map is always listed, and is counted just once. A
  route's number of pools, and that it stays chosen through a merge or another edit, are only tested.
- **Hints show only real passages,** and no more chambers than were asked for. With no hints they
  show nothing, and otherwise every passage that touches no secret chamber. Apart from hints, the
  cave is handed over only for a survey that's marked as solved.
- An accepted map wins each star exactly when it's within that star's limit, or the star was already
  won. Recording a trial or taking a hint adds just that to the survey.
- If you start or end a passage, or put a pool, at a bare dot on a passage, that passage then runs
  through the dot, or else the stroke is refused. That the new passage or pool appears, which strokes
  are allowed, and what the pointer is aimed at are only tested.
- **A merge leaves just the passages and pools that [Merging](#merging) gives,** and is refused just when
  that says. A map that had no passage twice still has none. What Move picks up, its refusal to drop the
  middle of a passage on a chamber, the reasons given, what's shown before you let go and Undo are only
  tested.
- A trial never has two dyes in one sinkhole, one dye in two, or more than two springs watched.
- **Once a damaged save has been split into its caves,** each keeps the first work that could be read
  under its number, whatever is wrong with the others. Work that's set aside is noted as lost, and a
  cave that's named as lost starts afresh. Splitting the text, noticing damage and showing the notice
  are only tested, so it isn't proved that you're told of every loss.

A cave is *fair* only if its springs are at different spots, and all of each dose comes out of them
by hour 32. The next three rules are proved for fair caves. That all 200 caves are fair is only tested.

- A spring that hasn't been watched is ruled out exactly when finished trials have found the whole
  dose elsewhere. Once every spring is logged or ruled out, 1,600 units have been found.
- **"Missing" and "Too much" are true.** In every hour they're just how the map's pulses differ from
  the real ones, and a route's flag is for an hour in which the map has more. A spring that hasn't
  been logged or ruled out has none of these.
- **The notebook gives nothing away.** Two caves in the same hill have the same notebook, whatever
  the map, if they had the same pulses where and while a logger was watching. What's missing, too
  much or flagged is worked out from the notebook alone, and a followed dose's units and routes from
  just the hill and your map.

### Where the proofs stop

- They're about the values in rules/. That the page passes them the open cave, its trials and its
  map, and shows what they return, is only tested.
- Only a dose's pulses, testing a map and the cutaway's film are proved to end with no panic. The rest,
  including following a sinkhole and merging, is proved right whenever it gives an answer.
- That the formulas say what this README says is for a reader to check. The simulation is also tested
  against sums worked by hand, and against a slow model that deals out single units.
- The claims about hints and stars use the game's own list of a network's chambers, and its own
  count of the trials needed. That list is proved to have just the chambers. That it has each once,
  from the top down, is only tested, as are that count and that a hint shows its pools.
- Secrets are kept from someone who plays, and not from someone who reads the script or edits the
  save.

### What's checked in other ways

- **By the compiler.** Outside rules/, only game.stet can look up a cave's network. The rest of the
  page has just what that file makes `pub`.
- **As it runs.** The generator checks that a wild cave is fair each time that it grows one. Saved
  passages and trials are checked as they're loaded. The notebook checks that it's given the cave and the
  map of the same hill.

### What's only tested

- Each of the 200 caves is fair, needs no rounding, can be drawn with the player's tools, and can be
  won with three stars. Its full notebook is the slow model's. Growing it comes to an end.
- That game.stet passes on no secret. The same game is played in two caves in one hill, through all
  three steps, following, a hint and a wrong map. The pages' words, controls and numbers of shapes
  must stay the same until a logger, a hint or an accepted map tells them apart. The shapes' positions
  are compared once in each step, and once with a route chosen.
- The cutaway's film has the model's pulses, and its three figures have the model's values.
- A passage is drawn on screen going downhill all the way.
- Where labels go, as measured in Chromium at a desk's size and a phone's. Each of the 200 caves,
  drawn as it really is, has a clear place for every label, whichever sinkhole is followed. That's
  measured to the middle of a chamber's wall.
- What's in view at each size, as measured in Chromium at the sizes that the rules give, and at thirteen
  small ones with touch emulated. No real phone has been tried.
- That following copes with all 2,547 possible passages. It takes about a second to start on that
  map, as any edit of it does. A slow model that makes every route agrees on smaller maps.
- A merge agrees with a slow model for every pair of chambers in generated maps, hand-edited ones too.
- A passage's ink on the map touches just the chambers that it joins. In the cutaway, caves that share
  no spot have a wall between them, and no other wall is in a passage's way.
- That a part of a save that's null or missing is told of, wherever it is, and that a save which the
  game wrote never is.
- The keyboard can erase each passage and each chamber, and takes only what it has marked.
- What the list of caves tells a screen reader, the names and states of following's buttons, the
  marked passage's ends, and that the notice of lost work is an alert. No real screen reader has been
  tried.
- The rest of the drawing tools, the line under the hill, saving, two tabs at once, and the figures and
  bars that the page shows. A test also plays the first cave as it's told above.

## The code

The program is in site/src. A file's tests and styles are beside it, under the same name.

| To read or change | Look in |
|-|-|
| The game itself, with no vars or views | rules/. Begin with flow.stet and cave.stet. |
| The formulas and the longer proofs, none of which runs | rules/water.stet and the four _proof files |
| The page's state | game, saving, tracing, mapping, following, playback and navigation |
| What the line under the hill says in the Map step, and when that changes | coach.stet |
| What a press does | picture/aiming.stet finds its `Aim`, `Tool.target` in rules/tools.stet says what the tool takes, and mapping.stet makes the stroke. |
| Where things are in the picture | picture/layout.stet. Plain points, lines and ovals are in picture/geometry.stet. |
| The map's drawing | picture/survey_drawing.stet. labels.stet places its labels and has their letters' sizes, and passing.stet finds where its passages break off. |
| The cutaway's drawing | picture/hollow_shapes.stet has each hollow's shape, hollows.stet decides on the walls, and caverns.stet and green_water.stet draw them. |
| The charts, the followed sheet and its routes, the field guide and the result | notebook/ |
| The page, its controls and its dialogs | app.stet, and the other files beside it |
| What goes where at each size of window | site/layouts.css. The page's colors and shared look are in site/style.css. |
| Tests of a subject that has no one file | erasing.tests, merging.tests, layouts.tests and secrets.tests |
| What the page's tests share | testing/. It has their saves, maps, steps and spots, and spells saves out without the game's own writer. |
| The slow model of the water | rules/model.tests |

A saved survey knows its cave only by number, so changing a cave or the generator spoils saves. A
test in rules/atlas.tests has a fingerprint of every cave's openings, passages and pools.

The page uses Stet's look, icons, tabs, dialogs, toasts, tooltips, shortcuts and extra/undo. It
leaves out extra/zoomable, since dragging on the hill draws, and extra/panes, since the hill's size
follows the window's height. It has no table for extra/data_table: "Hour by hour", the routes and the
chambers are short lists in a fixed order, with nothing to sort or filter. Only the notice of lost
work is a toast. Other messages stay in the line under the hill, since they change in the middle of
a drag. So does a chamber's reading, where a tooltip would cover the map.
