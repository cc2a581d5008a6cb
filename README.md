# Leading the Pigeons Home

A game on a 2D canvas. Two hundred racing pigeons leave one truck, bound for six lofts, and you
steer the white bird in front of them. Pass through a loft's ring, and its birds peel away. Turn too
hard, and birds come loose: in open country they circle until you gather them, and near a loft they
follow strangers down. When the last bird lands, or dusk falls after 90 seconds, the race is drawn
as a branching river of colors, which you can save as a picture.

    stet run --watch

Then open the address that it prints. It's written in Stet, whose pages are experimental, and has
been tried only in Chromium.

## How to play

- The leader flies toward your pointer or finger. The dots ahead of it go red in a hard turn.
- Or turn gently with ← and →, and add ↓ to turn hard. A, D and S do the same.
- P pauses, R starts afresh, M turns the sound on or off, and ? opens the help.
- There are four courses, one of them with a falcon. Bronze takes 150 birds home, silver 185 and
  gold all 200. The browser keeps your best race on each, by birds home and then by time.

## The rules that it keeps

These are **proved**, for every course and any steering:

- A bird leaves the flock when home pulls harder than its neighbors do, and at no other time. How
  strong each pull is, is only tested.
- There are always 200 birds, and each is counted exactly once, as flying, home or at the wrong
  loft. That the page shows those counts is only tested.
- A bird that has landed never takes off again, or moves at all.
- No bird goes straight from the flock down to a strange loft. It has to come loose first.
- A bird lands only at a loft that it has reached, and never changes its home.
- Entering a score never makes a course's record worse. Saving the records is only tested.

These are **only tested**:

- A pass over a loft sheds its own birds, and a hard turn there sends strangers down.
- The flock follows gentle turns. A hard turn or the falcon scatters it, and stragglers can be
  gathered again.
- All 200 birds can be brought home on every course.
- The river has a thread for each bird, from the truck to the loft that it landed at.
- The controls, pausing, dusk, the table, the rosettes and saving the map.

No test listens to the sound, and the scenery has only been looked at.

## Where the brief was silent

- The leader is not one of the two hundred. It turns back by itself at the map's edge.
- A stranger goes down in two stages, so that the first rule has no exception. First its neighbors'
  pull falls below its home's, and it comes loose. Then the birds that are diving nearby lure it down.
- A bird that has begun to go down can't be called back, and one at the wrong loft stays there.
- Birds that are in the air at dusk, or when you press End, stay counted as flying.
- On the final map, a bird in the flock is drawn in a lane along the leader's path, so that the
  colors run in bands. Outside the flock, its thread is its own path, smoothed.

## The code

All of it is in site/src.

| Where | What |
|-|-|
| rules/ | The race, with no vars or views. Start at choice.stet, and then senses.stet and flock.stet |
| paint/ | The drawings |
| game.stet, controls.stet | The state, the clock and the steering |
| the rest | The views, the shortcuts and the sound |

`stet prove --thorough` checks the proofs, and `stet test --thorough --scripts` runs the tests, which
need Chromium. Some tests rely on the pilot's marks in rules/course.stet, so a change to how birds
fly may need new marks.

The page uses Stet's look, icons, data_table, dialog, shortcuts and tooltips. It leaves out toasts,
because its advice has to last exactly as long as the trouble does, and a toast goes by a timer.
