# Leading the Pigeons Home

A game on a 2D canvas. Two hundred racing pigeons leave one truck, bound for six lofts, and you
steer the white bird in front of them. Pass through a loft's ring, and its birds peel away. Turn too
hard, and birds come loose: in open country they circle until you gather them, and near a loft they
follow strangers down. That lure reaches 180 units from the loft, half as far again as its ring,
and is drawn faintly while birds are going down there. When the last bird lands, or dusk falls after
90 seconds, the race is drawn as a branching river of colors, which you can save as a picture. You
can lay out courses of your own, and send them to friends.

    stet run --watch

Then open the address that it prints. It's written in Stet, whose pages are experimental, and has
been tried only in Chromium.

## How to play

- The leader flies toward your pointer or finger. The dots ahead of it go red in a hard turn.
- Or turn gently with ← and →, and add ↓ to turn hard. A, D and S do the same, or the keys in
  their places on another layout. While you fly, those keys do nothing else.
- W or the Whistle button calls the stragglers back, once in a race.
- P pauses, R starts afresh, M turns the sound on or off, and ? opens the help. The owner has
  decided that W, P, R and M go by their letters, and not by their places on the keyboard.
- There are four courses, one of them with a falcon. Bronze takes 150 birds home, silver 185 and
  gold all 200. The browser keeps your best race on each, by birds home and then by time.

## Screens and fingers

- **What shows.** Throughout a race, the whole map, the three counts, Whistle and Pause show without
  scrolling. That holds in any window from 320 by 550 upright, or from 568 by 320 sideways, at the
  browser's font sizes from 16 to 20. The daylight and the advice show too where there's room.
- **Nothing moves.** Whistle, Pause, Restart and End stay where they are, whatever the advice says.
- **One touch, one press.** A touch presses one button at most, once, and only the button that it
  came down on.
- **Whistle and Pause** act as a finger touches them, and lifting it does nothing. A second finger
  can press them while the first steers. Restart and End ignore a second finger, so that a stray
  touch can't cost a race.
- **The final map's foot** has the course's name and then its score, as in "Open · 41 of 200 home",
  on the screen and in the picture. The name keeps its own reading order, and no name changes how
  the score reads.

## The whistle

- **Blowing it.** Each race has one. It can be blown only in flight, so in a countdown or a pause
  nothing happens and nothing is spent. Once it's blown, the button is disabled, even if no bird
  heard it.
- **Who hears it.** Every straggler that's no more than 300 units from the leader at that moment. A
  ring shows that reach and fades within a second, and a short note rises, unless the sound is off.
- **Answering.** A bird that hears it makes for the leader at 140 units a second. It turns as
  quickly as ever, still shies from the falcon, and is gathered as any straggler is. It stops
  answering when it rejoins the flock or starts down to a loft, or after 4 seconds of the race's time.
- **What it can't do.** Only stragglers answer, so it never calls back a bird that's going down. One
  that's answering can still peel away or be lured. The owner has decided both, because choosing
  where to whistle is the player's skill.
- **Records.** A race with a whistle counts like any other, and one without flies just as it did
  before there was a whistle. The demonstration never whistles.

## Your own courses

- **Making.** "Make a course" opens the maker, with a copy of the chosen course. Drag the truck and
  the lofts, or choose one with Tab and move it with the arrows, 10 units a press. The truck turns
  in steps of 15°. The falcon can be switched on, and dragged by its circle. "Surprise me" deals a
  layout at random, and leaves the falcon alone. Cancel changes nothing.
- **What's allowed.** The map is 1400 units by 1000, and every place snaps to the nearest 10. A loft
  is at least 140 from each edge, the truck 100, and the center of the falcon's circle 250. Any two
  of the lofts and the truck are at least 240 apart. A piece that's moved anywhere else goes back,
  and the maker says what it was too near.
- **Keeping.** A course needs a name of 1 to 24 characters. It's listed after the four, oldest
  first, and can be edited or removed. The list holds a layout once.
- **Records.** A record belongs to a layout: where the truck and each loft stand, the truck's
  direction, and the falcon's circle if it's on. Renaming or removing a course leaves the record
  alone. A changed layout has its own, and changing it back shows the old one again.
- **Sending.** "Copy link" gives an address with the course's name and layout, and no record.
  Whoever opens it can fly the course at once, and it joins their list on "Keep this course". A link
  that can't be read, or breaks a limit, says so and shows The Long Valley.
- **Flying.** Your course is raced like any other, and the demonstration flies it too. That all 200
  can get home, and that touching nothing wins no rosette, is promised only of the four.

## The rules that it keeps

These are **proved**, for the four courses, any that a player can make, and any steering. The rules
about birds are claimed in rules/race.stet, on the calls that the page makes, and what a bird feels
in rules/senses.stet. The limits of a layout are in rules/plan.stet.

Three things are only tested, wherever they come up below: how a distance in a race is measured,
that the race's seconds keep pace with real ones, and that places and rings are drawn true to the map.

| What's proved | Where the proof stops, and only tests go on |
|-|-|
| A bird leaves the flock when home pulls harder than its neighbors do, and at no other time. | How strong each pull is. |
| A follower or a straggler peels away to its loft when it's inside that loft's ring, and nowhere else. | That a ring's radius is 120 units, and that the neighbors' pull always works out to a number, which the proof assumes. |
| There are always 200 birds, and each loft has its 33 or 34. Each is counted exactly once, and under the right heading: flying, home or at the wrong loft. | That the panel shows those counts. |
| A bird that has landed, at home or at the wrong loft, never takes off again in that race, or moves at all. | That it's drawn on its perch. |
| No bird goes straight from the flock down to a strange loft. It has to come loose first, and then feel a lure that's stronger than home, to a loft that another bird is already going down to. | How strong a lure is, and that the other bird is near. |
| No bird starts down to a strange loft from more than 180 units away from it. Of the strange lofts within that reach, a bird feels the one whose lure is strongest. | That a straggler does follow a lure that's stronger than home. |
| Outside its ring, a straggler rejoins the flock just when its neighbors pull clearly harder than home: by more than 0.2, where the sight of home pulls 1. | That flying close gives such a pull. |
| A bird that has begun to go down can't be called back, or turned to another loft. It lands when it has reached that loft, and no sooner. No bird changes its home. | That it does fly there, and that reaching a loft means coming within 14 units. |
| A race starts with one whistle, and never gets another. It's spent the first time that it's blown, whether or not a bird hears it. The page blows it only in flight, so never in the demonstration. | That W and the button blow it, that the button is then disabled, and that the page knows when a race is in flight. |
| The stragglers within 300 units of the leader answer the whistle, and no other bird ever does. Each answers until it stops straggling or 4 seconds are up, and never again. | What answering does: that those birds make for the leader, that the rest fly on as before, and that a race without a whistle is unchanged. |
| A race is over just when every bird has landed or it has run for 90 seconds, and then nothing in it changes. | Pausing, and stopping early with End. |
| When a race ends, its score becomes the record of its layout just when it's the first or the best. No record gets worse, and no other layout's changes. Players' courses with one layout share a record, whatever they're called. | That the page enters the score when the race is over or you press End, saves the records, and reads them back. That a copy of one of the four never has exactly its layout. |
| Every player's course that the page holds keeps the limits on its layout and its name, wherever it came from. The check of those limits refuses nothing that keeps them. | That it's flown at those places, that it comes back unchanged from storage or a link, and how characters are counted. |
| A piece's move is refused just when it would break a limit, and then nothing moves. Otherwise that piece moves, and no other. | Which piece the pointer takes, where a drag or an arrow asks to put it, and what it's said to be too near. |
| The list holds a layout once. A save is refused as a copy just when another listed course has that layout. | That the list is read from storage and shown, that an edit keeps its place, and that a new course goes last. |
| Remove goes ahead only after the player has said yes. | That it removes the right course, and that nothing else removes one. |
| During a race, each loft's name is written once, and at that loft's place on the map. | That the page paints the course that's being flown, and that the names show on the screen, above their lofts. |
| The final map's captions are worded with the number of birds that are home, for each loft and in all. The total is a caption of its own, with none of the course's name in it. | That those words are painted, and in the right places, with the name to the left of the total and in its own order. |
| On any keyboard layout, a key that's steering the leader isn't taken for a shortcut too. | Which keys steer, and when. |
| In the maker no key is taken for the shortcut that starts a race, and in a text field none is taken for any shortcut. | That the page knows when the maker is open. |

These are **only tested**:

- A pass over a loft lands its own birds, and a hard turn there sends strangers down.
- The flock follows gentle turns. A hard turn or the falcon scatters it, and stragglers can be
  gathered again.
- A whistle soon after a hard turn gathers the birds that hear it, and the race still sets a record.
  The advice mentions the whistle until it's spent.
- The leader turns back at the map's edge, and no bird jumps. On the four courses, none stays out of
  view for over 2 seconds.
- On each of the four, all 200 birds can be brought home, a player who touches nothing gets no
  rosette, and the pilot's time and an untouched race's count are what they were.
- "Surprise me" gives a new layout each time, and without the falcon the demonstration brings home
  185 or more on average.
- A link or a saved course is refused if it's cut short, can't be read or breaks a limit. One that's
  been changed into another allowed course opens as that course.
- A loft's name and perches stay on the screen, and the final map shows the whole river.
- The river has a thread for each bird, from the truck, along the way that it flew, to the loft that
  it landed at.
- The leader, the birds, the lofts, the falcon, and a lure's or a whistle's reach are drawn where
  they are. On a phone, the leader, the lofts, the steering and the maker's arrows turn with the
  map.
- The controls, the table, the rosettes and saving the map.
- What shows in a race, and that nothing in its panel moves, in 16 windows at font sizes 16, 18 and
  20, with two serif fonts.
- What a finger presses, alone or beside one that's steering, and when the screen changes under it.
  The fingers are emulated.
- The demonstration sets no record, and tabs that race side by side keep each other's records.
  Tabs that save courses list each other's.
- Which notes are asked for as birds land and for the whistle, and that none are while the sound is
  off.

These are **checked at run time**: a saved score must have from 0 to 200 birds home, and a time
that isn't negative. One that doesn't is dropped, and the other courses keep their records. But
the records are saved as one text, and if that can't be read at all, none of them shows.

No test hears what the browser makes of a note, or has it refuse to copy a link. The scenery has only
been looked at.

## Where the brief was silent

- The leader is not one of the two hundred. It turns back by itself at the map's edge, and so does
  a bird that's carried past it.
- A stranger goes down in two stages, so that the first rule has no exception. First its neighbors'
  pull falls below its home's, and it comes loose. Then the birds that are diving nearby lure it down.
- A lure may pass from bird to bird, but only to one that's within 180 units of that loft as it
  makes up its mind. So a straggler that wheels into reach can be lured there. Birds that are going
  down loosen the flock wherever they are.
- A bird that has begun to go down is never called back, so the sight of home doesn't turn one
  that's been lured. One at the wrong loft stays there.
- A bird that's answering the whistle is still counted as a straggler, and still keeps clear of
  other birds and the map's edge. The whistle's ring fades by the race's time, so a pause holds it.
- The Whistle button is disabled only once the whistle is spent, and not in a countdown or a pause.
- On a phone, or in a window no more than 32 times as tall as the font size, a race's panel begins
  with its counts and buttons. The title, Sound and the help follow the advice, and may need a
  scroll, as Restart and End may. Each countdown scrolls back to the top. In a race, a course's name
  is cut off after four lines.
- A name that's too wide for the final map's foot is made smaller, and the score keeps its size.
- Birds that are in the air at dusk, or when you press End, stay counted as flying.
- R, Restart, "Fly it again", Courses and a reload don't ask first, because a race is short, and
  trying again should be instant. A race that's restarted before its end sets no record.
- On the final map, a bird in the flock is drawn in a lane along the leader's path, so that the
  colors run in bands. Outside the flock, its thread is its own path, smoothed. If the river
  runs off the screen, the whole map is drawn a little smaller. On a very small screen, so is a loft
  that's near the edge.
- A piece that's dropped where it can't stand goes back to where that drag picked it up. A loft on
  the center of the falcon's circle is what a press there takes, and the circle is taken by its rim.
- A surprise's truck faces roughly toward the middle of the map.
- The four's trucks face between the maker's steps, so even an unchanged copy is a new layout, with
  a record of its own. The four have no "Copy link", since everyone has them.
- A character in a name is what a reader would count as one, such as a flag. Two courses may have
  the same name.
- A link with a place that's off the grid is refused, and not snapped. A course that hasn't been
  kept outlasts a reload, but goes when another is chosen. If the browser won't copy a link, it's
  shown to be copied by hand.
- When another tab edits or removes the chosen course, this one follows, but not during a race. If
  two tabs edit one course, the later save wins, and an edit of one that has been removed is saved
  as a new course.

## The code

The page is all in site/src.

| Where | What |
|-|-|
| rules/ | The race, with no vars or views. Start at choice.stet, and then senses.stet and flock.stet |
| paint/ | The drawings |
| game.stet, controls.stet | The state, the clock and the steering |
| touch.stet | Which button a finger presses, and when |
| maker.stet, library.stet | The course that's being made, and those that are saved |
| the rest | The views, the shortcuts and the sound |

`stet prove --thorough` checks the proofs, and `stet test --thorough --scripts` runs the tests, which
need Chromium. The scripts in test/ drive it from node, since a page test can't change the browser's
fonts or read a saved picture. Some tests rely on the pilot's marks in rules/course.stet, so a change
to how birds fly may need new marks. On a player's course the pilot finds its own line, in
rules/route.stet, and takes no notice of the falcon.

The page uses Stet's look, icons, data_table, dialog, shortcuts, toasts and tooltips. The race's
advice and the maker's aren't toasts, because they have to last exactly as long as the trouble does.
It leaves out sortable and gestures, which reorder lists and pan pictures, and don't place pieces on
a map. Each course is kept under its own key of `Storage`, and not in a slot or `storage.records`,
so that damage stops at one course and Save knows at once whether it worked.
