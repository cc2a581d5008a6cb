# Leading the Pigeons Home

This is a game that's played in a web page. Two hundred racing pigeons leave one truck, bound for
six lofts, and you steer the white bird in front of them. Pass through a loft's ring, and its birds
peel away. Turn too hard, and birds come loose, or follow strangers down to the wrong loft. At the
end, the race is drawn as a branching river of colors. You can also lay out courses of your own, and
send them to friends.

It's written in Stet, whose pages are experimental, and has been tried only in Chromium.

## Your first race

1. Run `stet run --watch` in this folder.
2. Open this link in Chromium. If the command printed another address, begin the link with that.

   <http://127.0.0.1:8080/?course=Round&layout=1300.100_195_1020.860_380.860_140.860_380.140_140.620_1260.620_1150.250>

3. Press **Release the birds**. Keep the pointer off the map, stay in that window, and touch nothing.
4. After 90 seconds the river appears. The panel says "Very nearly all", with a Silver rosette and
   "196 home in 90.0 s. 4 more for gold."

That course nearly flies itself. Next, press **Courses**, choose The Long Valley, and release the
birds again. Keep your pointer well ahead of the white bird, and lead it through each ring.

## What is proved, and what is only tested

A rule that's marked **(proved)** below holds on every course that can be made, however it's
steered. That includes the three rules of SPEC.md: a bird leaves the flock only when home pulls
harder, each is counted exactly once, and one that's home never takes off again.

Any other rule is at most tested. The proofs are about what the game decides, so these are only
tested too, wherever they come up:

- Distances in a race are measured rightly, and its seconds keep pace with real ones.
- Keys, buttons and fingers reach the right rule, and the page knows when a race is in flight or the
  maker is open.
- The panel shows what was worked out, and everything is drawn true to the map.
- What's saved or sent comes back unchanged.

A note under each subject says where else its proofs stop. The tests emulate fingers, and check
which notes are asked for without hearing them. The scenery has only been looked at.

## The rules

### Steering and keys

- The leader flies toward your pointer or finger. The dots ahead of it go red in a hard turn.
- You can also turn gently with ← and →, and add ↓ to turn hard. A, D and S do the same, or the keys
  in their places on another keyboard layout.
- P pauses, R starts afresh, M turns the sound on or off, and ? opens the help. A shortcut goes by
  its letter, and not by its place.
- A key that's steering is never a shortcut too. No shortcut starts a race from the maker, and none
  works in a text field. **(proved)**
- The leader isn't one of the two hundred. It turns back by itself at the map's edge.

### The flock

Each bird weighs the pull of its neighbors against the pull of its home.

- There are always 200 birds, each loft has its 33 or 34, and no bird changes its home. Each is
  counted exactly once, as flying, home or at the wrong loft. **(proved)**
- A bird leaves the flock when home pulls harder than its neighbors do, and at no other time.
  **(proved)**
- The flock follows a gentle turn. A hard turn or the falcon shakes birds loose, and birds that are
  going down loosen it wherever they are. A loose bird is a *straggler*, and circles until you
  gather it by flying close.
- A loft's ring has a radius of 120 units. A follower or a straggler peels away to its loft when
  it's inside that ring, and nowhere else. **(proved, but for the radius)**
- Outside its ring, a straggler rejoins just when its neighbors pull harder than home by more than
  0.2, where the sight of home pulls 1. **(proved)**
- Birds that are going down to a loft lure the stragglers near them, and a lure can pass from bird
  to bird. It can catch a straggler that wheels into its reach, which a faint ring shows meanwhile.
- No bird goes straight from the flock down to a strange loft, so the rule for leaving has no
  exception. It has to come loose first, and then feel a lure that's stronger than home, to a loft
  that another bird is already going down to. **(proved)**
- A lure reaches 180 units from its loft, and no bird starts down to a strange loft from further
  away. Of the lures in reach, a bird feels the strongest. **(proved)**
- A bird that has begun to go down can't be turned by anything, even the sight of home. It lands
  when it has reached that loft, which means within 14 units, and no sooner. **(proved, but for the
  distance)**
- A bird that has landed, at home or at the wrong loft, never moves again in that race. **(proved)**
- No bird jumps, and one that's carried past the map's edge turns back.
- A homecoming rings its loft's note, and a stray lands with a thud, unless the sound is off.

The strength of each pull and lure is only tested. So is the fact that a bird follows a lure that's
stronger than home, and flies to the loft that it chose. The proof about rings assumes that the
neighbors' pull works out to a number.

### The whistle

- W or the Whistle button calls the stragglers back, and the advice mentions it until it's spent.
- A race has one whistle. It can be blown only in flight, so never in a countdown, a pause or the
  demonstration, and it's spent even if no bird hears it. **(proved)**
- The button is disabled once it's spent, and at no other time.
- Every straggler within 300 units of the leader answers, and no other bird does. Each answers until
  it stops straggling or 4 seconds of the race's time are up, and never again. **(proved)**
- A bird that's answering makes for the leader at 140 units a second, and is otherwise a straggler
  like any other. It's counted as one, turns as quickly, and keeps clear of other birds, the edge and
  the falcon. It can be gathered, peel away or be lured, because choosing where to whistle is the
  player's skill.
- A ring shows the whistle's reach, and fades within a second of the race's time, so a pause holds
  it. A short note rises, unless the sound is off.
- A race with a whistle counts toward a record like any other.

How a bird flies while it's answering is only tested, and so is the fact that the rest fly on as
they were.

### Results and records

- A race ends by itself just when every bird has landed or dusk falls at 90 seconds, and then
  nothing in it changes. **(proved)**
- You can stop sooner with End. Birds that are in the air then, or at dusk, stay counted as flying.
- Bronze takes 150 birds home, silver 185 and gold all 200.
- R, Restart, "Fly it again", Courses and a reload don't ask first, because a race is short, and
  trying again should be instant. A race that's restarted before its end sets no record, and nor
  does the demonstration on the first screen.
- A score becomes the record just when it's the first or the best, by birds home and then by time.
  No record gets worse. **(proved)**
- A record belongs to a layout: where the truck and each loft stand, the truck's direction, and the
  falcon's circle if it's on. Players' courses with one layout share a record whatever they're
  called, and a race changes no other layout's. **(proved)**
- So a record outlasts a new name or a removal, and shows again if a layout is changed back.
- The browser keeps the records, and tabs that race side by side keep each other's.
- A saved score is checked whenever it's read, and is dropped alone unless it has 0 to 200 birds home
  and a time that isn't negative. But the records are saved as one text, and if that can't be read
  at all, none of them shows.

That the page enters the score when a race ends is only tested.

### The maps

- During a race, each loft's name is written once, at that loft's place. **(proved)**
- On a phone, the map is turned, and the steering and the maker's arrows turn with it. On a very
  small screen, a loft near the edge is drawn smaller, so that its name and perches show.
- The final map has a thread for each bird, from the truck to the loft that it landed at. In the
  flock, a thread keeps to a lane along the leader's path, so that the colors run in bands. Outside
  it, the thread is the bird's own path, smoothed.
- If the river would run off the screen, the whole map is drawn a little smaller. You can save it as
  a picture.
- The final map's captions count the birds that are home, for each loft and in all. The total is a
  caption of its own, with none of the course's name in it. **(proved)**
- The foot reads as in "Open · 41 of 200 home", on the screen and in the picture. The name keeps its
  own reading order, and can't change how the score reads. A name that's too wide is made smaller,
  and the score keeps its size.

The proofs give these words, and only tests show that they're painted where they can be read.

### Courses

There are four courses to begin with, and one has a falcon. On each of them, tests show that all 200
birds can get home, that touching nothing wins no rosette, and that no bird stays out of view for
over 2 seconds. Your own courses are raced and demonstrated like the four, without those promises.

- "Make a course" opens the maker on a copy of the chosen course, and Cancel changes nothing. The
  four's trucks face between the maker's steps, so even an unchanged copy is a new layout.
- Drag the truck and the lofts, or choose one with Tab and move it with the arrows, 10 units a
  press. The truck turns in steps of 15°.
- The falcon can be switched on, and dragged by its circle. If a loft stands on the circle's center,
  a press there takes the loft.
- "Surprise me" deals a new layout at random, with the truck facing roughly toward the middle, and
  leaves the falcon alone. Without a falcon, the demonstration brings 185 or more home on average.
- The map is 1400 units by 1000, and a piece snaps to the nearest 10.
- A loft is at least 140 from each edge, the truck 100, and the center of the falcon's circle 250.
  Any two of the lofts and the truck are at least 240 apart. A name has 1 to 24 characters. Every
  player's course keeps these limits, wherever it came from, and the check refuses nothing that
  keeps them. **(proved)**
- A move is refused just when it would break a limit, and then nothing moves. Otherwise that piece
  moves, and no other. **(proved)**
- A refused piece goes back to where it was picked up, and the maker says what it was too near.
- A character is what a reader would count as one, such as a flag. Two courses may share a name.
- Saved courses are listed after the four, oldest first. You can remove one, or edit it in its
  place. One that's damaged or breaks a limit isn't listed.
- The list holds a layout once, and a save is refused as a copy just when another listed course has
  that layout. Remove goes ahead only after you've said yes. **(proved)**
- Tabs list each other's courses. When one edits or removes the chosen course, the others follow,
  but not during a race. If two edit one course, the later save wins, and an edit of a removed
  course is saved as a new one.

Only tests show which piece a pointer takes and where it asks to put it, how characters are counted,
that a course is flown as it was laid out, and that Remove takes the right course and nothing else
removes one.

### Links

- "Copy link" gives an address with a course's name and layout, and no record. If the browser won't
  copy it, it's shown to be copied by hand. The four have no link, since everyone has them.
- Whoever opens a link can fly its course at once, and it joins their list on "Keep this course".
  Until then it outlasts a reload, but goes when another course is chosen.
- A link that's cut short, can't be read or breaks a limit says so, and shows The Long Valley. A
  place that's off the grid is refused, and not snapped. A link that's been changed into another
  allowed course opens as that course.

### Screens and fingers

- Throughout a race, the whole map, the three counts, Whistle and Pause show without scrolling, in
  any window from 320 by 550 upright or 568 by 320 sideways, at font sizes from 16 to 20. The
  daylight and the advice show too where there's room.
- On a phone, or in a window no more than 32 times as tall as the font size, a race's panel begins
  with its counts and buttons. The title, Sound and the help follow the advice, and may need a
  scroll, as Restart and End may. Each countdown scrolls back to the top.
- A race's panel cuts the course's name off after four lines, and on an upright phone leaves it out.
- A race's buttons stay where they are, whatever the advice says.
- A touch presses one button at most, once, and only the button that it came down on.
- Whistle and Pause act as a finger touches them, and lifting it does nothing. A second finger can
  press them while the first steers. Restart and End ignore a second finger, so that a stray touch
  can't cost a race.

The panel is tested in 16 windows, at font sizes 16, 18 and 20, with two serif fonts.

## The code

The page is in site/src, and its styles are in site/style.css.

- **rules/** is the game itself, with no vars or views. Start with promises.stet, which states the
  flock's rules. A bird notices in senses.stet, decides in choice.stet and moves in flight.stet, and
  flock.stet and race.stet put those together.
- **rules/presets.stet** describes the four courses, and plan.stet beside it keeps a player's layout
  within the limits. course.stet lets the rest of the game treat both kinds alike.
- **game.stet** holds the race and its clock, maker.stet the course that's being made, library.stet
  the saved courses, and stage_size.stet the map's size on the screen.
- **controls.stet** steers, commands.stet has the shortcuts, and touch.stet decides which button a
  finger presses.
- **paint/** does the drawing, and sound.stet plays the notes. The other files are mostly views,
  starting from app.stet.

Run `stet prove --thorough` to check the proofs, and `stet test --thorough --scripts` to run the
tests, which need Chromium. A .tests file is named for its subject. The tests share courses and
flights through rules/fixtures.tests, and steps on the page through helpers.tests. The scripts in
test/ drive Chromium from node, for what a page test can't do, such as changing the browser's fonts.

The demonstration's pilot follows the marks in rules/presets.stet, and tests pin its times and the
counts of untouched races. So a change to how birds fly may need new marks, and would make saved
records unfair. On a player's course, the pilot finds its own line in rules/route.stet, and takes no
notice of the falcon.

The page uses Stet's look, icons, data_table, dialog, shortcuts, toasts and tooltips. The race's
advice and the maker's aren't toasts, because they have to last exactly as long as the trouble does.
It leaves out sortable and gestures, which reorder lists and pan pictures, and don't place pieces on
a map. Each course is kept under its own key of `Storage`, and not in a slot or `storage.records`,
so that damage stops at one course and Save knows at once whether it worked.
