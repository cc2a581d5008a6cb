# Reviews

Each review describes the game as it was then. The two bugs below have since been fixed, and
README.md has what the owner decided about the whistle, short phones, fingers and the letter keys.

## 2027-01-08, after the whistle

**Tried, in Chromium on the built page:** twelve phone and tablet sizes, two fingers, keys behind the
help and the Remove dialog, a double tap on End, 15 odd names through storage and a link, a course
removed in one tab while another edits it, an edit and its undoing, a list of 500 courses, a saved
picture, and an untouched race on Four Corners (142 home, with the counts adding up throughout).
Sound wasn't heard, and the fingers were emulated.

**Tried, on the rules built natively:** 240 randomly steered races with a whistle, on the four and
on surprises. No bird was miscounted, jumped, moved after landing, was lured from beyond 180 units,
answered past 4 seconds, or stayed out of view for 2.

### Bugs

1. **A course named in Hebrew or Arabic scrambles the score at the foot of the final map,** and in
   the saved picture. It's a small one: the panel and the record are right.
   - **Input:** make a course named `מסלול הבית` or `مسار البيت`, fly it until 34 are home, and press
     End. For the picture, name one `מסלול 2`, end its race at once, and press "Save the map".
   - **Right answer:** the name, and then "· 34 of 200 home", as with any other name. The maker takes
     these names, and that line is the picture's only total.
   - **What it did:** from left to right, the foot reads "34 · NAME of 200 home". The count is parted
     from "of 200 home", and the name stands in its place. The saved picture reads
     "0 · 2 WORD of 200 home".

### For the owner to decide

The first two are README.md's open questions, with what they cost. Each flight is straight but for
one hard turn, and its birds are counted 12 seconds after that turn begins.

- **The whistle does nothing for strangers that are going down,** though the ticket has every bird
  that's out of the flock hear it. On The Long Valley, turn hard right from 4 to 6 seconds, and
  whistle at 6. There are 118 going down within earshot, and all 118 land at the wrong loft.
- **The whistle can lose more birds than keeping quiet,** since those that answer can be lured. On
  Falcon Moor, turn hard right from 3 to 5 seconds. A whistle at 5 leaves 22 at the wrong loft, and
  no whistle leaves 3. Turning left from 6 to 8 and whistling at 8 leaves 103, against 62.
- **On a short phone, Whistle and Pause are below the screen.** They start 562 pixels down at 375 by
  553, and 572 down at 320 by 568. The ticket asks only for 390 by 800, where they show.
- **A second finger can't press Pause** while the first steers, though it can press Whistle beside it.
- **W goes by its letter, and A, D and S by their places.** So on a Russian layout the W key doesn't
  whistle. Nor does Shift+W on any, though Caps Lock is fine.
- **R throws away a race that would have been a record.** With 34 home on a course that has none, R
  leaves it with none, where End would have kept the score.
- **All the records are saved as one text.** When that was cut short by hand, no record showed, and
  nothing said why.

## 2027-01-08, a second look

**Tried, in Chromium on the built page:** larger text and a wider font, which control comes under a
finger after each press, the ticket's cases 1 to 3, storage that's full or blocked, a refused
clipboard, coming Back to a race after another tab has saved, one course edited in two tabs, a name
typed through an input method, a drag on a scrolled page, forced colors, the tightest lofts on small
screens, and resizing the final map before saving it. With the processor slowed six times, the race
kept pace with real seconds. The whistle's note was rendered, and does rise. Fingers were emulated.

**Tried, on the rules built natively:** 150 races on players' courses with the truck, the lofts and
the falcon pushed to the edges, a third each by the pilot, untouched, and steered at random with a
whistle. No place was ever NaN, and no bird took over 3 seconds to go down.

### Bugs

1. **One tap on Whistle can restart the race, or end it.** It takes a touch screen, and text that's
   a little larger or wider than this machine's. It didn't happen with a mouse, or with the default
   text here, which is Liberation Serif at 16.
   - **Input:** set Chromium's font size to 20, which is its "Large", on a touch screen of 1024 by
     768. On The Long Valley, touch nothing for 20 seconds, turn hard left (← and ↓) for 2, and wait
     1. There are 100 home, and the advice reads "10 stragglers are circling. Whistle, or fly close
     to gather them." Tap the middle of Whistle once.
   - **Right answer:** the whistle is blown and the race goes on, as the ticket says.
   - **What it did:** the buttons jumped up under the finger, and the same tap pressed Restart. A
     new countdown began with 0 home, and the race was gone, with no record.
   - **Also seen,** on the ticket's course and flight, with a tap at 8 seconds. It restarts on a
     phone held sideways, 844 by 390, at size 20. With the tap on the button's lower part, it
     restarts at 1024 by 768 at size 18, and at the default size if the serif font is DejaVu Serif.
     With that font at 320 by 693, the tap presses End, and the final map comes up.

### For the owner to decide

- **A finger that touches Whistle in the countdown spends it, if it lifts in flight.** Touch it as
  "1" shows, and lift a third of a second later, once the birds are off. README.md says that a finger
  blows it on touching, and that nothing is spent in a countdown.
- **Renaming a course can undo another tab's edit, without a word.** Open Edit in two tabs. In one,
  press "Surprise me" and save, and in the other change only the name and save. The new layout is
  gone. README.md says that the later save wins.
- **A course that was sent is gone after one look at another.** Open a link, fly it, and choose The
  Village. Back doesn't bring it back, so the player needs the link again.
- **A name can be invisible.** A link with `course=%E2%80%8B`, a space of no width, opens as a
  course with no name to be seen.
- **On a player's course, a falcon near a corner can keep birds out of view for 3 seconds.** In 12 of
  the 150 races, all with a falcon, a bird was past the map's margin for over 2. The longest was an
  untouched race on `100.100_165_1020.620_140.620_1020.380_620.380_1260.620_1020.140_250.250`.
- **Touching nothing won a rosette on 21 of 50 such courses,** which README.md allows. It brings 196
  home on `1300.100_195_1020.860_380.860_140.860_380.140_140.620_1260.620_1150.250`.
