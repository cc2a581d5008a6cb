# Reviews

## 2027-01-08, after the whistle

**Tried, in Chromium on the built page:** twelve phone and tablet sizes, two fingers, keys behind the
help and the Remove dialog, a double tap on End, 15 odd names through storage and a link, a course
removed in one tab while another edits it, an edit and its undoing, a list of 500 courses, a saved
picture, and an untouched race on Four Corners (142 home, with the counts adding up throughout).
Sound wasn't heard, and the fingers were emulated.

**Tried, on the rules built natively:** 240 randomly steered races with a whistle, on the four and
on surprises. No bird was miscounted, jumped, moved after landing, was lured from beyond 180 units,
answered past 4 seconds, or stayed out of view for 2.

### Bugs

1. **A course named in Hebrew or Arabic scrambles the score at the foot of the final map,** and in
   the saved picture. It's a small one: the panel and the record are right.
   - **Input:** make a course named `מסלול הבית` or `مسار البيت`, fly it until 34 are home, and press
     End. For the picture, name one `מסלול 2`, end its race at once, and press "Save the map".
   - **Right answer:** the name, and then "· 34 of 200 home", as with any other name. The maker takes
     these names, and that line is the picture's only total.
   - **What it did:** from left to right, the foot reads "34 · NAME of 200 home". The count is parted
     from "of 200 home", and the name stands in its place. The saved picture reads
     "0 · 2 WORD of 200 home".

### For the owner to decide

The first two are README.md's open questions, with what they cost. Each flight is straight but for
one hard turn, and its birds are counted 12 seconds after that turn begins.

- **The whistle does nothing for strangers that are going down,** though the ticket has every bird
  that's out of the flock hear it. On The Long Valley, turn hard right from 4 to 6 seconds, and
  whistle at 6. There are 118 going down within earshot, and all 118 land at the wrong loft.
- **The whistle can lose more birds than keeping quiet,** since those that answer can be lured. On
  Falcon Moor, turn hard right from 3 to 5 seconds. A whistle at 5 leaves 22 at the wrong loft, and
  no whistle leaves 3. Turning left from 6 to 8 and whistling at 8 leaves 103, against 62.
- **On a short phone, Whistle and Pause are below the screen.** They start 562 pixels down at 375 by
  553, and 572 down at 320 by 568. The ticket asks only for 390 by 800, where they show.
- **A second finger can't press Pause** while the first steers, though it can press Whistle beside it.
- **W goes by its letter, and A, D and S by their places.** So on a Russian layout the W key doesn't
  whistle. Nor does Shift+W on any, though Caps Lock is fine.
- **R throws away a race that would have been a record.** With 34 home on a course that has none, R
  leaves it with none, where End would have kept the score.
- **All the records are saved as one text.** When that was cut short by hand, no record showed, and
  nothing said why.
