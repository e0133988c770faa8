# Reviews

Each review is of the commit that it names. What's still so today is under Limits in README.md.

## 2027-01-08, at 3bcf9c0

I drove the built page in Chromium by mouse, keys and touch. I tried Undo, two tabs, a frozen tab,
Back, full storage, lettering in several scripts, and dense drawings of up to 1 MB, whose repairs
took about 3 s at most. I read the template back, and checked the model's edges and volume with a
reader of my own. Through the rules alone I tried 400 arcs as wide as the limit, 700 random drawings
with their repairs, and every pattern at seven other weights and all four limits.

I found no panic or broken proof. There are three small bugs. Each input below starts
from a blank mold with 12 repeats and the limit at 1.4 mm, unless it says otherwise.

### Bugs, worst first

1. **A wish loses its last letter without a word.**
   - Input: type or paste "Happy Mid-Autumn Festival" as the lettering, and press Carve it.
   - Right: it's carved whole, or the page refuses it and says why. Neither README.md nor the page
     gives a limit on length, and this is the wish that a baker is likeliest to type.
   - Seen: the box keeps 24 characters, and the mold and the cake read "Happy Mid-Autumn Festiva".
     There's no notice. On a phone 360 px wide the box then shows only "Happy Mid-A…".

2. **In Hebrew and Arabic, a closing hyphen or "!" is carved at the start of its line.**
   - Input: carve "בת-שבע", "חג שמח!" or "عيد سعيد!".
   - Right: the mark is at the left of its line, where that line ends. README.md says that a hyphen
     "stays at the end of that line", and lettering has to read as it was written.
   - Seen: it's at the right, before the first letter. The letters themselves are in order.

3. **A repair can change the rim, and Bolder then changes it back.**
   - Input: at 11 repeats, draw a 2.2 mm line straight down, from 40.2 to 44.2 mm below the center.
     Press Repair all, and then the border's Bolder. Save the template after each step.
   - Right: the rim is the same in all three. README.md says that a repair keeps to its zone, and
     that the rim doesn't change when repairs are dropped. The ticket says that Bolder changes
     nothing outside its own zone.
   - Seen: the repair fills 10 cells of the rim's groove, at 8 of its 11 inward points, and Bolder
     brings them back. That's one or two cells at a point, so few bakers would notice.

### For the owner to decide

- **Should a fine link this long pass?** Draw two 7.8 mm dots with 1.2 mm of wood between them, and
  join them by a 0.6 mm line. The mold is sound at every limit, even 2.2 mm. The longest link that I
  saw pass was nearly 1.3 mm. README.md said 1.0 mm, and I've corrected it.
- **Should Bolder bring back what was erased?** Draw a 5.0 mm line, and rub it out along the same
  path with the 5.0 mm eraser. The emblem is empty. After Bolder the line's outline is back, as 1
  fine groove. That follows from the ticket's rule for erasers, and Check does mark it.
- **Is it all right that a pattern can't always be repaired after Bolder or Finer?** That was so in
  7 of my 224 tries, such as Jade rabbit after two presses of Bolder. The spot stays marked.
- **Should Width follow the repeats?** It always says 118 mm, as its ticket asked. At 9 repeats the
  model's hollow is about 116.6 mm at its widest.
- **Should Undo outlast a reload?** Blank mold, a pattern and lettering each replace a drawing
  without asking. After a reload Undo is disabled, and that drawing is gone.
- **Should Check say that it's still looking?** It shows the last verdict until the next is ready.
  With 200 long, mirrored border strokes at 16 repeats, that took over 3 s. A file's name and a
  cake's warning come from a search of their own.
- **These gaps are already in README.md, and are as it says.** At 1.8 mm, a wall 1.4 mm thick between
  two dots is sound. Repairing Lotus at 15 repeats and 1.0 mm leaves threads 0.2 mm wide, and the
  mold is sound. Bolder drops a repair of lettering that was made after a dot was added. An emoji is
  a silhouette, which for 👨‍👩‍👧 is a plain square in this font.

## 2027-01-08, a second look, at 192a9d1

I drove the built page in Chromium, where the review above hadn't looked. I tried changing the
repeats after erasing, about 25 names and wishes with their repairs, Repair all pressed again and
again, and a stroke in one tab during a repair in another. I also tried touches that are cancelled,
a palm, a pinch, a phone on its side, keys after typing and under the cake's dialog, the saved
picture, blocked storage, and losing the server. For size, I tried the finest hatching, a mirrored
stroke of 2,000 moves, and 15 models in a row. Touches were emulated, and not on a real phone.

I found no panic, broken proof or long wait. There are four more bugs, and the three above are still
open, since the code hasn't changed. Each input starts from a blank mold with 12 repeats, 26 mm deep
and with the limit at 1.4 mm, unless it says otherwise.

### Bugs, worst first

1. **What was erased from the border comes back at fewer repeats.**
   - Input: draw a level 2.2 mm line 40 mm above the center, from 6 mm left to 6 mm right. Rub it out
     with four upright strokes of the 5.0 mm eraser, each 8 mm long, at 6 and 2 mm left and at 2 and
     6 mm right. The template is now the blank's, cell for cell. Press Fewer repeats five times.
   - Right: the border stays empty. The baker took that line away, and only asked for fewer copies
     of what was left.
   - Seen: three pieces of the line are back in every section, with no notice. At 9 repeats they're
     27 fine grooves, and at 8 they're 24. At 7 the mold is sound, so nothing points them out, and
     the template is saved with all 21. Unlike the question about Bolder above, no rule asks for this.

2. **After an interrupted drag of Depth, the files have a depth that the page doesn't show.**
   - Input: on a touch screen, drag Depth to 34 mm, and have the system cancel the touch, as a call
     or an edge gesture can. I sent `touchCancel` by DevTools' `Input.dispatchTouchEvent`. Then tap
     Save the model, or Save the template.
   - Right: the page and the files agree, whether at 34 mm or back at 26 mm. README.md says that a
     drag "joins the design when it ends", and that the measures follow the mold.
   - Seen: the page goes on saying 34 mm and 411 g, even after a wait, a save or a new pattern. The
     model's block is 36 mm thick, which is for 26 mm, and the template says 26 mm and 314 g. There's
     no warning. Undo stays disabled after the drag, and a reload shows 26 mm.

3. **A repair in one tab wipes out a stroke that's drawn meanwhile in another.**
   - Input: set the limit to 2.2 mm, carve "Good Luck", and open a second window. Press Repair all
     in the first, which takes about 2 s. In that time, draw a line in the second one's border.
   - Right: the design has both the repair and the line. README.md says that all tabs share it, and
     that a repair keeps all of the earlier strokes.
   - Seen: the line is saved, and then goes from both windows and from storage, with no notice of
     that. Undo in the second window brings it back, but takes the repair away.

4. **In a Hebrew greeting, the closing "!" is at the start.**
   - Input: knock, write the greeting "חג שמח!", and save the picture.
   - Right: the "!" is at the left, where the greeting ends.
   - Seen: it's at the right, before the first letter. This is like bug 2 of the review above, but
     in the gift's greeting and not the lettering.

### For the owner to decide

- **Should the page accept a name that its repair will destroy?** At a limit of 2.2 mm, "Emma" passes
  the rule on size, and has 17 fine grooves. Repair all fills in half of its ink, only the "a" can
  still be read, and the mold is sound. "Good Luck" and "Zoë & Li" can't be read either, and "Moon",
  "David" and "Chen" get broken letters. Each step keeps its rule, and Undo takes the repair back.
  Check's first advice is to press Bolder, which is disabled for lettering. At 1.4 mm, every name
  that I tried could still be read.
- **Should a pen win over a palm that lands first?** Rest a finger on the sheet's corner, and then
  draw with a pen. The pen's whole stroke is lost, even if the tablet cancels the touch partway.
- **Should a phone be able to scroll or zoom from the sheet?** A pinch there draws a line. On a phone
  that's on its side, 667 by 375 px, the sheet is 635 px square. It can't be seen whole, and while it
  fills the screen, only a margin of 16 px is left to scroll by.
