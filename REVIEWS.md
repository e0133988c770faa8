# Reviews

## 2027-01-08, at 3bcf9c0

I drove the built page in Chromium by mouse, keys and touch. I tried Undo, two tabs, a frozen tab,
Back, full storage, lettering in several scripts, and dense drawings of up to 1 MB, whose repairs
took about 3 s at most. I read the template back, and checked the model's edges and volume with a
reader of my own. Through the rules alone I tried 400 arcs as wide as the limit, 700 random drawings
with their repairs, and every pattern at seven other weights and all four limits.

I found no panic or broken proof. There are three small bugs. Each input below starts
from a blank mold with 12 repeats and the limit at 1.4 mm, unless it says otherwise.

### Bugs, worst first

1. **A wish loses its last letter without a word.**
   - Input: type or paste "Happy Mid-Autumn Festival" as the lettering, and press Carve it.
   - Right: it's carved whole, or the page refuses it and says why. Neither README.md nor the page
     gives a limit on length, and this is the wish that a baker is likeliest to type.
   - Seen: the box keeps 24 characters, and the mold and the cake read "Happy Mid-Autumn Festiva".
     There's no notice. On a phone 360 px wide the box then shows only "Happy Mid-A…".

2. **In Hebrew and Arabic, a closing hyphen or "!" is carved at the start of its line.**
   - Input: carve "בת-שבע", "חג שמח!" or "عيد سعيد!".
   - Right: the mark is at the left of its line, where that line ends. README.md says that a hyphen
     "stays at the end of that line", and lettering has to read as it was written.
   - Seen: it's at the right, before the first letter. The letters themselves are in order.

3. **A repair can change the rim, and Bolder then changes it back.**
   - Input: at 11 repeats, draw a 2.2 mm line straight down, from 40.2 to 44.2 mm below the center.
     Press Repair all, and then the border's Bolder. Save the template after each step.
   - Right: the rim is the same in all three. README.md says that a repair keeps to its zone, and
     that the rim doesn't change when repairs are dropped. The ticket says that Bolder changes
     nothing outside its own zone.
   - Seen: the repair fills 10 cells of the rim's groove, at 8 of its 11 inward points, and Bolder
     brings them back. That's one or two cells at a point, so few bakers would notice.

### For the owner to decide

- **Should a fine link this long pass?** Draw two 7.8 mm dots with 1.2 mm of wood between them, and
  join them by a 0.6 mm line. The mold is sound at every limit, even 2.2 mm. The longest link that I
  saw pass was nearly 1.3 mm. README.md said 1.0 mm, and I've corrected it.
- **Should Bolder bring back what was erased?** Draw a 5.0 mm line, and rub it out along the same
  path with the 5.0 mm eraser. The emblem is empty. After Bolder the line's outline is back, as 1
  fine groove. That follows from the ticket's rule for erasers, and Check does mark it.
- **Is it all right that a pattern can't always be repaired after Bolder or Finer?** That was so in
  7 of my 224 tries, such as Jade rabbit after two presses of Bolder. The spot stays marked.
- **Should Width follow the repeats?** It always says 118 mm, as its ticket asked. At 9 repeats the
  model's hollow is about 116.6 mm at its widest.
- **Should Undo outlast a reload?** Blank mold, a pattern and lettering each replace a drawing
  without asking. After a reload Undo is disabled, and that drawing is gone.
- **Should Check say that it's still looking?** It shows the last verdict until the next is ready.
  With 200 long, mirrored border strokes at 16 repeats, that took over 3 s. A file's name and a
  cake's warning come from a search of their own.
- **These gaps are already in README.md, and are as it says.** At 1.8 mm, a wall 1.4 mm thick between
  two dots is sound. Repairing Lotus at 15 repeats and 1.0 mm leaves threads 0.2 mm wide, and the
  mold is sound. Bolder drops a repair of lettering that was made after a dot was added. An emoji is
  a silhouette, which for 👨‍👩‍👧 is a plain square in this font.
