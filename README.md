# Carve a Mooncake Mold

This web page is for a baker who wants a mooncake mold with a pattern of their own. You draw the
pattern, and the page carves it into wood, checks it for weak spots, and shows the cake that it
would make. You can then save a model for a mill or a 3D printer, or a paper template for a carver.

## Running it

The page is written in Stet, and has no server. Run these commands from this folder.

    stet run --watch    # serves the page at http://127.0.0.1:8080
    stet test           # runs the tests, some of which need Chromium
    stet prove          # proves the claims
    stet release        # writes the site to site/dist

## From a drawing to a file

1. **Draw** an emblem in the middle and one section of border, which the page repeats all round. You
   can also choose a pattern, or type lettering. L, B and E pick the line, the brush and the eraser.
   Escape drops a stroke, and Ctrl+Z or ⌘Z undoes.
2. Watch the page **carve** the mold in mirror image as you draw.
3. **Check** the mold. Red slivers of wood would chip, and blue grooves are too fine for dough. You
   choose the narrowest part to allow, and repair one kind of flaw or all of them.
4. **Knock** on the mold to turn out a cake. You can add a greeting, and save the picture as a gift.
5. **Make** the mold. Choose its depth, and save the model (STL) or the template (SVG).

### An example

Open the page in a browser that hasn't opened it before, such as a private window.

1. The page shows a sample, and Check lists 1 sliver in the emblem and 12 fine grooves in the
   border.
2. Choose **Jade rabbit**, the third pattern under Emblem. Only the 12 fine grooves are left.
3. Press **Repair all**. Check says "The mold is sound".
4. Set **Depth** to 30 mm. The room is 304 ml, and the cake weighs 365 g, of which 110 g is dough
   and 255 g is filling.
5. Press **Save the template**. You get mooncake-template.svg, which gives that depth and those
   weights.

This command takes the same steps in a test:

    stet test site/src/app.tests --only README

## The words that the rules use

- The mold is a grid of 0.2 mm *cells*, each of which is wood or groove.
- The emblem and the border are its two *zones*. The *ring* is the groove round the emblem, and the
  *rim* is the groove round the border.
- The *limit* is the narrowest part that you allow, from 1.0 to 2.2 mm.
- Picture a *coin* that's as wide as the limit. A cell is *broad* if that coin can cover it while
  lying wholly on wood, or wholly in a groove. Any other cell is *narrow*.
- A *wall* is wood with a groove on each side, and no short way round through the groove. A way is
  short if it strays no further than the two sides are apart, plus 0.4 mm.
- A *flaw* is a sliver or a fine groove that the check finds. A mold with none is *sound*.

## The rules, and how each is checked

What's *proved* holds for every input, though a proof doesn't rule out a crash. The proofs are about
the grid, so the controls, the notices, the pictures, Undo and saving are only tested under every
rule. Nothing checks how the knock sounds, or how typed Chinese looks. The files that are named here
are in site/src.

### Drawing

**The border repeats a whole number of times,** from 4 to 16. Key fret's lines keep an even distance
from the ring at any number.

- It's proved that a border's mark gets just that many copies, at evenly spaced angles that close
  the circle, and that Symmetry doubles them. The number of scallops is a multiple of the repeats
  (border.stet, mark.stet).
- Placing, mirroring and smoothing each copy are only tested, as are the shapes of the scallops and
  of Key fret.

**A stroke cuts only in the zone where it starts.** If it starts on the ring, it belongs to the
first zone that the pointer enters, or else to the one that it started nearer to.

- It's proved that a stroke changes nothing outside its zone, even after it's been erased in. A line
  or a brush only cuts, an eraser only puts wood back, and nothing that's done in one zone changes
  the other (mark.stet, design/cutting.stet).
- Choosing the zone, and the cells in it that a stroke cuts, are only tested.

**A change of repeats never brings back what was rubbed out.** A border's mark stretches with its
section, and so does any gap or nick in it, which is placed to within a cell. A part that was hidden
under the rim or the ring goes with the part that it was joined to. The border's repairs are
dropped, and the page says so. Apart from those, going back to a number gives the mold that was left
there.

- It's proved that the change drops the border's repairs, and keeps the emblem, the depth and the
  border's marks in their order. The marks only change in that each eraser notes the number that it
  was used at (design.stet).
- All that's cut from those notes is only tested, and so is the rule itself.

**Bolder and Finer nudge the marks of one zone, as one step of Undo.** Each line and brush mark gets
0.4 mm wider or narrower, but stays between 0.6 and 7.8 mm, so Finer doesn't always reverse Bolder.
Erasers, lettering and the Width slider stay as they are. A button is disabled when it would change
no mark. A nudge drops the zone's repairs that came after a mark that it changes, since they could
now land on broad parts, and the page says so.

- It's proved that a nudge gives each mark just that width and changes nothing else about it, when a
  nudge is allowed, and which repairs it keeps (tool.stet, design/nudging.stet).
- It's proved that the repeats, the depth, the other zone and the half of the ring that's next to it
  don't change. That isn't proved of the rim, or of the ring's nearer half.

**Typed words are carved and written whole and in reading order, or the page says why not.** All of
this rule is only tested.

- Both boxes keep all that's typed. Each line of lettering, and the greeting, runs in the direction
  of its first letter, or from left to right if it has none.
- A space ends a line of lettering. So does a hyphen, which stays at the end of its line.
- Lettering is refused if a capital H of its size, in your browser's font, would be carved less than
  five times the limit tall. A refusal leaves the design, Undo and the text as they were. Lettering
  that's already carved stays when the limit changes.
- A greeting holds 48 characters, as a reader would count them. While its box has more, the page
  says so, and just the first 48 are written and saved.

### Checking and repairing

**A mold is never called sound while it has a long sliver or fine groove, a pin, a pinhole or a thin
wall.** A narrow patch is a flaw if it's longer than the limit, stands alone or has a wall in it. A
wall that's half the limit thick or less is a sliver however short it is, and a thicker one is if
it's narrow right across, in every section. The tip of a corner isn't a flaw, and nor is the short
waist where two broad grooves touch, or the narrow rind that the coin leaves at a line's round end.

- It's proved that a sound mold has no wall that's half the limit thick or less, at any angle
  (flaws.stet, walls.stet).
- It's proved that every narrow pin and pinhole is found, and every narrow strip that's longer than
  the limit. A rind may be 0.4 mm longer, if it's all within 0.8 mm of one coin (harm.stet).
- In the border, that's proved only where the sections agree. At the same place, each has to be
  narrow too, or have no broad part of that material within a cell. A pin or a pinhole that's 0.4 mm
  under the limit is found whatever the other sections have.
- It's proved that nothing else is marked but cells that are narrow at this limit or a lower one,
  the wood of a thin wall, and the wood at that wall's place in the other sections.
- It's proved that a check is of the design and the limit that it was given (bench.stet).
- It's only tested that tips, waists and rinds pass, so that a line, a dash or a dot that's as wide
  as the limit is sound at any angle, and a line that's 0.4 mm less is a flaw. Finding the same
  place in each section, naming a flaw's zone and ending up with the latest check are only tested
  too.

**Whatever is a flaw at a lower limit is a flaw at the chosen one,** even a tip, a waist or a rind.
So a mold that's sound at one limit is sound at every lower one. Each spot is counted once.

- It's proved that every cell that's marked at one limit is marked at each higher one (flaws.stet).
- The counting is only tested.

**Repairs touch only features narrower than the chosen limit.** A repair cuts a sliver away or fills
a fine groove in, and never widens a groove into broad wood. If a coin reaches into a thin wall
between two sharp points, the repair blunts the points instead. If a spot can't be repaired, the
repair keeps its best try, and the page says so and goes on marking it.

- It's proved that the narrow cells are found exactly, and that a repair changes no broad cell and
  keeps all of the design's earlier steps (narrow.stet, repair.stet, bench.stet).
- It's proved that Fill in fills every narrow cell of its zone's fine grooves, and cuts no wood. Cut
  away and Repair all cut just the slivers' narrow cells, if that's enough to make the mold sound. A
  sound mold is left alone. None of this covers a wall that a coin reaches into (repair.stet).
- It's proved that a repair reports a failure just when a flaw of a chosen kind is left
  (bench.stet).
- It's only tested that any other repair mends its flaws, including those of the lower limits, and
  that the sections are alike afterward. So is that a repair spares the other zone, and any line,
  dash or dot that's drawn as wide as the limit.

**Check names Bolder only when it's enabled in a zone that has fine grooves.** While an emblem with
lettering has fine grooves, Check warns that a repair may take pieces out of the letters, and
suggests fewer letters or a lower limit. This is only tested.

### The cake and the files

**The cake is the exact reverse of the mold, and reads the way it was drawn.** A flawed mold gives
an exact cake too, with a warning.

- It's proved that the cake's height at each cell is the mold's depth at the mirrored cell, so the
  cake is raised just where the drawing has a groove (mold.stet).
- It's proved that each cell of a groove is as deep as it's far from the nearest wood, down to 4 mm.
  So a groove's sides slope at 45°, and widening a mark never makes it shallower.
- It's proved that a cake comes with the flaws of the design that it was baked from (bench.stet).
- Turning strokes and letters into cells is only tested. The pictures blur the cells slightly.

**A change of depth changes no groove, flaw or repair.** The hollow is from 16 to 36 mm deep, in
whole millimeters. A drag or a held key joins the design when it ends, as one step of Undo. A drag
is dropped if its touch is cancelled, as a stroke is.

- It's proved that a design has the same grooves, flaws and repair at any depth, and that a repair
  keeps the depth (bench.stet).
- It's proved that the hollow keeps its outline and is in proportion to the nearest micron, and that
  each groove is as deep below the floor at any depth (mold.stet).

**The measures follow the mold as Carve shows it.** The room includes the grooves. The cake weighs
1.2 g for each ml of the unrounded room, and dough is 30% of the weight that's shown. Halves round
up.

- It's proved that the figures are rounded in that way, and that dough and filling add up to the
  cake (measures.stet).
- Adding up the cells' depths is only tested.

**The model is a closed solid, and a cake pressed in it is the cake that the page shows.** It's a
block 134 mm square, and 10 mm thicker than the hollow is deep. Its file is always 36.5 MB.

- It's proved that each edge joins exactly two triangles, and that every triangle has an area, faces
  outward and stays in the block. At the middle of each cell, the model is as deep as the cake is
  tall at the mirrored cell (solid.stet).
- It's proved that the model and the cake come from the same mold, and that the file is under 40 MB
  (bench.stet, stl.stet).
- Writing the triangles as bytes is only tested.

**The template is black just where the mold has a groove,** in mirror image and at true size. Its
gray outline is the hollow's outermost cells.

- It's proved that the cells that are chosen to be black are the mirrored grooves (template.stet).
- Writing the SVG, with its outline, its bar and its caption, is only tested. Printing was only
  tried by hand, to PDFs of A4 and Letter.

**A file is named "unrepaired" just when its design has a flaw at the chosen limit.** It holds the
design and the depth that the page showed when its button was pressed, even in the middle of a drag.
A press while a file is being made waits its turn, unless it asks for the same file as the press
before. The warning is about the latest file, and stays until the next is saved.

- It's proved that the name and the count of weak spots come from a fresh check of the file's own
  design (bench.stet).
- It's only tested that a button passes on the design and the limit of that moment, that the
  template is of that design, and that the warning and the caption give the count.

### Saving

**The design, the limit and the greeting are kept in your browser, and all tabs share them.** All of
this rule is only tested, but a saved design's repeats and depth are checked each time it's read.

- Undo takes back the latest change to the design, whichever tab made it. The limit isn't part of
  the design. Blank mold keeps the repeats and the depth.
- A design keeps the marks that a pattern had when it was chosen.
- An older design opens as it was. It's 26 mm deep if it has no depth, and counts as having been
  erased at the repeats that it was saved with.
- If the saved design can't be read, as when its repeats or depth are out of range, the page says so
  and shows the sample. Its text stays in the browser, under "design.unread" after the next change.

## Known limits

These weak spots can pass the check, unless a lower limit marks them:

- A part that's within a cell of the limit can pass.
- A spur or a link of groove that's up to about 1.3 mm long can pass, however fine it is.
- A short wall that's over half the limit thick can pass if a coin reaches its thinnest place. So at
  1.8 mm, a wall 1.4 mm thick between two round dots is called sound.
- A stub of wood with a free end passes for a tip if it's at most about 0.6 mm longer than it's
  thick, or is over half the limit thick and no longer than the limit.

Repairs fall short in these ways:

- Now and then a spot can't be repaired, even in a ready-made pattern after Bolder or Finer. It's
  most often a wall that's a little under the limit. A repair doesn't try every shape.
- Where a part is within a cell or so of the limit, the sections may differ after a repair, and a
  short waist may be very fine. On Lotus at 15 repeats and 1.0 mm, the petals are joined unevenly,
  by threads 0.2 mm wide. No broad part is ever changed to even them out.
- A repair can blunt the rim's points by a cell or two. They come back if that repair is dropped.
- Lettering that's big enough can still have fine grooves, which a repair fills in. At 2.2 mm,
  Repair all leaves "Emma" unreadable.
- A nudge drops a later repair whole, even where that repair mended lettering.
- A repair holds the page up, for about a second at 2.2 mm, or several if a spot can't be mended. A
  stroke that's drawn meanwhile in another tab is lost from both. Undo in that tab brings it back,
  without the repair.

Drawing and erasing have these limits:

- An eraser keeps its width, so at more repeats it may cover something that it never rubbed. That
  shows again once the eraser moves off it, unless that mark was erased in meanwhile. For the same
  reason, Bolder can bring back the outline of an erased line.
- A border that's been erased in takes longer to carve at other numbers of repeats. With 200 long,
  mirrored strokes, that's about 3 s, or 12 s if the erasing was spread over 40 changes of repeats.
- The grid may lose a wall that's under 0.2 mm thick, or break it into pieces that are counted
  apart.
- An emoji is cut as its silhouette.
- Undo doesn't outlast a reload, though Blank mold, a pattern and lettering each replace a drawing
  without asking.
- A palm that lands on the sheet before a pen loses the pen's stroke.
- A finger on the sheet draws, so it can't scroll or pinch there. On a small phone on its side, the
  sheet is taller than the screen.
- The keyboard can work the buttons, the sliders and the boxes, but it can't draw or erase.

What the page tells you has these limits:

- Check shows its last verdict until the next is ready, which can take a few seconds on a very large
  drawing. It doesn't say that it's still looking.
- Check's advice and the refusal of lettering say "lower the limit" even at 1.0 mm.
- The check holds only at true size, so print at 100%, and measure the template's 50 mm bar.
- The width is always given as 118 mm, though at 9 repeats it's about 116.6 mm.
- The weights are estimates, since real dough and filling may not weigh 1.2 g for each ml.

Stet's pages are experimental. This one has only been tried in Chromium, with emulated touch.

## The code

The rules are at the top of site/src. A `Design` is a list of steps for each zone, and is what's
saved. It's cut into a `Plan`, which says whether each cell is wood or groove. flaws.stet searches a
plan, repair.stet mends it, and mold.stet carves it. The parts of design.stet and flaws.stet are in
design/ and search/. paint/ turns grids into pixels, and ui/ has the state and the views. Every
change to the design goes through ui/studio.stet.

bench.stet is the way in to the heavy work, which runs as Wasm. Workers paint, search for flaws and
make the files, so a stroke never waits for a search.

harm.stet and lemmas/ are only for proofs. The page tests share the helpers in baker.tests.
inspector.tests, miller.tests and carver.tests give second opinions on a plan, a model and a
template. Never merge one of those, or a function that's kept for claims, with the code that it
checks.

The page uses Stet's look, icons, dialog, toasts, tooltips, shortcuts and undo. It leaves out
extra/zoomable, since that takes a drag to mean panning, and here a drag draws. It leaves out tabs,
since the drawing and the mold are meant to be seen together. A saved file's warning isn't a toast,
since it has to go as soon as a sound file is saved.
