# Carve a Mooncake Mold

Draw a pattern, watch it carved into a wooden mold, and knock out a golden mooncake.

1. **Draw** an emblem in the ring, and one section of border outside it. A stroke stays in the first
   zone that it's in. You can also begin with a ready-made pattern, or type a name. **Bolder** and
   **Finer** change the weight of all that's drawn in a zone.
2. The page **carves** as you draw, in mirror image. Wider marks go deeper.
3. **Check** the mold. Red slivers of wood would chip, and blue grooves are too fine for dough.
   Choose the narrowest part that you'll allow, and repair one kind of flaw or all of them.
4. **Knock** on the mold. Add a greeting, and save the picture as a gift.
5. **Make** it. Choose the hollow's depth, read off how much goes in it, and save a model (STL) for a
   mill or a printer, or a paper template (SVG) for a carver.

L, B and E pick the line, the brush and the eraser. Ctrl+Z or ⌘Z undoes, and Escape drops a stroke.
The design and the greeting are kept in your browser. All tabs share them, and Undo takes back the
latest change to the design, whichever tab made it. If the saved design can't be read, the page says
so and shows the sample. Its text stays in the browser, under "design.unread" after the next change.

It's written in Stet, whose pages are experimental. It has only been tried in Chromium.

    stet run --watch    # serves the page
    stet test           # runs the tests, some of which need Chromium
    stet prove          # proves the claims
    stet release        # writes the site to site/dist

## Limits

- A short wall that's over half the limit thick may pass if a coin reaches it, unless a lower limit
  marks it. So at 1.8 mm, a wall 1.4 mm thick between two round dots is called sound.
- A spur or a link of groove that's up to about 1.3 mm long can pass, however fine it is.
- After a repair, sections may differ where a part is within a cell or so of the limit, and a short
  waist may be very fine. On Lotus at 15 repeats and 1.0 mm, a repair joins the petals by threads
  0.2 mm wide. No broad part is ever changed to even them out.
- A repair can blunt the rim's points by a cell or two. They come back if that repair is dropped.
- Lettering can pass the rule on size and still have fine grooves, which a repair fills in. At
  2.2 mm, Repair all leaves "Emma" unreadable. Check warns of that, and Undo takes the repair back.
- Bolder can bring back the outline of an erased line, since erasers keep their width.
- After Bolder or Finer, a ready-made pattern may have a spot that can't be repaired. A press also
  drops a repair of lettering that was made after a line or a brush mark was added.
- Check shows its last verdict until the next is ready, and doesn't say that it's still looking. Its
  advice mentions a lower limit even at the lowest.
- Undo doesn't outlast a reload, though Blank mold, a pattern and lettering each replace a drawing
  without asking.
- A stroke that's drawn in one tab while another is repairing is lost from both. Undo in the tab
  that drew it brings it back, without the repair.
- A palm that lands on the sheet before a pen loses the pen's stroke.
- A finger on the sheet draws, so it can't scroll or pinch there. On a small phone on its side, the
  sheet is taller than the screen.
- The keyboard doesn't draw or erase. It can pick patterns, type lettering, make a zone bolder or
  finer, repair, knock, set the depth and save the files.
- The check holds only at true size. A model or a template that's been scaled hasn't been checked,
  so print at 100%, and measure the template's 50 mm bar.
- The width is always given as 118 mm, though at 9 repeats it's about 116.6 mm.
- The weights are estimates. Real dough and filling may weigh more or less than 1.2 g for each ml.
- A border that's been erased in takes longer to carve at other numbers of repeats. With 200 long,
  mirrored strokes, that's about 3 s, or 12 s if the erasing was spread over 40 changes of repeats.
- An emoji is cut as its silhouette.

## The rules that it keeps

The mold is a grid of 0.2 mm cells, and the proofs are about that grid. The *limit* is the narrowest
part that you allow. The *ring* is the groove round the emblem, and the *rim* is the groove round the
border. The files named here are in site/src.

Two gaps are shared by every rule. A proof says that an answer is right if one comes, so it doesn't
rule out a crash. And no proof covers the controls or the pictures. So *marked* below means that the
check finds a spot. Listing it, and coloring it red or blue, are only tested.

**The border repeats a whole number of times,** from 4 to 16.

- Proved (border.stet, mark.stet): a border's mark gets exactly that many copies, at evenly spaced
  angles that close the circle. Symmetry doubles the number of copies. The number of scallops is a
  multiple of the repeats.
- Checked at run time: the repeats of a saved design, as it's read.
- Only tested: the sines and cosines that place each copy, mirroring, smoothing and cutting it, and
  shaping the scallops.
- Only tested: that Key fret's lines keep an even distance from the ring, at every number of
  repeats. A design keeps the marks that a pattern had when it was chosen.
- Only tested: that the sections are alike after a repair. On 24 dense scribbles, no cell is out of
  place by three cells or more, and the same marks are joined in every section.
- **Where that falls short:** if a wall or a mark is within a cell or so of the limit, a repair may
  treat the sections differently. In a trial of 240 dense scribbles, the worst cell was out by four,
  and 6 had marks that were joined in only some sections. Of the ready-made borders, Lotus at 15
  repeats and 1.0 mm is joined unevenly, and Waves at 5 repeats and 1.4 mm has cells out of place.

**A change of repeats never brings back what was rubbed out.** What an eraser took from a border's
mark stretches with that mark, whether it's a gap or a nick in its side. So does the rest of the
mark. A part that was hidden under the rim or the ring goes with the part that it was joined to.
Going back to a number gives the mold that was left there, apart from the border's repairs. An older
saved design opens as it was, and counts as having been erased at the number that it was saved with.

- Proved (design.stet): a change of repeats notes the old number on each of the border's erasers
  that has none yet. Its marks change in no other way, and Bolder and Finer keep the note.
- Proved (mark.stet): what's left of a mark is still cut only in its own zone.
- Only tested: all that's cut from those notes (remnant.stet), and so the rule itself. A border that
  was rubbed bare stays bare, cell for cell. The edge of a gap is placed to within a cell, at the
  number where it was rubbed.
- An eraser keeps its width, so at another number it may also cover something that it never rubbed.
  That shows again once the eraser moves off it, unless that mark was erased in meanwhile.

**A stroke cuts in one zone alone,** which is the one where it starts. If it starts on the ring, it
belongs to the first zone that the pointer enters. If the pointer never leaves the ring, it belongs
to the zone that it started nearer to.

- Proved (mark.stet, design.stet): a stroke changes nothing outside its own zone. A line or a brush
  only cuts, and an eraser only puts wood back. Nothing that's done in one zone changes the other.
- Only tested: choosing a stroke's zone, and which cells in it the stroke cuts.

**Bolder and Finer change nothing outside their own zone, and one Undo takes a press back.** A press
makes each line and brush mark 0.4 mm wider or narrower, but never under 0.6 mm or over 7.8 mm. So
Finer doesn't always reverse Bolder. Erasers, lettering and the Width slider stay as they are. A
button is disabled when it would change no mark.

A press drops those of its zone's repairs that were made after a mark that it changes, and the page
says so. They would land on parts that are now broad: a groove that had been filled in would keep a
strip of wood down its middle. Earlier repairs stay, such as one made to lettering before anything
was drawn beside it. A later repair goes whole, even where it mended the lettering.

- Proved (mark.stet, design.stet): each line and brush mark in the zone gets its new width, and
  keeps its tool, path, symmetry and place in the order. Erasers and lettering stay as they were. A
  press is allowed just when some line or brush mark in the zone can still get wider, or narrower.
- Proved (design.stet): the repeats and the depth don't change. Nor does the other zone, or the half
  of the ring that's next to it.
- Proved (design.stet): a repair is kept if it was made before every mark that the press changes,
  and no repair is kept on a drawing that has changed under it.
- Only tested: the buttons, the notice, Undo, saving, and that the pictures, the check, the measures
  and the files follow.
- **Where that falls short:** it isn't proved that the rim and the nearer half of the ring stay as
  they are. A repair can blunt the rim's points by a cell or two, and a press that drops that repair
  brings them back (see REVIEWS.md).

**A mold that's called sound at one limit is sound at every lower limit.** Whatever is a flaw at a
lower limit is a flaw at the chosen one too, and each spot is counted once.

- Proved (flaws.stet): every cell that's marked at one limit is marked at each higher one.
- Only tested: that a spot is counted once, and that repairs mend the lower limits' flaws too.

**Repairs touch only features narrower than the chosen limit.** A cell is *broad* if a coin as wide
as the limit can cover it while lying wholly on wood, or wholly in a groove. Any other is *narrow*.
A repair fills a fine groove in, and never widens it into broad wood. A change of repeats drops the
border's repairs, and the page says so.

- Proved (narrow.stet, repair.stet, design.stet, bench.stet): the narrow cells are found exactly,
  and the repaired design differs from the old one in no broad cell. It keeps all of its earlier
  strokes, lettering and repairs.
- Proved (repair.stet): Fill in fills every narrow cell of that zone's fine grooves, and cuts no
  wood. Cut away and Repair all cut just the slivers' narrow cells, if that's enough to make the mold
  sound. A sound mold is left alone. None of this covers a wall that a coin reaches into.
- Proved (bench.stet): a repair reports that it failed just when the check still finds a flaw of a
  kind that it was asked to mend.
- Proved (design.stet): a change of repeats drops the border's repairs, which would otherwise land
  in the wrong places. It keeps the emblem, and the border's marks in their order.
- Only tested: that a line, a dash or a dot that's drawn as wide as the limit has room for the coin,
  so that a repair leaves it alone.
- Only tested: that any other repair mends its flaws, that a repair of one zone spares the other,
  that each button asks for the right repair, and that the design is saved and read back. The tests
  also look over a repaired mold in a way that shares nothing with the check.
- Now and then a spot can't be repaired. The page then says so, and goes on marking it. It's most
  often a wall that's a little under the limit. That's a sliver if it stays, and the broad wood on
  each side leaves room to cut only a groove that a lower limit marks. The repair keeps its best
  try. This happened to 26 of 400 walls that were over half the limit thick, to 14 of 240 dense
  scribbles, and to no ready-made pattern at its usual weight. The repair doesn't try every shape,
  so it can miss one that would do.

**A mold is never called sound while it has a long sliver or fine groove, a pin or a pinhole.** A
narrow patch is a flaw if it's longer than the limit, stands alone or has a wall in it. So the tip
of a corner isn't one, and nor is the short waist where two broad grooves just touch. Nor is the
narrow rind that the coin leaves at the round end of a line that's as wide as the limit. Any of
these is still a flaw if a lower limit marks it.

- Proved (flaws.stet, harm.stet): a narrow strip of wood or groove in either zone is marked if its
  narrow part is longer than the limit. A rind may be up to 0.4 mm longer than that, if it's all
  within 0.8 mm of one coin. A narrow pin or pinhole is marked whatever its size.
- In the border, that's proved only where the sections agree: at the same place, each one is narrow
  too, or has no broad part of that material within a cell. A pin or a pinhole that's 0.4 mm under
  the limit is marked whatever the other sections have.
- Proved: nothing is marked but cells that are narrow at this limit or a lower one, the wood of a
  thin wall (see below), and the wood at that wall's place in the other sections.
- Proved (bench.stet): a check lists the flaws of the design and the limit that it was given. That
  the page ends up showing the latest check is only tested. Until then it shows the one before,
  which on a very large drawing can be for a few seconds.
- Only tested: finding the same place in each section, naming a flaw's zone, and that tips, waists
  and rinds aren't marked. So a line, a dash or a dot that's as wide as the limit is sound at any
  angle, and a line that's two cells less is a flaw.
- **What can still pass:** a part within a cell of the limit. So can a spur or a link of groove,
  however fine, if it's up to about 1.3 mm long. The coin covers its ends, and what's left is no
  longer than the lowest limit.

**A mold is never called sound while it has a wall that's half the limit thick or less.** A *wall*
is wood with a groove on each side, and no short way round through the groove. The sides may be one
groove, or the ring or the rim. It's a sliver however short it is, even if a repair left it.

- Proved (flaws.stet, walls.stet): a mold with no flaw has no such wall, at any angle. Where two
  places in a groove are that close, a way round counts as short if it strays no further than they
  are apart, plus 0.4 mm.
- Only tested: that the page shows what was found, that a wall is one sliver in every section and is
  cut away in each, and that tips and waists aren't taken for walls.
- A thicker wall is a sliver if it's narrow right across, in every section.
- **What can still pass:** a short wall that's over half the limit thick, if a coin can reach its
  thinnest place. So can a stub with a free end, which counts as a tip if it's at most about 0.6 mm
  longer than it's thick, or is over half the limit thick and no longer than the limit. Neither
  passes if a lower limit marks it.
- A coin can reach into a thin wall between two sharp points, and then a repair may not cut through
  it. It's still a sliver, and its repair blunts the points instead.
- The grid may lose a wall that's under 0.2 mm thick, and then the mold has none. It may also break
  one into pieces that are counted apart.

**The cake is the exact reverse of the mold, and reads the way it was drawn.** A flawed mold gives
an exact cake too, with a warning.

- Proved (mold.stet): the cake's height at each cell is the mold's depth at the mirrored cell. The
  cake is raised just where the drawing has a groove, and the same way round.
- Proved: each cell of a groove is as deep as it's far from the nearest wood, down to 4 mm. So walls
  slope at 45°, and widening a mark never makes it shallower.
- Proved (bench.stet): a cake comes with the flaws of the design that it was baked from.
- Only tested: turning strokes and typed letters into cells, showing the warning, and all three
  pictures. Page tests read their pixels back. The pictures blur the cells slightly, to hide their
  square edges.

**Lettering is refused if a capital H of its size would be less than five times the limit tall,**
which is 7 mm at 1.4 mm. That's the H as it would be carved, in your browser's font. The page says
so, and leaves the design, Undo and the text as they were. Lettering that's already carved stays as
it is when the limit changes. A space ends a line, and so does a hyphen, which stays at the end of
that line. All of this is only tested.

**Check names Bolder only when it's enabled in a zone that has fine grooves.** While an emblem with
lettering has fine grooves, Check says that a repair may take pieces out of the letters, and
suggests fewer letters or a lower limit. Both are only tested.

**Typed words are carved and written whole and in reading order, or the page says why not.** The
lettering's box keeps all that's typed or pasted, and only the rule on size refuses it. A greeting
holds 48 characters, as a reader would count them. While its box has more, the page says so, and
just the first 48 are written in the picture and saved. Each line of lettering, and the greeting,
runs in the direction of its first letter, or from left to right if it has none. All of this is only
tested.

**A change of depth changes no groove, flaw or repair.** The hollow is from 16 to 36 mm deep, in
whole millimeters. Depth is part of the design, and Blank mold keeps it. An older saved design has
26 mm, and one outside the range is unreadable. A drag or a key press is one step of Undo, however
long the key is held. It joins the design when it ends, and is dropped if its touch is cancelled, as
a stroke is.

- Proved (bench.stet): at any depth, a design has the same grooves, the same list of flaws, and the
  same repair.
- Proved (mold.stet): the wall keeps its outline, and its depths are in proportion to the nearest
  micron. Each groove is as deep below the floor at one depth as at any other.
- Proved (design.stet): a repair or a change of repeats keeps the depth.
- Checked at run time: the depth of a saved design, as it's read.
- Only tested: the slider, Blank mold, and that the cake is taller and stays whole in its picture.

**The measures follow the mold as Carve shows it.** The room includes the grooves. The cake weighs
1.2 g for each ml of the unrounded room, and dough is 30% of the weight that's shown. Halves round
up.

- Proved (measures.stet): the room and the weights are rounded in that way, and dough and filling
  add up to the cake.
- Only tested: adding up the cells' depths, and that the page shows the latest figures.

**The model is a closed solid, and a cake pressed in it is the cake that the page shows.** It's a
block 134 mm square, and 10 mm thicker than the hollow is deep. Its top has a corner over the middle
of every cell, so the file is always 36.5 MB.

- Proved (solid.stet): the surface has no holes, since each edge joins exactly two triangles. Every
  triangle has an area and faces outward, and none reaches outside the block.
- Proved (solid.stet): at the middle of each cell, the model is as deep as the cake is tall at the
  mirrored cell.
- Proved (bench.stet, stl.stet): the model is made from the same mold as the cake's picture, and the
  file is under 40 MB.
- Only tested: writing those triangles as bytes, in millimeters. The tests read the file back, and
  check its edges, its volume and its depth at every cell.

**The template is black just where the mold has a groove,** in mirror image and at true size. The
gray outline is the hollow's outermost cells.

- Proved (template.stet): the cells that are chosen to be black are just the mirrored grooves.
- Only tested: writing them as SVG, the outline, the bar, the caption and the size of the sheet.
  Printing was only tried by hand, from Chromium to PDFs of A4 and Letter.

**A file is named "unrepaired" just when the design in it has a flaw at the chosen limit.** It holds
the design as it was when its button was pressed, at the depth that the page showed then, even in
the middle of a drag. A press while a file is being made waits its turn, unless it asks for the very
same file as the press before. The warning is about the latest file, and stays until the next one is
saved.

- Proved (bench.stet): the name and the count of weak spots come from a fresh check of the file's
  own design, at the limit that it was given.
- Only tested: that a button passes on the design, the depth and the limit of that moment, that the
  template is of that design, and that the warning and the caption give the count.

The controls, Undo, saving and the layout of lettering are only tested. Nothing checks how the
knock sounds, or how typed Chinese looks, which depends on your fonts.

## The code

The rules are at the top of site/src, paint/ turns grids into pixels, and ui/ has the state and the
views. harm.stet and lemmas/ are only for proofs. bench.stet is the way in to the heavy work, which
runs as Wasm. One worker paints and another searches for flaws, so a stroke never waits for a
search. Files are made in a worker too. A repair holds the page up until it's done, which is about a
second at 2.2 mm, and several if some spot can't be mended.

The page uses Stet's look, icons, dialog, toasts, tooltips, shortcuts and undo. It leaves out
extra/zoomable, since that takes a drag to mean panning, and here a drag draws. It leaves out tabs,
since the drawing and the mold are meant to be seen together. A saved file's warning isn't a toast,
since it has to go as soon as a sound file is saved.
