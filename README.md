# Carve a Mooncake Mold

Draw a pattern, watch it carved into a wooden mold, and knock out a golden mooncake.

1. **Draw** an emblem in the ring, and one section of border outside it. A stroke stays in the zone
   where it starts. You can also begin with a ready-made pattern, or type a name.
2. The page **carves** as you draw, in mirror image. Wider marks go deeper.
3. **Check** the mold. Red slivers of wood would chip, and blue grooves are too fine for dough.
   Choose the narrowest part that you'll allow, and repair one kind of flaw or all of them.
4. **Knock** on the mold. Add a greeting, and save the picture as a gift.

L, B and E pick the line, the brush and the eraser. Ctrl+Z or ⌘Z undoes, and Escape drops a stroke.
The design is kept in your browser.

It's written in Stet, whose pages are experimental. It has only been tried in Chromium.

    stet run --watch    # serves the page
    stet test           # runs the tests, some of which need Chromium
    stet prove          # proves the claims
    stet release        # writes the site to site/dist

## The rules that it keeps

The mold is a grid of 0.2 mm cells, and the proofs are about that grid. The files named here are in
site/src.

**The border repeats a whole number of times,** from 4 to 16.

- Proved (border.stet): a border's path gets exactly that many copies. Their turns are evenly spaced
  and close the circle, and the number of scallops is a multiple of the repeats.
- Only tested: bending each copy onto the mold, cutting it, and shaping the scallops. So is keeping
  the sections alike after a repair, where they can differ by a few cells. Rarely, that joins two
  marks in only some sections, if the wall or the marks are within a cell or so of the limit.

**Repairs touch only features narrower than the chosen limit.** A cell is *broad* if a coin as wide
as the limit can cover it while lying wholly on wood, or wholly in a groove. Any other is *narrow*.
A repair fills a fine groove in, and never widens it into broad wood. A change of repeats drops the
border's repairs, and the page says so.

- Proved (narrow.stet, repair.stet): the narrow cells are found exactly, and a repair changes no
  broad cell.
- Proved (design.stet): a change of repeats drops the border's repairs, which would otherwise land
  in the wrong places.
- Only tested: which narrow cells count as flaws, that a repair mends them, and that it's stored and
  replayed as it was made. A narrow patch is a flaw if it's longer than the limit, stands alone or
  has a wall in it. So the tip of a corner isn't one, and nor is the short waist where two broad
  grooves just touch. A part within a cell of the limit may pass.
- Now and then a dense tangle can't be fully repaired. The page then says so, and goes on marking it.

**A mold is never called sound while it has a wall that's half the limit thick or less.** A *wall*
is wood with a groove on each side, and no short way round through the groove. The sides may be one
groove, or the ring or the rim. It's a sliver however short it is, even if a repair left it.

- Proved (flaws.stet, walls.stet): if no flaw is found, then any two cells of groove whose centers
  are within half the limit plus a cell, at any angle, are joined by a short way. That's one whose
  detour is at most their distance apart plus two cells, out and back.
- Only tested: that the page shows what was found, that a wall is one sliver in every section and is
  cut away in each, and that tips and waists aren't taken for walls.
- A thicker wall is a sliver if it's narrow right across, in every section.
- **What can still pass:** a short wall that's over half the limit thick, if a coin can reach its
  thinnest place. So can a stub with a free end, which counts as a tip if it's at most about 0.6 mm
  longer than it's thick, or is over half the limit thick and no longer than the limit.
- A coin can reach into a thin wall between two sharp points, and then a repair may not cut through
  it. It's still a sliver, and its repair blunts the points instead.
- The grid may lose a wall that's under 0.2 mm thick, and then the mold has none. It may also break
  one into pieces that are counted apart.

**The cake is the exact reverse of the mold, and reads the way it was drawn.** A flawed mold gives
an exact cake too, with a warning.

- Proved (mold.stet): the cake's height at each cell is the mold's depth at the mirrored cell. The
  cake is raised just where the drawing has a groove, and the same way round.
- Proved: each cell of a groove is as deep as it's far from the nearest wood, down to 4 mm. So walls
  slope at 45°, and widening a mark never makes it shallower.
- Only tested: turning strokes and typed letters into cells, and all three pictures. Page tests read
  their pixels back. The pictures blur the cells slightly, to hide their square edges.

The controls, Undo and saving are only tested. Nothing checks how the knock sounds, or how typed
Chinese looks, which depends on your fonts.

## The code

The rules are at the top of site/src, paint/ turns grids into pixels, and ui/ has the state and the
views. bench.stet is the way in to the heavy work, which runs as Wasm, mostly in a worker.

The page uses Stet's look, icons, dialog, toasts, tooltips, shortcuts and undo. It leaves out
extra/zoomable, since that takes a drag to mean panning, and here a drag draws. It leaves out tabs,
since the drawing and the mold are meant to be seen together.
