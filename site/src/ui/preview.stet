// Keeps the pictures and the measures up to date. They're painted in a worker, so that a stroke
// misses none of the pointer's moves. The search for flaws has another, so that the next stroke
// doesn't wait for it.
import browser
import worker
import widgets/toasts
import ../bench { Order }
import ../design { Design }
import ../flaws { Kind }
import ../measures { Measures }
import ../patches { Patch }
import ./easel { image_of }
import ./hand
import ./studio

pub var paper: ImageData? = none
pub var mold: ImageData? = none
pub var measured: Measures? = none
pub var flaws_found: List<Kind>? = none

live order = Order { design: studio.shown, draft: hand.draft }

// What the latest search found, until it's painted.
var unshown: List<Patch>? = none

task search_for_flaws {
  loop {
    (design, limit) = (studio.shown, studio.limit)
    found = await worker.run(() => bench.inspect(design, limit)) else bench.inspect(design, limit)
    @unshown = found

    // The depth makes no difference to the flaws.
    await until Design { ..studio.shown, depth: design.depth } != design or studio.limit != limit
  }
}

task follow_orders {
  first = @order
  var kept = await worker.keep(() => bench.set_up(first)) else {
    toasts.show(
      "The carving tools didn't load. Reload the page to try again.",
      kind: :error,
      duration: 0s,
    )
    return
  }

  loop {
    (sent, news) = (@order, @unshown.take())
    shown = await kept.run((edit it) => {
      if news is some(found) { it.highlight(found) }
      it.preview(sent)
    })

    @paper = image_of(shown.paper)
    @mold = image_of(shown.mold)
    @measured = shown.measures
    if news is some(found) { @flaws_found = found.map(flaws.kind_of) }

    // A stroke or a depth is painted at once. Any other change waits, to be shown with its own
    // flaws.
    await until hand.draft != sent.draft
      or studio.depth != sent.design.depth
      or @unshown is not none
  }
}
