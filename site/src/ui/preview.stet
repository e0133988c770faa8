// Keeps the pictures up to date. They're painted in a worker, so that a stroke misses none of the
// pointer's moves.
import browser
import worker
import widgets/toasts
import ../bench { Order }
import ../flaws { Kind }
import ./easel { image_of }
import ./hand
import ./studio

pub var paper: ImageData? = none
pub var mold: ImageData? = none
pub var flaws_found: List<Kind>? = none

live order = Order { design: studio.current, limit: studio.limit, draft: hand.draft }

task follow_orders {
  first = @order
  var kept = await worker.keep(() => bench.set_up(first)) else {
    toasts.show(
      "The carving tools didn't load. Reload the page to try again.",
      kind: :error,
      duration: 0s,
    )
    return
  }

  loop {
    sent = @order
    shown = await kept.run((edit it) => it.preview(sent))
    @paper = image_of(shown.paper)
    @mold = image_of(shown.mold)
    @flaws_found = shown.flaws
    await until @order != sent
  }
}
