// Judges which narrow patches do harm by their own shape.
part of flaws

// The very tip of any corner is narrow, and does no harm. So a patch is only weak if it's longer
// than the limit, or is joined to nothing else of its material.
fn weak_among(parts: [Patch], is_suspect: Grid<Bool>, plan: Plan, limit: Limit) -> List<Patch> {
  parts.filter(it => is_too_long(it, plan, limit) or it.stands_alone(is_suspect, plan))
}

// The coin stops short of the round end of a line that's as wide as the limit, and leaves a narrow
// rind around it. That can be this many cells longer than the limit, and is no flaw.
const rind_slack = 2

fn is_too_long(patch: Patch, plan: Plan, limit: Limit) -> Bool {
  patch.is_longer_than(limit + rind_slack)
    or (patch.is_longer_than(limit) and not narrow.is_rind(patch, plan, limit))
}
