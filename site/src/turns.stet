// Tabs that open links at the same moment take turns to save what they bring.
import browser

// In milliseconds. A tab that's frozen as its turn comes mustn't keep the others waiting for ever.
const patience = 10_000

// If no turn is to be had, as on a site without https, the work is done all the same.
pub fn in_turn(work: fn()) {
  if not navigator.supports("locks") { return work() }
  options = LockOptions(signal: AbortSignal.timeout(patience))
  _ = await navigator.locks.request("links", options, _ => work()) catch _ { return work() }
}
