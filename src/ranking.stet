// Which of two provisions of a requirement takes precedence. `overlays` is always the town's list,
// from the highest down.
import ./book { Provision }
import ./facts { FactId }

// Whether `a` belongs to an overlay, and `b` to a district or to an overlay that's listed later.
pub spec fn is_in_higher_layer(a: Provision, b: Provision, overlays: [FactId]) -> Bool {
  any at, overlay in overlays {
    overlay == a.area.fact and every higher in 0..=at { overlays[higher] != b.area.fact }
  }
}

// The higher layer wins. Within one, the later date does, and then the later line.
pub spec fn outranks(a: Provision, b: Provision, overlays: [FactId]) -> Bool {
  if is_in_higher_layer(a, b, overlays) { return true }
  if is_in_higher_layer(b, a, overlays) { return false }
  if a.period.start != b.period.start { a.period.start > b.period.start } else { a.at > b.at }
}

pub spec fn is_ranked(provisions: [Provision], overlays: [FactId]) -> Bool {
  every at, provision in provisions {
    every earlier in 0..at { not outranks(provision, provisions[earlier], overlays) }
  }
}

// Sorting by this puts the provision of highest precedence first.
pub fn sort_key(provision: Provision, overlays: [FactId]) -> (Int, Int, Int) {
  (overlays.find(provision.area.fact) else overlays.size, -provision.period.start, -provision.at)
}

pub proof fn keys_follow_precedence(a: Provision, b: Provision, overlays: [FactId]) {
  claim outranks(a, b, overlays) == (sort_key(a, overlays) < sort_key(b, overlays))
}
