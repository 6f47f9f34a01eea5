# Notes

## Open questions about the spec
None.

## Rules that must always hold
1. A proposal or a requirement is compliant only if it passes whatever the missing facts are, and
   noncompliant only if it fails whatever they are. It's undetermined only if it could go either
   way, and then the answer names exactly the facts that could change it.
2. A finding cites the provision that controlled it, and never one that was outranked or not in force.
3. A variance relaxes only the provision that it names, on its own parcel, within its limit, dates
   and conditions.
4. Grandfathered rights protect only what was lawful, and never let it grow further out of compliance,
   whether the proposal changes the limited fact or a rate's base.
5. No rights rest on a use, lot or size that came only after the day that earns them, whether a `since`
   date or a `was` line shows that. So an old building lends none to a use or a lot that brought it, or
   the proposal, under today's rule. Nor does a parcel earn any before its building stood, so a lot that
   may be vacant is never compliant by grandfathering.
6. A building that would have no rights if nothing changed gains none by a proposal, and a use that's
   only proposed never counts as an old one.
7. A value meets a limit exactly when it's at the printed figure or on its permitted side.
8. A tolerance never turns a pass into a failure, changes which provision controls, or forgives anything
   under a limit on another fact.

## Other rules that a user would notice
Reading a book or a proposal:
- A number has to be a whole number of hundredths, and is never rounded. So `35.000` and `35.010` are
  accepted, and `35.001` is refused.
- Names, citations and parcel numbers are compared exactly as they're spelled. A file's quotations lose
  the spaces at their ends, but a parcel number that's passed to `new_proposal` doesn't.
- A book is refused if an overlay replaces a requirement that nothing sets, or adds one that another
  layer has, or if a variance's limit is on another fact, or the other side, than its provision's.
- A book is refused if a rule is hidden by a later line of the same date, which covers its districts,
  lasts at least as long, and has no condition or the same one. A condition that's merely broader
  doesn't count, and two that differ only in how they write a rate are the same.
- A gap of one day is refused whatever the two rules' conditions are, and even if a third rule is in
  force on that day.
- A tolerance can't share a citation with a rule, a variance or the grandfather clause. A tolerance of 0
  is accepted, and forgives nothing.
- A number after `per` is always the rate's M, even if a fact has that number as its name.
- A file is refused if a comment's line ends with anything but LF or CR LF, such as a lone CR, and
  more text follows before the next LF.
- Once the existing building is ruled out, the library refuses an `existing.` fact or `unchanged`, as
  a file does. A fact that was already `unchanged` keeps its value.

Missing facts:
- Missing facts are independent of each other. An unknown footprint may be larger than the lot, and
  an unknown `built` is any day up to the review.
- Whether there's an existing building is never named as missing. `built` or an `existing.` fact is.
- A base has "just one possible value", and so gives a figure, only if the proposal states it so. A
  range that a provision's condition narrows to one value gives none.

Provisions and rulings:
- A later rule of the same district or overlay supersedes an earlier one's exceptions too.
- A variance is in force on its `from` day, and not on the day that it `expires`. It doesn't relax an
  amendment that replaces its provision.
- A ruling gives the first reason that holds: the provision is met, a variance, grandfathering, a
  tolerance. A failure gives the first of: beyond a variance, beyond grandfathering, a variance's
  conditions.
- A miss that's within a tolerance passes whatever stands there now. So with a limit of 35 and a
  tolerance of 0.25, an old 35.08 may grow to 35.25, as a new building could.
- In strictness, a rate doesn't rank against a plain number or a rate on another base, and no limit
  ranks against one on another fact. So rights don't carry over between two such provisions, and the
  higher of them adds its `since` dates.
- A rate of 0 ranks as a plain 0, but still names its base. So it adds that base's date, and has a
  figure only if the base is known.

Grandfathering:
- A feature was lawful only if it met its own requirement, and every other that limited the same fact.
  A violation in one feature doesn't cost another its rights.
- Something that was built on the day that a rule took effect doesn't predate it.
- The existing building is taken to have had its existing values ever since `built`, or a fact's own
  `since` date. A lapse in use isn't modeled, so the date to give is that on which the use resumed.
- A proposal "changes" a fact whenever the two values differ, so shrinking moves its date too.
- A `was` line's date also counts where a provision names just its fact's `since` date. A `since` date
  that's earlier than such a change is accepted, and the later of the two counts.
- Each provision whose condition names an unknown fact may or may not have applied, even if two have
  opposite conditions, or the known facts would settle one. A day earns rights only if the existing
  building's provision didn't control on it either way.
- A higher provision "covers the parcel", and so adds its `since` dates, by the district and overlays
  that the parcel is in on the day of the review.
- A use that put a building in breach leaves it no rights, even if the proposal gives that use up.
