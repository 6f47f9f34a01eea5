# Notes

## Open questions about the spec
None.

## Rules that must always hold
1. A proposal or a requirement is compliant only if it passes whatever the missing facts are, and
   noncompliant only if it fails whatever they are.
2. Undetermined appears only when some values of the missing facts pass and others fail.
3. An undetermined answer names exactly the facts that could change it. So a `since` date is
   named as missing only when it could change the result.
4. A finding cites the provision that controlled it, and never one that was outranked or not in force.
5. A variance relaxes only the provision that it names, on its own parcel, within its limit, dates
   and conditions.
6. Grandfathered rights protect only what was lawful, and never let it grow further out of compliance.
   So they never let a shortfall grow, whether the proposal changes the limited fact or a rate's base.
7. An old building lends no rights to a use or a lot that brought it under a rule. That counts from
   when the provision that controls the existing building took control of it, and covers that
   building's breach as well as the proposal's. This is about the law on the day of the review.
8. No rights rest on a use, lot or size that came only after the day that earns them.
9. A use that's only proposed never counts as an old one.
10. A value meets a limit exactly when it's at the printed figure or on its permitted side.
11. A tolerance never turns a pass into a failure, or changes which provision controls.
12. A tolerance forgives nothing under a limit on another fact.
13. A fact about the parcel earns no rights before the building stood, so a lot that may be vacant is
    never compliant by grandfathering.
14. No rights rest on a day before a change that a `was` line shows, in a fact that would add its
    `since` date.
15. A building that would have no rights if nothing changed gains none by a proposal.

## Other rules that a user would notice
The owner has settled these readings of the spec:
- Something was "lawful before a rule took effect" if, on some day, the provision that controls the
  existing building today didn't control it yet, and that feature (its height, say) met every rule on
  it that did. That day can't be before the feature's start, or the dates that README.md lists. A
  violation in one feature doesn't cost another feature its rights.
- A variance doesn't outlive an amendment. It names a provision, and doesn't relax the one that
  replaces it. What was built under it is grandfathered, but only while the variance has not expired
  and its conditions are still met.
- If missing facts decide which provision controls, the finding lists every provision that could,
  even when the verdict is the same under all of them.
- A repealed exception adds no `since` date. Say that houses were exempt from a rule of 1990 until
  2000, and a house of 1940 became a bar in 1995. It fails a review in 1999, and is protected in one
  from 2000 on.
- With no `was` line, a parcel has always been zoned as it is now. So in a district whose rules begin
  in 2000, anything older is protected.
- A rule that's hidden by a later, broader condition is accepted, such as one `when lot_area < 2000`
  above one `when lot_area < 4000`.
- A slow, exact answer is right, and there's no time limit.
- A `since` date isn't known before that date. `built` is known on every day.
- Wherever naming a fact in a condition adds its `since` date to grandfathering, naming that date
  itself adds it too, and naming `built` adds `built`.
- If the controlling provision's limit is on a `since` date, no day before that date earns rights.
- A tolerance stretches neither a variance's limit nor a grandfathered size.

The rest:
- A rule or a variance is in force on its `from` day, and not on the day it's `repealed` or `expires`.
  Something built on the day that a rule took effect doesn't predate it.
- A proposal is noncompliant, with the requirements in conflict listed, if each could pass alone but
  no values of the missing facts pass them all.
- A requirement that can't apply has no finding. If none applies, the proposal is compliant.
- Missing facts are independent of each other. An unknown footprint may be larger than the lot, and
  an unknown `built` is any day up to the review.
- The existing building is taken to have had its existing values ever since `built`, or a fact's own
  `since` date. A lapse in use isn't modeled: give the date on which the use resumed.
- A proposal "changes" a fact whenever the two values differ, so shrinking moves its date too.
- A `was` line's date also counts where a provision names just its fact's `since` date.
  A `since` date that's earlier than such a change is accepted, and the later of the two counts.
- Each provision whose condition names an unknown fact may or may not have applied, even if two have
  opposite conditions, or the known facts would settle one. By rule 8, a day earns rights only if
  the existing building's provision didn't control on it either way.
- A higher provision "covers the parcel", and so adds its `since` dates, by the district and overlays
  that the parcel is in on the day of the review.
- By rule 15, a use that put a building in breach leaves it no rights even if the proposal gives that
  use up. Nor can a proposal win back rights by meeting a variance's conditions that the existing
  building no longer meets.
- Whether there's an existing building is never named as missing. `built` or an `existing.` fact is.
  To exempt old vacant lots, write a rule with a condition on a date of the parcel's.
- A `since` date that a parcel fact shares with a building fact is the parcel's.
- Once the existing building is ruled out, the library refuses an `existing.` fact or `unchanged`, as
  a file does. A fact that was already `unchanged` keeps its value.
- When a proposal moves a building from one provision to another, a rate is never counted as strict
  as a plain number or a rate on another base, or the reverse, so its rights don't carry over. The
  same goes for whether a higher provision is strict enough to add no `since` date. A limit on another
  fact isn't.
- A rate of 0 ranks as a plain 0, but still names its base. So it adds that base's `since` date, or
  `built`, and has a figure only if the base is known.
- A rate's base adds `built` only in the controlling provision's limit, and not in a condition.
- A base has "just one possible value", and so gives a figure, only if the proposal states it so. A
  range that a provision's condition narrows to one value gives none.
- A number after `per` is always the rate's M, even if a fact has that number as its name.
- Two conditions that differ only in how they write a rate are the same condition.
- A later rule of the same district or overlay supersedes an earlier one's exceptions too.
- A ruling gives the first reason that holds: the provision is met, a variance, grandfathering, a
  tolerance. A failure gives the first of: beyond a variance, beyond grandfathering, a variance's
  conditions.
- A miss that's within a tolerance passes whatever stands there now, since it needs no rights. So with
  a limit of 35 and a tolerance of 0.25, an old 35.08 may grow to 35.25, as a new building could.
- Tolerances may share a citation only with each other, and not with a rule, a variance or the
  grandfather clause. A tolerance of 0 is accepted, and forgives nothing.
- Names, citations and parcel numbers are compared exactly as they're spelled.
- A book is refused if an overlay replaces a requirement that nothing sets, or adds one that another
  layer has. So is a rule that's hidden by a later line of the same date, which covers its districts,
  lasts at least as long, and has no condition or the same one. So is a variance whose limit is on
  another fact, or the other side, than its provision's.
- A gap of one day is refused whatever the two rules' conditions are, and even if a third rule is in
  force on that day.
- A value with more than two decimal places is refused, and never rounded.
- A file is refused if a comment's line ends with anything but LF or CR LF, such as a lone CR, and
  more text follows before the next LF.
