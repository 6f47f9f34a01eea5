# Notes

## Open questions about the spec
The spec is a short brief. These are the readings that the program takes.

- **When was something "lawful before a rule took effect"?** When, on some day since it was built,
  the rule didn't control yet and that feature (its height, say) met every rule on it that did. A
  violation in one feature doesn't cost another feature its rights.
- **Does a variance outlive an amendment?** No. It names a provision, and doesn't relax the one that
  replaces it. What was built under it is grandfathered, but only while the variance has not expired
  and its conditions are still met.
- **What if facts that are missing decide which provision controls?** The finding lists every
  provision that could control, even when the verdict is the same under all of them.

## Rules that must always hold
1. A proposal or a requirement is compliant only if it passes whatever the missing facts are, and
   noncompliant only if it fails whatever they are.
2. Undetermined appears only when some values of the missing facts pass and others fail.
3. An undetermined answer names exactly the facts that could change it.
4. A finding cites the provision that controlled it, and never one that was outranked or not in force.
5. A variance relaxes only the provision that it names, on its own parcel, within its limit, dates
   and conditions.
6. Grandfathered rights protect only what was lawful, and never let it grow further out of compliance.
