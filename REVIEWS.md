# Reviews

## 2027-01-06, of commit 473206f
Two bugs. Each tells a planner "compliant" when it shouldn't.

### Bug 1: a use that began after its ban is grandfathered, if a `was` line dates it
The rule book:

    districts R1 grandfathering "§9"
    parcel land_use: one of farm, junkyard
    district R1 from 1900-01-01
      rule "§0" sets permitted_use: land_use is farm
    district R1 from 1990-01-01
      rule "§1" sets permitted_use: land_use is farm

The proposal:

    parcel "7" as of 2027-01-06 district = R1 built = 1950-01-01
    land_use = junkyard
    land_use was farm before 2020-01-01

**Right answer:** noncompliant. It violates §1, without citing §9. The proposal says that the junkyard
began in 2020, and junkyards have been banned since 1900. SPEC.md protects only "something that was
lawful before a rule took effect", and so do rules 6 and 8 of NOTES.md.

**The program:** compliant, "protected by §9", with exit 0. Without the `was` line it's noncompliant, so
admitting that the use is new is what wins it rights.

Two more forms of it, both without §0:
- Declare `land_use` with `since use_began`. It's "undetermined, missing use_began", though the `was`
  line leaves no date that could earn rights. With `use_began = 1950-01-01`, which contradicts that
  line, the proposal is accepted and is protected.
- Declare `building setback: number`, and make §1 `setback >= 100 when land_use is junkyard`. A building
  of 2000 whose setback of 10 is `unchanged` is protected, against rule 7. Without the `was` line it
  violates §1.

### Bug 2: a lot that may be vacant is called compliant, though it fails if it's vacant
The rule book:

    districts R1 grandfathering "§9"
    parcel lot_area: number since lot_created
    district R1 from 1990-01-01
      rule "§3" sets lot_size: lot_area >= 5000

The proposal, which says nothing of an existing building:

    parcel "7" as of 2027-01-06 district = R1
    lot_area = 4000 lot_created = 1920-01-01

**Right answer:** undetermined, missing whether there's an existing building. README.md says that
whatever is left out is missing, "including … the existing building". NOTES.md says that grandfathering
needs one, even for a fact about the parcel, and its rule 1 allows "compliant" only if the proposal
passes whatever the missing facts are.

**The program:** compliant, "protected by §9", with exit 0. Add `no existing building`, and it's
noncompliant, with exit 1. With `lot_created` left out instead, it names that date alone as missing.

### For the owner to decide
I ran each of these. They may be meant, but each could hurt a user.

These pass:
- **A day with no law can still protect an old violation.** C1 has limited height to 35 since 1960, and
  R1 from 1990-01-01. With `district was C1 before 1989-12-31`, a height of 90 that was built in 1970 is
  protected. With 1990-01-01 it fails. It's also protected if a rule is repealed a day early and its
  successor gives the requirement another name.
- **Two limits in one variance are alternatives.** A variance that relaxes the same provision twice, to
  `footprint <= 50% of lot_area` and to `footprint <= 2500`, passes 3000 on a lot of 6000. The ruling
  quotes only the first limit.
- **A size without `since` is taken to be older than its building.** In the example book, a banned shop
  with `use_began = 1950-01-01` and `built = 2020-01-01` is protected at its present floor area. That
  book can't date an enlargement or a lot split, so a town that copies it misses both.
- **A new building gains rights for an old, small lot.** Bug 2's lot fails while it's vacant, but is
  protected with `built = 2026-01-01`, so it pays to build first and ask later.
- **A grandfathered building can move to the lot line.** Under `height <= 2 per setback`, a height of 50
  with a setback of 10 may become 30 with none, since the shortfall is the same.
- **A book that's cut short before its first rule passes everything,** with "No requirement applies" and
  exit 0.

These fail:
- **What a tolerance let through earns no rights.** A house was built at 35.08 under a limit of 35 and a
  tolerance of 0.25. Once the limit drops to 30 it fails, even `unchanged`, as the ticket asks.
- **A tolerance doesn't stretch a variance.** 40.1 fails with a variance to 40. NOTES.md already asks
  about this.
- **A tolerance depends on which way round a rate is written.** With `lot_area` forgiven by 10, three
  dwellings on 8995 pass `lot_area >= 3000 per units`, and fail `units <= 1 per 3000 lot_area`.
- **A change that passes can fail once it's made.** Under a rule of 1990, `parking >= 10 when use is
  shop, bar`, a shop of 1940 with 2 spaces may become a bar. Reviewed again, with `use_began =
  2020-01-01` and nothing changed, the bar fails. README.md names this limit.

### Tried, with no bug found
- 5,000 random rates, at the edge of the limit or of its tolerance. Each reason and figure agreed with
  exact fractions.
- 20,000 random books with amendments, overlays, rates and tolerances, and most facts missing. None
  panicked, and the slowest took 0.24 s. I didn't check their verdicts.
- Rates and tolerances of a trillion, 360 amendments, 1,000 uses, 100,000 variances and 100,000 nested
  parentheses. Each was answered or refused within 0.3 s.
- Odd numbers and dates, the years 0000 and 9999, `#` in citations, comments inside a rule, CR LF and a
  byte order mark. `35.000` is read as 35, though NOTES.md says that three places are refused.
- Empty, doubled and Latin-1 input, a folder, a link, a report piped back in, and a full disk.
- The library, copied into another project as README.md says: restating facts, a refused value, a
  rezoning, a teardown and ruling out overlays.
