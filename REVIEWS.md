# Reviews

## 2027-01-06, of commit 473206f
Two bugs. Each tells a planner "compliant" when it shouldn't.

### Bug 1: a use that began after its ban is grandfathered, if a `was` line dates it
The rule book:

    districts R1 grandfathering "§9"
    parcel land_use: one of farm, junkyard
    district R1 from 1900-01-01
      rule "§0" sets permitted_use: land_use is farm
    district R1 from 1990-01-01
      rule "§1" sets permitted_use: land_use is farm

The proposal:

    parcel "7" as of 2027-01-06 district = R1 built = 1950-01-01
    land_use = junkyard
    land_use was farm before 2020-01-01

**Right answer:** noncompliant. It violates §1, without citing §9. The proposal says that the junkyard
began in 2020, and junkyards have been banned since 1900. SPEC.md protects only "something that was
lawful before a rule took effect", and so do rules 6 and 8 of NOTES.md.

**The program:** compliant, "protected by §9", with exit 0. Without the `was` line it's noncompliant, so
admitting that the use is new is what wins it rights.

Two more forms of it, both without §0:
- Declare `land_use` with `since use_began`. It's "undetermined, missing use_began", though the `was`
  line leaves no date that could earn rights. With `use_began = 1950-01-01`, which contradicts that
  line, the proposal is accepted and is protected.
- Declare `building setback: number`, and make §1 `setback >= 100 when land_use is junkyard`. A building
  of 2000 whose setback of 10 is `unchanged` is protected, against rule 7. Without the `was` line it
  violates §1.

### Bug 2: a lot that may be vacant is called compliant, though it fails if it's vacant
The rule book:

    districts R1 grandfathering "§9"
    parcel lot_area: number since lot_created
    district R1 from 1990-01-01
      rule "§3" sets lot_size: lot_area >= 5000

The proposal, which says nothing of an existing building:

    parcel "7" as of 2027-01-06 district = R1
    lot_area = 4000 lot_created = 1920-01-01

**Right answer:** undetermined, missing whether there's an existing building. README.md says that
whatever is left out is missing, "including … the existing building". NOTES.md says that grandfathering
needs one, even for a fact about the parcel, and its rule 1 allows "compliant" only if the proposal
passes whatever the missing facts are.

**The program:** compliant, "protected by §9", with exit 0. Add `no existing building`, and it's
noncompliant, with exit 1. With `lot_created` left out instead, it names that date alone as missing.

### For the owner to decide
I ran each of these. They may be meant, but each could hurt a user.

These pass:
- **A day with no law can still protect an old violation.** C1 has limited height to 35 since 1960, and
  R1 from 1990-01-01. With `district was C1 before 1989-12-31`, a height of 90 that was built in 1970 is
  protected. With 1990-01-01 it fails. It's also protected if a rule is repealed a day early and its
  successor gives the requirement another name.
- **Two limits in one variance are alternatives.** A variance that relaxes the same provision twice, to
  `footprint <= 50% of lot_area` and to `footprint <= 2500`, passes 3000 on a lot of 6000. The ruling
  quotes only the first limit.
- **A size without `since` is taken to be older than its building.** In the example book, a banned shop
  with `use_began = 1950-01-01` and `built = 2020-01-01` is protected at its present floor area. That
  book can't date an enlargement or a lot split, so a town that copies it misses both.
- **A new building gains rights for an old, small lot.** Bug 2's lot fails while it's vacant, but is
  protected with `built = 2026-01-01`, so it pays to build first and ask later.
- **A grandfathered building can move to the lot line.** Under `height <= 2 per setback`, a height of 50
  with a setback of 10 may become 30 with none, since the shortfall is the same.
- **A book that's cut short before its first rule passes everything,** with "No requirement applies" and
  exit 0.

These fail:
- **What a tolerance let through earns no rights.** A house was built at 35.08 under a limit of 35 and a
  tolerance of 0.25. Once the limit drops to 30 it fails, even `unchanged`, as the ticket asks.
- **A tolerance doesn't stretch a variance.** 40.1 fails with a variance to 40. NOTES.md already asks
  about this.
- **A tolerance depends on which way round a rate is written.** With `lot_area` forgiven by 10, three
  dwellings on 8995 pass `lot_area >= 3000 per units`, and fail `units <= 1 per 3000 lot_area`.
- **A change that passes can fail once it's made.** Under a rule of 1990, `parking >= 10 when use is
  shop, bar`, a shop of 1940 with 2 spaces may become a bar. Reviewed again, with `use_began =
  2020-01-01` and nothing changed, the bar fails. README.md names this limit.

### Tried, with no bug found
- 5,000 random rates, at the edge of the limit or of its tolerance. Each reason and figure agreed with
  exact fractions.
- 20,000 random books with amendments, overlays, rates and tolerances, and most facts missing. None
  panicked, and the slowest took 0.24 s. I didn't check their verdicts.
- Rates and tolerances of a trillion, 360 amendments, 1,000 uses, 100,000 variances and 100,000 nested
  parentheses. Each was answered or refused within 0.3 s.
- Odd numbers and dates, the years 0000 and 9999, `#` in citations, comments inside a rule, CR LF and a
  byte order mark. `35.000` is read as 35, though NOTES.md says that three places are refused.
- Empty, doubled and Latin-1 input, a folder, a link, a report piped back in, and a full disk.
- The library, copied into another project as README.md says: restating facts, a refused value, a
  rezoning, a teardown and ruling out overlays.

## 2027-01-07, of commit e63347d
Two more bugs, both in grandfathering a proposal that changes which provisions apply. The code is as it
was for the last review, so its bugs stand too.

### Bug 3: an unlawful conversion becomes compliant by also breaking a second rule
The rule book:

    districts R1 grandfathering "§9"
    building height: number
    building sprinklers: yes or no
    building use: one of house, bar since use_began
    district R1 from 1990-01-01
      rule "§1" sets fire_safety: sprinklers is yes when use is bar
      rule "§2" sets fire_safety: sprinklers is yes when height > 35

The proposal, for a house that became a bar in 2020 without the sprinklers, and now adds a floor:

    parcel "7" as of 2027-01-06 district = R1
    built = 1940-01-01 use_began = 2020-01-01
    existing.use = bar proposed.use = unchanged
    existing.sprinklers = no proposed.sprinklers = unchanged
    existing.height = 30 proposed.height = 40

**Right answer:** noncompliant. It violates §2, without citing §9. The bar has never been lawful without
sprinklers, and the extra floor is new, so there's nothing to continue. SPEC.md lets nothing "grow
further out of compliance", and rules 6 and 7 of NOTES.md forbid it too. The program itself fails the
bar if it stays at 30 feet, and fails the extra floor with `existing.use = house`.

**The program:** compliant, "departs from §2, but is protected by §9", with exit 0. It fails if the two
rules swap lines, or are written as one with `or`. With `use_began` left out it's compliant, and doesn't
ask for that date.

README.md's three terms for grandfathering let this through as they're worded. And its proved rule that
"no breach is grandfathered that today's rules owe to a newer use or lot" holds only of the proposed
building's breach. Here it's the existing building's breach that's owed to the newer use.

Two more forms of it:
- **A lot that was split.** The rules are `setback >= 20 when lot_area < 4000` and then `setback >= 15
  when height > 35`. The same building has a setback of 5, on a lot of 3000 that was created in 2020.
  It fails at 30 feet, and is protected at 40. On a lot of 6000 it fails at 40.
- **A variance.** Give the bar one from 2020 that `relaxes "§1" to sprinklers is no`. The extra floor is
  still protected against §2, which the variance doesn't name.

### Bug 4: a building that's only too tall can't change its use, if its exception was repealed
The rule book:

    districts R1 grandfathering "§9"
    building height: number
    building use: one of house, church since use_began
    district R1 from 1960-01-01
      rule "§1" sets max_height: height <= 35
      rule "§1(a)" sets max_height: height <= 60 when use is church repealed 2000-01-01

The proposal:

    parcel "7" as of 2027-01-06 district = R1
    built = 1970-01-01 use_began = 1970-01-01
    existing.use = church proposed.use = house
    existing.height = 50 proposed.height = unchanged

**Right answer:** compliant, protected by §9. The church was lawful under §1(a) until 2000, it breaks §1
today, and the proposal makes that no worse. Those are README.md's three terms, and it adds that "a
building that's only too tall may change its use". No fact here is newer than the building, so the limits
that README.md admits to don't apply.

**The program:** noncompliant, "violates §1", without citing §9, and with exit 1. With `proposed.use =
unchanged` it's protected. The house is protected too if the exception is ended by a new `height <= 35`
from 2000-01-01 in place of the repeal, though the limits are then the same on every day.

Shrinking shows it as well. Make the exception `when units >= 10`. A block of 10 dwellings may come down
from 50 feet to 40, but fails if it also drops to 8 dwellings.

### For the owner to decide
I ran each of these. They may be meant, but each could hurt a user.

These pass:
- **A wrong year, or a district with no rules, passes everything.** In the example book, a new bar of 900
  feet in R1 is compliant `as of 1027-01-06`, with "No requirement applies" and exit 0. So is one today in
  a district that's listed but has no heading yet.
- **`no other overlays` rules out an overlay that has a `was` line.** With `historic was no before
  2010-01-01`, and `historic = yes` forgotten, a new building of 34 feet passes, though §7.1 allows 30.
- **Widening a rule pardons those who broke it.** Bug 3's bar fails in 2024, at its 30 feet. Require
  sprinklers of every building from 2025, and it's protected.
- **A building can keep a bonus and drop what earned it.** One of 1970 is 50 feet tall under `height <= 50
  when sprinklers is yes`. Once a limit of 30 supersedes that, it may take its sprinklers out and stay
  protected. A variance's condition would have to be kept.
- **Rights that rest on a variance don't keep its limit.** Four dwellings have 6 spaces by a variance to
  1.5 each. Once the rule rises from 2 each to 3, they may become two dwellings with no spaces.
- **Repealing an amendment revives the rule before it.** In the example book, with §4.2 repealed, a new
  house of 44 feet meets §4.2 (1960).

These fail:
- **A parcel's number is trimmed in a file, but not by `new_proposal`.** Given `"12-345 "`, the library
  misses that parcel's variance. It also takes a blank number, or one with a line break, which a file can't.
- **`existing.height = unknown` is refused beside `no existing building`,** though README.md calls
  `unknown` the same as leaving a fact out.

### Tried, with no other bug found
- 150,000 random histories, each of a building that changes its use, height, yard or lot while the law
  changes too, against a model that knows what really happened. They agreed on 98.7%. Most of the rest are
  refusals after a past change, which README.md admits to, and I didn't read those. Of the others I read
  the shortest of each kind, and any that could hurt a user is above or is settled in NOTES.md.
- 30,000 random books like a real town's, with a dozen limits, rates, exceptions, amendments and overlays,
  and proposals from nearly full to nearly empty. None panicked, and the slowest took 0.3 s. I didn't check
  their verdicts.
- A parking table of 60 uses, amended twice, with only the district given. It took 1.5 s.
- Numbers such as `1e3`, `.5`, `035`, `1_0` and `nan`. Each was read at its value or refused.
- The library, with reviews on the first and last days of the calendar.
