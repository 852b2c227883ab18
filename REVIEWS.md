# Reviews

## 2027-01-09, after the cap on super (381ea0a)
**What I tried.** I ran about 700 hand-written phrases and advertisements through a Rust caller, with
the cap on every basis, and many of the limits that README.md names. In 400,000 jumbles of pay words
nothing panicked, the cap was never listed twice, and an unlisted cap never changed an advertisement's
description or roles. Inputs of up to 280 KB took 0.12 s at most. I found no fault in the arithmetic
or in the cap itself. Every bug below is in reading text, or in what's listed.

Results are the batch job's: super 12%, loading 25%, 38 hours, a cap of $30,000, and yearly amounts.
A slash between quotations is a line break.

### Bugs, worst first
1. **A range that's followed by "FTE" is broken in two.**
   - "$80-90k FTE + super" should have base pay of $80,000 to $90,000, as "$80-90k (FTE) + super" does.
     It gives $90,000 to $158,080, taking $80 for an hourly rate.
   - "$80,000 - $90,000 FTE incl. super" should be a package of $80,000 to $90,000. It gives $89,600 to
     $90,000, adding super again at the lower end (rule 1).
   - "Salary $80k to $90k FTE" gives "up to $90,000", and loses its lower bound.
   - "$80-90k FTE + super, 3 days per week" has no part-time pay. `standardise` refuses all four.
2. **Super is added again when the figure is said to include base pay and super** (rule 1).
   "Salary $112,000 including $100,000 base and $12,000 super" and "Salary $112,000 comprising $100,000
   base + super" should each be a package of exactly $112,000, as they are with the contents in
   brackets. Each gives $112,000 to $125,440, and says that super is assumed to be on top.
3. **An extra or an employee's percentage of super replaces the employer's.**
   - "$90,000 + super + an extra 2% super" should have super of $12,600, or $10,800 with the rest
     listed. It gives $1,800, with no assumed rate and nothing unread.
   - "$90,000 + super. Staff contribute 5% to super." should have $10,800, since SPEC.md's super is the
     employer's. It gives $4,500.
4. **A percentage that isn't a share of pay is priced as one,** which can double the package. Each of
   these should be $100,800 or $78,400, and the percentage isn't among the unread words.
   - "$90,000 + super" / "100% super paid on parental leave" gives super of $90,000, and $180,000 in all.
   - "$90,000 + super + 100% maintained company car" gives a car of $90,000, and $190,800.
   - "Salary $70,000 + super" / "95% of reps hit bonus" gives a bonus of $66,500, and $144,900.
5. **Super is added again when a bracket shows it inside a rate,** for some sizes of rate (rule 1).
   "$896 per day ($800 + super)" rightly has super inside. These should too:
   - "$1,120 per day ($1,000 base + $120 super)" and "$1,120 per day ($1,000 + super)" should be a
     package of $291,200. Each gives $321,200, and lists the bracket as unreadable.
   - "$280 per hour ($250 + super)" should be $553,280, and gives $583,280.
   - "$224 per day ($200 + super)" should be $58,240. It gives $65,228.80, with $359,971.20 unexplained.
6. **"Up to" gains a lower bound** (rule 3). "Up to $112,000 package ($100,000 + super)" should be up
   to $112,000, as `standardise` has it. The batch job gives exactly $112,000, and counts it in the
   median. So it is with "Package up to $112,000 (base $100,000)". NOTES.md says that a restated
   figure's "up to" is its own, but here the bracket only splits up the ceiling, and SPEC.md says "never".
7. **A range is broken in two by a word or a bracket after its first sum.**
   - "Salary $89,600 (Step 1) - $112,000 (Step 4) including super" should start at a package of
     $89,600. It starts at $100,352 (rule 1).
   - "Salary $80k base - $90k base + 17% super" should have super of $13,600 at the lower end. It has
     $9,600.
   - "Salary $90k base to $100k base + super" gives "up to $100,000", and loses its lower bound.
8. **An advertiser's own cap on super is used as a salary.** "$350,000 + 12% super capped at $30,000"
   should have base pay of exactly $350,000. It gives "up to $350,000", with "capped at $30,000" as a
   second used figure, so the job drops out of the median. "$350,000 + super, max $30,000" does the same.
9. **A list under "including:" is added again unless it has certain bullets** (rule 1). "$117,000
   including:" / "• Super" / "• $5,000 car allowance" rightly gives $117,000. With "●", "▪" or no bullets
   it gives $122,000, and with "1." and "2." it gives $136,040.
10. **A stated rate of super is missed, and the cap is then applied.** "$350,000 plus superannuation at
    the rate of 15.4%" should have super of $53,900, as it does with "at 15.4%". It gives $30,000.
    "$90,000 + superannuation (17% employer contribution)" gives $10,800, and not $15,300. Both list the
    percentage as unread.
11. **A three-digit number after a salary becomes part of it.** "Salary $90,000 100 George St" should
    have base pay of $90,000. It gives $90,000,100.
12. **What's assumed for an unexplained excess isn't listed** (rule 4). "Salary $100,000 p.a. + 12% super
    ($55ph + loading)" reports $40,152 as unexplained, and lists no assumption. That sum rests on loading
    at 25%, super at 12% on top, 38 hours and 52 weeks. "Salary $100,000 p.a. + 12% super. OTE $700"
    reports $70,000, and doesn't say that $700 was taken to be daily.
13. **A job's title hides its pay.** "Packaging Operator $32ph + super" and "Accommodation Support Worker
    $38ph + super" should have those hourly rates. Each gives "No pay found", with no figure listed.
    README.md names this limit only for "Car detailer" and "Commission analyst".
14. **A one-off bonus is priced as yearly.** "$70,000 + super + one-off $5,000 bonus" should be $78,400,
    since NOTES.md leaves one-off benefits unpriced. It gives $83,400, with "one-off" listed as unread.

### Known gaps that could hurt, for the owner to decide
README.md or NOTES.md allows each of these. I saw each one.

| Wording | Result |
|-|-|
| "Salary $70,000 + super" / "We pay for your $150 police check" | Base pay runs up to $296,400. |
| "Salary $70,000 + super" / "We'll pay $2,000 per year towards study" | Base pay starts at $2,000. |
| "$35ph + super" / "Kilometre rate of $0.99" | Base pay starts at $1,956.24. |
| "Salary $90k + super. Sales target of $800k per year" | Base pay runs up to $800,000. |
| "Refer a friend! Earn $500" / "Salary $90,000 + super" | Base pay runs up to $130,000. |
| "$35ph + super" / "$63ph, Sundays" | The Sunday rate is the top of the pay. |
| "Salary $90,000 fortnightly payments" | Base pay is $2,340,000. |
| "$90k + $12,000 car allowance monthly" | The car is $144,000. |
| "Salary $90k + $1m bonus pool" | The package is $1,100,800. |
| "Salary $90k + car or $105k" | The car is $105,000. |
| "$70k + benefits which includes 17% super" | Base pay is cut to $59,829.06. |
| "$45ph + super. Loading is not included in this role" | A loading of $22,230 is added. |
| "$89,600 increasing to $112,000 including super" | Super is added to the first sum. |
| "Level 1: $300,000" / "Level 2: $400,000" / "Our benefits include 17% super" | Level 1 gets 12%, capped at $30,000, and level 2 gets $68,000. |
| "$350,000 + uncapped super" | Super is capped at $30,000. |
| "$350,000 + super capped at $30,000" | The package is $350,000, with super unpriced. |
| "$350,000 + super up to the maximum contribution base" | The salary becomes a ceiling, and drops out of the median. |
| "$1,500 per day + super, 3 month contract" | Super is capped, though the contract earns less than the limit. |
| "$54,000 + super ($90,000 FTE), 0.6 FTE" | Full-time base pay is $54,000, and the job's own is $32,400. |
| "$500 per day + super, shifts available 7 days a week" | Base pay is $182,000, for a seven-day week. |
| "Salary: $90,000 min - $110,000 max" | It's refused, as a ceiling and a floor. |
| "Salary package $1.2m", "$35ph overtime available" | No pay is found. |
