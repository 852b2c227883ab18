# Reviews
Bugs 1, 6, 15, 16 and 19 have been fixed since. The others are open.

## 2027-01-09, after the cap on super (381ea0a)
**What I tried.** I ran about 700 hand-written phrases and advertisements through a Rust caller, with
the cap on every basis, and many of the limits that README.md names. In 400,000 jumbles of pay words
nothing panicked, the cap was never listed twice, and an unlisted cap never changed an advertisement's
description or roles. Inputs of up to 280 KB took 0.12 s at most. I found no fault in the arithmetic
or in the cap itself. Every bug below is in reading text, or in what's listed.

Results are the batch job's: super 12%, loading 25%, 38 hours, a cap of $30,000, and yearly amounts.
A slash between quotations is a line break.

### Bugs, worst first
1. **A range that's followed by "FTE" is broken in two.**
   - "$80-90k FTE + super" should have base pay of $80,000 to $90,000, as "$80-90k (FTE) + super" does.
     It gives $90,000 to $158,080, taking $80 for an hourly rate.
   - "$80,000 - $90,000 FTE incl. super" should be a package of $80,000 to $90,000. It gives $89,600 to
     $90,000, adding super again at the lower end (rule 1).
   - "Salary $80k to $90k FTE" gives "up to $90,000", and loses its lower bound.
   - "$80-90k FTE + super, 3 days per week" has no part-time pay. `standardise` refuses all four.
2. **Super is added again when the figure is said to include base pay and super** (rule 1).
   "Salary $112,000 including $100,000 base and $12,000 super" and "Salary $112,000 comprising $100,000
   base + super" should each be a package of exactly $112,000, as they are with the contents in
   brackets. Each gives $112,000 to $125,440, and says that super is assumed to be on top.
3. **An extra or an employee's percentage of super replaces the employer's.**
   - "$90,000 + super + an extra 2% super" should have super of $12,600, or $10,800 with the rest
     listed. It gives $1,800, with no assumed rate and nothing unread.
   - "$90,000 + super. Staff contribute 5% to super." should have $10,800, since SPEC.md's super is the
     employer's. It gives $4,500.
4. **A percentage that isn't a share of pay is priced as one,** which can double the package. Each of
   these should be $100,800 or $78,400, and the percentage isn't among the unread words.
   - "$90,000 + super" / "100% super paid on parental leave" gives super of $90,000, and $180,000 in all.
   - "$90,000 + super + 100% maintained company car" gives a car of $90,000, and $190,800.
   - "Salary $70,000 + super" / "95% of reps hit bonus" gives a bonus of $66,500, and $144,900.
5. **Super is added again when a bracket shows it inside a rate,** for some sizes of rate (rule 1).
   "$896 per day ($800 + super)" rightly has super inside. These should too:
   - "$1,120 per day ($1,000 base + $120 super)" and "$1,120 per day ($1,000 + super)" should be a
     package of $291,200. Each gives $321,200, and lists the bracket as unreadable.
   - "$280 per hour ($250 + super)" should be $553,280, and gives $583,280.
   - "$224 per day ($200 + super)" should be $58,240. It gives $65,228.80, with $359,971.20 unexplained.
6. **"Up to" gains a lower bound** (rule 3). "Up to $112,000 package ($100,000 + super)" should be up
   to $112,000, as `standardise` has it. The batch job gives exactly $112,000, and counts it in the
   median. So it is with "Package up to $112,000 (base $100,000)". NOTES.md says that a restated
   figure's "up to" is its own, but here the bracket only splits up the ceiling, and SPEC.md says "never".
7. **A range is broken in two by a word or a bracket after its first sum.**
   - "Salary $89,600 (Step 1) - $112,000 (Step 4) including super" should start at a package of
     $89,600. It starts at $100,352 (rule 1).
   - "Salary $80k base - $90k base + 17% super" should have super of $13,600 at the lower end. It has
     $9,600.
   - "Salary $90k base to $100k base + super" gives "up to $100,000", and loses its lower bound.
8. **An advertiser's own cap on super is used as a salary.** "$350,000 + 12% super capped at $30,000"
   should have base pay of exactly $350,000. It gives "up to $350,000", with "capped at $30,000" as a
   second used figure, so the job drops out of the median. "$350,000 + super, max $30,000" does the same.
9. **A list under "including:" is added again unless it has certain bullets** (rule 1). "$117,000
   including:" / "• Super" / "• $5,000 car allowance" rightly gives $117,000. With "●", "▪" or no bullets
   it gives $122,000, and with "1." and "2." it gives $136,040.
10. **A stated rate of super is missed, and the cap is then applied.** "$350,000 plus superannuation at
    the rate of 15.4%" should have super of $53,900, as it does with "at 15.4%". It gives $30,000.
    "$90,000 + superannuation (17% employer contribution)" gives $10,800, and not $15,300. Both list the
    percentage as unread.
11. **A three-digit number after a salary becomes part of it.** "Salary $90,000 100 George St" should
    have base pay of $90,000. It gives $90,000,100.
12. **What's assumed for an unexplained excess isn't listed** (rule 4). "Salary $100,000 p.a. + 12% super
    ($55ph + loading)" reports $40,152 as unexplained, and lists no assumption. That sum rests on loading
    at 25%, super at 12% on top, 38 hours and 52 weeks. "Salary $100,000 p.a. + 12% super. OTE $700"
    reports $70,000, and doesn't say that $700 was taken to be daily.
13. **A job's title hides its pay.** "Packaging Operator $32ph + super" and "Accommodation Support Worker
    $38ph + super" should have those hourly rates. Each gives "No pay found", with no figure listed.
    README.md names this limit only for "Car detailer" and "Commission analyst".
14. **A one-off bonus is priced as yearly.** "$70,000 + super + one-off $5,000 bonus" should be $78,400,
    since NOTES.md leaves one-off benefits unpriced. It gives $83,400, with "one-off" listed as unread.

### Known gaps that could hurt, for the owner to decide
README.md or NOTES.md allows each of these. I saw each one.

| Wording | Result |
|-|-|
| "Salary $70,000 + super" / "We pay for your $150 police check" | Base pay runs up to $296,400. |
| "Salary $70,000 + super" / "We'll pay $2,000 per year towards study" | Base pay starts at $2,000. |
| "$35ph + super" / "Kilometre rate of $0.99" | Base pay starts at $1,956.24. |
| "Salary $90k + super. Sales target of $800k per year" | Base pay runs up to $800,000. |
| "Refer a friend! Earn $500" / "Salary $90,000 + super" | Base pay runs up to $130,000. |
| "$35ph + super" / "$63ph, Sundays" | The Sunday rate is the top of the pay. |
| "Salary $90,000 fortnightly payments" | Base pay is $2,340,000. |
| "$90k + $12,000 car allowance monthly" | The car is $144,000. |
| "Salary $90k + $1m bonus pool" | The package is $1,100,800. |
| "Salary $90k + car or $105k" | The car is $105,000. |
| "$70k + benefits which includes 17% super" | Base pay is cut to $59,829.06. |
| "$45ph + super. Loading is not included in this role" | A loading of $22,230 is added. |
| "$89,600 increasing to $112,000 including super" | Super is added to the first sum. |
| "Level 1: $300,000" / "Level 2: $400,000" / "Our benefits include 17% super" | Level 1 gets 12%, capped at $30,000, and level 2 gets $68,000. |
| "$350,000 + uncapped super" | Super is capped at $30,000. |
| "$350,000 + super capped at $30,000" | The package is $350,000, with super unpriced. |
| "$350,000 + super up to the maximum contribution base" | The salary becomes a ceiling, and drops out of the median. |
| "$1,500 per day + super, 3 month contract" | Super is capped, though the contract earns less than the limit. |
| "$54,000 + super ($90,000 FTE), 0.6 FTE" | Full-time base pay is $54,000, and the job's own is $32,400. |
| "$500 per day + super, shifts available 7 days a week" | Base pay is $182,000, for a seven-day week. |
| "Salary: $90,000 min - $110,000 max" | It's refused, as a ceiling and a floor. |
| "Salary package $1.2m", "$35ph overtime available" | No pay is found. |

## 2027-01-09, a second look (aa464db)
**What I tried.** I looked where the review above didn't: hours and days, loadings, names for a package,
extras in later sentences, headings, other terms, `find_phrases`, and the batch job's own input. That
was about 900 hand-written inputs. I also rewrote 1,136 texts from the tests and README.md in 18 ways,
such as with CRLF, in capitals and twice over, and compared the amounts. CRLF, blank lines, doubled
spaces and en dashes changed no pay. Nothing panicked, and I found no fault in the arithmetic or the cap.

Of 23 shapes of large input, 22 took under 1.5 s at sizes of up to 500 KB. The other has a different "All
salaries include super in…" sentence for each figure, and took 2.4 s for 400 figures and 37 s for 1,600.
I don't count that, since no real advertisement is like it.

Results are the batch job's, as above. The bugs are numbered on from that review's.

### Bugs, worst first
15. **Base pay in brackets has super taken out of it.** "Senior Analyst ($100k base + super)" should be
    base $100,000 and a package of $112,000, since it says "base" and "+". So it is without the word
    "base", or without the brackets. It gives base $89,285.71 and a package of $100,000, assuming that
    super is included. "Salary ($100,000 base + $12,000 super)" gives base $88,000.
16. **A package has super added again if a word comes between its name and its sum** (rule 1). NOTES.md
    has super inside a figure that's called a package or a total.
    - "Total fixed remuneration $112,000", "Total package value $112,000" and "The package for this role
      is $112,000" should each be a package of $112,000, as "TFR $112,000" is. Each gives $125,440.
    - "Package ranging from $89,600 to $112,000" gives $100,352 to $125,440.
    - "$100,000 base + super" / "Total fixed remuneration $112,000" should be exactly $112,000. It gives
      $112,000 to $125,440.
17. **A large commission or bonus in a later sentence is used as base pay, or lost.**
    - "Base salary $70,000 + super" / "Commission of $50,000 per year" should be a package of $128,400.
      With $49,000 it's rightly $127,400. It gives base pay of $50,000 to $70,000, and $56,000 to $78,400.
    - "Salary $120k + super" / "Earn a bonus of up to $50,000" should have base pay of exactly $120,000,
      as it does with $20,000. It gives "up to $120,000", so the job drops out of the median.
    - "Base salary $70,000 + super" / "Commission: $50,000" gives $78,400, and lists the commission nowhere
      (rule 5). With $49,000 it's priced.
18. **Days or hours of something else are taken for the job's week, which multiplies weekly pay.** Each of
    these should have full-time base pay of $93,600, as it does with "2 days a week WFH".
    - "$1,800 per week + super, travel 1 day per week" and "$1,800 per week + super, on call 1 day a week"
      give $468,000.
    - "$1,800 per week + super, 2 hours per week of paid study time" gives $1,778,400.
19. **Leave loading is paid on the whole year unless it's spelt "leave loading".** NOTES.md pays it only
    on the weeks of leave. Each of these should have $1,211.54 of it, and a package of $102,156.92.
    - "$90k + super + 17.5% loading on annual leave" gives $15,750, and $118,440. So does "Salary $90k +
      super" / "4 weeks annual leave plus 17.5% loading".
    - "$90k + super + 5 weeks annual leave plus loading" gives a casual loading of $22,500, and $126,000.
20. **An occasional loading is paid on every hour.** NOTES.md leaves those unpriced, so each of these
    should be $99,590.40, as the first is with "on Sundays".
    - "$45ph + super + 100% loading on Sunday" gives $199,180.80.
    - "$45ph + super + 50% loading for weekend work" gives $149,385.60.
    - "$45ph + super + 50% overtime loading" gives $124,488, with a casual loading of 25%.
21. **"Up to" gains a lower bound after an abbreviation** (rule 3). "Salary up to c. $90,000 + super"
    should be up to $90,000, as `standardise` has it. The batch job gives exactly $90,000, lists nothing
    as unread, and counts it in the median. So it is with "ca." and "est.". `find_phrases` drops the
    "up to" too.
22. **A heading with a colon puts super inside only the first level** (rule 1). "Salaries including
    super:" / "Level 1: $89,600" / "Level 2: $112,000" should be a package of $89,600 to $112,000, as it
    is without the first colon. It gives $89,600 to $125,440.
23. **A weekly wage is priced as daily, though it says that it's weekly.** The daily period is listed as
    assumed, but the pay is five times too high.
    - "Pay rate: $800 (weekly)" and "Pay $800 week + super" should have base pay of $41,600, as "Pay $800
      (per week)" does. Each gives $208,000.
    - "Pay $850 for a 38 hour week" should be $44,200. It gives $221,000, with nothing unread.
24. **A number after a dash becomes the top of the pay.**
    - "$35ph - 45+ hrs" should have base pay of exactly $69,160. It gives $69,160 to $88,920.
    - "$35 per hour - 50 - 60 hours per week" should be exactly $69,160, since a range isn't the job's
      week. It gives $109,200 to $156,000.
    - "Rate $35ph - 0412 345 678" runs up to $814,112, though NOTES.md passes over phone numbers.
    - "Rate $55ph - 2:1 roster" should be $55 an hour. It's refused, as a range that runs backward.
25. **A loading that's denied is added.** "$45ph, no super or loading" should be $88,920, and gives
    $111,150. "$45ph + super, loading not applicable" should be $99,590.40, as it is with "no loading".
    It gives $124,488.
26. **Another thing that's "included" has a plain offer refused.** "$35ph + super - uniform included" and
    "$35ph + super (training included)" should be $77,459.20, as they are with a comma. Each is refused
    for contradicting itself about super.
27. **A number is misread, and not refused.**
    - "Salary $90, 000 + super" and "$90’000 + super" should be $90,000, or refused as
      "Salary $90,00" is. Each is taken as $90 an hour, for base pay of $177,840.
    - "Salary 80-$90k + super" should be $80,000 to $90,000. It gives exactly $90,000.
28. **Some other currencies are priced as Australian dollars,** though NOTES.md has them refused. "Salary
    $90k (NZ)" and "Salary AED 90,000" each give $100,800, with the currency listed as unread.

Bug 7 also has these wordings: "Salary $89,600 AUD - $112,000 AUD incl. super" and "Salary $89,600* -
$112,000* incl. super" each start at a package of $100,352.

### Known gaps that could hurt, for the owner to decide
README.md or NOTES.md allows each of these. I saw each one.

| Wording | Result |
|-|-|
| "$90k + super + $2k pd allowance" | The allowance is daily, and comes to $520,000. |
| "Salary $90k + super, increasing by $5,000 per year" | Base pay starts at $5,000. |
| "Pay $35ph + super" / "We pay $2 per hour above the award" | Base pay starts at $3,952. |
| "Pay $35ph + super" / "Subsidised housing at $300 per week" | Base pay starts at $15,600. |
| "$30ph car allowance $2ph" | Base pay is $3,952, and the car is $59,280. |
| "Salary $90k + 18 weeks paid parental leave including super" | Base pay is cut to $80,357.14. |
| "Salary: $90,000" / "Super included: No" | Super is included, so base pay is $80,357.14. |
| "$90k + super + on-call loading" | A casual loading of $22,500 is added. |
| "Loading Operator $35ph + super" | A casual loading of $17,290 is added. |
| "Salary $112k comprises base and super" | Super is added again, for $125,440. |
| "Part-time, 0.5 FTE" / "Level 1: $1,000 per week" / "Level 2: $1,100 per week" | Only level 1 is doubled, so base pay is $57,200 to $104,000. |
| "Level 1: $35ph" / "Level 2: $40ph" / "Plus 25% casual loading" | Only level 2 gets the loading. |
| "Weekly rates:" / "Level 1: $700" / "Level 2: $800" | They're daily, so base pay is $182,000 to $208,000. |
| "$1,800 per week + super, 4 days per week, 40 hours per week" | It's part-time, with full-time base pay of $117,000. |
| "$2,000 per week (full-time) + super, 0.5 FTE" | Full-time base pay is doubled, to $208,000. |
| "Salary $90k + super, maximum security prison", "Salary $90k + super, contract up to June 2027" | The salary becomes a ceiling, and drops out of the median. |
| "$80k + super, progressing to $90k" | It's "up to $90,000", with no lower bound. |
| "Pay $1,500 per week accommodation included", "Salary 90000 + super + $5,000 car allowance" | No pay is found. |
| Two advertisements with a space after the `---` between them | The batch job merges them into one range. |
