# Notes

## Rules that must always hold
README.md gives the limits on recognising the words for each, and the wordings that are known to break one.

1. A component that the figure includes is never added a second time. That covers the super in a figure
   that's called a package, unless the advertiser says that super is on top.
2. Base pay plus the components equals the package, to the cent.
3. An "up to" never gains a lower bound, whether it's in a phrase, or in an advertisement's used figure
   or its repeat. Nor does a ceiling become an exact pay by being split into its parts.
4. Every inferred period and every assumed rate is listed with the result.
5. A phrase that can't be understood is refused with a reason, and words that were passed over are
   listed. No advertisement stops the batch.
6. Base pay is never lowered by what's added to it, even in brackets, or by what something else includes.
   That may be a group on top of it, a larger package, duties, leave or benefits.
7. A part whose period is stated beside its name or its sum is never priced for a different period.
8. An advertisement has at most one pay. Each end of it is the whole breakdown of a used figure, and
   no figure that was found goes unlisted. Rules 1, 2 and 4 hold for that pay too.
9. A sum that's not pay, or a penalty rate beside an ordinary one, never moves an end of the pay or
   takes one away. Nor does "FTE" after a range break it in two.
10. Super that the advertiser gave no number for never exceeds a supplied cap, and a cap that lowers
    nothing changes no amount. A bracket that adds up only without the cap gives super a number.

## Reading
- A missing period is inferred from the figure's size: hourly below $250, daily below $900, and
  yearly from $20,000, unless the terms change those. Other sizes are refused.
- A salary that turns a period down takes one that's beside its name, as in "Monthly salary $25,000 +
  super fortnightly". That's listed as assumed, since the figure's size chose between the two.
- An hourly or daily period outranks "weekly pay" after the figure, as in "Day rate $400 weekly pay".
- The figure's period may also follow a name for pay, as in "Pay per week: $850". The figure is for
  a shift or the like in "$300 a shift", "$300 (a shift)", "$300 + super per shift" and "Pay per
  shift: $300".
- A line that only names the pay, such as "Salary package" or "Daily rate", goes with a figure that
  starts the next line. "Weekly pay" doesn't, since it may only say when the money arrives.
- "Every week" and the like are read as "each week" is, except that they give no hours or days of work.
- "A day", "each week", "PA" in capitals and the like aren't periods if they start a line or an
  entry in a list and go on to other words, as in "+ a day off". Nor is "Ph" before a phone number,
  or "PD" in capitals before "allowance".
- An "up to" or "max" that belongs to no other number makes the figure a ceiling, wherever it stands.
  In a single phrase, so does one beside a second figure, as in "$100k + commission ($150k OTE max)".
- "Sup" means super. Its full stop ends a sentence as any other does, unless a rate, a side or "and"
  plainly goes on from it, as in "Sup. 17%" and "Sup. Incl.".
- "Maximum term" and "max term", with or without a hyphen, name a kind of contract and say nothing
  about pay. A spaced dash between the words parts them, and so does a line break or a full stop,
  unless the sentence plainly goes on, as in "a 12 month max. term contract".
- "$80k up to $90k" keeps its $80k, since rule 3 only forbids a lower bound that the advertiser
  didn't give for the pay. So does "$80k + up to 10% bonus", while "up to $80-90k" is just up to $90k.
- "Not", "never", "won't be" and the like turn a side or a bound around, as in "super is not on top"
  and "not over $90k". They never turn an "up to" into a floor.
- "FTE" or "EFT" after a range of money means what it does in brackets. A bare number before it isn't
  the top of a range if it's too small, as in "$90k - 0.6 FTE", or if it comes between a spaced dash and
  other words, as in "$90k - 120 FTE staff". A number after it, as in "FTE 0.6", is the job's share.
- "$80k+" is a floor, but "$80k+ super" isn't.
- The words that link a package's name to its sum aren't listed as unread, and a period beside that
  name is the figure's, as in "Monthly package valued at $9,000". "$112k FTE package" is a package too.
- Super that isn't mentioned is on top, unless the figure is called a package, a total or OTE.
  Either way the result lists it as an assumption.
- "incl." and "+" carry on along a list. Past a comma, that's listed as an assumption.
- "Including" carries on down a bulleted list, if the figure, a name for pay or "this" comes just
  before it. The list ends at the first entry that isn't a part or base pay.
- "Extra", "additional", "inclusive" and "exclusive" give no side where they describe something that
  isn't a part, as in "extra leave". The first two give none straight after "including" either.
- In "(base + super)" and "(incl. loading + super)", the plus sign is assumed to mean "and". But a
  bracket that holds the figure with "base" straight after it, as in "($100k base + super)", changes no
  side of the parts in it. A period, "gross", "FTE" or "max" may come between. The list ends with the
  bracket.
- The parts that add up to the figure are inside it, as in "Base + super = $112k".
- In a list of the figure's contents, "salary", "wage" and "pay" mean "base". Beside the figure they
  only name it, so "$100k salary + super" has super on top.
- "Of which" includes the part that comes straight after it, unless another part has come since the
  figure. "Built in", "factored in", "rolled in" and "baked in" mean "included" beside a part.
- An allowance is named by the word before "allowance". Two mentions with one name are one part
  unless their sums differ, and "the allowance" or "this allowance" means an earlier one. So does
  "the monthly allowance".
- An allowance that's only assumed to be on top is the same as an included allowance, or car, of the
  same sum, unless their names differ.
- A part's sum may be given twice, once with its period and once without, even if that's a shift or
  the like. It may also be given for two periods, if they come to within 5% of each other in a
  year of 52 five-day, 38-hour weeks. The first is then the one that's priced.
- "Casual" by itself implies no loading, and "loading" is no part in "loading dock", "loading and
  unloading" and the like.
- A later mention is the same loading as the one before it if it follows "the" or "this", or has the
  same number. So it is if either has no number, and the later doesn't say what it's for. A mention that
  doesn't say takes its kind from the others, so "incl. loading. The loading is 17.5%" has one loading.
- A loading beside "no annual leave" is in lieu of leave, even at 17.5%. One that follows "annual leave
  plus" isn't leave loading if it's said to be for a shift or the like.
- A sum that's added to pay with no figure isn't the figure, as in "Competitive salary + $60k bonus",
  unless it's hourly. Nor is a number after "ID", "ref", "call" or the like, or a phone number.
- In a single phrase, a second figure is passed over if it only restates the first, in brackets or as
  a package or OTE. Otherwise the phrase is refused.
- "Net" isn't pay after tax in "10% bonus on net profit" and the like.
- "Salary sacrifice into super" with no number gives super no side.
- Other currencies, pay after tax, pay per shift or the like, backward ranges, a part that's both
  included and added, and amounts over a trillion dollars are refused.
- Small connecting words, and ones such as "circa" and "negotiable", aren't listed as unread.
- In `find_phrases`, a sentence such as "Super is included" goes with the one figure before it,
  or with the first figure if there's none before it. "This is the maximum" is such a sentence.
- "All salaries include super" and the like also reach the other figures from a heading, a bracket or
  a clause in one figure's sentence.
- A later sentence also goes with the figure before it if its sum is plainly a part's, as in "This
  includes $12,000 super" or "Super of $12,000 is included". For super or a loading, the sum has to be
  under half the figure. So has any sum in "This includes super ($12,000)", or on a line such as
  "Super: $12,000". "Rate incl. super: $55k" is a figure of its own.
- A sentence that only says the pay includes an extra with no number, as in "This includes a car",
  is kept only if that extra has a number elsewhere and would otherwise be assumed to be on top.

## A part's period
README.md gives the rule. These are its details.
- Of two periods that aren't straight after the sum, one that follows the name wins. The other is
  listed as unread, unless it's the same.
- A word such as "weekly" after a part isn't the part's if a name for pay, the figure or another
  part's name comes next. Nor is a period that starts a new line or sentence, as in "A day off".
- Any word after "per" makes a period that can't be converted, except in "per the award", "per
  company policy" and the like. So do "half-yearly", "bi-monthly" and "6 monthly".
- A figure doesn't share a period that can't be converted, or one that comes before the name of its
  super. A period that it does share isn't listed as assumed.

## What does the including
README.md gives the rule. These are its details, for a sentence with no pay figure.
- Duties or leave outrank a name for pay beside them, as in "parental leave at full pay", and so
  do benefits. "Pay run" and the like don't name the pay.
- "Super is included in X" and "X with super included" both go by X. "Includes super" on a line of
  its own names nothing, unless the line above names duties, leave or benefits.
- In a list of benefits, "plus" only means "and". "On top" after a part still gives its side.
- If the benefits are only extras with no number, the phrase has just their names.
- If a sentence says "includes" twice, each goes by its own subject. But "including" inside a list
  of duties or benefits goes by that list, unless a benefit is the pay itself.
- A later "excludes" or "doesn't include" that names no subject has the earlier one, as in "The rate
  includes super but excludes loading".
- `find_phrases` leaves out a sentence that has no effect. If it's given to `standardise`, it's
  listed as unread, apart from any "up to", which still makes a ceiling (rule 3).

## Groups of extras
README.md gives the rule, for the figure's own sentence. These are its details.
- A side that follows the contents counts, as in "benefits (including a car) on top".
- A plus sign ends the group's list and puts the next part on top. In brackets it only means "and".
- "Extras" and "entitlements" are listed as unpriced if they include something, and else as unread.
- "Built in" and "included in" aren't words for "including". A full stop parts one from the group.
- A line that starts with a capital starts a new sentence, unless its first word is "Plus" or
  "Including". If benefits or perks are named on another line than the figure, their side is assumed.
- "$70k incl. super + benefits including 17% super" is refused, since it has super on both sides. If
  the group's side is only assumed, what the figure is said to include stays inside.

## A package that's larger than the figure
README.md gives the rule. These are its details.
- "TRP", "TEC" and "TFR" count as the package, and so does a "benefits package" or the like in the
  figure's own sentence. A "base package" doesn't.
- The figure is also called by the last name for pay before it in its sentence, as in "The base
  salary for this role is $80k" and "The package, including a car, is $110k + super".
- "Package: $80k base" is called base, but "$80k base package" is called a package.
- Super isn't said to be on top if that's only assumed, if there's "no super", or if the plus sign is
  in the package's own list.
- "Super is included in the package" and "Package (base + super)" give the package's contents too.
- In the figure's own sentence, the package's list runs to the figure, the end of its bracket or the
  end of the sentence.

## One pay for an advertisement
README.md gives the roles and their limits. These are the other details.
- After a sentence with several figures, a sentence goes with the last, but not with a bracket that
  would restate it. One that says "includes" goes with that sentence's package, if it has one.
- A figure that states no side for super, and is reached by two sentences that disagree, has the
  advertisement refused. "No super" reaches one figure.
- A figure that says "+ super" keeps that side before "Super is included", if other figures are used.
  If it's the only one, the advertisement is refused.
- Penalty rates are compared once the sentences about super's side have reached them. A tie goes to the
  earlier.
- A sum of super doesn't grow, so "$80k + $9,600 super, rising to $90k" has $9,600 at both ends.
- A rise starts from the nearest figure that comes to less in a year, but not from a bracket that
  restates another. It's a penalty rate if that is. With no such figure, it's unreadable if the one
  before it is per shift, after tax or in another currency.
- If only one end of a rise is a package, the parts that carry over are assumed to be inside that end
  and on top of the other.
- "Up to $80-90k" repeats "$80-90k". A period that one repeat states isn't listed as assumed.
- A figure that's called both base and a package is base if its super has a stated side, and is
  otherwise a contradiction. Hours in two units agree if they're within 5% of each other.
- In two repeats, allowances with one name are one, and contradict each other if their sums differ. One
  with no name is the same as one of the same sum.
- A restated package's contents go to the used figure before it, unless only a later one is in its
  sentence or there's none before it. Contents that contradict that figure have the advertisement refused.
- A bracket may show what's inside the figure before it, as in "$112k ($100k + super)". It does if it's
  called base, or adds up to within 1% of that figure. Those parts are then assumed to be included (rule 1).
- A figure that splits up a ceiling is still the used one, and becomes an "up to" at its own amount. It
  may add up by its own line, or with the parts that other words give it. It may add up to the
  ceiling's sum, or to that with what's on top of it. Its own super may be left out, as in "Up to $150k
  OTE ($100k base + $50k commission)".
- An excess is measured from the highest used package, even if the pay has no upper bound. There's
  none for a figure within 1% of that whose super is only assumed on top, as in "$100k + super = $112k".

## Pricing
- Half a cent rounds up, and base pay takes up the rounding of included components.
- Super isn't paid on bonuses, commission or allowances here, though the law often requires that.
- Included super isn't paid again on a loading that's on top.
- A part isn't priced if it's a ceiling, a range, over 100%, or has no number and no supplied rate.
  Nor are one-off or occasional benefits, discounts, salary packaging, or GST. README.md gives the
  exception for super's percentage. Two bounds or ranges for that allow the rates that both do.
- An extra's sum with no period, beside it or its name, is yearly beside a yearly figure, and
  otherwise isn't priced.
- Without "pro rata", a part-time job's yearly figure is taken to be for full-time hours, and a
  weekly, fortnightly or monthly one for the job's own. That's listed as an assumption.
- A part-time job's extras are scaled with its pay. An hourly or daily rate isn't scaled.
- A stated week of 35 hours or more, or of the supplied days or more, is that job's full-time week.
- Hours or days of overtime, leave or training, or on which a business is open, aren't the job's week.
- The first exact workload is used. A range such as "20-30 hours a week" gives no part-time pay, and
  a weekly or longer figure that's said to be "for" such hours is refused.

## The cap on super
README.md gives the rule. These are its details.
- A figure whose included super is capped is split as if it included a sum of super that's equal to the
  cap. So base pay rises, and so does any percentage of it.
- Super is compared with the cap on the result's basis, once both are rounded to the cent. If it's
  lowered, the hours, days and weeks that converted the cap are listed too.
- On an hourly or daily basis, a part-time job's whole cap is spread over its own hours or days. A
  job that doesn't give them exactly has only its full-time pay, which is capped as any other is.
- It goes by each figure's own super, once its repeats and other sentences have reached it. A number
  that's passed over, or that only another figure has, doesn't lift the cap.
- A figure that's refused with no cap, as too large or as less than its parts, is refused with one.
- Penalty rates are compared, and an excess is measured, by the capped packages.
- A bracket lifts the cap after a package too, as in "$392k package ($350k + super)", though there the
  bracket is the used figure. A rise from such a figure has no cap either. The supplied rate is listed as
  assumed, and what follows "=" counts as a bracket.
- An advertiser may have added up with the cap or without it, so either counts for a bracket's
  contents, and for whether it splits up a ceiling. Likewise the last figure in "$350k + super = $392k"
  is the package, and its excess is $12,000.
- The cap is listed if it lowers any used figure's super, even between the ends of the pay. For a
  figure that's set aside, it's listed only if that changes an excess, what a bracket shows to be
  inside, whether it splits up a ceiling, or which penalty rate is the lowest.
