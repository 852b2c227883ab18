1: Full-time: base $80,000.00 to $90,000.00 + super $9,600.00 to $10,800.00 = package $89,600.00 to $100,800.00 per year. At 0.6 FTE: base $48,000.00 to $54,000.00 + super $5,760.00 to $6,480.00 = package $53,760.00 to $60,480.00 per year. Assumed: the figure is per year; super at 12%.
2: Full-time: base $71,136.00 + loading $17,784.00 + super $10,670.40 = package $99,590.40 per year. Assumed: loading at 25%; super at 12%; super is on top; 38 hours in a full-time week; 52 weeks in a year. Not read: "We".
3: Full-time: base up to $125,000.00 + super up to $15,000.00 = package up to $140,000.00 per year. On top, not priced: commission. Assumed: the figure is per year; super at 12%.
4: No pay found.
5: Refused: the figure isn't for an hour, a day, a week, a fortnight, a month or a year.
6: Full-time: base $55,328.00 + loading $13,832.00 + super $8,299.20 = package $77,459.20 per year. Assumed: loading at 25%; super at 12%; super is on top; 38 hours in a full-time week; 52 weeks in a year. Not read: "Mon-Fri"; "All".
   Set aside "$49 Sat": a penalty rate.
   Set aside "$63 Sun": a penalty rate.
   Set aside "We pay a $500 referral fee": not pay.
Advertisements: 6, of which 1 gave no pay.
Pays: 3 bounded, 1 open-ended, 1 refused.
Median full-time package of the bounded ones: $95200.00 per year.
