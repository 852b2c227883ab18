Payroll Officer
$80-90k + super, pro rata 0.6
---
Casual Storeperson
Join a busy warehouse with 120 staff. We pay $45ph incl. loading.
---
Account Manager
Salary up to $140k + commission. Super is included.
---
Barista
Competitive rates for the right person.
---
Support Worker
Pay is $300 per shift.
---
Cleaner
$35 p/h Mon-Fri, $49 Sat, $63 Sun
All rates include loading.
We pay a $500 referral fee.
