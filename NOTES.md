# Notes

## Open questions about the spec
- **Is super on top when a phrase doesn't mention it?** It's taken to be, unless the figure is
  called a package. Either way the result lists it as an assumption.
- **Does "$80k up to $90k" keep its $80k?** It does. The rule on "up to" is read as forbidding a
  lower bound that the advertiser didn't give.

## Rules that must always hold
1. A component that the figure includes is never added a second time.
2. Base pay plus the components equals the package, to the cent.
3. A phrase that says "up to" never gains a lower bound.
4. Every inferred period and every assumed rate is listed with the result.
5. A phrase that can't be understood is refused with a reason, and words that were passed over are
   listed. No advertisement stops the batch.
