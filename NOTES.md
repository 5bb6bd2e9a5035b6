# Notes

## Open questions about the spec
None.

## Rules that must always hold
1. A breakdown, from a tracker or a statement, shows what each owner really held at the period's
   highest total, counting what was carried in, whatever happened since. A tie keeps the earliest moment.
2. The owners' shares of a peak add up exactly to it, and so do the groups' parts.
3. A group's peak is the most that it held in the period, whatever the other groups were doing.
4. A batch is judged only by its end result. That goes for refusals as well as peaks, so a batch may
   list a release before the gain that pays for it.
5. Releasing more than an owner holds is refused, and changes nothing.
6. Closing never changes what anyone holds.
7. Joined statements say exactly what one long period would have said, however they're bracketed.
   `extend` has the same answers and refusal as a join.
8. In larger units, each group's part is exactly the sum of its owners' figures, and no figure is a
   whole unit or more away from the exact amount that it stands for. A row that's left out counts as 0.
   Asking for larger units changes nothing.
9. An update stays cheap, however many owners there are, whatever their names, and however often the
   record is broken. Adding a period to a running statement takes time in proportion to that period
   (amortized), however much has been joined already.
10. A program that imports the package can be proved and released, and a package that imports it can
    be published and added, with the ordinary commands, whichever calls it uses, and with no change to
    its copy of the package. The owner accepts three limits: under `must not panic` it can't make
    updates, or ask a tracker for a list of shares or a statement, and under
    `must only panic explicitly` it can't use the package's claims to rule out its own checks.
11. Everything that README.md calls proved stays proved, of the code that the public calls run.

## Other rules
- Groups have one level: a group holds no other groups, and an owner is in one group.
- The same owner's name in two groups is two owners. A batch can move an amount from one to the other.
- The first period starts at step 0, with no time. A period in which nothing is held has a shared peak
  of 0 at its start.
- A name that has held nothing in the period reads as 0, and such a group's peak is at step 0.
- An amount of 0 and an empty batch are accepted, and count as a step.
- In a list, equal amounts go by group and then by owner, comparing bytes.
- If a batch leaves several owners short, the refusal names one: the first listed, in the first
  listed group that has any. Each is listed by its first change, even if that's a gain.
