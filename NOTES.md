# Notes

## Open questions about the spec
None.

## Rules that must always hold
1. The breakdown shows what each owner really held at the period's highest moment, whatever happened
   since.
2. The shares at a peak add up exactly to that peak.
3. A tie keeps the earliest moment.
4. A batch is judged only by its end result. That goes for refusals as well as peaks, so a batch may
   list a release before the gain that pays for it.
5. Releasing more than an owner holds is refused, and changes nothing.
6. A group's peak is the most that it held in the period, whatever the other groups were doing.
7. An update stays cheap, however many owners there are, whatever their names, and however often the
   record is broken.
8. A program that imports the package can be proved and released, and a package that imports it can
   be published and added, with the ordinary commands, whichever calls it uses, and with no change to
   its copy of the package. The owner accepts three limits: under `must not panic` it can't make
   updates, or ask a tracker for a list of shares or a statement, and under
   `must only panic explicitly` it can't use the package's claims to rule out its own checks.
9. Everything that README.md calls proved stays proved, of the code that the public calls run.
10. A statement shows who really held its period's highest total, at the earliest moment that reached
    it, counting what was carried in. The owners' shares add up exactly to that peak, and so do the
    groups' parts.
11. Closing never changes what anyone holds.
12. Joined statements say exactly what one long period would have said, however they're bracketed.
13. In larger units, each group's part is exactly the sum of its owners' figures, and no figure is a
    whole unit or more away from the exact amount that it stands for. A row that's left out counts as 0.
14. Asking for larger units changes nothing, and every exact report reads as before.
15. Adding a period to a running statement takes time in proportion to that period (amortized), however
    much has been joined already, and has the same answers and refusal as a join.

## Other rules
- Groups have one level: a group holds no other groups, and an owner is in one group.
- The saving is the sum of the groups' peaks less the shared peak.
- A moment is one accepted gain, release, batch or close, in the order of the calls.
- The same owner's name in two groups is two owners. A batch can move an amount from one to the other.
- The first period starts at step 0, with no time, and each later one at the step and time of a close.
  Its peaks start there too, with what's held as their shares. With nothing held, the shared peak is 0
  there.
- A name that has held nothing in the period reads as 0, and such a group's peak is at step 0.
- A statement of the open period ends at the current step, with no time. Taking one isn't a step.
- A join is refused, giving both steps, unless the second statement starts at the step where the first
  ends. Their times aren't compared.
- After a close, a tracker's memory is in proportion to the owners and groups that hold something.
  Within a period, a group may keep the room that its largest crowd needed.
- An amount of 0 and an empty batch are accepted, and count as a step. A refused update doesn't count.
- In a list, equal amounts go by group and then by owner, comparing bytes.
- If a batch leaves several owners short, the refusal names one: the first listed, in the first
  listed group that has any. Each is listed by its first change, even if that's a gain. A shortfall
  is reported ahead of a total that's too large.
