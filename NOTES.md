# Notes

## Open questions about the spec
- **Can a group hold other groups?** Taken as no. There's one level, and an owner is in one group.
- **What is sharing compared with?** Taken as giving each group a capacity of its own, so the saving
  is the sum of the groups' peaks less the shared peak.
- **What is a moment?** Taken as one accepted gain, release or batch, in the order of the calls.
- **Does "judged only by its end result" cover refusals as well as peaks?** Taken as yes, so a batch
  may list a release before the gain that pays for it.

## Rules that must always hold
1. The breakdown shows what each owner really held at the highest moment, whatever happened since.
2. The shares at a peak add up exactly to that peak.
3. A tie keeps the earliest moment.
4. A batch is judged only by its end result.
5. Releasing more than an owner holds is refused, and changes nothing.
6. A group's peak is the most that it ever held, whatever the other groups were doing.
7. An update stays cheap, however many owners there are, whatever their names, and however often the
   record is broken.

## Other rules
- The same owner's name in two groups is two owners. A batch can move an amount from one to the other.
- Before anything is held, every peak is 0, at step 0. A name that was never used reads as 0.
- An amount of 0 and an empty batch are accepted, and count as a step. A refused update doesn't count.
- In a list, equal amounts go by group and then by owner, comparing bytes.
- If a batch leaves several owners short, the refusal names one: the first listed, in the first
  listed group that has any. Each is listed by its first change, even if that's a gain. A shortfall
  is reported ahead of a total that's too large.
