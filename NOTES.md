# Notes

## Open questions about the spec
1. Does rule 8 cover a program that says `must not panic`? Today it can't make updates, since one
   panics after 2^56 steps. A new refusal for that would break each caller's `match`.
2. Does rule 8 cover a program that, under `must only panic explicitly`, needs the package's claims
   to rule out a run-time check of its own? Today it has to be reworded as README.md says. Stet
   doesn't let an importer's checks use claims that rest on a `proved require`, as the updates' do.
3. Should a group give memory back once a crowd has left it? Today it may keep that room, which
   spares updates the work of shrinking. Many groups that each have one busy spell then take the sum
   of those spells.

## Rules that must always hold
1. The breakdown shows what each owner really held at the highest moment, whatever happened since.
2. The shares at a peak add up exactly to that peak.
3. A tie keeps the earliest moment.
4. A batch is judged only by its end result. That goes for refusals as well as peaks, so a batch may
   list a release before the gain that pays for it.
5. Releasing more than an owner holds is refused, and changes nothing.
6. A group's peak is the most that it ever held, whatever the other groups were doing.
7. An update stays cheap, however many owners there are, whatever their names, and however often the
   record is broken.
8. A program that imports the package can be proved and released with the ordinary commands,
   whichever calls it uses, and with no change to its copy of the package.
9. Everything that README.md calls proved stays proved, of the code that the public calls run.

## Other rules
- Groups have one level: a group holds no other groups, and an owner is in one group.
- The saving is the sum of the groups' peaks less the shared peak.
- A moment is one accepted gain, release or batch, in the order of the calls.
- The same owner's name in two groups is two owners. A batch can move an amount from one to the other.
- Before anything is held, every peak is 0, at step 0. A name that was never used reads as 0.
- An amount of 0 and an empty batch are accepted, and count as a step. A refused update doesn't count.
- In a list, equal amounts go by group and then by owner, comparing bytes.
- If a batch leaves several owners short, the refusal names one: the first listed, in the first
  listed group that has any. Each is listed by its first change, even if that's a gain. A shortfall
  is reported ahead of a total that's too large.
