# Reviews

## 2027-01-09, of 25bf7d8
One bug: some programs that import the package can't be released. I found no wrong answer.

### What I tried
All of it was from a new program outside the project, with the package added as README.md says.
- 3.4 million random calls, against a model in Python that copies the holdings at each record. They had
  many ties, refused and out-of-order batches, closes, joins, units up to 2^63 - 1, amounts around 2^32
  and 2^63, and names that are empty, hold NUL or non-ASCII, or are around 8 and 16 bytes. Every list,
  order, time and refusal matched, and each joined statement was `==` to the long period's.
- A period of more than 2^32 steps, a million owners with short names and with long ones, a million
  groups, and a batch of three million changes that lists its releases first. Nothing panicked or was
  slow. With 20 million owners coming and going, memory stayed under 15 MB.
- Releasing programs that have each kind of `must` line or claims of their own, that encode an
  `InUnits` as bytes and JSON, and that share a tracker between tasks. That found the bug below.

### Bugs
**1. A program that reads one owner's or one group's figure from a tracker, under `must not panic`,
can't be released.**

Input, in a new program (`stet new DIR tool`, with its sample source and tests removed):
```stet
// src/main.stet
import local/whoheld { Tracker }
import ./report

fn main() {
  var memory = Tracker()
  memory.gain("web", "cache", 30)
  Console.print("{report.cache(memory)}")
}
```
```stet
// src/report.stet
must not panic

import local/whoheld { Tracker }

pub fn cache(memory: Tracker) -> Int { memory.held("web", "cache") }
```
The right answer: `stet prove` and `stet release` end with status 0, and the program prints 30. Rule 8
in NOTES.md says that an importer can be released whichever calls it uses. Under `must not panic`, it
and README.md except only updates, closing, and asking a tracker for a list of shares or a statement.
report.stet does none of those.

What it did: `stet prove` ends with NOT READY and status 3, and `stet release` fails with status 1:
```text
src/report.stet:5:47: error: unproved: `held` may panic, and `must not panic` covers everything that
this code calls. It reaches an unproved guard at deps/local.whoheld/core/groups.stet:69, and 2 other
places that may panic.
```
Neither `--thorough` nor `stet prove deps` helps. A plain build prints 30.

Each of five calls fails this way alone: a tracker's `held`, `held_at_peak`, `held_at_group_peak`,
`group_total` and `group_peak`. Its `peak`, `total`, `group_peaks()` and `saved_by_sharing()` can be
released there, and so can every call on a statement.

### For the owner to decide
README.md or NOTES.md names each of these gaps, so I don't count them as bugs. Each could hurt a user.
1. **In larger units, the shares and the parts can disagree by any amount.** NOTES.md's open question 2
   shows a difference of 1, but it grows with the number of owners. Give web and jobs 1,000 owners each,
   all holding 400,000. In units of 1,000,000, the parts are jobs 400 and web 400, but the shares give
   800 to the owners in jobs and none to those in web. Ties go by name, so a bill by owner would fall
   on jobs in every such period.

   Three owners are enough for the lists to name different groups. With web/cache 450, jobs/a 300 and
   jobs/b 300, in units of 1,000, the only share is web/cache 1, and the only part is jobs 1.
2. **Joining many periods one after another takes quadratic time, if groups come and go.** Close a
   period every hour for a year. In each, 100 new jobs gain and release, each in its own group, as
   README.md suggests for comparing owners. `year = year.join(hour)` over those 8,760 statements took
   610 s. Joining them in pairs, and then pairs of pairs, gave an equal statement in 3 s. README.md says
   that a join copies what it keeps, but doesn't warn of this.
3. **Statements from different trackers join without warning, if their steps meet.** On two trackers,
   web/cache gains 30 and 50, and each is closed. The first's statement joins the second's next one, and
   shows a peak of 50 at step 2. You've accepted this already. It would happen every time with a memory
   tracker and a connection tracker that get the same number of updates.
