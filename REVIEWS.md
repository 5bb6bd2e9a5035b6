# Reviews

## 2027-01-09, of 25bf7d8
One bug: some programs that import the package can't be released. I found no wrong answer.

### What I tried
All of it was from a new program outside the project, with the package added as README.md says.
- 3.4 million random calls, against a model in Python that copies the holdings at each record. They had
  many ties, refused and out-of-order batches, closes, joins, units up to 2^63 - 1, amounts around 2^32
  and 2^63, and names that are empty, hold NUL or non-ASCII, or are around 8 and 16 bytes. Every list,
  order, time and refusal matched, and each joined statement was `==` to the long period's.
- A period of more than 2^32 steps, a million owners with short names and with long ones, a million
  groups, and a batch of three million changes that lists its releases first. Nothing panicked or was
  slow. With 20 million owners coming and going, memory stayed under 15 MB.
- Releasing programs that have each kind of `must` line or claims of their own, that encode an
  `InUnits` as bytes and JSON, and that share a tracker between tasks. That found the bug below.

### Bugs
**1. A program that reads one owner's or one group's figure from a tracker, under `must not panic`,
can't be released.**

Input, in a new program (`stet new DIR tool`, with its sample source and tests removed):
```stet
// src/main.stet
import local/whoheld { Tracker }
import ./report

fn main() {
  var memory = Tracker()
  memory.gain("web", "cache", 30)
  Console.print("{report.cache(memory)}")
}
```
```stet
// src/report.stet
must not panic

import local/whoheld { Tracker }

pub fn cache(memory: Tracker) -> Int { memory.held("web", "cache") }
```
The right answer: `stet prove` and `stet release` end with status 0, and the program prints 30. Rule 8
in NOTES.md says that an importer can be released whichever calls it uses. Under `must not panic`, it
and README.md except only updates, closing, and asking a tracker for a list of shares or a statement.
report.stet does none of those.

What it did: `stet prove` ends with NOT READY and status 3, and `stet release` fails with status 1:
```text
src/report.stet:5:47: error: unproved: `held` may panic, and `must not panic` covers everything that
this code calls. It reaches an unproved guard at deps/local.whoheld/core/groups.stet:69, and 2 other
places that may panic.
```
Neither `--thorough` nor `stet prove deps` helps. A plain build prints 30.

Each of five calls fails this way alone: a tracker's `held`, `held_at_peak`, `held_at_group_peak`,
`group_total` and `group_peak`. Its `peak`, `total`, `group_peaks()` and `saved_by_sharing()` can be
released there, and so can every call on a statement.

### For the owner to decide
README.md or NOTES.md names each of these gaps, so I don't count them as bugs. Each could hurt a user.
1. **In larger units, the shares and the parts can disagree by any amount.** NOTES.md's open question 2
   shows a difference of 1, but it grows with the number of owners. Give web and jobs 1,000 owners each,
   all holding 400,000. In units of 1,000,000, the parts are jobs 400 and web 400, but the shares give
   800 to the owners in jobs and none to those in web. Ties go by name, so a bill by owner would fall
   on jobs in every such period.

   Three owners are enough for the lists to name different groups. With web/cache 450, jobs/a 300 and
   jobs/b 300, in units of 1,000, the only share is web/cache 1, and the only part is jobs 1.
2. **Joining many periods one after another takes quadratic time, if groups come and go.** Close a
   period every hour for a year. In each, 100 new jobs gain and release, each in its own group, as
   README.md suggests for comparing owners. `year = year.join(hour)` over those 8,760 statements took
   610 s. Joining them in pairs, and then pairs of pairs, gave an equal statement in 3 s. README.md says
   that a join copies what it keeps, but doesn't warn of this.
3. **Statements from different trackers join without warning, if their steps meet.** On two trackers,
   web/cache gains 30 and 50, and each is closed. The first's statement joins the second's next one, and
   shows a peak of 50 at step 2. You've accepted this already. It would happen every time with a memory
   tracker and a connection tracker that get the same number of updates.

## 2027-01-09, of dd94db5
One new bug: a package that's built on this one can't be published. I found no wrong answer. The code
hasn't changed since the review above, so its bug is still open.

### What I tried
That review imported the package into a native command, so I tried other importers and builds, all from
outside the project.
- 354,000 random calls against a new model in Python, with up to 30,000 owners. They had long runs of
  ties, batches of thousands of changes, closes, joins and units, amounts around 2^32, 2^53 and 2^63,
  and names that sort differently in UTF-8 and UTF-16. Every list, order and refusal matched, in a plain,
  `--dev`, `--min`, released, JavaScript and Wasm build, and through a Python wheel.
- The time of updates, refusals, undone batches and small reports, with 1,000 owners and with 300,000,
  natively and in JavaScript and Wasm. None grew in proportion to the owners.
- Releasing a web page that keeps a tracker, and an HTTP server that does. With eight callers gaining,
  releasing and closing at once, for 16,000 requests, the server's steps, total and shares all added up.
- Libraries for other languages, and a Stet package on top of this one. That found the bug below.
  Publishing whoheld itself works.

I couldn't try `stet verify` or a phone app's model, which this copy of Stet lacks.

### Bugs
**1. A package that updates a tracker can't be published, and adding it to a program ends with NOT
READY.**

Input: run `stet new meter package empty`, and in that folder add whoheld as README.md says, and write:
```stet
// meter.stet
pub module

import local/whoheld { Refusal, Tracker }

pub fn peak_of(size: u32) -> Int fails Refusal {
  var memory = Tracker()
  memory.gain("web", "cache", size)
  memory.peak.amount
}
```
Then run `stet publish ../site meter 1.0.0` there, or `stet add ../meter local/meter` in a new program.

The right answer: both end with status 0. SPEC.md asks for a package that others import, and rule 8 in
NOTES.md says that an importer ships with the ordinary commands, whichever calls it uses. meter.stet has
no `must` line, so none of the accepted limits applies.

What it did: `stet prove --thorough`, `stet prove deps` and `stet release` pass in meter. But
`stet publish` fails with status 1, and 11 errors in whoheld's files:
```text
deps/local.whoheld/core/group.stet:54:3: error: unproved: This arithmetic may overflow, and `must only
panic explicitly` covers it. This is in package `local/whoheld`. Its author needs to fix it.
…
Nothing was written. There's no grant that would allow this, so its users' builds would reject it.
publish: FAILED.
```
`stet add` prints the same errors and ends with NOT READY and status 3, even if the program already has
whoheld. It does install meter, and that program can then be proved and released, and prints 30.

Each of `gain`, `release`, `apply`, `close_period` and `statement_so_far` stops `stet publish` alone. A
package that only reads `peak`, `held`, `shares_at_peak`, `group_peaks` or `saved_by_sharing` can be
published. So can one built on a small package of mine, which has the same `must` line and guards that
need its claims.

### For the owner to decide
You could fairly accept these, so I don't count them as bugs. README.md mentions neither.
1. **A library for Python, Rust or Go can't take or return most of the package's records.** In
   meter.stet above, write `export fn`, and return `memory.peak` as a `Peak`. Then
   `stet release --lib python meter.stet -o dist` fails with "Its result has Peak, which isn't pub, or is
   in a private module", and so do `rust` and `go`. It passes for C, JavaScript and Wasm. Python also
   refuses `Amount`, `When`, `Change`, `Share`, `GroupPeak`, `GroupPart`, `InUnits`, `Unit` and
   `NotAdjacent`. An alias doesn't help, so the importer has to copy the figures into types of its own.
2. **In `shared_state`, an update takes time in proportion to the owners.** Stet's guide recommends that
   library for a server's state, and it copies a tracker at every change. With a million owners in 200
   groups, 1,000 gains took 3.2 s there, against 0.2 ms on a plain tracker. With 100,000 they took 0.2 s.
   The library does log a warning. My server kept its tracker in a `locked type` instead.
