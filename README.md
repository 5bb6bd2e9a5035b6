# whoheld
A Stet package that tracks a total which many owners share, such as memory, connections or floor
space, and remembers who held it at its highest moment. It copies nothing at a new record: an
owner's old amount is saved only when it first changes afterward. For peaks by the day or the month,
close each period and keep its statement.

Add it to your project with `stet add PATH/TO/THIS/FOLDER local/whoheld`. Your program can then be
proved and released as usual, or your package published, and its own claims can rest on this one's.
`stet add` counts some fifty unproved guards, because it doesn't use the claims that rule them out.
"What's checked at run time" below has the few that remain once those are proved.

```stet
import local/whoheld { Tracker }

fn main() {
  var memory = Tracker()
  memory.gain("web", "cache", 30)  // A group, an owner in it, and an amount.
  memory.gain("jobs", "backup", 50)

  // These happen at once, so the total goes from 80 to 70, and is never 120.
  memory.apply([:gain("web", "cache", 40), :release("jobs", "backup", 50)])

  Console.print("peak {memory.peak.amount} at step {memory.peak.when.step}")
  for share in memory.shares_at_peak() { Console.print("  {share.owner} held {share.amount}") }
  for row in memory.group_peaks() { Console.print("{row.group} alone needs {row.peak.amount}") }
  Console.print("sharing saved {memory.saved_by_sharing()}")
}
```
```text
peak 80 at step 2
  backup held 50
  cache held 30
web alone needs 70
jobs alone needs 50
sharing saved 40
```
demo/main.stet is a longer example, with times and a refusal. Build it with
`stet build demo/main.stet -o tmp/demo`, and run `tmp/demo`.

## Calls
| Call | What it does |
|-|-|
| `gain(group, owner, amount, time?)` | Adds to what an owner holds. |
| `release(group, owner, amount)` | Takes from what an owner holds. |
| `apply(changes, time?)` | Makes a batch of changes at one moment, or refuses them all. |
| `total`, `group_total(group)`, `held(group, owner)` | What's held now. |
| `peak`, `group_peak(group)` | The highest `amount`, and `when` it was first reached. |
| `shares_at_peak()`, `shares_at_group_peak(group)` | Who held that peak, largest first. |
| `held_at_peak(group, owner)`, `held_at_group_peak(group, owner)` | One owner's share of it. |
| `group_peaks()` | Each group's own peak, highest first. |
| `saved_by_sharing()` | The sum of the groups' peaks, less the shared peak. |

The peaks, shares and saving are those of the open period, which is all time if you never close one.

- Groups and owners need no registering. To compare owners' own peaks, give each its own group.
- An `Amount` is an Int that isn't negative. A negative one panics, so check a number from outside
  with `Amount.of(n)`.
- Each accepted update is one `step`, counted from 1. If you pass a `time`, a peak keeps that too. It's
  only a label, so changes that are simultaneous have to go in one batch.
- A refused call fails with `:not_held`, which says who was short and by how much, or with
  `:total_too_large` if the total wouldn't fit in an Int.

Two things matter if your program has a `must` line:
- Code that makes updates or closes a period can't be under `must not panic`, because of the limit on
  steps below. Nor can code that asks a tracker for a list of shares or a statement, since Stet won't
  use the package's claims to rule out the checks in those. Every other call can be.
- Under `must only panic explicitly`, Stet won't use the package's claims to rule out one of your own
  run-time checks, such as that `peak.amount - total` is an `Amount`. Write
  `Amount.of(n) else panic("why")` there, or `proved require` in place of a `require`.

A library that you build for another language may have to copy figures into records of its own. One for
Python, Rust or Go can't export a `Peak`, and Python refuses `Share`, `InUnits` and most of the other
records too. C, JavaScript and Wasm accept them.

## Periods and statements
```stet
import local/whoheld { Statement, Tracker }

fn main() {
  var memory = Tracker()
  memory.gain("web", "cache", 30)
  memory.gain("jobs", "backup", 50)
  memory.release("jobs", "backup", 50)
  monday = memory.close_period()

  memory.gain("web", "cache", 40)  // It still has Monday's 30.
  tuesday = memory.close_period()

  show("Monday", monday)
  show("Tuesday", tuesday)
  show("Both", monday.join(tuesday))
}

fn show(title: Str, statement: Statement) {
  Console.print("{title}: peak {statement.peak.amount}, saved {statement.saved_by_sharing()}")
  for row in statement.parts_at_peak() { Console.print("  {row.group} held {row.amount}") }
}
```
```text
Monday: peak 80, saved 0
  jobs held 50
  web held 30
Tuesday: peak 70, saved 0
  web held 70
Both: peak 80, saved 40
  jobs held 50
  web held 30
```

| Call | What it does |
|-|-|
| `tracker.close_period(time?)` | Ends the open period, as one step, and returns its statement. |
| `tracker.statement_so_far()` | A statement of the open period, up to the current step. It changes nothing. |
| `tracker.period_start` | When the open period started. |
| `statement.start`, `statement.end` | Each is a `step` and any `time`. A statement so far ends with no time. |
| `statement.parts_at_peak()` | Each group's part of the shared peak, largest first, without zeros. |
| `statement.join(next)` | The statement that one long period would have given. It can be joined again. |
| `statement.extend(next)` | Makes that join in place, with the same answers and refusal. A refusal changes nothing. |

- A statement also has the reports in the first table, from `peak` down, in the same orders. Only
  its own `extend` changes it, and two can be compared with `==`.
- Closing changes nobody's holdings. The next period starts at that step and time, and so do its
  peaks, with what's held as their shares. A group that holds nothing then reads as never used.
- A join fails with `NotAdjacent { first_ends, second_starts }` unless the second statement starts at
  the step where the first ends. That's all that it checks, so **it can't tell statements from
  different trackers apart.** If their steps happen to meet, the result means nothing.
- Statements and trackers are kept in memory and have no saved form, so neither outlasts its program.

A join copies both statements, so **keep a running statement with `extend`,** which takes time in
proportion to the period that's added (amortized), however much has been joined already.
```stet
import local/whoheld { Tracker }

fn main() {
  var memory = Tracker()
  var year = memory.statement_so_far()  // It starts with no steps.
  for hour in 1..=8760 {
    memory.gain("job {hour}", "worker", hour)
    memory.release("job {hour}", "worker", hour)
    year.extend(memory.close_period())
  }

  Console.print("peak {year.peak.amount}, among {year.group_peaks().size} groups")
}
```
```text
peak 8760, among 8760 groups
```
To keep the running statement as it stands, copy it, as in `january = copy year`.

## Larger units
```stet
import local/whoheld { Tracker }

fn main() {
  var memory = Tracker()
  memory.gain("web", "cache", 30_400)
  memory.gain("web", "api", 24_900)
  memory.gain("jobs", "backup", 50_300)

  report = memory.close_period().in_units(1000)
  Console.print("peak {report.peak} kB")
  for share in report.shares { Console.print("  {share.owner} held {share.amount}") }
  for row in report.parts { Console.print("  all of {row.group} held {row.amount}") }
}
```
```text
peak 106 kB
  backup held 50
  cache held 31
  api held 25
  all of web held 56
  all of jobs held 50
```
`statement.in_units(unit)` works on any statement, and returns an `InUnits`. A `Unit` is an Int that's
at least 1. A smaller one panics, so check a number from outside with `Unit.of(n)`.

- The peak is rounded to the nearest whole unit, and a half goes up. It's divided among the groups, and
  each part is then divided among its owners. So **the parts add up to the peak, and each part is the
  sum of its owners' figures.**
- To divide a figure, the amounts are rounded down, and those with the largest remainders go up until
  they add up to it, as cache's 30.4 does above. Of equal remainders, the one that's earlier in the
  exact list goes first. Every figure is less than a unit from its exact amount, but needn't be the
  nearest, and equal amounts can get different figures.
- Rows keep the order of the exact lists, even where a later figure is then higher, and those that
  come to 0 are left out.

## Sharing a tracker
**Don't keep a tracker in `shared_state`,** which Stet recommends for a server's state. It copies the
whole tracker at every change, so with a million owners, 1,000 gains take 2.6 s there, against 0.2 ms
on a plain tracker. Put it behind a locked port, whose methods edit it in place, one caller at a time.
The same gains then take 0.3 ms, apart from any wait for the lock.
```stet
import cores
import local/whoheld { Amount, Refusal, Tracker }

locked port Memory = Meter

port type Meter { tracker: Tracker = Tracker() }

pub fn Meter.gain(edit self, group: Str, owner: Str, amount: Amount) fails Refusal {
  @tracker.gain(group, owner, amount)
}

pub fn Meter.peak(self) -> Amount { @tracker.peak.amount }

fn main() {
  with Memory = Meter {} {
    // Four callers at once. In a server, this is the call that starts it.
    cores.each(4, caller => for n in 0..250_000 { Memory.gain("caller {caller}", "job {n}", 1) })
    Console.print("peak {Memory.peak()}")
  }
}
```
```text
peak 1000000
```
- Add a method for each call that you need. Have it return figures or a statement, since returning the
  tracker would copy it. Other callers wait while it makes a list of shares or a statement.
- A panic in a method that edits ends the whole process, so check a number from outside with
  `Amount.of(n)` before the call.

## Cost
A gain or a release takes constant time (amortized), and a batch takes time in proportion to its
size. A breakdown visits the owners and sorts them, and so do closing, taking a statement and
reading one in larger units. A statement has its own copy of each peak's shares, a join copies
those that it keeps, and `extend` only copies those that it takes from the new period. Reading one owner's share from a statement takes constant time.

Owners who hold nothing and have no share in a peak are forgotten, at once or when their group next
runs out of room. So memory doesn't grow as owners come and go, but within a period each group may
keep the room that its largest crowd needed. A group that has held anything is kept until the period
is closed, at about 350 bytes, since its peak is part of the answer. Closing forgets the owners and
groups that hold nothing, and leaves the tracker about as small as a new one with the same holdings.

Updates are fastest for names of up to 16 bytes and owners who hold less than 2^32, and in a large
group such an owner takes about 50 bytes. Longer names and larger amounts work too, but are kept in
a slower map.

bench/day.stet times a busy server's day of 50 million updates, with every report read 25 times. On a
shared machine where a cache miss takes 170 ns:

| Owners | An update | All the reports, once |
|-|-:|-:|
| Up to 100,000 sessions that come and go, in 200 groups | 120 ns | 20 ms |
| 1,000 that stay, each in its own group | 40 ns | 0.3 ms |

The whole program peaks at 34 MB. To time your own machine, build with
`stet build bench/day.stet -o tmp/day`, and run `tmp/day`. bench/main.stet times each kind of call,
for a number of owners that you give it. bench/crowds.stet closes a period with two million shares,
which takes about 0.3 s, and bench/units.stet reads that many in larger units, in about the same time.
bench/year.stet runs a year of hours with 100 new groups in each, and keeps its statement, in 0.4 s.

## What's proved
These are proved of the code that the public calls run, for any names and amounts. The claims are in
whoheld.stet, core/statement.stet and proved.stet.
- After any series of updates and closes, the peak is the period's highest total, counting what was
  carried in, at the earliest step that reached it, and each owner's share is what it held at that
  step. The same goes for each group's own peak, and for the period's statement, closed or so far. A
  peak keeps the time that was given to the update or close that set it.
- An exact breakdown lists just the owners who held something then, once each, and adds up exactly to its
  peak. That goes for a tracker's and for any statement's.
- A statement's exact parts list just the groups that held some of the peak, once each. Each part is the
  sum of its owners' shares, and the parts add up exactly to the peak.
- In larger units, the peak is the nearest figure, with a half going up. The shares add up exactly to
  it, and so do the parts. Each group's part is exactly the sum of its owners' figures. Every figure is
  less than a unit from its exact amount. A row that's left out counts as 0 in all of that, and no row
  is repeated or 0. Each listed part is the nearest figure whenever the parts' nearest figures add up
  to the peak, and each listed share is whenever those of its group add up to the part.
- Closing is one step, and changes nobody's holdings. Its statement runs from the period's start to
  that step and time, where the next period starts.
- A tracker's statements, joined in order, have the same start, end, peaks and shares as one long
  period with an empty batch in place of each close inside it. `a.join(b).join(c)` and
  `a.join(b.join(c))` agree on all of those too.
- A join is refused exactly when the steps don't meet, and gives both.
- `extend` leaves a statement with the start, end, peaks and shares that a join gives. It's refused
  in the same way, and then changes nothing.
- An update changes each owner's amount by its gains less its releases, and changes nobody else's. A
  batch's peaks, and whether it's accepted, depend only on its end result.
- An update is refused exactly when it would leave an owner with less than nothing, or the total too
  large for an Int. It then changes nothing.
- A refusal's reason is true: the owner that it names is short by just that much, and
  `:total_too_large` is only given if nobody is short.
- `group_peaks` has the peak of each group that held anything in the period, once each. The saving is their
  sum less the shared peak, and is never negative.
- A tracker doesn't store a group that has held nothing in the open period, even if an update named it.
- A new tracker holds nothing, and all its peaks are 0.
- No sum overflows and no index is out of range, apart from the checks that are named below.

They rest on claims in core/, which are proved too. Those say that forgetting an idle owner,
rebuilding a table and moving an owner to the map change no answer, and that a batch which can't be
made in order is undone exactly.

The proofs take the claims of Stet's own library as given, such as those of Map and the sorts. They're
about calls that return, and put no limit on time or memory.

## What's checked at run time
- An update or a close panics if the tracker has already counted 2^56 steps.
- Five additions keep a check for overflow, which no real run could reach. Two count a table's
  owners and arrivals, and three add up a batch in 128 bits.

## What's only tested
- The order of the lists, which owner a refusal names if several are short, and a refusal's wording.
- In larger units, which rows are rounded the other way when the nearest figures don't add up.
- That updates stay cheap with 100,000 owners or groups, even if their names are long or all have
  one hash, and every gain sets a record (tests/scale.tests). That catches an update which visits
  every owner, and not a small slowdown. The times above are measured by hand.
- That `extend` stays cheap, however much has been joined (tests/scale.tests and test/scale_extend.sh).
- That memory doesn't grow as owners come and go, and that closing gives it back (tests/memory.tests).
  Those tests don't see a list's spare capacity, so real memory is measured by hand.
- That `==` holds between a joined statement, an extended one and the long period's.
- That a program or a package which imports this one can be shipped. An importer proves the
  package's claims again, by stricter rules, so `stet prove` here doesn't show that.
  `stet test --scripts` ships the examples above and the programs in importers/, three of which rest on
  the claims of updates, reports, statements and units. It also publishes a package that makes every
  call, and ships under `must not panic` every call that can be there. After changing a claim or a
  proof, run the scripts in slow/ too, from this folder. They try each call alone in those ways,
  publish a package that has a claim of its own, and prove an importer with no cache.

The tests also compare the package with a model that copies every moment, and with the plain version
that it had before it was tuned (tests/plain.tests).
