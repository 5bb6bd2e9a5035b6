# whoheld
Knowing that memory, connections or floor space peaked is of little use unless you know who held it
then. This Stet package tracks a total that many owners share, and remembers each owner's share at the
highest moment. You report gains and releases by owner, with the owners arranged in groups. It gives you
the breakdown at the peak, each group's own peak, and how much capacity sharing saved.

Updates stay cheap because nothing is copied at a new record. An owner's old amount is only saved when it
first changes afterward.

## Getting started
Add the package to your project with `stet add PATH/TO/THIS/FOLDER local/whoheld`, and then make a
`Tracker` and tell it what happens. This program prints the lines below it.

```stet
import local/whoheld { Tracker }

fn main() {
  var memory = Tracker()
  memory.gain("web", "cache", 30)  // A group, an owner in it, and an amount.
  memory.gain("jobs", "backup", 50)

  // These happen at once, so the total goes from 80 to 70, and is never 120.
  memory.apply([:gain("web", "cache", 40), :release("jobs", "backup", 50)])

  Console.print("peak {memory.peak.amount} at step {memory.peak.when.step}")
  for share in memory.shares_at_peak() { Console.print("  {share.owner} held {share.amount}") }
  for row in memory.group_peaks() { Console.print("{row.group} alone needs {row.peak.amount}") }
  Console.print("sharing saved {memory.saved_by_sharing()}")
}
```
```text
peak 80 at step 2
  backup held 50
  cache held 30
web alone needs 70
jobs alone needs 50
sharing saved 40
```

demo/main.stet is a longer example, with times and a refusal. Build it with
`stet build demo/main.stet -o tmp/demo`, and run `tmp/demo`. Before you ship a program of your own, read
[Limits](#limits).

## Updates and reports
| Call on a tracker | What it does |
|-|-|
| `gain(group, owner, amount, time?)` | Adds to what an owner holds. |
| `release(group, owner, amount)` | Takes from what an owner holds. |
| `apply(changes, time?)` | Makes a batch of changes at one moment, or refuses them all. |
| `total`, `group_total(group)`, `held(group, owner)` | Give what's held now. |
| `peak`, `group_peak(group)` | Give the highest `amount`, and `when` it was first reached. |
| `shares_at_peak()`, `shares_at_group_peak(group)` | List who held that peak, largest first. |
| `held_at_peak(group, owner)`, `held_at_group_peak(group, owner)` | Give one owner's share of it. |
| `group_peaks()` | Lists each group's own peak, highest first. |
| `saved_by_sharing()` | Gives the sum of the groups' peaks, less the shared peak. |

Groups and owners need no registering. To compare owners' own peaks, give each its own group.

Each accepted update is one `step`, counted from 1 in the order of the calls. If you pass a `time`, a peak
keeps that too. A batch is judged only by its end result, so an amount can move between owners without
setting a false record.

A refused update changes nothing, and isn't a step. It fails with `:not_held`, which says who was short and
by how much, or with `:total_too_large` if nobody is short but the total wouldn't fit in an Int.

## Periods and statements
A tracker's peaks, shares and saving are those of its open period, which is all time if you never close
one. For peaks by the day or the month, close each period and keep its statement.

```stet
import local/whoheld { Statement, Tracker }

fn main() {
  var memory = Tracker()
  memory.gain("web", "cache", 30)
  memory.gain("jobs", "backup", 50)
  memory.release("jobs", "backup", 50)
  monday = memory.close_period()

  memory.gain("web", "cache", 40)  // It still has Monday's 30.
  tuesday = memory.close_period()

  show("Monday", monday)
  show("Tuesday", tuesday)
  show("Both", monday.join(tuesday))
}

fn show(title: Str, statement: Statement) {
  Console.print("{title}: peak {statement.peak.amount}, saved {statement.saved_by_sharing()}")
  for row in statement.parts_at_peak() { Console.print("  {row.group} held {row.amount}") }
}
```
```text
Monday: peak 80, saved 0
  jobs held 50
  web held 30
Tuesday: peak 70, saved 0
  web held 70
Both: peak 80, saved 40
  jobs held 50
  web held 30
```

| Call | What it does |
|-|-|
| `tracker.close_period(time?)` | Ends the open period, as one step, and returns its statement. |
| `tracker.statement_so_far()` | Returns a statement of the open period, up to the current step. It changes nothing, and isn't a step. |
| `tracker.period_start` | Says when the open period started. |
| `statement.start`, `statement.end` | Give a `step` and any `time`. A statement so far ends with no time. |
| `statement.parts_at_peak()` | Lists each group's part of the shared peak, largest first, without zeros. |
| `statement.join(next)` | Returns the statement that one long period would have given. It can be joined again. |
| `statement.extend(next)` | Makes that join in place, with the same answers and refusal. A refusal changes nothing. |

A statement also has the reports in the first table, from `peak` down, in the same orders. Only its own
`extend` changes it, and two statements can be compared with `==`.

Closing changes nobody's holdings. The next period starts at that step and time, and so do its peaks, with
what's held as their shares. A group that holds nothing then reads as never used.

A join fails with `NotAdjacent { first_ends, second_starts }` unless the second statement starts at the
step where the first ends. Their times aren't compared.

To keep a running statement, such as the year so far, use `extend`.

```stet
import local/whoheld { Tracker }

fn main() {
  var memory = Tracker()
  var year = memory.statement_so_far()  // It starts with no steps.
  for hour in 1..=8760 {
    memory.gain("job {hour}", "worker", hour)
    memory.release("job {hour}", "worker", hour)
    year.extend(memory.close_period())
  }

  Console.print("peak {year.peak.amount}, among {year.group_peaks().size} groups")
}
```
```text
peak 8760, among 8760 groups
```

To keep the running statement as it stands, copy it, as in `january = copy year`.

## Larger units
For a bill or a chart, `statement.in_units(unit)` reads any statement in whole units that still add up.
It returns an `InUnits`, which has the peak, the owners' shares and the groups' parts.

```stet
import local/whoheld { Tracker }

fn main() {
  var memory = Tracker()
  memory.gain("web", "cache", 30_400)
  memory.gain("web", "api", 24_900)
  memory.gain("jobs", "backup", 50_300)

  report = memory.close_period().in_units(1000)
  Console.print("peak {report.peak} kB")
  for share in report.shares { Console.print("  {share.owner} held {share.amount}") }
  for row in report.parts { Console.print("  all of {row.group} held {row.amount}") }
}
```
```text
peak 106 kB
  backup held 50
  cache held 31
  api held 25
  all of web held 56
  all of jobs held 50
```

The peak is rounded to the nearest whole unit, and a half goes up. It's divided among the groups, and each
part is then divided among its owners. So the parts add up to the peak, and each part is the sum of its
owners' figures.

To divide a figure, the amounts are rounded down, and those with the largest remainders go up until they
add up to it, as cache's 30.4 does above. Of equal remainders, the one that's earlier in the exact list
goes first. Rows keep the order of the exact lists, even where a later figure is then higher, and those
that come to 0 are left out.

## Sharing a tracker
If several callers update one tracker, as in a server, put it behind a locked port, and not in
`shared_state`. The port's methods edit it in place, one caller at a time.

```stet
import cores
import local/whoheld { Amount, Refusal, Tracker }

locked port Memory = Meter

port type Meter { tracker: Tracker = Tracker() }

pub fn Meter.gain(edit self, group: Str, owner: Str, amount: Amount) fails Refusal {
  @tracker.gain(group, owner, amount)
}

pub fn Meter.peak(self) -> Amount { @tracker.peak.amount }

fn main() {
  with Memory = Meter {} {
    // Four callers at once. In a server, this is the call that starts it.
    cores.each(4, caller => for n in 0..250_000 { Memory.gain("caller {caller}", "job {n}", 1) })
    Console.print("peak {Memory.peak()}")
  }
}
```
```text
peak 1000000
```

Add a method for each call that you need. Have it return figures or a statement, since returning the
tracker would copy it.

## Cost
A gain or a release takes constant time (amortized), and a batch takes time in proportion to its size. A
breakdown visits the owners and sorts them, and so do closing, taking a statement and reading one in larger
units. A statement has its own copy of each peak's shares, and reading one owner's share from it takes
constant time. `extend` takes time in proportion to the period that's added (amortized), however much has
been joined already.

Owners who hold nothing and have no share in a peak are forgotten, at once or when their group next runs
out of room, so memory doesn't grow as owners come and go. Closing forgets the owners and groups that hold
nothing, and leaves the tracker about as small as a new one with the same holdings.

These times are for a busy server's day of 50 million updates, with every report read 25 times, on a shared
machine where a cache miss takes 170 ns. The whole program peaks at 34 MB.

| Owners | An update | All the reports, once |
|-|-:|-:|
| Up to 100,000 sessions that come and go, in 200 groups | 120 ns | 20 ms |
| 1,000 that stay, each in its own group | 40 ns | 0.3 ms |

Closing a period with two million shares takes about 0.3 s, and so does reading that many in larger units.
A year of hours with 100 new groups in each, kept as one running statement, takes 0.4 s.

## Limits
### Numbers and times
- An `Amount` is an Int that isn't negative, and a `Unit` is one that's at least 1. Any other number
  panics, so check one from outside with `Amount.of(n)` or `Unit.of(n)`.
- The total has to fit in an Int, or the update is refused.
- An update or a close panics if the tracker has already counted 2^56 steps.
- A `time` is only a label, so changes that are simultaneous have to go in one batch.
- In larger units, every figure is less than a unit from its exact amount, but it needn't be the nearest,
  and equal amounts can get different figures.

### Statements
- Statements and trackers are kept in memory and have no saved form, so neither outlasts its program.
- **A join can't tell statements from different trackers apart,** since it only checks their steps. If
  those happen to meet, the result means nothing.
- A join copies the shares that it keeps from both statements, so `year = year.join(hour)` gets slower as
  the year grows. `extend` only copies those that it takes from the new period.

### Speed and memory
- Updates are fastest for names of up to 16 bytes and owners who hold less than 2^32, and in a large group
  such an owner takes about 50 bytes. Longer names and larger amounts work too, but are kept in a slower map.
- Until a period is closed, each group may keep the room that its largest crowd needed. A group that has
  held anything is kept until then too, at about 350 bytes, since its peak is part of the answer.

### Several callers
- **Don't keep a tracker in `shared_state`,** which Stet recommends for a server's state. It copies the
  whole tracker at every change. With a million owners, 1,000 gains take 2.6 s there, against 0.2 ms on a
  plain tracker, and 0.3 ms behind a locked port, apart from any wait for the lock.
- Behind a locked port, other callers wait while a method makes a list of shares or a statement.
- A panic in a port's method that edits ends the whole process, so check a number from outside with
  `Amount.of(n)` before the call.

### Proving and shipping your own code
Your program can be proved and released as usual, or your package published, and its own claims can rest
on this package's. You may meet these limits on the way.
- `stet add` counts some fifty unproved guards, because it doesn't use the claims that rule them out. Only
  five remain once those are proved. They check additions for overflow, which no real run could reach: two
  count a table's owners and arrivals, and three add up a batch in 128 bits.
- Code that makes updates or closes a period can't be under `must not panic`, because of the limit on
  steps. Nor can code that asks a tracker for a list of shares or a statement, since Stet won't use the
  package's claims to rule out the checks in those. Every other call can be.
- Under `must only panic explicitly`, Stet won't use the package's claims to rule out one of your own
  run-time checks, such as that `peak.amount - total` is an `Amount`. Write
  `Amount.of(n) else panic("why")` there, or `proved require` in place of a `require`.
- A library that you build for another language may have to copy figures into records of its own. One for
  Python, Rust or Go can't export a `Peak`, and Python refuses `Share`, `InUnits` and most of the other
  records too. C, JavaScript and Wasm accept them.

## What's proved
Stet proves the following of the code that the public calls run, for any names and amounts. The claims are
in whoheld.stet, core/statement.stet, core/rounding.stet and proved.stet.
- After any series of updates and closes, the peak is the period's highest total, counting what was
  carried in, at the earliest step that reached it, and each owner's share is what it held at that
  step. The same goes for each group's own peak, and for the period's statement, closed or so far. A
  peak keeps the time that was given to the update or close that set it.
- An exact breakdown lists just the owners who held something then, once each, and adds up exactly to its
  peak. That goes for a tracker's and for any statement's.
- A statement's exact parts list just the groups that held some of the peak, once each. Each part is the
  sum of its owners' shares, and the parts add up exactly to the peak.
- In larger units, the peak is the nearest figure, with a half going up. The shares add up exactly to
  it, and so do the parts. Each group's part is exactly the sum of its owners' figures. Every figure is
  less than a unit from its exact amount. A row that's left out counts as 0 in all of that, and no row
  is repeated or 0. Each listed part is the nearest figure whenever the parts' nearest figures add up
  to the peak, and each listed share is whenever those of its group add up to the part.
- Closing is one step, and changes nobody's holdings. Its statement runs from the period's start to
  that step and time, where the next period starts.
- A tracker's statements, joined in order, have the same start, end, peaks and shares as one long
  period with an empty batch in place of each close inside it. `a.join(b).join(c)` and
  `a.join(b.join(c))` agree on all of those too.
- A join is refused exactly when the steps don't meet, and gives both.
- `extend` leaves a statement with the start, end, peaks and shares that a join gives. It's refused
  in the same way, and then changes nothing.
- An update changes each owner's amount by its gains less its releases, and changes nobody else's. A
  batch's peaks, and whether it's accepted, depend only on its end result.
- An update is refused exactly when it would leave an owner with less than nothing, or the total too
  large for an Int. It then changes nothing.
- A refusal's reason is true: the owner that it names is short by just that much, and
  `:total_too_large` is only given if nobody is short.
- `group_peaks` has the peak of each group that held anything in the period, once each. The saving is their
  sum less the shared peak, and is never negative.
- A tracker doesn't store a group that has held nothing in the open period, even if an update named it.
- A new tracker holds nothing, and all its peaks are 0.
- No sum overflows and no index is out of range, apart from the count of steps and the five
  additions under [Limits](#limits), which are checked as the program runs.

These rest on claims in core/, which are proved too. Those say that forgetting an idle owner,
rebuilding a table and moving an owner to the map change no answer, and that a batch which can't be
made in order is undone exactly.

The proofs take the claims of Stet's own library as given, such as those of Map and the sorts. They're
about calls that return, and put no limit on time or memory.

## What's only tested
- The order of the lists is only tested. So are a refusal's wording, and which owner it names if several
  are short.
- In larger units, only tests show which rows are rounded the other way when the nearest figures don't
  add up.
- Tests show that `==` holds between a joined statement, an extended one and the long period's.
- Tests show that updates stay cheap with 100,000 owners or groups, even if their names are long or all
  have one hash, and every gain sets a record. That catches an update which visits every owner, and not a
  small slowdown. They also show that `extend` stays cheap, however much has been joined. The times above
  are measured by hand.
- Tests show that memory doesn't grow as owners come and go, and that closing gives it back. They don't see
  a list's spare capacity, so real memory is measured by hand.
- Scripts show that a program or a package which imports this one can be shipped, whichever calls it makes,
  within the limits above. They ship the examples on this page too, and check what those print.

The tests also compare the package with a model that copies every moment, and with the plain version that
it had before it was tuned.

## Changing the package
[MAINTAINING.md](MAINTAINING.md) says where the code and its checks are, and how to run the benchmarks.
