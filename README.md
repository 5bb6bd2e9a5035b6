# whoheld
A Stet package that tracks a total which many owners share, such as memory, connections or floor
space, and remembers who held it at its highest moment. It copies nothing at a new record: an
owner's old amount is saved only when it first changes afterward.

Add it to your project with `stet add PATH/TO/THIS/FOLDER local/whoheld`.

```stet
import local/whoheld { Tracker }

fn main() {
  var memory = Tracker()
  memory.gain("web", "cache", 30)  // A group, an owner in it, and an amount.
  memory.gain("jobs", "backup", 50)

  // These happen at once, so the total goes from 80 to 70, and is never 120.
  memory.apply([:gain("web", "cache", 40), :release("jobs", "backup", 50)])

  Console.print("peak {memory.peak.amount} at step {memory.peak.when.step}")
  for share in memory.shares_at_peak() { Console.print("  {share.owner} held {share.amount}") }
  for row in memory.group_peaks() { Console.print("{row.group} alone needs {row.peak.amount}") }
  Console.print("sharing saved {memory.saved_by_sharing()}")
}
```
```text
peak 80 at step 2
  backup held 50
  cache held 30
web alone needs 70
jobs alone needs 50
sharing saved 40
```
demo/main.stet is a longer example, with times and a refusal. Build it with
`stet build demo/main.stet -o tmp/demo`, and run `tmp/demo`.

## Calls
| Call | What it does |
|-|-|
| `gain(group, owner, amount, time?)` | Adds to what an owner holds. |
| `release(group, owner, amount)` | Takes from what an owner holds. |
| `apply(changes, time?)` | Makes a batch of changes at one moment, or refuses them all. |
| `total`, `group_total(group)`, `held(group, owner)` | What's held now. |
| `peak`, `group_peak(group)` | The highest `amount`, and `when` it was first reached. |
| `shares_at_peak()`, `shares_at_group_peak(group)` | Who held that peak, largest first. |
| `held_at_peak(group, owner)`, `held_at_group_peak(group, owner)` | One owner's share of it. |
| `group_peaks()` | Each group's own peak, highest first. |
| `saved_by_sharing()` | The sum of the groups' peaks, less the shared peak. |

- Groups and owners need no registering. To compare owners' own peaks, give each its own group.
- An `Amount` is an Int that isn't negative. A negative one panics, so check a number from outside
  with `Amount.of(n)`.
- Each accepted call is one `step`, counted from 1. If you pass a `time`, a peak keeps that too. It's
  only a label, so changes that are simultaneous have to go in one batch.
- A refused call fails with `:not_held`, which says who was short and by how much, or with
  `:total_too_large` if the total wouldn't fit in an Int.

## Cost
A gain or a release takes constant time (amortized), and a batch takes time in proportion to its
size. A breakdown visits the owners and sorts them. Owners who hold nothing and have no share in a
peak are forgotten as new ones join their group, so memory doesn't grow with the length of a run.
Groups are kept for good, since their peaks are part of the answer.

| Owners | A gain that sets a record | A batch of two | The whole breakdown |
|-:|-:|-:|-:|
| 1,000 | 40 ns | 300 ns | 0.2 ms |
| 1,000,000 | 140 ns | 650 ns | 0.3 s |

To time your own machine, build with `stet build bench/main.stet -o tmp/bench`, and run
`tmp/bench 1000`.

## What's proved
- After any series of updates, the peak is the highest total that there has been, at the earliest
  step that reached it, and each owner's share is what it held at that step. The same goes for each
  group's own peak (proved.stet).
- A breakdown lists just the owners who held something then, and adds up exactly to its peak.
- An update changes each owner's amount by its gains less its releases. A batch's peaks, and whether
  it's accepted, depend only on its end result.
- An update is refused exactly when it would leave an owner with less than nothing, or the total too
  large for an Int. It then changes nothing.
- `group_peaks` has the peak of each group that ever held anything. The saving is the sum of the
  groups' peaks less the shared peak, and is never negative.
- No sum of amounts overflows.

The order of the lists, the details in a refusal and the costs above are only tested. The tests also
compare the package with a model that copies every moment. That the count of steps stays within 2^56
is checked at run time.
