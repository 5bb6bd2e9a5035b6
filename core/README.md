# A map of core/
Users only import whoheld.stet. This folder has what's behind it, and proofs/ has each module's lemmas.

## The layers that an update passes through
Each layer adds one thing, and hands the change to the next.

| Layer | File | What it adds |
|-|-|-|
| `Tracker` | ../whoheld.stet | The step, the shared total and its peak, the open period and the refusals. |
| `Groups` | groups.stet | Finds a group by its name, and adds it when it first holds something. shortcuts.stet finds most names faster than the Map behind it. |
| `Group` | group.stet | The group's total and its own peak. It chooses which way of changing an owner to try. |
| `Owners` | owners.stet | Keeps a group's only owner without allocating, and starts a crowd for a second. |
| `Crowd` | crowd.stet | Keeps each owner in the table, or in a Map if its name or amount doesn't fit there. It decides when to sweep out idle owners, and when to rebuild the table. |
| `Table` | table.stet | A hash table with each owner in 32 bytes, name and all. name.stet packs the names. |
| `Holding` | holding.stet | One owner's amount and its shares of both peaks. This is where an old amount is saved, at its first change after a record. |

## Three ways to change an owner
`Owners` and `Crowd` have all three.

| Method | Use it | It may add, move or forget an owner | If it changes nothing |
|-|-|-|-|
| `change_quickly` | First, since it's inlined, and handles nearly every change to an owner who is already there. | It only forgets one, and only with `may_forget`. | That's no refusal, so go on to one of the others. |
| `change` | When the change won't have to be taken back. | Yes. | The owner is short. |
| `change_in_place` | When `undo` may have to take the change back exactly. | No. | The owner is short, or would have to be added or moved. |

So `Group.gain` and `Group.release` try `change_quickly` and then `change`. `Group.change_in_place`, which
`Groups.change_in_place` calls, tries `change_quickly` without `may_forget` and then `change_in_place`.
All three end in `Table.change` or `Holding.change`, which edit an owner who has already been found.

None of them looks for a new peak, since a change may be only part of a batch. `end_update` does that.

## Two ways to make a batch
`Tracker.apply` tries in_order.stet first. That makes the changes one after another with
`change_in_place`, and leaves until the end any gain that can't be made in place. If a release can't be
made, or the total gets too large on the way, it undoes them and gives up.

by_nets.stet then decides. It has batch.stet add up what each owner gains in all, refuses the batch if it
has to, and otherwise makes it with `change_all`, which calls `change` once for each owner.

## Reports and periods
| File | What it does |
|-|-|
| peak.stet | Defines amounts, steps and peaks, and says when a total is a new record. |
| breakdown.stet, listing.stet | The first visits a tracker's owners for their shares of a peak, and the second sorts them. |
| snapshot.stet | Copies out what one group's owners held at one moment. |
| statement.stet | Keeps a period's snapshots, gives its exact reports, and joins it to the next. |
| rounding.stet | The part of the statement's module that reads it in larger units. |
| units.stet, rows.stet | The first divides a rounded figure among rows. The second says what a row is, so that the same code serves parts and shares. |
| carry.stet | Builds a new period's groups from what's held at a close. |
