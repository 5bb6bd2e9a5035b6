// Times a busy server's day: sessions that come and go in 200 groups, and then long-lived owners
// who each have a group of their own. Standard output is the same in every run, so that two builds
// can be compared, and the times go to the log. They leave out the time to make the updates up.

import random
import whoheld { Change, Peak, Share, Tracker }

const updates_between_reports = 2_000_000
const updates_between_clock_reads = 200

// Four in five updates go to this many owners.
const busy_owners = 100

type Update = gain(Text, Text, Int, Moment) | release(Text, Text, Int) | batch(List<Change>, Moment)
type Owner { group: u32, name: Text, held: Int = 0 }

// Makes up the updates.
type Server {
  rng: random.Rng = random.new(1),
  groups: List<Text>,
  owners: List<Owner> = [],
  has_sessions: Bool,
  owner_prefix: Text,
  arrivals: Int = 0,
}

fn main() -> u8 {
  (updates, owner_prefix) = match Env.args() {
    [] => (50_000_000, "session-")
    [count] => (count.to_int() else 0, "session-")
    [count, prefix] => (count.to_int() else 0, "{prefix}")
    else => (0, "")
  }

  if updates <= 0 {
    Log.line("usage: day [UPDATES [OWNER_PREFIX]]")
    return 2
  }

  run("sessions", updates, Server { groups: services(200), has_sessions: true, owner_prefix })
  owners = List.filled_by(1000, n => Owner { group: u32(n), name: "{owner_prefix}{1_000_000 + n}" })
  run("long-lived", updates, Server {
    groups: services(1000),
    owners,
    has_sessions: false,
    owner_prefix,
  })

  0
}

fn services(count: Int) -> List<Text> { List.filled_by(count, n => "service-{n}") }

fn run(label: Str, count: Int, take server: Server) {
  var memory = Tracker(), updates = List<Update>(), refusals = 0, digest = u64(0)
  var updating = 0s, reporting = 0s
  for done in 0..count by updates_between_clock_reads {
    end = min(done + updates_between_clock_reads, count)
    wanted = sessions_wanted(done * 100_000 / count)
    updates.clear()
    for n in done..end { updates.push(server.next(wanted, Moment.from_ms(n))) }

    start = Clock.monotonic()
    for update in updates {
      record(edit memory, update) catch _ { refusals += 1 }
    }

    updated = Clock.monotonic()
    updating += updated - start
    if end % updates_between_reports == 0 or end == count {
      digest = with_report(digest, memory)
      reporting += Clock.monotonic() - updated
    }
  }

  Log.line("{label}: {updating.ms()} ms in updates, {reporting.ms()} ms in reports")
  Console.print("{label}: peak {memory.peak.amount}, {refusals} refused, digest {digest}")
}

fn record(edit memory: Tracker, update: Update) {
  match update {
    :gain(group, owner, amount, time) => memory.gain(group, owner, amount, time)
    :release(group, owner, amount) => memory.release(group, owner, amount)
    :batch(changes, time) => memory.apply(changes, time)
  }
}

// The sessions climb, fall back and climb a little higher, over a day of 100,000 parts.
fn sessions_wanted(part: Int) -> Int {
  if part < 40_000 { return part * 5 / 2 }
  if part < 60_000 { 100_000 - (part - 40_000) * 4 } else { 20_000 + (part - 60_000) * 21 / 10 }
}

fn Server.next(edit self, wanted: Int, time: Moment) -> Update {
  kind = @rng.below(10_000)
  arrivals = if @owners.size < wanted { 1200 } else { 800 }
  if @has_sessions and (kind < arrivals or @owners.size < 2) { return @arrive(time) }
  match kind {
    0..=4991 => @gain(@pick(), time)
    4992..=7991 => {
      at = @pick()
      @release(at, @part_held_by(at))
    }
    7992..=8991 => @leave()
    8992..=8999 => {
      owner = @owners[@pick()]
      :release(@groups[owner.group], owner.name, owner.held + 1)
    }
    else => @hand_over(time, is_refused: kind < 9002)
  }
}

fn Server.pick(edit self) -> Int {
  @rng.below(if @rng.below(5) == 0 { @owners.size } else { min(@owners.size, busy_owners) })
}

fn Server.part_held_by(edit self, at: Int) -> Int { @rng.below(max(@owners[at].held, 1)) }

// The first groups get the most sessions.
fn Server.arrive(edit self, time: Moment) -> Update {
  @arrivals += 1
  group = u32(@rng.below(1 + @rng.below(@groups.size)))
  @owners.push(Owner { group, name: "{@owner_prefix}{1_000_000 + @arrivals}" })
  @gain(@owners.size - 1, time)
}

// A long-lived owner gives up everything too, but it stays.
fn Server.leave(edit self) -> Update {
  at = @rng.below(@owners.size)
  update = @release(at, @owners[at].held)
  if @has_sessions { @owners.swap_remove(at) }
  update
}

fn Server.gain(edit self, at: Int, time: Moment) -> Update {
  amount = 1 + @rng.below(4096)
  edit owner = @owners[at]
  owner.held += amount
  :gain(@groups[owner.group], owner.name, amount, time)
}

fn Server.release(edit self, at: Int, amount: Int) -> Update {
  edit owner = @owners[at]
  owner.held -= amount
  :release(@groups[owner.group], owner.name, amount)
}

// Owners give or take at random, and the last one takes whatever is left.
fn Server.hand_over(edit self, time: Moment, is_refused: Bool) -> Update {
  size = 2 + @rng.below(7)
  var changes = List<Change>(), in_hand = 0
  changes.reserve(size)
  for n in 1..=size {
    at = @pick()
    gives = n == 1 or (n < size and @rng.chance(0.5))
    amount = if gives { @part_held_by(at) } else if n < size { in_hand / 2 } else { in_hand }
    net = if gives { -amount } else { amount }
    in_hand -= net

    edit owner = @owners[at]
    group = @groups[owner.group]
    if not is_refused { owner.held += net }
    changes.push(
      if gives {
        :release(group, owner.name, if is_refused { owner.held + 1_000_000 } else { amount })
      } else {
        :gain(group, owner.name, amount)
      }
    )
  }

  :batch(changes, time)
}

// Reads every report, and mixes it into a digest.
fn with_report(digest: u64, memory: Tracker) -> u64 {
  var mixed = with_breakdown(digest, memory.peak, memory.shares_at_peak())
  for row in memory.group_peaks() {
    mixed = with_breakdown(mixed, row.peak, memory.shares_at_group_peak(row.group))
  }

  mix(mixed, Int(memory.saved_by_sharing()))
}

fn with_breakdown(digest: u64, peak: Peak, shares: [Share]) -> u64 {
  var mixed = mix(mix(mix(digest, peak.amount), peak.when.step), peak.when.time?.ms() else 0)
  for share in shares {
    mixed = mix(mix(mix(mixed, share.amount), ending(share.group)), ending(share.owner))
  }

  mixed
}

fn ending(name: Str) -> Int { Int.wrap(name.bytes.last_items(8).load_le64_padded()) }

fn mix(digest: u64, n: Int) -> u64 {
  (digest.rotate_left(23) ^ u64.wrap(n)) *% 0x9e37_79b9_7f4a_7c15
}
