// Makes each of a tracker's updates and reads each of its reports, without closing a period.

import whoheld { Tracker }

fn main() {
  var memory = Tracker()
  memory.gain("web", "cache", 30)
  memory.gain("jobs", "backup", 50)
  memory.apply([:release("web", "cache", 30), :gain("jobs", "backup", 10)])
  memory.release("jobs", "backup", 61) catch refusal { Console.print("refused: {refusal}") }

  Console.print("total {memory.total}")
  Console.print("jobs holds {memory.group_total("jobs")}")
  Console.print("backup holds {memory.held("jobs", "backup")}")

  Console.print("peak {memory.peak.amount} at step {memory.peak.when.step}")
  for share in memory.shares_at_peak() { Console.print("  {share.owner} held {share.amount}") }
  Console.print("cache's share {memory.held_at_peak("web", "cache")}")

  jobs = memory.group_peak("jobs")
  Console.print("jobs peaked at {jobs.amount} at step {jobs.when.step}")
  for share in memory.shares_at_group_peak("jobs") {
    Console.print("  {share.owner} held {share.amount}")
  }

  Console.print("backup's share {memory.held_at_group_peak("jobs", "backup")}")

  for row in memory.group_peaks() { Console.print("{row.group} alone needs {row.peak.amount}") }
  Console.print("sharing saved {memory.saved_by_sharing()}")
}
