// Saves each type of answer that the package had before periods. saved_reports/ has the layout that
// this program recorded then, and it can't be released if one of those types has moved or changed.

import bytes { Bytes }
import whoheld { Change, GroupPeak, Share, Shortfall, Tracker }

data Report { peaks: List<GroupPeak>, shares: List<Share>, last: Change?, short: Shortfall? }
Report is Bytes { is_saved = true }

fn main() {
  var memory = Tracker()
  memory.gain("web", "cache", 30)
  report = Report {
    peaks: memory.group_peaks(),
    shares: memory.shares_at_peak(),
    last: none,
    short: none,
  }

  Console.print("{bytes.try_decode<Report>(bytes.encode(report)) == report}")
}
