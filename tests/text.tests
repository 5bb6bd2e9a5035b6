// Turns the package's lists into text, so that a test can write a whole answer on one line.

import whoheld { GroupPart, InUnits, Share }

// As in "web/cache 30, jobs/backup 5".
pub fn shares_text(shares: [Share]) -> Text {
  shares.map(share => "{share.group}/{share.owner} {share.amount}").join(", ")
}

// As in "web 30, jobs 5".
pub fn parts_text(parts: [GroupPart]) -> Text {
  parts.map(part => "{part.group} {part.amount}").join(", ")
}

// The peak, the shares and the parts, as in "3 [web/cache 3] [web 3]".
pub fn units_text(report: InUnits) -> Text {
  "{report.peak} [{shares_text(report.shares)}] [{parts_text(report.parts)}]"
}
