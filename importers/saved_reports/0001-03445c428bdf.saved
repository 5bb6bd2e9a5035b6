// `stet accept` wrote this. Don't edit it (stet doc SCHEMAS).
stet 55
program src/main.stet
holds 7d63895507dd6d16 i128 in bytes

type ./src/main.Report in bytes by std/format.Coded<std/bytes.Format<std/bytes.Anywhere>>
  sum -	8bd6b0af08cecec1dda266c60d60e2dd read
  step 1 8c85531a	-	ac46ea99417ac8ac	new

copy from_deps/local_whoheld/core/batch.stet	import
  import ./peak { Amount }

copy from_deps/local_whoheld/core/batch.stet	Change
  pub type Change = gain(Text, Text, Amount) | release(Text, Text, Amount)

copy from_deps/local_whoheld/core/listing.stet	import
  import ./peak { Amount }

copy from_deps/local_whoheld/core/listing.stet	Share
  pub data Share { group: Text, owner: Text, amount: Amount }

copy from_deps/local_whoheld/core/peak.stet	Amount
  pub type Amount = Int where it >= 0

copy from_deps/local_whoheld/core/peak.stet	Step
  pub type Step = Size

copy from_deps/local_whoheld/core/peak.stet	When
  pub data When { step: Step = 0, time: Moment? = none }

copy from_deps/local_whoheld/core/peak.stet	Peak
  pub data Peak { amount: Amount = 0, when: When = When {} }

copy from_deps/local_whoheld/whoheld.stet	import
  import ./core/batch
  import ./core/listing
  import ./core/peak as peaks

copy from_deps/local_whoheld/whoheld.stet	Peak
  pub type Peak = peaks.Peak

copy from_deps/local_whoheld/whoheld.stet	Change
  pub type Change = batch.Change

copy from_deps/local_whoheld/whoheld.stet	Share
  pub type Share = listing.Share

copy from_deps/local_whoheld/whoheld.stet	GroupPeak
  pub data GroupPeak { group: Text, peak: Peak }

copy from_deps/local_whoheld/whoheld.stet	Shortfall
  pub data Shortfall { group: Text, owner: Text, short_by: i128 }

copy src/main.stet	import
  import bytes { Bytes }
  import ../from_deps/local_whoheld/whoheld { Change, GroupPeak, Share, Shortfall }

copy src/main.stet	Report
  data Report { peaks: List<GroupPeak>, shares: List<Share>, last: Change?, short: Shortfall? }

copy src/main.stet	Report is Bytes
  Report is Bytes { is_saved = true }
