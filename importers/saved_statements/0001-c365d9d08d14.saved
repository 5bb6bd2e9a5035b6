// `stet accept` wrote this. Don't edit it (stet doc SCHEMAS).
stet 55
program src/main.stet

type ./src/main.Bill in bytes by std/format.Coded<std/bytes.Format<std/bytes.Anywhere>>
  sum -	bf85ceb06f9a2d5da3dd4263911e6ebb read
  step 1 3ac28623	-	3ef9be2bb731a14b	new

copy from_deps/local_whoheld/core/listing.stet	import
  import ./peak { Amount }

copy from_deps/local_whoheld/core/listing.stet	Share
  pub data Share { group: Text, owner: Text, amount: Amount }

copy from_deps/local_whoheld/core/peak.stet	Amount
  pub type Amount = Int where it >= 0

copy from_deps/local_whoheld/core/statement.stet	import
  import ./listing { Share }
  import ./peak { Amount }

copy from_deps/local_whoheld/core/statement.stet	GroupPart
  pub data GroupPart { group: Text, amount: Amount }

copy from_deps/local_whoheld/core/statement.stet	InUnits
  pub data InUnits { peak: Amount, shares: List<Share>, parts: List<GroupPart> }

copy from_deps/local_whoheld/core/units.stet	Unit
  pub type Unit = Int where it >= 1

copy from_deps/local_whoheld/whoheld.stet	import
  import ./core/statement as statements
  import ./core/units

copy from_deps/local_whoheld/whoheld.stet	GroupPart
  pub type GroupPart = statements.GroupPart

copy from_deps/local_whoheld/whoheld.stet	Unit
  pub type Unit = units.Unit

copy from_deps/local_whoheld/whoheld.stet	InUnits
  pub type InUnits = statements.InUnits

copy src/main.stet	import
  import bytes { Bytes }
  import ../from_deps/local_whoheld/whoheld { GroupPart, InUnits, Unit }

copy src/main.stet	Bill
  data Bill { unit: Unit, rounded: InUnits, parts: List<GroupPart> }

copy src/main.stet	Bill is Bytes
  Bill is Bytes { is_saved = true }
