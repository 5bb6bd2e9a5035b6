// A list without repeats has each of its rows once.

pub proof fn each_is_listed_once<Row: Copy + Equal>(rows: [Row]) {
  require rows.all_distinct(row => row)
  claim every row: Row { rows.count_of(row) == Int(rows.has(row)) }

  if rows.size > 0 { each_is_listed_once(rows[..rows.size - 1]) }
}
