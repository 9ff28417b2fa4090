// The months of a gardener's year, which has no number, and runs on from December into January.

pub table Month | title: Str  | short: Str {
  january       | "January"   | "Jan"
  february      | "February"  | "Feb"
  march         | "March"     | "Mar"
  april         | "April"     | "Apr"
  may           | "May"       | "May"
  june          | "June"      | "Jun"
  july          | "July"      | "Jul"
  august        | "August"    | "Aug"
  september     | "September" | "Sep"
  october       | "October"   | "Oct"
  november      | "November"  | "Nov"
  december      | "December"  | "Dec"
}

// A caller may send these in any order, or send one twice. So ask whether a month is among them,
// and don't count them.
pub type Months = List<Month> where it.size <= 12, "A year has only twelve months."

// Writes months as runs, such as "Apr, Nov–Feb".
pub fn describe(months: [Month]) -> Text {
  last_gap = Month.all.find_last_where(month => not months.has(month)) else return "all year"

  // Starting from a gap keeps a winter's run in one piece.
  var runs = List<(Month, Month)>(), is_in_run = false
  for step in 1..12 {
    month = Month.all[(last_gap + step) % 12]
    if months.has(month) {
      first = if is_in_run and runs.pop() is some(run) { run.0 } else { month }
      runs.push((first, month))
    }

    is_in_run = months.has(month)
  }

  runs.sorted_by(run => Int(run.0)).map(((first, last)) => describe_run(first, last)).join(", ")
}

fn describe_run(first: Month, last: Month) -> Text {
  if first == last { "{first.short}" } else { "{first.short}–{last.short}" }
}

expect describe([]) == ""
expect describe(Month.all) == "all year"
expect describe([:january]) == "Jan"
expect describe([:december]) == "Dec"
expect describe([:july, :may, :june, :may, :october]) == "May–Jul, Oct"
expect describe([:january, :february, :april, :november, :december]) == "Apr, Nov–Feb"
expect describe(Month.all.filter(month => month != :june)) == "Jul–May"

// A month's place in the order that `describe` writes `months`. If a run goes on past December, the
// year starts where that ends.
pub fn place_among(month: Month, months: [Month]) -> Int {
  first_gap = Month.all.find_where(it => not months.has(it)) else 0
  if months.has(:december) and Int(month) < first_gap { Int(month) + 12 } else { Int(month) }
}

test "the first place goes to the month that's written first" (months: Months) {
  first = months.min_by(month => place_among(month, months)) else return
  is_all_year = Month.all.all(month => months.has(month))
  expect if is_all_year { first == :january } else { describe(months).starts_with(first.short) }
}

expect place_among(:december, [:january, :december]) < place_among(:january, [:january, :december])
