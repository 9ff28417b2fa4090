// Finds the fewest plants that fill every month that any of them could. Taking the top of the
// ranking each time can need more, when a long season leaves a stray month at each end.
import ../share/months { Month }

// Returns positions in `seasons`, in order. Where there's a choice, it prefers earlier ones.
pub fn fewest(seasons: [List<Month>]) -> List<Int> {
  sets = seasons.map(season => as_bits(season))
  var left = as_bits(seasons.flat_map(season => season)), chosen = List<Int>()
  steps = best_steps(sets, left)
  while left != 0 {
    position = steps[left].position
    chosen.push(position)
    left &= ~sets[position]
  }

  chosen.sorted()
}

// A set of months, with a bit for each.
fn as_bits(season: [Month]) -> Int {
  Month.all.filter(month => season.has(month)).sum(month => 1 << Int(month))
}

// How many plants it takes to fill a set of months, and which to take first.
data Step { plants: Int, position: Int = 0 }

// Has a step for each subset of `goal`. Taking a plant leaves a smaller subset, which is done
// already.
fn best_steps(sets: [Int], goal: Int) -> List<Step> {
  var steps = List.filled(goal + 1, Step { plants: Int.max_value() })
  steps[0].plants = 0
  for wanted in 1..=goal {
    if wanted & goal != wanted { continue }
    for position, set in sets {
      if set & wanted == 0 { continue }
      plants = steps[wanted & ~set].plants + 1
      if plants < steps[wanted].plants { steps[wanted] = Step { plants, position } }
    }
  }

  steps
}
