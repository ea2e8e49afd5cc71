// What the keeper should do, in one shape whether or not they gave a safe change.
import ./model { has_plan, works }
import ./plan { Obstacle, smallest_change }
import ./routine { Amount, Count, Routine }
import ./safe_plan { Shortfall, safe_plan }

pub type Answer =
  | plan(catch_up: List<Size>, liters: Size)  // Without a safe change, the catch-up is empty.
  | obstacle(Obstacle)                        // No change of any size can do it.
  | shortfall(safe: Count, Shortfall)         // There's no plan within the safe change.

pub fn find_answer(routine: Routine, ceiling: Amount, safe: Count?) -> Answer {
  require (safe else 0) <= routine.largest_change()

  // It's just what the right search gives, for this routine and this ceiling.
  claim match safe {
    none => last smallest_change(routine, ceiling) returned found and match found {
      :change(liters) => result == :plan([], liters)
      :impossible(obstacle) => result == :obstacle(obstacle)
    }
    some(limit) => last safe_plan(routine, ceiling, limit) returned found and match found {
      :plan(catch_up, liters) => result == :plan(catch_up, liters)
      :impossible(shortfall) => result == :shortfall(limit, shortfall)
    }
  }

  // Either way, a plan holds the ceiling, and none of its changes is too large.
  claim if result is :plan(catch_up, liters) {
    works(routine, ceiling, safe else routine.largest_change(), catch_up, liters)
  }

  claim if safe is some(limit) { (result is :plan(_, _)) == has_plan(routine, ceiling, limit) }

  match safe {
    none => match smallest_change(routine, ceiling) {
      :change(liters) => :plan([], liters)
      :impossible(obstacle) => :obstacle(obstacle)
    }
    some(limit) => match safe_plan(routine, ceiling, limit) {
      :plan(catch_up, liters) => :plan(catch_up, liters)
      :impossible(shortfall) => :shortfall(limit, shortfall)
    }
  }
}

// Returns the changes that come before the routine. There are none if there's no plan.
pub fn Answer.catch_up(self) -> [Size] {
  claim if self is :plan(catch_up, _) { result == catch_up } else { result.is_empty() }

  if self is :plan(catch_up, _) { catch_up } else { [] }
}
