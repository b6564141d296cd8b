// Remembers which parameter the callers of one function give each name to.
import ./landing { Landing }
import ./lookalikes { Lookalikes, NameKey }
import ./names { Name }

// Callers can be wrong together, as when a mistake is copied. So they're worth only half as much as
// a name that fits fully.
const max_points = 50

pub type VotePoints = Int where 0 <= it < max_points

pub type Habits {
  lookalikes: Lookalikes,
  // By name and then by parameter, the callers, in rising order.
  callers: Map<NameKey, Map<Size, List<Size>>> = Map(),
}

pub fn Habits.new(take lookalikes: Lookalikes) -> Habits { Habits { lookalikes } }

// Callers are numbered, and have to be recorded in that order.
pub fn Habits.record(edit self, caller: Size, names: [Name?], slots: [Landing]) {
  claim if slots.all(slot => names[slot.argument] is none) { identical(self, old self) }

  var parameters = Map<NameKey, List<Size>>()
  for slot in slots {
    name = names[slot.argument] else continue
    parameters.get_or_insert(@lookalikes.key_of(name), []).push(slot.parameter)
  }

  for key, given_to in parameters {
    [only] = given_to else continue  // A name that's passed twice doesn't say where it belongs.
    @callers.get_or_insert(key, Map()).get_or_insert(only, []).push(caller)
  }
}

// Of the `total` other callers that pass a name, `count` give it to one parameter.
pub data Votes { count: Size = 0, total: Size = 0, example: Size? = none } where count <= total

// The extra 1 makes a few callers count for less than many: 25 points for one, and 45 for nine.
pub fn Votes.points(self) -> Int {
  claim 0 <= result < max_points

  max_points * @count / (@total + 1)
}

// Returns the votes for giving a name to each slot. A caller has no vote on its own call.
pub fn Habits.votes(self, caller: Size, name: Name, slots: [Landing]) -> List<Votes> {
  claim result.size == slots.size

  by_parameter =
    @callers.get(@lookalikes.key_of(name)) else return List.filled(slots.size, Votes {})
  var total = 0
  for _, callers in by_parameter { total += count_others(callers, caller) }
  slots.map(slot => {
    callers = by_parameter.get(slot.parameter) else return Votes { total }
    example = callers.first_where(other => other != caller)
    Votes { count: count_others(callers, caller), total, example }
  })
}

fn count_others(callers: [Size], caller: Size) -> Size {
  is_among_them = callers.get(callers.partition_point(other => other < caller)) == caller
  if is_among_them { callers.size - 1 } else { callers.size }
}
