// The last seven nights, mornings or days of sun, and what's usual among them.
import ./units { Energy }

const remembered = 7

// The oldest comes first.
pub type Week<T> = [T; remembered]

pub fn all_like<T: Plain>(day: T) -> Week<T> { [day; remembered] }

// Forgets the oldest to make room.
pub fn remember<T: Plain>(edit days: Week<T>, newest: T) {
  for index in 1..remembered { days[index - 1] = days[index] }
  days[remembered - 1] = newest
}

// One figure for each of the seven.
pub fn figures<T: Plain>(days: Week<T>, figure: fn(T) -> Energy) -> Week<Energy> {
  var all: Week<Energy> = [0; remembered]
  for index, day in days { all[index] = figure(day) }
  all
}

// The second highest of a week's needs, plus a tenth.
pub fn usual_need<T: Plain>(days: Week<T>, need: fn(T) -> Energy) -> Energy {
  usual = second_highest(figures(days, need))
  usual + usual / 10
}

// Whether `kept` would meet the need, with a tenth to spare, on six of the seven, and is no more
// than that takes.
pub spec fn is_usual_need<T: Exact>(kept: Int, days: Week<T>, need: fn(T) -> Int) -> Bool {
  days.count(day => with_a_tenth(need(day)) <= kept) >= 6
    and days.count(day => with_a_tenth(need(day)) < kept) < 6
}

pub spec fn with_a_tenth(need: Int) -> Int { need * 11 / 10 }

// One party doesn't change what's usual, but a second one does.
fn second_highest(needs: Week<Energy>) -> Energy {
  claim needs.count(need => need > result) <= 1
  claim needs.count(need => need >= result) >= 2

  var highest: Energy = 0, second: Energy = 0
  for need in needs {
    second = max(second, min(need, highest))
    highest = max(highest, need)
  }

  second
}

test "the oldest is forgotten, and one high need isn't usual but two are" {
  var needs: Week<Energy> = [70, 10, 10, 10, 10, 10, 50]
  expect usual_need(needs, need => need) == 55
  remember(edit needs, 20)
  expect needs == [10, 10, 10, 10, 10, 50, 20] and usual_need(needs, need => need) == 22
}
