// The box's outlets, and the priorities that callers give them.
import server/store
import ./calendar { minutes_per_day, MinutesRun }

part proofs/outlets

pub table Outlet | is_lamp: Bool | first_priority: Priority {
  lamp1          | true          | :normal
  lamp2          | true          | :normal
  phone          | false         | :high
  radio          | false         | :normal
  tv             | false         | :normal
  fan            | false         | :low
}

pub const outlet_count = 6

// One value for each outlet, at `Int(outlet)`.
pub type PerOutlet<T> = [T; outlet_count]

pub fn per_outlet<T: Plain>(value: fn(Outlet) -> T) -> PerOutlet<T> {
  [value(:lamp1), value(:lamp2), value(:phone), value(:radio), value(:tv), value(:fan)]
}

expect per_outlet(outlet => outlet) == Outlet.all

pub const lamps: PerOutlet<Bool> = per_outlet(outlet => outlet.is_lamp)

// The claims name the two lamps, where the code may go by `is_lamp`.
pub spec fn for_both_lamps(amounts: [Int]) -> Int {
  amounts[Int(Outlet.lamp1)] + amounts[Int(Outlet.lamp2)]
}

pub type Priority = off | low | normal | high

// The higher the rank, the later an outlet is cut.
pub fn rank(outlet: Outlet, priority: Priority) -> Int {
  if priority is :off { 0 } else if outlet.is_lamp { 10 + Int(priority) } else { Int(priority) }
}

// README.md's order of importance, which the claims use in place of `rank`.
pub spec fn outranks(one: Outlet, other: Outlet, priorities: PerOutlet<Priority>) -> Bool {
  match (priorities[Int(one)], priorities[Int(other)]) {
    (:off, _) => false
    (_, :off) => true
    (:high, :normal | :low) | (:normal, :low) => one.is_lamp or not other.is_lamp
    else => one.is_lamp and not other.is_lamp
  }
}

pub type Revision = Int where 0 <= it

// How long a timed order holds.
pub type Term = Int where 1 <= it <= minutes_per_day

// An order names the revision that it makes, since datagrams can be repeated and reordered. Without
// a term, it has no end.
pub data Order { priority: Priority, revision: Revision, term: Term? = none }

// A timed order, which lapses once the box has run `until` minutes.
pub data Timed { priority: Priority, term: Term, until: MinutesRun }

// `lasting` is the priority whenever no timed order holds, and `revision` is the number of orders.
// If the latest was timed, it's kept even after it lapses, so that a repeat of it is recognized.
pub data Setting { lasting: Priority, revision: Revision = 0, timed: Timed? = none }

pub Setting is store.Row { lasting as "priority" }

// The priority that's in force for the next minute.
pub fn Setting.priority(self, now: MinutesRun) -> Priority {
  claim if @timed is none { result == @lasting }

  if @timed is some(timed) and now < timed.until { timed.priority } else { @lasting }
}

// Returns none unless a timed order still holds.
pub fn Setting.minutes_left(self, now: MinutesRun) -> Int? {
  timed = try @timed
  if now < timed.until { timed.until - now } else { none }
}

// An outlet that has had no order is as if revision 0 had given it its first priority.
pub fn Setting.latest_order(self) -> Order {
  Order { priority: @timed?.priority else @lasting, revision: @revision, term: @timed?.term }
}

// Returns whether the order is now the latest, which is also true of a repeat of that one.
pub fn Setting.obey(edit self, order: Order, now: MinutesRun) -> Bool {
  spec is_next = order.revision == old @revision + 1

  claim result == (is_next or order == (old self).latest_order())

  // Any order but the next changes nothing. So a late one never undoes a newer one, and a repeat
  // doesn't start its minutes again.
  claim if is_next { @has_obeyed(old self, order, now) } else { self == old self }

  if order.revision - 1 != @revision { return order == @latest_order() }
  @revision = order.revision
  @timed = order.term.map(term => Timed { priority: order.priority, term, until: now + term })
  if order.term is none { @lasting = order.priority }
  true
}

// Whether this is what an order makes of `before`, if it's given after `given` minutes. Any timed
// order that `before` had is gone.
pub spec fn Setting.has_obeyed(self, before: Setting, order: Order, given: Int) -> Bool {
  @revision == order.revision
    and if order.term is some(term) {
      @lasting == before.lasting
        and @timed is some(timed)
        and timed.priority == order.priority
        and timed.term == term
        and timed.until == given + term
    } else {
      @lasting == order.priority and @timed is none
    }
}
