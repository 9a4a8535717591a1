// The box's outlets, and the priorities that callers give them.

pub table Outlet | is_lamp: Bool | first_priority: Priority {
  lamp1          | true          | :normal
  lamp2          | true          | :normal
  phone          | false         | :high
  radio          | false         | :normal
  tv             | false         | :normal
  fan            | false         | :low
}

pub const outlet_count = 6

// One value for each outlet, at `Int(outlet)`.
pub type PerOutlet<T> = [T; outlet_count]

pub fn per_outlet<T: Plain>(value: fn(Outlet) -> T) -> PerOutlet<T> {
  [value(:lamp1), value(:lamp2), value(:phone), value(:radio), value(:tv), value(:fan)]
}

expect per_outlet(outlet => outlet) == Outlet.all

pub type Priority = off | low | normal | high

// The higher the rank, the later an outlet is cut.
pub fn rank(outlet: Outlet, priority: Priority) -> Int {
  if priority is :off { 0 } else if outlet.is_lamp { 10 + Int(priority) } else { Int(priority) }
}

// README.md's order of importance, which the claims use in place of `rank`.
pub spec fn outranks(one: Outlet, other: Outlet, priorities: PerOutlet<Priority>) -> Bool {
  match (priorities[Int(one)], priorities[Int(other)]) {
    (:off, _) => false
    (_, :off) => true
    (:high, :normal | :low) | (:normal, :low) => one.is_lamp or not other.is_lamp
    else => one.is_lamp and not other.is_lamp
  }
}

// No order puts an optional outlet ahead of a lamp that's switched on.
pub proof fn lamps_come_first(lamp: Outlet, its: Priority, other: Outlet, others: Priority) {
  claim if lamp.is_lamp and its is not :off and not other.is_lamp {
    rank(lamp, its) > rank(other, others)
  }
}

pub type Revision = Int where 0 <= it

// An outlet's priority, and the number of orders that have set it.
pub data Setting { priority: Priority, revision: Revision = 0 }

// An order names the revision that it makes, since datagrams can be repeated and reordered. Returns
// whether the order is now in force, which is also true of a repeat of the latest one.
pub fn Setting.obey(edit self, order: Setting) -> Bool {
  claim result == (order.revision == old @revision + 1 or order == old self)
  claim self == if result { order } else { old self }

  // A late order never undoes a newer one.
  claim if order.revision <= old @revision { self == old self }

  if order.revision - 1 == @revision { self = order }
  self == order
}
