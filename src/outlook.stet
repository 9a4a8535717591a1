// What the box expects in one minute, and what it keeps because of that.
import ./outlets { Outlet }
import ./units { Energy }

pub data Outlook {
  // What the lamps usually need in the rest of the night, or by day in all of it. Light that hasn't
  // been used in its usual hours stays in it until 06:00.
  night: Energy,

  morning: Energy,       // what they usually need from 06:00 to 08:00
  this_morning: Energy,  // in those hours, what's still to come of today's
  counted: Energy,       // the sun that's counted on before dusk
}

// The lighting reserve. The sun may come too late for this morning's lights, so it never covers
// them.
pub fn Outlook.reserve(self) -> Energy {
  // **The reserve's size** is the least that covers this morning by itself, and all of the lights
  // with the sun's help.
  spec lights = @this_morning + @night + @morning
  claim result >= @this_morning and result + @counted >= lights
  claim result == @this_morning or result + @counted == lights

  @this_morning + max(@night + @morning - @counted, 0)
}

// What's kept from an outlet, if those of its kind that have a higher priority usually need `need`.
// Optional outlets count only on the sun that the lights leave over.
pub fn Outlook.held(self, outlet: Outlet, need: Energy) -> Energy {
  claim if outlet.is_lamp { result == need - min(need, @counted) }

  // No sun is counted both for the lights and for an optional outlet.
  claim if not outlet.is_lamp {
    @reserve() + result == @this_morning + max(@night + @morning + need - @counted, 0)
  }

  sun = if outlet.is_lamp { @counted } else { max(@counted - @night - @morning, 0) }
  max(need - sun, 0)
}

test "the sun covers the night and the morning first, but all of it comes off a lamp's held" {
  (counted, reserve, optional, lamp) =
    each((0, 27, 30, 30), (10, 17, 30, 20), (25, 2, 30, 5), (40, 2, 15, 0), (90, 2, 0, 0))
  outlook = Outlook { night: 20, morning: 5, this_morning: 2, counted }
  expect outlook.reserve() == reserve
  expect outlook.held(:tv, 30) == optional and outlook.held(:lamp2, 30) == lamp
}
