// The record of cutoffs. Rows are only ever added.
import server/saved_state
import server/store
import ./calendar { Minute }
import ./controller { Controller, Cutoff, Switching }
import ./health { Health }
import ./outlets { Outlet, per_outlet, PerOutlet }

// An outlet's name, and the minute in which it was cut.
type Key = (Text, Minute)

data Restart { at: Minute }

pub type CutoffLog {
  cutoffs: store.Table<Key, Cutoff> = store.Table(),
  restarts: store.Table<Key, Restart> = store.Table(),

  // The evidence of dust and wear in each minute that had a cutoff.
  evidence: store.Table<Minute, Health> = store.Table(),
}

pub CutoffLog is store.Tables

pub fn CutoffLog.new() -> CutoffLog { CutoffLog {} }

// `back` is when the power came back, if it has.
pub data Entry { at: Minute, cutoff: Cutoff, back: Minute? }

pub fn CutoffLog.record_minute(edit self, minute: Minute, switchings: PerOutlet<Switching?>) {
  claim @gained_just(old self, minute, switchings)
  claim every outlet: Outlet {
    @unended(outlet) - (old self).unended(outlet) == change_in_unended(switchings[Int(outlet)])
  }

  for done, outlet in Outlet.all {
    invariant @gained_just(old self, minute, per_outlet(other => if Int(other) < done {
      switchings[Int(other)]
    } else {
      none
    }))

    invariant every other: Outlet {
      @unended(other) - (old self).unended(other)
        == if Int(other) < done { change_in_unended(switchings[Int(other)]) } else { 0 }
    }

    if switchings[Int(outlet)] is some(switching) { @record(outlet, minute, switching) }
  }
}

// Whether this log has the cutoffs of `before`, and the new ones under their outlet and minute.
pub spec fn CutoffLog.gained_just(
  self,
  before: CutoffLog,
  minute: Minute,
  switchings: PerOutlet<Switching?>,
) -> Bool {
  every outlet: Outlet {
    every at: Minute {
      if at == minute and switchings[Int(outlet)] is some(:cut(cutoff)) {
        before.cutoffs.row((outlet.name, at)) is none and @cutoffs.row((outlet.name, at)) == cutoff
      } else {
        @cutoffs.row((outlet.name, at)) == before.cutoffs.row((outlet.name, at))
      }
    }
  }
}

// How many more cutoffs than restarts an outlet has.
pub spec fn CutoffLog.unended(self, outlet: Outlet) -> Int {
  @cutoffs.count_in(:under(outlet.name)) - @restarts.count_in(:under(outlet.name))
}

spec fn change_in_unended(switching: Switching?) -> Int {
  match switching {
    some(:cut(_)) => 1
    some(:restored) => -1
    none => 0
  }
}

pub fn CutoffLog.record(edit self, outlet: Outlet, minute: Minute, switching: Switching) {
  claim every other: Outlet {
    @unended(other) - (old self).unended(other)
      == if other == outlet { change_in_unended(switching) } else { 0 }
  }

  match switching {
    :cut(cutoff) => @cutoffs.insert((outlet.name, minute), cutoff)
    :restored => {
      [entry] = @latest(outlet, minute, 1)[..] else panic("an outlet that's off has a cutoff")
      @restarts.insert((outlet.name, entry.at), Restart { at: minute })
    }
  }
}

pub fn CutoffLog.record_evidence(edit self, minute: Minute, found: Health) {
  @evidence.insert(minute, found)
}

// Returns none if the minute had no cutoff, or was run by a release that didn't save the evidence.
pub fn CutoffLog.evidence_at(self, minute: Minute) -> Health? { @evidence.get(minute) }

// Returns an outlet's cutoffs up to and including a minute, newest first.
pub fn CutoffLog.latest(self, outlet: Outlet, through: Minute, limit: Size) -> List<Entry> {
  rows = @cutoffs.all().under(outlet.name).through((outlet.name, through)).reversed().limit(limit)
  rows.to_list().map(((key, cutoff)) => Entry { at: key.1, cutoff, back: @restarts.get(key)?.at })
}

// `before` is the log as this change began.
pub fn CutoffLog.is_unchanged_since(self, before: CutoffLog) -> Bool {
  @cutoffs.all_changes(before.cutoffs, (_, _, _) => false)
    and @restarts.all_changes(before.restarts, (_, _, _) => false)
    and @evidence.all_changes(before.evidence, (_, _, _) => false)
}

pub fn guard_rules(
  before: CutoffLog,
  after: CutoffLog,
  controller: Controller,
  edit tx: saved_state.Tx,
) {
  only_added = after.cutoffs.all_old_rows(before.cutoffs, _ => false)
    and after.restarts.all_old_rows(before.restarts, _ => false)
    and after.evidence.all_old_rows(before.evidence, _ => false)
  kept_records = tx.keeps_rule("the record of a cutoff is never changed or removed", only_added)
  proved require kept_records

  each_has_one = Outlet.all.all(outlet => {
    unended = after.cutoffs.count_under(outlet.name) - after.restarts.count_under(outlet.name)
    unended == if controller.is_cut(outlet) { 1 } else { 0 }
  })

  tx.guard_rule(
    "an outlet that's off has one cutoff with no restart, and any other has none",
    each_has_one,
  )
}
