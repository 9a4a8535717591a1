// The saved data, and the rules that every change to it has to follow.
import server/saved_state
import server/store
import ./outlets { Outlet, Setting }

pub type State {
  // The key is an outlet's name. One that has had no order has no row.
  settings: store.Table<Text, Setting> = store.Table(),
}

pub State is store.Tables

pub const database = saved_state.Database<State>.new()

pub State is saved_state.Stored {
  fn rules(_before: State, _after: State, edit _tx: saved_state.Tx) {}
}

pub fn State.setting(self, outlet: Outlet) -> Setting {
  @settings.get(outlet.name) else Setting { priority: outlet.first_priority }
}

// Returns the outlet's setting afterward, which is `order` unless that was out of turn.
pub fn State.give_order(edit self, outlet: Outlet, order: Setting) -> Setting {
  var setting = @setting(outlet)
  if setting.obey(order) { @settings.put(outlet.name, setting) }
  setting
}
