// The stored data, and the changes that kiosks make to it.
import server/saved_state
import server/store
import ./names { Name }
import ./rejection { Rejection }

const max_kiosks_per_restaurant = 256

pub type KioskId = (Text, Name)  // A restaurant, and its name for the kiosk.

pub type State {
  // The number of the last event that was saved from each kiosk.
  last_events: store.Table<KioskId, Int> = store.Table(),
}

pub State is store.Tables

pub const database = saved_state.Database<State>.new()

pub State is saved_state.Stored {
  fn rules(_before: State, _after: State, edit _tx: saved_state.Tx) {}
}

// Adds the kiosk if it's new, and returns the number of its last event.
pub fn State.admit(edit self, kiosk: KioskId) -> Int {
  if @last_events.get(kiosk) is some(number) { return number }
  if @last_events.count_under(kiosk.0) >= max_kiosks_per_restaurant {
    fail Rejection.too_many_kiosks
  }

  @last_events.insert(kiosk, 0)
  0
}
