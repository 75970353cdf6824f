// The stored data, and the changes that kiosks make to it.
import server/saved_state
import server/store
import ./counts { Counts }
import ./menu { Menu }
import ./names { Name }
import ./order
import ./protocol { Event, EventNumber }
import ./rejection { Rejection }
import ./summary { Limits }

const max_kiosks_per_restaurant = 256

pub type KioskId = (Text, Name)  // A restaurant, and its name for the kiosk.

pub type State {
  // The number of the last event that was saved from each kiosk.
  last_events: store.Table<KioskId, Int> = store.Table(),
  menus: store.Table<KioskId, Frozen<Menu>> = store.Table(),
  pub readonly counts: Counts = Counts.new(),
}

pub State is store.Tables

pub const database = saved_state.Database<State>.new()

pub State is saved_state.Stored {
  fn rules(_before: State, _after: State, edit _tx: saved_state.Tx) {}
}

// Adds the kiosk if it's new, and returns the number of its last event.
pub fn State.admit(edit self, kiosk: KioskId) -> Int {
  if @last_events.get(kiosk) is some(number) { return number }
  if @last_events.count_under(kiosk.0) >= max_kiosks_per_restaurant {
    fail Rejection.too_many_kiosks
  }

  @last_events.insert(kiosk, 0)
  0
}

pub type Receipt = saved | repeat

// Applies a kiosk's event, unless that has been done already. If this fails, discard the State.
pub fn State.receive(
  edit self,
  kiosk: KioskId,
  number: EventNumber,
  event: Event,
  limits: Limits,
) -> Receipt {
  // Only the kiosk's next event is saved, and that uses up its number.
  claim if succeeds and result is :saved {
    (old @last_events).get(kiosk) == number - 1 and @last_events.get(kiosk) == number
  }

  // An event that's sent again is confirmed, and changes nothing. No other is taken for a repeat.
  claim if (old @last_events).get(kiosk) is some(latest) and number <= latest {
    succeeds and result is :repeat and identical(self, old self)
  }

  claim if succeeds and result is :repeat {
    (old @last_events).get(kiosk) is some(latest) and number <= latest
  }

  last = @last_events.get(kiosk) else panic("a kiosk is admitted before it sends events")
  if number <= last { return :repeat }

  // The missing event may have changed the menu, so nothing after it could be judged.
  if number > last + 1 { fail Rejection.gap }

  match event {
    :order(daypart, lines) => {
      on_offer = @menus.get(kiosk) else fail Rejection.no_menu
      @counts.record(daypart, order.of(lines, on_offer), limits)
    }
    :change_menu(change) =>
      @menus.put(kiosk, Frozen.of(menu.changed(@menus.get(kiosk)?.value, change)))
    :skip => {}
  }

  @last_events.put(kiosk, number)
  :saved
}
