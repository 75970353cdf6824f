// The stored data, and the changes that kiosks and planners make to it.
import server/saved_state
import server/store
import ./combination { Combination }
import ./counts { Counts }
import ./daypart { Daypart }
import ./fraction { Fraction }
import ./index { Index }
import ./menu { Menu }
import ./names { Name }
import ./order { Line, Order }
import ./protocol { Event, EventNumber }
import ./rejection { Rejection }
import ./rulebook { Rulebook }
import ./sides { Sides }
import ./suggestions { Suggestion }
import ./summary { Limits }

const max_kiosks_per_restaurant = 256

pub type KioskId = (Text, Name)  // A restaurant, and its name for the kiosk.

// A connection's right to send a kiosk's events, which lasts until that kiosk's next sign-in.
pub type Session { kiosk: KioskId, sign_in: Int }

pub type State {
  // The number of the last event that was saved from each kiosk.
  last_events: store.Table<KioskId, Int> = store.Table(),
  // How often each kiosk has signed in. No connection outlives the server, so this isn't saved.
  sign_ins: store.Table<KioskId, Int, store.Unsaved> = store.Table(),
  menus: store.Table<KioskId, Frozen<Menu>> = store.Table(),
  pub readonly counts: Counts = Counts.new(),
  pub readonly sides: Sides = Set(),
  rulebooks: store.Table<Text, Frozen<Rulebook>> = store.Table(),  // Each key is a Daypart's name.
}

pub State is store.Tables

pub const database = saved_state.Database<State>.new()

pub State is saved_state.Stored {
  // These are proved of every change that the server can make, and cost nothing as it runs.
  fn rules(before: State, after: State, edit tx: saved_state.Tx) {
    if not tx.skips_proof {
      proved require after.reuses_no_number_of(before)
      proved require after.revives_no_session_of(before)
      proved require identical(after.counts, before.counts) or after.has_one_more_order_than(before)
      proved require identical(after.rulebooks, before.rulebooks)
        or after.keeps_only_pairings_of(before)
    }
  }
}

pub proof fn new_state_has_no_orders() {
  claim every daypart: Daypart { State {}.counts.accounts_for(daypart, []) }
}

// Whether no kiosk has been forgotten or set back, which would let an order count twice.
spec fn State.reuses_no_number_of(self, before: State) -> Bool {
  every kiosk: KioskId {
    if before.last_events.row(kiosk) is some(was) {
      @last_events.row(kiosk) is some(now) and now >= was
    }
  }
}

// Whether each session that was replaced is still replaced.
spec fn State.revives_no_session_of(self, before: State) -> Bool {
  every session: Session {
    if before.has_replaced(session) { @has_replaced(session) }
  }
}

// Whether each kept lift is as it was, or else is the one that a report showed for a pairing.
spec fn State.keeps_only_pairings_of(self, before: State) -> Bool {
  opaque

  every daypart: Daypart {
    every combination: Combination {
      rule = @rulebook_at(daypart).get(combination)
      if rule is some(:keep(lift)) and before.counts.summary(daypart) returns summary {
        identical(rule, before.rulebook_at(daypart).get(combination))
          or summary.has_pairing_at(combination, lift)
      }
    }
  }
}

spec fn State.rulebook_at(self, daypart: Daypart) -> Rulebook {
  @rulebooks.row(daypart.name)?.value else Map()
}

spec fn State.is_newest(self, session: Session) -> Bool {
  @sign_ins.row(session.kiosk) == session.sign_in
}

spec fn State.has_replaced(self, session: Session) -> Bool {
  @sign_ins.row(session.kiosk) is some(newest) and newest > session.sign_in
}

// Whether the counts have gained one order, which used up a kiosk's next number and has its menu.
spec fn State.has_one_more_order_than(self, before: State) -> Bool {
  any kiosk: KioskId {
    before.last_events.row(kiosk) is some(was)
      and @last_events.row(kiosk) == was + 1
      and any daypart: Daypart {
        any placed: Order {
          identical(before.menus.row(kiosk), some(placed.menu))
            and @counts.has_recorded(before.counts, daypart, placed)
        }
      }
  }
}

// Gives the kiosk's name to a new session, and returns that with the number of its last event.
pub fn State.sign_in(edit self, kiosk: KioskId) -> (Session, Int) {
  // **The newest sign-in has the name.** It replaces this kiosk's session, and no other's.
  claim if succeeds { result.0.kiosk == kiosk and @is_newest(result.0) }
  claim every session: Session {
    if succeeds and (old self).is_newest(session) {
      if session.kiosk == kiosk { @has_replaced(session) } else { @is_newest(session) }
    }
  }

  // An older session keeps nobody out, and all that it saved is within the number.
  claim succeeds
    == ((old @last_events).has(kiosk) or (old @last_events).count_in(:under(kiosk.0)) < 256)
  claim if succeeds {
    result.1 == ((old @last_events).get(kiosk) else 0) and @last_events.get(kiosk) == result.1
  }

  claim @last_events.differs_only_at(old @last_events, kiosk)
  claim identical(self, State { ..old self, last_events: @last_events, sign_ins: @sign_ins })
  claim if fails { identical(self, old self) }

  if not @last_events.has(kiosk) {
    if @last_events.count_under(kiosk.0) >= max_kiosks_per_restaurant {
      fail Rejection.too_many_kiosks
    }

    @last_events.insert(kiosk, 0)
  }

  sign_in = (@sign_ins.get(kiosk) else 0) + 1
  @sign_ins.put(kiosk, sign_in)
  (Session { kiosk, sign_in }, @last_event(kiosk))
}

fn State.last_event(self, kiosk: KioskId) -> Int {
  @last_events.get(kiosk) else panic("a kiosk gets a number when it first signs in")
}

pub type Receipt = saved | repeat

// Applies a kiosk's event, unless that has been done already.
pub fn State.receive(
  edit self,
  session: Session,
  number: EventNumber,
  event: Event,
  limits: Limits,
) -> Receipt {
  // **Only the newest session is heard,** so no other's event is saved or taken for a repeat.
  spec has_name = (old self).is_newest(session)
  claim if not has_name { fails Rejection.replaced }

  // Only the kiosk's next event is saved, and that uses up its number.
  spec last_saved = (old @last_events).get(session.kiosk)
  claim if succeeds and result is :saved {
    last_saved == number - 1 and @last_events.get(session.kiosk) == number
  }

  // An event that's sent again is confirmed, and changes nothing. No other is taken for a repeat.
  claim if has_name and last_saved is some(latest) and number <= latest {
    succeeds and result is :repeat and identical(self, old self)
  }

  claim if succeeds and result is :repeat { last_saved is some(latest) and number <= latest }

  // **The next event is accepted,** unless it breaks one of the protocol's rules.
  claim if has_name
      and last_saved == number - 1
      and is_valid(event, (old self).menu_at(session.kiosk)) {
    succeeds and result is :saved
  }

  claim if succeeds and result is :saved {
    @has_applied(old self, session.kiosk, event)
      and @last_events.differs_only_at(old @last_events, session.kiosk)
  }

  claim identical(@sign_ins, old @sign_ins)
  claim identical(@sides, old @sides) and identical(@rulebooks, old @rulebooks)
  claim if fails { identical(self, old self) }

  kiosk = session.kiosk
  if @sign_ins.get(kiosk) != session.sign_in { fail Rejection.replaced }

  last = @last_event(kiosk)
  if number <= last { return :repeat }

  // The missing event may have changed the menu, so nothing after it could be judged.
  if number > last + 1 { fail Rejection.gap }

  match event {
    :order(daypart, lines) => {
      on_offer = @menus.get(kiosk) else fail Rejection.no_menu
      @counts.record(daypart, order.of(lines, on_offer), limits)
    }
    :change_menu(change) =>
      @menus.put(kiosk, Frozen.of(menu.changed(@menus.get(kiosk)?.value, change)))
    :skip => {}
  }

  @last_events.put(kiosk, number)
  :saved
}

spec fn State.menu_at(self, kiosk: KioskId) -> Menu? { @menus.row(kiosk)?.value }

spec fn is_valid(event: Event, on_offer: Menu?) -> Bool {
  match event {
    :order(_, lines) => on_offer is not none and order.fits(lines)
    :change_menu(change) => menu.allows(on_offer, change)
    :skip => true
  }
}

// Whether the menus and the counts have changed just as the event says. An order is recorded once,
// with the menu that its own kiosk had at the time.
spec fn State.has_applied(self, before: State, kiosk: KioskId, event: Event) -> Bool {
  match event {
    :order(daypart, lines) => identical(@menus, before.menus)
      and before.menus.row(kiosk) is some(on_offer)
      and any placed: Order {
        placed.is_made_of(lines, on_offer) and @counts.has_recorded(before.counts, daypart, placed)
      }
    :change_menu(change) => identical(@counts, before.counts)
      and @menus.differs_only_at(before.menus, kiosk)
      and @menu_at(kiosk) is some(after)
      and menu.follows(after, before.menu_at(kiosk), change)
    :skip => identical(@menus, before.menus) and identical(@counts, before.counts)
  }
}

// ## Suggestions

pub fn State.suggest(
  self,
  session: Session,
  daypart: Daypart,
  limit: suggestions.Limit,
  lines: [Line],
) -> List<Suggestion> {
  claim if not @is_newest(session) { fails Rejection.replaced }
  claim succeeds == (@is_newest(session) and @menus.has(session.kiosk) and order.fits(lines))

  // **Sound suggestions,** by this kiosk's own menu, and only the limit keeps a side out.
  spec book = @rulebook_at(daypart)
  claim if succeeds and @counts.summary(daypart) returns summary {
    @menus.row(session.kiosk) is some(on_offer) and any basket: Order {
      basket.is_made_of(lines, on_offer)
        and (every each in result { each.is_allowed(basket, @sides, book, summary) })
        and (result.size == limit or suggestions.covers_all(result, basket, @sides, book, summary))
    }
  }

  claim if succeeds { result.size <= limit }

  if @sign_ins.get(session.kiosk) != session.sign_in { fail Rejection.replaced }
  on_offer = @menus.get(session.kiosk) else fail Rejection.no_menu
  basket = order.of(lines, on_offer)
  var best = suggestions.ranked(basket, @sides, @rulebook(daypart).value, @counts, daypart)
  best.truncate(limit)
  best
}

// ## Planners' settings

pub fn State.set_side(edit self, item: Name, is_side: Bool) {
  claim succeeds == (not is_side or (old @sides).has(item) or old @sides.size < 200)
  claim if succeeds { sides.follows(@sides, old @sides, item, is_side) }
  claim identical(self, State { ..old self, sides: @sides })
  claim if fails { identical(self, old self) }

  @sides = sides.changed(@sides, item, is_side)
}

pub fn State.set_rule(
  edit self,
  daypart: Daypart,
  combination: Combination,
  change: rulebook.Change,
) {
  claim if (old @counts).summary(daypart) returns summary {
    (before, reported) = ((old self).rulebook_at(daypart), summary.pairing_lift(combination))
    succeeds == rulebook.allows(before, combination, change, reported)
      and (fails or rulebook.follows(@rulebook_at(daypart), before, combination, change, reported))
  }

  claim @keeps_only_pairings_of(old self)
  claim @rulebooks.differs_only_at(old @rulebooks, daypart.name)
  claim identical(self, State { ..old self, rulebooks: @rulebooks })
  claim if fails { identical(self, old self) }

  // Kiosks wait for this, and finding a lift reads the whole batch.
  lift_now = if change is :keep { @lift_now(daypart, combination) } else { none }
  book = rulebook.changed(@rulebook(daypart).value, combination, change, lift_now)
  @rulebooks.put(daypart.name, Frozen.of(book))
}

fn State.lift_now(self, daypart: Daypart, combination: Combination) -> Fraction? {
  claim if @counts.summary(daypart) returns summary {
    identical(result, summary.pairing_lift(combination))
      and (result is not some(lift) or summary.has_pairing_at(combination, lift))
  }

  orders = @counts.orders_in_batch(daypart)
  @counts.pairing_lift(daypart, Index(orders, Set.of(combination.items())), combination)
}

pub fn State.rulebook(self, daypart: Daypart) -> Frozen<Rulebook> {
  @rulebooks.get(daypart.name) else Frozen.of(Map())
}
