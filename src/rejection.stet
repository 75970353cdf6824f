// Why a request was rejected. The client gets "ERR" and the case's name.
pub type Rejection =
  | bad_request      // It isn't a command that this client may send, or it has the wrong words.
  | bad_name         // The name of an item or a kiosk is malformed.
  | bad_token        // The token isn't one for this kind of client.
  | try_later        // The server can't do it now.
  | too_many_kiosks  // The restaurant has used up its quota of kiosk names.
  | replaced         // A newer connection has signed in as this kiosk.
  | bad_number       // A number is malformed or out of range.
  | gap              // The kiosk has left out an event before this one.
  | no_menu          // The kiosk has to send a MENU first.
  | too_many_items   // A menu, an order, a basket or the list of sides has too many items.
  | bad_time         // The time isn't from 00:00 to 23:59.
  | bad_source       // An item is marked with something other than chosen, deal or prompt.
  | bad_daypart      // There's no such time of day.
  | bad_combination  // It isn't two or three different items.
  | bad_listing      // There's no such listing, or it's the pairings of a whole day.
  | not_pairing      // Only a pairing can be kept.
  | too_many_rules   // The time of day has used up its quota of rules.
