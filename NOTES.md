# Notes

## Open questions
None.

## What must always hold
1. A count that I read is never above the true count, or below it by more than the stated error.
2. An order counts once for a combination, whatever the quantities, and however often a kiosk sends it.
3. An item isn't judged on orders placed while it was unavailable.
4. Items aren't called a pairing just because they're popular, because some orders feed several people, because many are just one item or a fixed deal, because some carry a deal's name, or because one of them is prompted or sold in a deal, whether beside the other or beside something else.
5. The combinations take bounded memory, however many orders arrive.
6. An order that the server has confirmed is never lost.
7. A strong pairing that customers choose unaided is listed, also with a deal's name, once it has been chosen 30 times in its judged orders. Where this clashes with rule 4, rule 4 goes first. So one may be missed if it's in nearly all of the largest orders, if nearly everyone who picks two items takes it, or if it's with a deal that's as large as a party's order.
8. After a greeting of `OK n`, only that connection can use the kiosk's numbers above n, until a newer sign-in replaces it.
9. Nothing that was chosen fewer than 30 times is a pairing.
10. A kiosk is only told to suggest a side that it can sell and that isn't in the basket, because of an unbanned combination that's a pairing now or was one when it was kept.
11. Asking, sides and rules never change a count, a planner's report or a kiosk's numbers.
12. A confirmed side or rule survives a crash.
13. A whole-day answer shows all five times of day as of one moment, with every order that was confirmed before the question. Asking for one changes nothing.
14. A whole-day listing has a combination once, with the line that `COUNT all` gives for it.
15. Lifts that are exactly equal follow the rules for ties, kept or not, and any that differ go by the higher.

## Other rules
- Old orders don't fade: counts run from the first order on.
- Availability is per kiosk. Each reports its own, in order with its orders.
- If one order has an item in several ways, a deal outranks a choice, and a choice outranks a prompt.
- An order with an item that isn't on its kiosk's menu is accepted and counted, but isn't judged for that item.
- A combination doesn't become rare while one of its items is unavailable. But a full table drops those with the lowest `count + error`, even if an unavailable item is the reason, since bounded memory goes first.
- Forgetting happens after each batch, which is 1,000 orders, or `--bucket` if that's less, or 50,000 combinations. Until then, reports also include the batch's own combinations, so `STATUS` can show more than `--capacity`.
- The flags may change between runs, and the stated errors stay true.
- Ties in a listing go to the higher count, and then by name.
- `expected` is the highest of several figures, so a lift under 1 needn't mean that customers avoid a combination.
- A whole-day `error` adds up all five times of day's, even where the combination isn't held. It may have been ordered there and forgotten, and rule 1 holds for the whole day too. So `STATUS all` adds up the five `max_error`s.
- For `all`, `pairings` is a bad listing like any other, so it gets `ERR bad_listing` even if the limit or the item is bad too.
- A replaced connection stays open, and nothing is logged, until it sends an event or a `SUGGEST`. A line that can't be parsed gets its usual error there, and that includes the number 0, a limit of 11 and a `MENU` of over 1,000 items.
- An item in a basket is a reason for a suggestion even if it isn't on that kiosk's menu.
- A `keep` that isn't a pairing gets `ERR not_pairing`, even if it would also be the 1,001st rule.
- A planner's change that can't be saved gets `ERR try_later`, and the connection stays open. Unlike a refusal, that doesn't promise that nothing changed, since a failing disk can't say.
- A ban replaces a `keep`, and the kept lift is gone. To be kept again, the combination has to be a pairing again.
- A triple can be kept while one of its pairs is banned. It's used once that ban is removed.
- A repeat is known by its number alone, so rule 6 relies on two kiosks not taking turns under one name.
- A restaurant can use 256 names, and they're never freed, so a replacement kiosk should take over the old one's.
- An event's line or a `SUGGEST` may have 65,536 bytes, and any other line 1,024. A client that has signed in is disconnected after an hour of silence.
