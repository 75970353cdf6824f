# Notes

## Open questions
- **Is it acceptable to miss a pairing that's in nearly all of the largest orders?** If everyone takes three items, and some add both coffee and pie, that isn't listed. A party's order looks just the same, so there rule 4 goes before rule 7.
- **Is it right to miss items that nearly everyone who picks two or more takes?** That's the price of setting apart one-item orders and fixed deals, which otherwise make dozens of false pairings.
- **Should menus say what kind of thing each item is?** Where four orders in ten are tea and cake, about 70 false pairings are listed among the meals. Counts alone can't tell that from real tastes. Comparing a main only with other mains could, but kiosks would have to send that.
- **Should a full table keep a combination whose item is unavailable?** It may drop one, which is then judged afresh. Keeping them all would let retired items fill the table.

## What must always hold
1. A count that I read is never above the true count, or below it by more than the stated error.
2. An order counts once for a combination, whatever the quantities, and however often a kiosk sends it.
3. An item isn't judged on orders placed while it was unavailable.
4. Items aren't called a pairing just because they're popular, because some orders feed several people, because many are just one item or a fixed deal, or because one of them is prompted or sold in a deal, whether beside the other or beside something else.
5. The combinations take bounded memory, however many orders arrive.
6. An order that the server has confirmed is never lost.
7. A strong pairing that customers choose unaided is listed, once it has been chosen 30 times in its judged orders.
8. After a greeting of `OK n`, only that connection can use the kiosk's numbers above n, until a newer sign-in replaces it.
9. Nothing that was chosen fewer than 30 times is a pairing.

## Other rules
- Old orders don't fade: counts run from the first order on.
- Availability is per kiosk. Each reports its own, in order with its orders.
- If one order has an item in several ways, a deal outranks a choice, and a choice outranks a prompt.
- An order with an item that isn't on its kiosk's menu is accepted and counted, but isn't judged for that item.
- A combination doesn't become rare while one of its items is unavailable. But a full table drops those with the lowest `count + error`, whatever the reason for that.
- Forgetting happens after each batch, which is 1,000 orders, or `--bucket` if that's less, or 50,000 combinations. Until then, reports also include the batch's own combinations, so `STATUS` can show more than `--capacity`.
- The flags may change between runs, and the stated errors stay true.
- Ties in a listing go to the higher count, and then by name.
- A replaced connection stays open, and nothing is logged, until it sends an event. A line that can't be parsed gets its usual error there, and that includes the number 0 and a `MENU` of over 1,000 items.
- A repeat is known by its number alone.
- A restaurant can use 256 names, and they're never freed, so a replacement kiosk should take over the old one's.
- An event's line may have 65,536 bytes, and any other line 1,024. A client that has signed in is disconnected after an hour of silence.
