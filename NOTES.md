# Notes

## Open questions
None.

## What must always hold
1. A reported count is never above the true count, or below it by more than the stated error.
2. An order counts once for a combination, whatever the quantities, and however often a kiosk sends it.
3. An item isn't judged on orders placed while it was unavailable.
4. Items aren't called a pairing just because they're popular, because some orders feed several people, because many are just one item or a fixed deal, because some carry a deal's name, or because one of them is prompted or sold in a deal, whether beside the other or beside something else.
5. Nothing is a pairing until it has been chosen 30 times in its judged orders. From then on, a strong pairing that customers choose unaided is listed, also with a deal's name. Where that clashes with rule 4, rule 4 goes first, and README.md says which pairings are then missed.
6. The combinations take bounded memory, however many orders arrive.
7. An order, a side or a rule that the server has confirmed is never lost, even in a crash. A repeat is known by its number alone, so this relies on two kiosks not taking turns under one name.
8. After a greeting of `OK n`, only that connection can use the kiosk's numbers above n, until a newer sign-in replaces it.
9. A kiosk is only told to suggest a side that it can sell and that isn't in the basket, because of an unbanned combination that's a pairing now or was one when it was kept.
10. Asking changes nothing, and sides and rules never change a count, a planner's report or a kiosk's numbers.
11. A whole-day answer shows all five times of day as of one moment, with every order that was confirmed before the question. A whole-day listing has a combination once, with the line that `COUNT all` gives for it.
12. Lifts that are exactly equal follow the rules for ties, kept or not, and any that differ go by the higher.

## Other rules
These are the ones that README.md and its two pages, PROTOCOL.md and PAIRINGS.md, don't give.

### Counting
- If one order has an item in several ways, a deal outranks a choice, and a choice outranks a prompt.
- Forgetting happens after each batch, which is 1,000 orders, or `--bucket` if that's less, or 50,000 combinations. Until then, reports also include the batch's own combinations, so `STATUS` can show more than `--capacity`.
- A full table drops the combinations with the lowest `count + error`, even if an unavailable item is the reason, since bounded memory goes first.
- The flags may change between runs, and the stated errors stay true.

### Suggestions
- An item in a basket is a reason for a suggestion even if it isn't on that kiosk's menu.
- A ban replaces a `keep`, and the kept lift is gone. To be kept again, the combination has to be a pairing again.
- A triple can be kept while one of its pairs is banned. It's used once that ban is removed.

### Requests and connections
- A line with several mistakes gets one error. The wrong words for a command come first, and then the other mistakes word by word, except that an event's number and the time of day in `TOP` or `COUNT` come last. For `all`, `pairings` is a bad listing like any other.
- A `keep` that isn't a pairing gets `ERR not_pairing`, even if it would also be the 1,001st rule.
- A replaced connection stays open, and nothing is logged, until it sends an event or a `SUGGEST`. A line that can't be parsed gets its usual error there, and that includes the number 0, a limit of 11 and a `MENU` of over 1,000 items.
- An event's line or a `SUGGEST` may have 65,536 bytes, and any other line 1,024. A client that has signed in is disconnected after an hour of silence.
