# Reviews

Bugs 1 to 4 below have been fixed, and README.md now gives the limit about outages. The other gaps stand.

## 2027-01-09, at 9787e92

Two bugs. Both appear when a kiosk follows README.md's advice to put a deal's own name in the order as a plain item. No count was wrong, and no confirmed order was lost.

Each input is for a fresh server with the default flags. Every item is on the menu, and every order is at 12:00.

### Bug 1: naming a deal makes false pairings among other customers' items

**Input.** Send this round of 32 orders 200 times:
- Each of the 16 meals of `chicken` or `fish`, `rings` or `slaw`, `cola` or `water`, and `pie` or `sundae`, once.
- `meal1 burger:deal fries:deal cola` 8 times, and `meal1 burger:deal fries:deal water` 8 times. That's a fixed deal, to which the customer adds a drink.

**Right answer.** `TOP lunch pairings 10000` gets `OK 0`. Nobody pairs anything: exactly half of those with chicken take pie, as do half of those with fish. NOTES.md's rule 4 says that a large trade in a fixed deal makes no pairing. With the word `meal1` left out, the same orders do get `OK 0`.

**What it did.** It listed 20 pairings, none of which has an item of the deal. One is `chicken+pie … chosen=800 … expected=400.0 lift=2.00 pairing=yes`. After `SIDE pie yes`, `SUGGEST 12:00 3 chicken` gets `pie from=chicken+pie lift=2.00`.

It happens on varied orders too. Of 50,000, 70% were meals like `draw_meal`'s in src/pairings.tests, and 30% were that deal with a drink. That listed fish+slaw and 11 false pairings, or fish+slaw alone without the deal's name. README.md's limit about two-item snacks is close to this, but these orders have four items, and nothing warns that its own advice has this effect.

### Bug 2: what goes strongly with a named deal isn't listed

**Input.** Send this round of 100 orders 100 times:
- 20 of `meal1 burger:deal fries:deal cola:deal`. Of those, 8 add `pie`, 4 add `sundae`, 4 add `cookie` and 4 add nothing.
- 20 each of `chicken cola`, `chicken water`, `fish cola` and `fish water`. Of each 20, 1 adds `pie`, 4 add `sundae`, 4 add `cookie` and 11 add nothing.

**Right answer.** `meal1+pie` is a pairing. 40% of the deal's buyers choose pie unaided, against 5% of the others, and it was chosen 800 times. README.md says that the deal's name is how "to learn what goes with a deal", and NOTES.md's rule 7 says that a strong pairing is listed. Neither of that rule's exceptions fits: the pair is in half of the largest orders, and in 8 of every 96 with two choices.

**What it did.** It listed nothing. `COUNT lunch meal1+pie` has `chosen=800 … expected=800.0 lift=1.00 pairing=no`, which tells a planner that pie sells with the deal just by chance. `RULE lunch meal1+pie keep` gets `ERR not_pairing`, and pie is never suggested with the deal.

With varied meals of up to four items, and pie at 30% against 2%, it was missed too (`lift=1.34` over 50,000 orders). Where the other meals were larger, a like pairing was found.

### Known gaps, for the owner to decide

README.md or NOTES.md names each of these, and each could hurt a user.
- **A whole-day `error` includes times of day in which the combination was never ordered.** Five breakfasts of coffee and pie, and 20,000 lunches with neither, give `count=5 error=0` at breakfast and `count=5 error=20` for `all`. The ticket says to total only the times of day in which it was ordered. The server can't tell which those are, so this looks right, but the owner hasn't been asked.
- **A promotion that displaces an item.** Half of the orders were a deal with cola, and the rest took cola or water evenly. chicken+water was listed, at a lift of 2.04.
- **Two local favorites.** Two towns with different favorites, in which nobody pairs anything, gave two pairings at 1.59.
- **A full table forgets a strong pairing while its item is off the menu.** With `--capacity 100`, fish+slaw went from `lift=25.00 pairing=yes` to `count=0 error=122`. The owner has accepted this.
- **Two kiosks that take turns under one name.** The second one's different order got `OK 2 repeat`, and its count is 0 with error 0. The owner has accepted this.
- **Snacks, bursts and the largest orders,** which the owner has also accepted. 40% tea and cake made 67 false pairings. 30 orders in a row made one at a lift of 12.36. Coffee and pie, always added together to three-item meals, got a lift of 1.00.
- **Kiosk names are never freed,** so a restaurant's 257th is refused for good.
- **Many planners asking for the largest whole day at once.** 8 took 4 s and 24 took 10 s, with 3.6 GB of memory either way, on four cores. A kiosk waited 0.3 s at most.

### What else was tried, with nothing found
- Every `COUNT` and `STATUS`, and the `common`, `deals` and `prompted` listings, against exact counts, for each time of day and `all`. That was 24 random runs with changing menus, repeats, ties and odd names, and with kills and new flags between rounds.
- 3,000 random baskets against a model of sides, keeps and bans, across restarts.
- Parties mixed with deals, prompts and single drinks, and parties on two very short menus. No false pairing was listed.
- Malformed and overlong lines, a line cut short, a bad event among 20,000 sent without waiting, and wrong tokens.
- Eight stops and kills while 12 kiosks sent and a planner asked. Each data file cut short, changed or removed: the server either had every order or refused to start. A linked data folder, and a second server on the same one.
- The largest names, menus, orders and tables, and 200,000 ordinary orders. The times were close to README.md's.

## 2027-01-09, a second review, at 20bb021

Two more bugs, of which the second is small. No count was wrong, and no confirmed order was lost. The code hasn't changed since the review above, so its two bugs are still open.

Each input is for a fresh server with the default flags. Every item is on the menu and chosen unaided, unless it says otherwise, and every order is at 12:00.

### Bug 3: orders for several people make a dessert pair with every main

**Input.** There are ten mains, `main0` to `main9`. For each of the 252 sets of five mains, send these 55 orders, which makes 13,860:
- Five for a party, each of all five mains and `fries cola`. Two of them add `pie`.
- Ten for one diner with each of the five mains, such as `main0 fries cola`. One of each ten adds `pie`.

**Right answer.** `TOP lunch pairings 10000` gets `OK 0`. One diner in ten takes pie, and so do four parties in ten, whatever their mains. NOTES.md's rule 4 says that items aren't a pairing because some orders feed several people. The parties alone get `OK 0`, as do the single diners alone, and both give main0+pie a lift of 1.00.

README.md's exception doesn't fit. It's for a party's order that looks like one person's, but these have 7 or 8 items against 3 or 4. README.md also lists as proved that an item which is merely popular "within every size of order" makes no pairing. Pie is just that, by the number of items in each order, so a planner would take this case to be ruled out.

**What it did.** It listed all ten mains with pie, as in `main0+pie … chosen=378 … judged=13860 expected=265.8 lift=1.42 pairing=yes`. After `SIDE pie yes`, `SUGGEST 12:00 3 main0` gets `pie from=main0+pie lift=1.42`.

It happens on a long menu and varied orders too. Each diner drew one of 20 mains, one of 8 sides and one of 8 drinks, evenly, and 5% added pie. 6% of the orders fed four, five or six diners.
- Three runs of 50,000 orders listed 24 to 29 false pairings, at lifts of up to 1.65, and 200,000 listed 33. Without the parties, none was listed.
- It was much the same when one diner in five took no drink.
- With one of four desserts for 10% of diners, in place of the pie, none was listed. But when 80% of the diners with three of the mains also took a `dip:prompt`, three runs of 200,000 listed 3 to 8, between desserts and the other mains.

### Bug 4: equal lifts aren't treated as a tie

**Input.** Send 150 orders of `fish beans`, 100 of `fish slaw` and 350 of `burger fries`. Then send `SIDE beans yes` and `SIDE slaw yes`.

**Right answer.** Both lifts are exactly 600 / 250, or 2.4, before any rounding. So `TOP lunch pairings 5 fish` has beans+fish first, since NOTES.md gives a tie to the higher count and then by name, and it wins on both. `SUGGEST 12:00 1 fish` gets beans, since README.md orders equal lifts by the side's name.

**What it did.** It listed fish+slaw first, and suggested only `slaw from=fish+slaw lift=2.40`. Such a tie needs no coincidence: it can arise when two sides are only ever bought with the same main.

### Gaps, for the owner to decide
- **An outage makes false pairings among the items that are left.** README.md doesn't name this, though it's like its warning about seasons. With 10 mains and 10 sides, send each of the 100 pairs 50 times. Turn `OFF` eight mains and eight sides, and send the four remaining pairs 125 times each. Turn them `ON`, and send the 100 pairs 50 times more. All four are listed, at a lift of 1.51, though 5,000 ordinary orders have come since.
- **Seasons are pooled, and old orders don't fade.** The owner has accepted both. In a chain whose items' popularity changed every 80,000 orders, the list grew to 100 pairings over 12 seasons, and only 12 had been planted.
- **An order of 33 different items is left out.** It's refused, and after the `SKIP` that README.md advises, its pairs have `count=0 error=0`. No report says that an order is missing.

### What else was tried, with nothing found
- A search of 8,000 made-up chains, with up to four courses, parties, prompts and deals, by a separate model of the rule for pairs. Only two had a false pairing, and they led to bug 3.
- Real failed writes, by a limit on the running server's file size that was then lifted. The refused order and side weren't saved, a replaced kiosk stayed replaced, and every confirmed order was there after a kill.
- 960,000 orders from 16 kiosks, with 200 items replaced each season. Memory peaked at 185 MB and the data took 16 MB. Each season's planted pairing was found, with its count within its error.
- A kill with five of the largest tables and five nearly full batches, whose 1,000-item menu changed at every order. It restarted in 1.7 s with the same listing.
- Eight planners who ask for large listings and never read, 200 kiosks that ask for suggestions at once, and a kiosk that signs in 9,000 times and closes nothing. No answer to a kiosk took over 0.6 s in the first two, and no sign-in was refused in the last.
- A reply while the next line is half sent, a kiosk that closes its sending side after 5,000 events, CRLF and tabs, numbers at the 64-bit limit, items named `all` and `pairings`, and two tokens for one restaurant.
- Both ends of each time of day, and a lift of exactly 1.4.
