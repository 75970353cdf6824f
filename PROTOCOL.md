# The protocol

This page gives every request that a kiosk or a planner can send. [README.md](README.md) explains the terms, and has an example.

A request is one line of words. The reply is `OK …`, or `ERR` and a word that src/rejection.stet explains (or `too_long`, for a line over the limit). A name is 1 to 40 of `a-z`, `0-9`, `-` and `_`, and that includes `all` and `pairings`. Words are separated by spaces or tabs, and a carriage return before the newline is ignored.

## Kiosks

A kiosk begins with `KIOSK name token`, and gets `OK n`, where n is the number of its last saved event, or 0. It then sends events in the order that they happened, numbered from n + 1. It needn't wait for each reply.

| Event | Meaning |
|-|-|
| `MENU n item…` | All that this kiosk can sell from now on, up to 1,000 items. It has to come before the first order. Each kiosk has its own menu. |
| `OFF n item`, `ON n item` | An item has become unavailable at this kiosk, or available. |
| `ORDER n HH:MM line…` | A finished order of up to 32 different items, at the restaurant's local time. |
| `SKIP n` | Nothing. Send it in place of an event that was rejected for what it says. |

A line of an order is `item`, with an optional `*quantity`, and then `:deal` if it came in a fixed meal deal or `:prompt` if the kiosk suggested it. To learn what goes with a deal, put the deal's own name on the menu and in the order too, as a plain item beside its `:deal` items.

The reply is `OK n saved` once the event is on disk, or `OK n repeat` if that number was saved already. Any `ERR` closes the connection. After `ERR try_later` or a lost connection, connect again, and resend whatever came after the number in the greeting's reply.

Each kiosk in a restaurant needs its own name, and the newest sign-in has the name. So a kiosk that reconnects gets in at once, even if its old connection still seems open. Once it's greeted with `OK n`, older connections with that restaurant and name save nothing more, and all that they did save is within n. Their next well-formed event or `SUGGEST` gets `ERR replaced`, even if the newer connection has gone, and the server logs the restaurant and the name. A refused sign-in replaces nobody.

**A kiosk that gets `ERR replaced` on its current connection should stop, and be given its own name.** Two kiosks that take turns signing in still look like one, so if it just signs in again, orders can be lost.

## Asking what to suggest

Between its events, a kiosk may send `SUGGEST HH:MM limit line…`. The lines are the basket so far, written as in an order and with an order's limits, though there may be none. The limit is 1 to 10. It isn't an event, so it has no number and saves nothing, but it has to come after a `MENU`.

The answer is `OK n` and n lines, such as `slaw from=fish+slaw lift=2.67`. It comes in turn with the other replies, and reflects all of that kiosk's earlier events.
- A side is suggested if it's on this kiosk's menu, isn't in the basket, and makes a usable combination with one or two of the basket's items. An item that came only from a prompt is no reason for a suggestion, but a deal's items are.
- A combination is usable if no ban stops it, and it's either kept or a pairing in that time of day, just as `COUNT` would say at that moment.
- Each side comes once, with its usable combination of highest lift, and a tie goes to the combination's name. The lines go by highest lift, and then by the side's name. Lifts are compared exactly, kept or not, so equal ones tie, and two that print the same may not.

## Planners

A planner begins with `PLANNER token`, and gets `OK`. Each answer is `OK n` followed by n lines. The times of day are `breakfast` (from 05:00), `lunch` (11:00), `afternoon` (14:00), `dinner` (17:00) and `late` (22:00).

| Query | Answer |
|-|-|
| `TOP lunch pairings limit [item]` | The real pairings, highest lift first, then by count and by name, and only those with the item if there is one. The limit is 1 to 10,000. |
| `TOP lunch common …`, `deals …`, `prompted …` | The same, for the highest `count`, `deal` or `prompted`. |
| `COUNT lunch item+item[+item]` | One combination, even if it has been forgotten. |
| `STATUS lunch` | The number of orders, the number of combinations held, and the largest error. |

| Field | Meaning |
|-|-|
| `count`, `error` | The combination was in at least `count` orders, and at most `count + error`. The next four add up to `count`. |
| `chosen` | The customer picked every item unaided. |
| `deal` | At least one item came in a deal. |
| `prompted` | None did, but at least one came only from a prompt. |
| `unavailable` | At least one wasn't on the kiosk's menu, though the order had it. |
| `judged` | The orders in which every item was available, from the batch of up to 1,000 in which the combination last entered the table. Earlier orders aren't judged, even if `error` is 0. |
| `expected` | How many of those would have had it by chance. [PAIRINGS.md](PAIRINGS.md) says how that's worked out. |
| `lift` | The times that it was chosen in the judged orders, divided by `expected`, or `-` if none were expected. |
| `pairing` | Whether it's a pairing. `no` may only mean that there's too little evidence so far. |

A printed `expected` or `lift` is rounded, so 0.25 prints as `expected=0.3` and 1.125 as `lift=1.13`.

## The whole day

Write `all` in place of the time of day in `COUNT`, `TOP` or `STATUS`. The answer shows all five times of day as of one moment, with every order that was confirmed before the question.

| Query | Answer |
|-|-|
| `COUNT all coffee+pie` | The five times of day added up, as far as `unavailable`: `coffee+pie count=10 error=0 chosen=6 deal=0 prompted=3 unavailable=1`. |
| `TOP all common limit [item]`, `deals …`, `prompted …` | Such lines, by the day's totals, with each combination once. |
| `STATUS all` | The day's orders, the number of different combinations held, and the five `max_error`s added up, which is the most that a whole-day `error` can be. |

A time of day that doesn't hold a combination may have forgotten it, so it still adds its `error`. A combination that's only ever sold at breakfast can therefore have `error=0` there, and a larger one for the whole day.

Pairings are only judged within a time of day, since two breakfast favorites would look like one over a whole day. So `TOP all pairings 5` gets `ERR bad_listing`, and `RULE` and `RULES` get `ERR bad_daypart` for `all`.

## Sides and rules

Planners say what may be suggested, for the whole chain. There are no sides or rules at first.

| Request | Meaning |
|-|-|
| `SIDE item yes`, `SIDE item no` | The item is a side, or isn't. It needn't be on any menu. There can be 200. |
| `SIDES` | Lists the sides by name. |
| `RULE lunch fish+slaw keep` | Holds a pairing at its present lift, whatever happens to its figures later, even if it's forgotten. One that's already kept stays at the lift that it had. |
| `RULE lunch fish+slaw ban` | Stops the combination being used, whether or not it's a pairing. Banning a pair also stops each triple that holds it, even a kept one. |
| `RULE lunch fish+slaw auto` | Removes the rule. |
| `RULES lunch` | Lists the rules by name, as `fish+slaw keep lift=2.67` or `beans+fish ban`. |

A rule takes the place of any earlier one for that combination and time of day, and each time of day can have 1,000. Sides and rules change no report.

A change gets `OK 0` once it's on disk, and sending it again is harmless. A refused one changes nothing. `ERR try_later` means that the save failed, and on a failing disk it may have got through all the same, so send it again. Either way, the connection stays open.
