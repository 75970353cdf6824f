# How a pairing is judged

This page gives the exact rules. [README.md](README.md) explains the terms, and says [where these rules can go wrong](README.md#limits).

An order doesn't say how many people it fed, or who would have picked a prompted or deal item anyway. Where that leaves doubt, the server would rather miss a weak pairing than list a false one.

## The three conditions

A combination is judged within one time of day, on the orders in which all of its items were available. Those start with the batch of up to 1,000 orders in which it last entered the table. It's a pairing if all of these hold:
1. Customers chose it unaided 30 times or more in those orders. Without this, a dozen orders in a row could make a pairing of a rare combination.
2. Its lift is 1.4 or more. The lift is the times that it was chosen, divided by `expected`, and isn't rounded for this test.
3. Luck would do that in under one try in 250,000. The test is a Poisson deviance of 25 or more.

## What chance expects

Take one item of the combination, and a group of orders. If the item came without regard to the rest of the combination, the number with both would be:

    orders with the item × orders with the rest ÷ all orders in the group

An item counts here however it got into an order, though only an unaided choice of the whole combination counts toward a pairing. So rings that are prompted beside burgers don't make chicken and rings look special.

That figure depends on which orders are grouped together. The server works it out for each item, in each of the three comparisons below, and `expected` is the highest. So a real pair and a popular drink don't make a real triple, and a lift under 1 needn't mean that customers avoid a combination.

## Kinds of order

An order's *size* is its number of different items. One with the whole combination counts as one item smaller, since a real taste can add an item.

| Kind | Which orders | Sizes |
|-|-|-|
| Single choice | The customer picked one item or none, as with a coffee or a fixed deal. | Any |
| Deal order | It has two or more choices and a `:deal` item, and either a size of at most 5 or at most 3 choices. | Up to 5, and more |
| Meal | Any other order with two or more choices. | Up to 3, 4 to 5, 6 to 8, 9 to 12, 13 to 18, and more |

Deal orders are a kind of their own because a deal's name looks like a choice, and an order doesn't say which plain item it is.

## The three comparisons

1. **The orders with two or more choices, as one group.** A single choice can't show a pairing, and a lot of them would make any two other items seem to go together.
2. **Meals by size, and deal orders by size, with the two figures added.** An order for several people has more of everything, so it's compared with others like it. The deal orders never add more than the times that the combination was chosen in them.
3. **All kinds together, by size.** The single choices, and all orders of size 5 or less, make one size. The larger deal orders go with the meals of 6 to 8.

To compare *by size*, the server takes each size as a group, and adds up their figures. An optional dessert can put one diner's orders on both sides of a size's edge. So it also splits the orders into two groups at each edge, the smaller and the larger, and takes them all as one group too. The highest of these figures is used.

If the combination is in over half of one size's orders, and under half of the next size's, those two sizes are judged as one, with no edge between them.

## A deal's name

An item is taken for a deal's name if it's in deal orders over 99 times as often as in the meals of size 5 or less. If a combination has several such items, one of them also has to be in over 99% of the deal orders.

A combination with a name has to be compared with other customers' orders, since among the deal's own buyers, the name would explain whatever they add. So there are two exceptions for it:
- In the second comparison, the deal orders add nothing.
- In the third, the single choices that have none of its items are left out. Those who bought the deal and added nothing stay in.
