import ./helpers { combination_of }
import ./menu
import ./order { Line, Source }

const items: List<Name> = ["a", "b", "c"]

// What happened to one item in one order.
data Fate { is_on_menu: Bool, source: Source? }

// The extras are other items, of which the customer chose some and took the rest in a deal.
data Visit { fates: [Fate; 3], extras: Extras, in_deal: Extras }
type Extras = Int where 0 <= it <= 29

fn order_with(visit: Visit) -> Order {
  var lines = List.filled_by(visit.extras, n => {
    Line { item: "extra{n}", source: if n < visit.in_deal { :deal } else { :chosen } }
  })

  var on_menu = List<Name>()
  for at, fate in visit.fates {
    if fate.is_on_menu { on_menu.push(items[at]) }
    if fate.source is some(source) { lines.push(Line { item: items[at], source }) }
  }

  order.of(lines, Frozen.of(menu.of(on_menu)))
}

fn evidence_in(batch: [Visit], size: Size) -> Evidence {
  Index(batch.map(order_with), Set.of(items)).evidence(combination_of(items[..size]))
}

// Works out the evidence about the first `size` items, one order at a time.
fn plain_evidence(batch: [Visit], size: Size) -> Evidence {
  var total = Evidence {}
  for visit in batch {
    fates = visit.fates[..size]
    if fates.any(fate => not fate.is_on_menu) { continue }
    total.offered += 1

    has_all = fates.all(fate => fate.source is not none)
    if fates.all(fate => fate.source == :chosen) {
      total.chosen += 1
    } else if fates.any(fate => fate.source == :deal) {
      total.deal += Int(has_all)
    } else {
      total.prompted += Int(has_all)
    }

    order_size = visit.extras + visit.fates.count(fate => fate.source is not none) - Int(has_all)
    extras_chosen = max(visit.extras - visit.in_deal, 0)
    choices = extras_chosen + visit.fates.count(fate => fate.source == :chosen)
    has_deal = extras_chosen < visit.extras or visit.fates.any(fate => fate.source == :deal)
    band = if choices < 2 {
      0
    } else if has_deal and (order_size <= 5 or choices <= 3) {
      total.chosen_in_deal_orders += Int(fates.all(fate => fate.source == :chosen))
      if order_size <= 5 { 7 } else { 8 }
    } else {
      1 + [3, 5, 8, 12, 18].count(largest => order_size > largest)
    }

    var position = 0
    for at, fate in fates { position += Int(fate.source is not none) << at }
    total.bands.value[band][position] += 1
  }

  total
}

test "the index agrees with a plain count" (batch: List<Visit>) {
  for size in 2..=3 {
    expect evidence_in(batch, size) == plain_evidence(batch, size)
  }
}

fn every_order() -> List<Visit> {
  sources: List<Source?> = [none, :chosen, :deal, :prompt]
  fates = [false, true].flat_map(is_on_menu => sources.map(source => Fate { is_on_menu, source }))
  outside_deals = List.filled_by(512 * 30, n => Visit {
    fates: [fates[n % 8], fates[n / 8 % 8], fates[n / 64 % 8]],
    extras: n / 512,
    in_deal: 0,
  })

  // Past six extras, a deal makes no difference that it doesn't make at six.
  outside_deals + outside_deals.filter(visit => visit.extras <= 6).flat_map(visit => {
    List.filled_by(visit.extras, n => Visit { ..visit, in_deal: n + 1 })
  })
}

test "the index agrees with a plain count on every possible order, alone and in one batch" {
  (size, batch) = (each(2, 3), every_order())
  for fates in batch {
    expect evidence_in([fates], size) == plain_evidence([fates], size)
  }

  var total = evidence_in(batch[..200], size)
  total.add(evidence_in(batch[200..], size))
  expect total == plain_evidence(batch, size)
}

test "orders placed while an item was unavailable say nothing about it, even if they have it" {
  missing = each(0..3)
  expect evidence_in(every_order().filter(visit => not visit.fates[missing].is_on_menu), 3)
    == Evidence {}
}
