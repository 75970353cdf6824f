import ./helpers { combination_of }
import ./menu
import ./order { Line, Source }

const items: List<Name> = ["a", "b", "c"]

// What happened to one item in one order.
data Fate { is_on_menu: Bool, source: Source? }

fn order_with(fates: [Fate; 3]) -> Order {
  var lines = List<Line>(), on_menu = List<Name>()
  for at, fate in fates {
    if fate.is_on_menu { on_menu.push(items[at]) }
    if fate.source is some(source) { lines.push(Line { item: items[at], source }) }
  }

  order.of(lines, Frozen.of(menu.of(on_menu)))
}

fn evidence_in(batch: [[Fate; 3]], size: Size) -> Evidence {
  Index(batch.map(order_with), Set.of(items)).evidence(combination_of(items[..size]))
}

// Works out the evidence about the first `size` items, one order at a time.
fn plain_evidence(batch: [[Fate; 3]], size: Size) -> Evidence {
  var total = Evidence {}
  for all_fates in batch {
    fates = all_fates[..size]
    if fates.any(fate => not fate.is_on_menu) { continue }
    total.offered += 1

    has_all = fates.all(fate => fate.source is not none)
    if fates.any(fate => fate.source == :deal) {
      total.deal += Int(has_all)
      continue
    }

    total.judged += 1
    choices = fates.count(fate => fate.source == :chosen)
    if choices == size { total.chosen += 1 } else if has_all { total.prompted += 1 }
    for at, fate in fates {
      is_chosen = fate.source == :chosen
      total.splits[at].item += Int(is_chosen)
      total.splits[at].rest += Int(choices - Int(is_chosen) == size - 1)
    }
  }

  total
}

test "the index agrees with a plain count" (batch: List<[Fate; 3]>) {
  for size in 2..=3 {
    expect evidence_in(batch, size) == plain_evidence(batch, size)
  }
}

fn every_order() -> List<[Fate; 3]> {
  sources: List<Source?> = [none, :chosen, :deal, :prompt]
  fates = [false, true].flat_map(is_on_menu => sources.map(source => Fate { is_on_menu, source }))
  List.filled_by(512, n => [fates[n % 8], fates[n / 8 % 8], fates[n / 64]])
}

test "the index agrees with a plain count on every possible order, alone and in one batch" {
  (size, batch) = (each(2, 3), every_order())
  for fates in batch {
    expect evidence_in([fates], size) == plain_evidence([fates], size)
  }

  var total = evidence_in(batch[..200], size)
  total.add(evidence_in(batch[200..], size))
  expect total == plain_evidence(batch, size)
}

test "orders placed while an item was unavailable say nothing about it, even if they have it" {
  missing = each(0..3)
  expect evidence_in(every_order().filter(fates => not fates[missing].is_on_menu), 3) == Evidence {}
}
