// How an Evidence is saved, and how those that older servers saved are read.
part of evidence

// A table is saved as one row, which can't be over 64 MiB. An array would give each count eight
// bytes once one needed five, and the largest table wouldn't fit. So they're saved as varints.
pub type SavedBands = distinct Bands

pub SavedBands is StandIn {
  fn stand_in(self) -> List<u8> {
    var saved = List<u8>()
    for band in @value {
      for orders in band { leb128.put(edit saved, u64(orders)) }
    }

    saved
  }

  fn from_stand_in(take saved: List<u8>) -> SavedBands? {
    var bands: Bands = [[0; 8]; 9], at = 0
    for edit band in bands {
      for edit orders in band { orders = try Size.of(try leb128.read(saved, edit at)) }
    }

    if at == saved.size { SavedBands(bands) } else { none }
  }
}

// ## Older versions

// An older version's bands can't be turned into these, so judging starts afresh.
pub Evidence is store.Row {
  version = 4
  chosen_in_deal_orders as "chosen_beside_deal"

  fn upgrade(take old: EvidenceV3) -> Evidence {
    EvidenceV3 { offered, chosen, prompted, deal, .. } = old
    Evidence { offered, chosen, prompted, deal, chosen_unjudged: chosen }
  }
}

data EvidenceV3 {
  offered: Size = 0,
  chosen: Size = 0,
  prompted: Size = 0,
  deal: Size = 0,
  bands: [BandCounts; 7] = [[0; 8]; 7],
  chosen_unjudged: Size = 0,
}

pub EvidenceV3 is store.Row {
  version = 3

  fn upgrade(take old: EvidenceV2) -> EvidenceV3 {
    EvidenceV2 { offered, chosen, prompted, deal, .. } = old
    EvidenceV3 { offered, chosen, prompted, deal, chosen_unjudged: chosen }
  }
}

data EvidenceV2 {
  offered: Size = 0,
  chosen: Size = 0,
  prompted: Size = 0,
  deal: Size = 0,
  bands: [BandCounts; 6] = [[0; 8]; 6],
  chosen_unjudged: Size = 0,
}

pub EvidenceV2 is store.Row {
  version = 2

  fn upgrade(take old: EvidenceV1) -> EvidenceV2 {
    EvidenceV1 { offered, chosen, prompted, deal, .. } = old
    EvidenceV2 { offered, chosen, prompted, deal, chosen_unjudged: chosen }
  }
}

data EvidenceV1 {
  offered: Size = 0,
  chosen: Size = 0,
  prompted: Size = 0,
  deal: Size = 0,
  bands: [BandCounts; 3] = [[0; 8]; 3],
}

pub EvidenceV1 is store.Row
