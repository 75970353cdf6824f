// The times of day that are counted separately.

pub type Daypart = breakfast | lunch | afternoon | dinner | late

pub type Hour = Int where 0 <= it <= 23

pub table at(hour: Hour) -> Daypart {
  5..=10  => :breakfast
  11..=13 => :lunch
  14..=16 => :afternoon
  17..=21 => :dinner
  else    => :late
}
