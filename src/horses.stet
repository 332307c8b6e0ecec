// What a horse card shows.

// A rare coat has one number of dapples at which it's perfect, and a common coat has none.
pub table Coat | perfect_dapples: Int? {
  bay          | none
  black        | none
  chestnut     | none
  gray         | none
  pearl        | 1
  gold         | 3
}

pub fn Coat.is_rare(self) -> Bool { @perfect_dapples is not none }

// All that scoring knows about a horse. Horses with the same look are interchangeable in a team.
pub data Look { coat: Coat, dapples: Size }

pub fn Look.is_perfect(self) -> Bool { @coat.perfect_dapples == @dapples }

pub fn Look.dappled(self) -> Look { Look { coat: @coat, dapples: @dapples + 1 } }

pub fn Look.sort_key(self) -> (Int, Int) { (Int(@coat), @dapples) }

pub fn Look.label(self) -> Text { "{@coat.name} {@dapples}" }

// No two horses share a name, so a painter can recognize one however it has been dappled since.
pub data Horse { name: Text, look: Look }

pub fn Horse.label(self) -> Text { "{@name} ({@look.label()})" }

// Such as "Flint (bay 2) for +4". It leaves out "for +0".
pub fn Horse.label_with_gain(self, points: Int) -> Text {
  if points > 0 { "{@label()} for +{points}" } else { @label() }
}

pub fn looks_of(horses: [Horse]) -> List<Look> { horses.map(horse => horse.look) }

pub spec fn copies_of(name: Text, coat: Coat, horses: [Horse]) -> Int {
  horses.count(horse => horse.name == name and horse.look.coat == coat)
}

pub spec fn dapples_on(name: Text, horses: [Horse]) -> Int {
  horses.sum(horse => if horse.name == name { horse.look.dapples } else { 0 })
}
