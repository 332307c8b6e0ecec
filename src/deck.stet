// The 80 horse cards.
import random
import ./horses { Coat, Horse, Look }

const names = """
  Acorn Amber Apple Aspen Badger Barley Basil Biscuit Blaze Bonnie Bramble Breeze Briar Button
  Cedar Chester Cinder Clover Cocoa Comet Cricket Daisy Dancer Domino Drift Dusty Echo Ember
  Fable Fennel Fern Fig Flint Gale Ginger Hazel Heather Holly Indigo Ivy Jasper Juniper Kestrel
  Lark Lupin Magpie Maple Marble Meadow Minnow Misty Moss Nettle Nutmeg Olive Pebble Pepper
  Pickle Pippin Poppy Quill Rascal Reed River Rowan Rusty Sage Scout Sorrel Sparrow Storm Tansy
  Thistle Toffee Truffle Velvet Waffle Willow Yarrow Ziggy
  """

// The dapples that are printed on each card of a coat.
fn printed_dapples(coat: Coat) -> List<Size> {
  match coat {
    :bay | :black | :chestnut | :gray => [0, 0, 0, 0, 0, 0, 1, 1, 1, 1, 1, 2, 2, 2, 2, 3, 3, 3]
    :pearl => [0, 0, 1, 1]
    :gold => [1, 2, 2, 3]
  }
}

pub fn card_count(coat: Coat) -> Size {
  claim result == if coat.is_rare() { 4 } else { 18 }

  printed_dapples(coat).size
}

// No horse of this coat ever has fewer.
pub fn fewest_dapples(coat: Coat) -> Size {
  claim result == if coat is :gold { 1 } else { 0 }

  printed_dapples(coat).min() else panic("every coat has cards")
}

pub fn shuffled(seed: Int) -> List<Horse> {
  var looks =
    Coat.all.flat_map(coat => printed_dapples(coat).map(dapples => Look { coat, dapples }))
  var shuffled_names = names.words().list()
  var rng = random.new(seed)
  rng.shuffle(edit looks)
  rng.shuffle(edit shuffled_names)
  List.filled_by(looks.size, at => Horse { name: shuffled_names[at], look: looks[at] })
}

test "the deck has 80 horses with different names, and 8 are rare" (seed: Int) {
  deck = shuffled(seed)
  expect deck.size == 80
  expect Set.of(deck.map(horse => horse.name)).size == 80
  expect deck.count(horse => horse.look.coat.is_rare()) == 8
  expect Coat.all.map(coat => deck.count(horse => horse.look.coat == coat))
    == [18, 18, 18, 18, 4, 4]
  expect deck.all(horse => horse.look.dapples <= 3)
}

test "the seed decides the order" {
  expect shuffled(1) == shuffled(1)
  expect shuffled(1) != shuffled(2)
}
