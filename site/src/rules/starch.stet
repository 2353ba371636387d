// The starch that each piece of the network has stored, in whole grams.
import ./calendar { Week }

// A piece is all the joints that are still joined to each other.
pub type PieceId = Size

pub data Store { grams: Size, starved: Week? = none }

// `part` of the `whole` joints of the piece `source`, which a trench has cut off.
pub data Offcut { source: PieceId, part: Size, whole: Size } where whole > 0

pub type Stores {
  pub readonly pieces: List<Store>,
  pub readonly earned: Int,
  pub readonly spent: Int,
}
  // Every gram is accounted for, and a piece that has starved holds none.
  claim @pieces.sum(store => store.grams) == @earned - @spent
  claim every store in @pieces { store.starved is none or store.grams == 0 }

pub fn Stores.new() -> Stores { Stores { pieces: [], earned: 0, spent: 0 } }

pub spec fn Stores.total(self) -> Int { @pieces.sum(store => store.grams) }

// Whether every piece is as it was, apart from this one.
pub spec fn Stores.differ_only_in(self, piece: PieceId, before: Stores) -> Bool {
  @pieces.size == before.pieces.size
    and every other, store in before.pieces { other == piece or @pieces[other] == store }
}

// Starts a new piece, with the starch that it brought from the nursery.
pub fn Stores.open(edit self, grams: Size) -> PieceId {
  @pieces.push(Store { grams })
  @earned += grams
  @pieces.size - 1
}

// Returns false, and changes nothing, if the piece is dead or can't afford it.
pub fn Stores.spend(edit self, piece: PieceId, grams: Size) -> Bool {
  require piece < @pieces.size
  spec before = (old @pieces)[piece]
  claim result == (before.starved is none and before.grams >= grams)
  claim if result { @pieces[piece].grams == before.grams - grams } else { self == old self }
  claim @differ_only_in(piece, old self)

  if @pieces[piece].starved is not none or @pieces[piece].grams < grams { return false }
  @pieces[piece].grams -= grams
  @spent += grams
  true
}

// Whether this is what a winter leaves of `before`. If a piece can't pay its upkeep, it uses what
// it has and starves, and then it stays dead.
pub spec fn Store.is_settled_from(self, before: Store, surplus: Int, winter: Week) -> Bool {
  if before.starved is not none { return self == before }
  left = before.grams + surplus
  if left >= 0 { @grams == left and @starved is none } else { @grams == 0 and @starved == winter }
}

// Closes a piece's year.
pub fn Stores.settle(edit self, piece: PieceId, income: Size, upkeep: Size, week: Week) {
  require piece < @pieces.size
  claim @pieces[piece].is_settled_from((old @pieces)[piece], income - upkeep, week)
  claim @differ_only_in(piece, old self)

  if @pieces[piece].starved is not none { return }
  available = @pieces[piece].grams + income
  paid = min(available, upkeep)
  @pieces[piece] = Store {
    grams: available - paid,
    starved: if paid < upkeep { week } else { none },
  }

  @earned += income
  @spent += paid
}

// Makes a new piece of each offcut, which takes its share of the starch. All the shares are worked
// out from the stores as they were, so that every fraction of a gram stays behind.
pub fn Stores.divide(edit self, offcuts: [Offcut]) {
  require offcuts.all(offcut => offcut.source < @pieces.size)
  proved require every piece, store in @pieces {
    taken_from(piece, offcuts, @pieces) <= store.grams
  }

  spec first = old @pieces.size
  claim @pieces.size == first + offcuts.size
  claim every k, offcut in offcuts {
    @pieces[first + k].grams == share_of(offcut, old @pieces)
      and @pieces[first + k].starved == (old @pieces)[offcut.source].starved
  }

  claim every piece, store in old @pieces {
    @pieces[piece].grams == store.grams - taken_from(piece, offcuts, old @pieces)
      and @pieces[piece].starved == store.starved
  }

  before = copy @pieces
  for done, offcut in offcuts {
    invariant @pieces.size == first + done

    source = before[offcut.source]
    share = source.grams * offcut.part / offcut.whole
    @pieces[offcut.source].grams -= share
    @pieces.push(Store { ..source, grams: share })
  }
}

pub spec fn share_of(offcut: Offcut, pieces: [Store]) -> Int {
  pieces[offcut.source].grams * offcut.part / offcut.whole
}

pub spec fn taken_from(piece: Int, offcuts: [Offcut], pieces: [Store]) -> Int {
  offcuts.sum(offcut => if offcut.source == piece { share_of(offcut, pieces) } else { 0 })
}
