// The terms and lemmas that repacking.stet's claims need.

part of repacking

// The bit that a move would bring to this one.
spec fn Move.source(self, target: Int) -> Int { 64 * @from + (target - @rotation).floor_mod(64) }

spec fn Move.feeds(self, target: Int) -> Bool {
  64 * @to <= target < 64 * @to + 64 and has_bit(@bits, (target - @rotation).floor_mod(64))
}

spec fn is_fed(moves: [Move], mask: [u64], target: Int) -> Bool {
  any move in moves { move.feeds(target) and has(mask, move.source(target)) }
}

spec fn is_moved(moves: [Move], source: Int, target: Int) -> Bool {
  any move in moves { move.feeds(target) and move.source(target) == source }
}

// Whether the moves are those of the first so many fields, and so many options of the next.
spec fn are_done(moves: [Move], from: Layout, to: Layout, fields: Int, options: Int) -> Bool {
  every pair: Pair {
    is_moved(moves, pair.source, pair.target)
      == any at in 0..min(from.fields.size, to.fields.size) {
        option = pair.source - from.fields[at].start
        0 <= option < from.fields[at].size
          and pair.target == to.fields[at].start + option
          and (at < fields or (at == fields and option < options))
      }
  }
}

spec data Pair { source: Int, target: Int }

proof fn bits_rotate(word: u64, rotation: Int) {
  require 0 <= rotation < 64
  claim every k in 0..64 {
    has_bit(word.rotate_left(rotation), k) == has_bit(word, (k - rotation).floor_mod(64))
  }
}

proof fn one_more_move(before: [Move], after: [Move], move: Move, source: Int, target: Int) {
  require source >= 0, target >= 0, move.from == source / 64, move.to == target / 64
  require move.bits == u64(1) << (source % 64), move.rotation == (target - source).floor_mod(64)
  require after == before + [move]
    or (before.last() is some(last)
      and Move { ..last, bits: move.bits } == move
      and after
        == before.with_item_at(before.size - 1, Move { ..last, bits: last.bits | move.bits }))
  claim every pair: Pair {
    is_moved(after, pair.source, pair.target)
      == (is_moved(before, pair.source, pair.target)
        or (pair.source == source and pair.target == target))
  }

  prove every pair: Pair { move.feeds(pair.target) == (pair.target == target) }
  prove move.source(target) == source
}

proof fn parts_are_kept(moves: [Move], from: Layout, to: Layout, mask: [u64], target: [u64]) {
  require to.has_sizes(from.fields.map(field => field.size)),
    are_done(moves, from, to, from.fields.size, 0)
  require from.is_filled(mask), target.size == to.width()
  require every bit in 0..64 * target.size { has(target, bit) == is_fed(moves, mask, bit) }
  claim to.is_filled(target)
  claim every part: Variant { to.holds(target, part) == from.holds(mask, part) }

  prove every bit in 0..64 * target.size {
    every move in moves {
      pair = Pair { source: move.source(bit), target: bit }
      not move.feeds(bit) or is_moved(moves, pair.source, pair.target)
    }
  }

  prove every at, field in from.fields {
    every option in 0..field.size {
      has(target, to.fields[at].start + option) == has(mask, field.start + option)
    }
  } by {
    option_is_kept(moves, from, to, mask, at, option)
  }

  prove to.fits(target)
}

proof fn option_is_kept(
  moves: [Move],
  from: Layout,
  to: Layout,
  mask: [u64],
  at: Int,
  option: Int,
) {
  require to.has_sizes(from.fields.map(field => field.size)),
    are_done(moves, from, to, from.fields.size, 0)
  require 0 <= at < from.fields.size, 0 <= option < from.fields[at].size

  spec pair = Pair { source: from.fields[at].start + option, target: to.fields[at].start + option }
  claim is_fed(moves, mask, pair.target) == has(mask, pair.source)

  prove every move in moves {
    not move.feeds(pair.target) or move.source(pair.target) == pair.source
  } by {
    other = Pair { source: move.source(pair.target), target: pair.target }
    prove not move.feeds(pair.target) or is_moved(moves, other.source, other.target)
  }
}
