// Moves a mask's fields from where one layout has them to where another does.

part repacking_proofs

import ./bits { has }
import ./layout { Layout }
import ./meaning { Variant }

// Some bits of one word, which all move by the same distance.
data Move { from: Size, bits: u64, to: Size, rotation: Rotation }
type Rotation = Int where 0 <= it < 64

pub type Repacking { moves: List<Move> }

pub Repacking is Equal

// Whether it moves each option's bit to where the second layout has it, and moves no other bit.
pub spec fn Repacking.converts(self, from: Layout, to: Layout) -> Bool {
  to.has_sizes(from.fields.map(field => field.size))
    and are_done(@moves, from, to, from.fields.size, 0)
}

// The layouts must have fields of the same sizes.
pub fn Repacking.new(from: Layout, to: Layout) -> Repacking {
  claim if to.has_sizes(from.fields.map(field => field.size)) { result.converts(from, to) }

  var moves = List<Move>()
  for at, field in from.fields {
    for option in 0..field.size {
      invariant are_done(moves, from, to, at, option)

      spec before = moves
      (source, target) = (field.start + option, to.fields[at].start + option)
      move = Move {
        from: source / 64,
        bits: u64(1) << (source % 64),
        to: target / 64,
        rotation: (target - source).floor_mod(64),
      }

      if edit moves.last() is some(last) and Move { ..last, bits: move.bits } == move {
        last.bits |= move.bits
      } else {
        moves.push(move)
      }

      proof one_more_move(before, moves, move, source, target)
    }
  }

  Repacking { moves }
}

// Adds the mask's options to the target.
pub inline fn Repacking.apply(self, mask: [u64], edit target: [u64]) {
  claim target.size == old target.size
  claim every bit in 0..64 * target.size {
    has(target, bit) == (has(old target, bit) or is_fed(@moves, mask, bit))
  }

  for at, move in @moves {
    invariant every bit in 0..64 * target.size {
      has(target, bit) == (has(old target, bit) or is_fed(@moves[..at], mask, bit))
    }

    proof if move.from < mask.size { bits_rotate(mask[move.from] & move.bits, move.rotation) }
    target[move.to] |= (mask[move.from] & move.bits).rotate_left(move.rotation)
  }
}

// The mask of the same parts, in the other layout.
pub inline fn Repacking.convert(self, from: Layout, to: Layout, mask: [u64]) -> List<u64> {
  claim if @converts(from, to) and from.is_filled(mask) {
    to.is_filled(result)
      and every part: Variant { to.holds(result, part) == from.holds(mask, part) }
  }

  var target = List.filled(to.width(), u64(0))
  @apply(mask, edit target)
  proof if @converts(from, to) and from.is_filled(mask) {
    parts_are_kept(@moves, from, to, mask, target)
  }

  target
}
