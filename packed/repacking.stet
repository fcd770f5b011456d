// Moves a mask's fields from where one layout has them to where another does.

import ./layout { Layout }

// Some bits of one word, which all move by the same distance.
data Move { from: Size, bits: u64, to: Size, rotation: Int }

pub type Repacking { moves: List<Move> }

pub Repacking is Equal

// The layouts must have fields of the same sizes.
pub fn Repacking.new(from: Layout, to: Layout) -> Repacking {
  var moves = List<Move>()
  for at, field in from.fields {
    for option in 0..field.size {
      (source, target) = (field.start + option, to.fields[at].start + option)
      move = Move {
        from: source / 64,
        bits: u64(1) << (source % 64),
        to: target / 64,
        rotation: (target - source).floor_mod(64),
      }

      if edit moves.last() is some(last) and Move { ..last, bits: move.bits } == move {
        last.bits |= move.bits
      } else {
        moves.push(move)
      }
    }
  }

  Repacking { moves }
}

// Adds the mask's options to the target.
pub inline fn Repacking.apply(self, mask: [u64], edit target: [u64]) {
  for move in @moves {
    target[move.to] |= (mask[move.from] & move.bits).rotate_left(move.rotation)
  }
}
