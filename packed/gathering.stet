// Makes a range's blocks from a list of families, a batch on each core.

import parallel
import ./blocks { Block, Blocks }
import ./cover { Cover }
import ./layout { Layout }
import ./repacking { Repacking }
import ./singles { Coding, Singles }

// A list of fewer single parts than this is quicker to handle as masks.
const fewest_singles = 64

const smallest_batch = 64
const most_batches = 64

// How a family's words are turned into a range's masks, or into the codes of single parts.
pub data Conversion { width: Size, layout: Layout, repacking: Repacking, coding: Coding? }

pub fn Conversion.new(from: Layout, to: Layout) -> Conversion {
  claim identical(result.layout, to)
  claim if to.has_sizes(from.fields.map(field => field.size)) {
    result.repacking.converts(from, to)
  }

  Conversion {
    width: from.width(),
    layout: to,
    repacking: Repacking(from, to),
    coding: Coding.of(from),
  }
}

type Batch = codes(List<u64>) | masks(Cover)

// Gathers that many families. `fill` gets a position and words of zeros, and sets that family's
// bits. If it fails, so does this, with the first failure.
pub inline fn Conversion.gather<E>(
  self,
  size: Size,
  fill: pure fn(Int, edit [u64]) fails E,
) -> Blocks fails E {
  count = (size / smallest_batch).clamp(1, most_batches)
  batches = parallel.filled_by(count, at => {
    @batch(at * size / count, (at + 1) * size / count, size, fill)
  })

  @blocks_of(batches, size)
}

inline fn Conversion.batch<E>(
  self,
  from: Int,
  to: Int,
  size: Size,
  fill: fn(Int, edit [u64]) fails E,
) -> Batch fails E {
  var words = List.filled(@width, u64(0))
  if size >= fewest_singles and @coding is some(coding) {
    var codes = List<u64>()
    for at in from..to {
      words.fill(0)
      fill(at, edit words)
      code = coding.code_of(words) else break
      if at == from { codes.reserve_exact(to - from) }
      codes.push(code)
    }

    if codes.size == to - from { return :codes(codes) }
  }

  var masks = Cover(@layout.width(), is_separate: size <= 1)
  masks.reserve(to - from)
  for at in from..to {
    words.fill(0)
    fill(at, edit words)
    masks.push_repacked(@repacking, words)
  }

  :masks(masks)
}

fn Conversion.blocks_of(self, take batches: List<Batch>, size: Size) -> Blocks {
  if @coding is some(coding) and batches.all(batch => batch is :codes(_)) {
    var all = List<u64>()
    all.reserve_exact(size)
    for batch in take batches {
      if batch is :codes(codes) { all.extend(codes) }
    }

    return Blocks.of_singles(Singles(coding, all))
  }

  var blocks = List<Block>()
  for batch in take batches {
    masks = match take batch {
      :masks(masks) => masks
      :codes(codes) => singles.masks_of(
        @layout,
        (@coding else panic("codes have a coding")).digits,
        codes,
        is_separate: false,
      )
    }

    if Block.of(masks) is some(block) { blocks.push(block) }
  }

  Blocks { blocks, is_separate: size <= 1 }
}
