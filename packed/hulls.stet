// A hull is the one mask that has all the options of some others, and no more.

import ./cover { Cover }

pub type Hull { pub readonly mask: List<u64> }

pub inline fn Hull.new(width: Size) -> Hull { Hull { mask: List.filled(width, u64(0)) } }

pub inline fn Hull.add(edit self, mask: [u64]) {
  for word, bits in mask { @mask[word] |= bits }
}

pub inline fn Hull.add_all(edit self, masks: Cover) {
  for at in 0..masks.size { @add(masks.mask(at)) }
}
