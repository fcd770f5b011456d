// Counts a region's parts by exactly which of a few masks have them.
//
// It goes a field at a time, and keeps a subtotal for each set of masks that have all the options
// so far. There are far fewer of those than there are pieces that the masks cut the region into.

import ./cover { Cover }
import ./cutting { Cutter }
import ./layout { Field, Layout }

const most_cutters = 16

// A number of parts, and a bit for each cutter that has them.
pub data Subtotal { cutters: u16, parts: Int }

// Some options in one word of a field, and a bit for each cutter that has them.
data Class { cutters: u16, options: u64 }

// There's a number for each set of cutters. They're all zero between calls, and are only kept
// because they'd be slow to make for each.
pub type Census { parts_by_cutters: List<Int> }

pub fn Census.new() -> Census { Census { parts_by_cutters: [] } }

pub fn can_count(layout: Layout, region: [u64], cutters: Size) -> Bool {
  cutters <= most_cutters and layout.count(region) <= Int.max_value()
}

// Each of the region's parts is in one of the subtotals. can_count has to allow it.
pub fn Census.subtotals(
  edit self,
  layout: Layout,
  masks: Cover,
  region: [u64],
  cutters: [Cutter],
) -> List<Subtotal> {
  @parts_by_cutters.grow_to(1 << cutters.size, 0)
  var subtotals: List<Subtotal> = [Subtotal { cutters: u16((1 << cutters.size) - 1), parts: 1 }]
  for field in layout.fields {
    subtotals = @extended(subtotals, classes_of(field, masks, region, cutters))
  }

  subtotals
}

// The subtotals after one more field.
fn Census.extended(edit self, subtotals: [Subtotal], classes: [Class]) -> List<Subtotal> {
  var found = List.filled(min(subtotals.size * classes.size, @parts_by_cutters.size + 1), u16(0))
  var count = 0
  for class in classes {
    options = class.options.count_ones()
    for subtotal in subtotals {
      cutters = subtotal.cutters & class.cutters

      // Writing every time saves a branch that can't be predicted.
      found[count] = cutters
      count += Int(@parts_by_cutters[cutters] == 0)
      @parts_by_cutters[cutters] += subtotal.parts * options
    }
  }

  found[..count].map(cutters => Subtotal {
    cutters,
    parts: replace(edit @parts_by_cutters[cutters], 0),
  })
}

// Divides the region's options in one field by which cutters have them. No class is empty.
fn classes_of(field: Field, masks: Cover, region: [u64], cutters: [Cutter]) -> List<Class> {
  var classes = List<Class>()
  for word in field.first..=field.last {
    (available, start) = (region[word] & field.bits_in(word), classes.size)
    if available == 0 { continue }

    classes.push(Class { cutters: u16.max_value(), options: available })
    for bit, cutter in cutters {
      lacking = available & ~masks.mask(cutter.at)[word]
      if lacking == 0 { continue }

      end = classes.size
      for at in start..end {
        class = classes[at]
        outside = Class {
          cutters: class.cutters & ~(u16(1) << bit),
          options: class.options & lacking,
        }

        if outside.options == class.options {
          classes[at] = outside
        } else if outside.options != 0 {
          classes[at].options &= ~lacking
          classes.push(outside)
        }
      }
    }
  }

  classes
}
