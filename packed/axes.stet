// Says which rows of a breakdown each of a field's options belongs to.
//
// A row has a label in each field, and rows are sorted by those. The groups have the first labels,
// in order. An option that's in none has its position, counted on from there. So with no groups, a
// label is just an option's position.

// The field at that position, and some groups of its options.
pub type Axis { pub readonly field_at: Size, groups: List<List<Int>>, group_of: Map<Int, Size> }
  claim every _, at in @group_of { at < @groups.size }
  // So no option is ever in two groups.
  claim every at, group in @groups {
    every option: Int { group.has(option) == (@group_of.get(option) == at) }
  }

// An option that's already in the group at that position.
pub data Taken { option: Int, group: Size }

pub fn Axis.new(field_at: Size) -> Axis { Axis { field_at, groups: [], group_of: Map() } }

// Fails if an earlier group has one of the options, since its parts would then be in two rows.
pub fn Axis.add_group(edit self, options: [Int]) fails Taken {
  claim fails == any group in old @groups {
    any option in options { group.has(option) }
  }

  claim @groups == if succeeds { old @groups + [options] } else { old @groups }

  for option in options {
    if @group_of.get(option) is some(group) {
      prove @groups[group].has(option)
      fail Taken { option, group }
    }
  }

  for at, option in options {
    invariant every other: Int {
      @group_of.get(other)
        == if options[..at].has(other) { @groups.size } else { (old @group_of).get(other) }
    }

    @group_of[option] = @groups.size
  }

  @groups.push(options)
}

pub fn Axis.has_groups(self) -> Bool { not @groups.is_empty() }

pub fn Axis.label(self, option: Size) -> Int {
  claim every at, group in @groups { (result == at) == group.has(option) }
  claim @groups.any(group => group.has(option)) or result == @groups.size + option

  if @group_of.get(option) is some(group) { group } else { @groups.size + option }
}

// What a row shows for a label, given the names of the groups and of all the field's options.
pub fn Axis.name_of(self, label: Int, groups: [Text], options: [Text]) -> Text {
  if label < @groups.size { groups[label] } else { options[label - @groups.size] }
}

// One option that stands for all those that have this one's label.
pub fn Axis.stand_in(self, option: Size) -> Int {
  if @group_of.get(option) is some(group) { @groups[group][0] } else { option }
}

// The options that have each label.
pub fn Axis.by_label(self, options: [Int]) -> Map<Int, List<Int>> {
  options.group_by(option => @label(option))
}

// Two options are counted together just if some group has both, in a stock list or any other set.
pub proof fn only_groups_share_rows(axis: Axis, a: Size, b: Size) {
  spec are_together = a == b or axis.groups.any(group => group.has(a) and group.has(b))
  claim (axis.label(a) == axis.label(b)) == are_together
  claim (axis.stand_in(a) == axis.stand_in(b)) == are_together
}

// An option is shown by its group's name, or else by its own.
pub proof fn names_fit(axis: Axis, option: Size, groups: [Text], options: [Text]) {
  require groups.size == axis.groups.size, option < options.size
  claim axis.name_of(axis.label(option), groups, options)
    == if axis.groups.find_where(group => group.has(option)) is some(at) {
      groups[at]
    } else {
      options[option]
    }
}
