// Says which rows of a breakdown each of a field's options belongs to.
//
// A row has a label in each field, and rows are sorted by those. The groups have the first labels,
// in order. An option that's in none has its position, counted on from there. So with no groups, a
// label is just an option's position.

// The field at that position, and some groups of its options.
pub type Axis { pub readonly field_at: Size, groups: List<List<Int>>, group_of: Map<Int, Size> }

// An option that's already in the group at that position.
pub data Taken { option: Int, group: Size }

pub fn Axis.new(field_at: Size) -> Axis { Axis { field_at, groups: [], group_of: Map() } }

// Fails if an earlier group has one of the options, since its parts would then be in two rows.
pub fn Axis.add_group(edit self, options: [Int]) fails Taken {
  for option in options {
    if @group_of.get(option) is some(group) { fail Taken { option, group } }
  }

  for option in options { @group_of[option] = @groups.size }
  @groups.push(options)
}

pub fn Axis.has_groups(self) -> Bool { not @groups.is_empty() }

pub fn Axis.label(self, option: Int) -> Int {
  if @group_of.get(option) is some(group) { group } else { @groups.size + option }
}

// What a row shows for a label, given the names of the groups and of all the field's options.
pub fn Axis.name_of(self, label: Int, groups: [Text], options: [Text]) -> Text {
  if label < @groups.size { groups[label] } else { options[label - @groups.size] }
}

// One option that stands for all those that have this one's label.
pub fn Axis.stand_in(self, option: Int) -> Int {
  if @group_of.get(option) is some(group) { @groups[group][0] } else { option }
}

// The options that have each label.
pub fn Axis.by_label(self, options: [Int]) -> Map<Int, List<Int>> {
  options.group_by(option => @label(option))
}
