// Breaks a range down by named groups of options, such as short and long bolts.

part of partmask

// Some of one attribute's options, in any order, and the name that their rows show.
pub data Group { name: Text, options: List<Text> }

// Why an attribute's groups can't be used. These aren't cases of BadChoice, since a program that
// matches on all of those would then stop compiling.
pub type BadGroup =
  | repeated_group(attribute: Text, group: Text)
  | named_after_other_option(attribute: Text, group: Text)
  | shared_option(attribute: Text, option: Text, first: Text, second: Text)

BadGroup is Shown {
  fn text(self) -> Text {
    match self {
      :repeated_group(attribute, group) => "{attribute} has two groups named {group}"
      :named_after_other_option(attribute, group) =>
        "the group {group} is named after an option of {attribute} that it doesn't have"
      :shared_option(attribute, option, first, second) =>
        "the groups {first} and {second} of {attribute} both have {option}"
    }
  }
}

// A breakdown where each attribute comes with its groups, as in [("length", [long, short]),
// ("thread", [])]. A row shows a group's name in place of its options. An attribute's groups come
// first, in order, and then its other options, as the catalog lists them.
pub fn Range.breakdown_by_groups(self, attributes: [(Text, List<Group>)]) -> List<Row>
    fails BadChoice | BadGroup {
  var along = List<Axis>()
  for (name, groups) in attributes {
    var axis = @catalog.next_axis(along, name)
    @catalog.add_groups(edit axis, groups)
    along.push(axis)
  }

  @rows(along, attributes.map(((_, groups)) => groups.map(group => group.name)))
}

// The axis has to start with no groups.
fn Catalog.add_groups(self, edit axis: Axis, groups: [Group]) fails BadChoice | BadGroup {
  (at, attribute) = (axis.field_at, @attributes()[axis.field_at].name)
  var seen = Set<Text>()
  for group in groups {
    if group.options.is_empty() { fail BadChoice.no_options(attribute) }
    options = group.options.map(option => @bit_of(at, option) - @layout().fields[at].start)

    if not seen.add(group.name) { fail BadGroup.repeated_group(attribute, group.name) }
    is_option = @contents.option_names.number_of(at, group.name) is not none
    if is_option and not group.options.has(group.name) {
      fail BadGroup.named_after_other_option(attribute, group.name)
    }

    axis.add_group(options) catch taken {
      option = @attributes()[at].options[taken.option]
      fail BadGroup.shared_option(attribute, option, groups[taken.group].name, group.name)
    }
  }
}
