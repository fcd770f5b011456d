test "sixteen cutters of different fields leave a subtotal for each set of them" {
  layout = Layout.of(List.filled(most_cutters, 5)) else panic("too many parts")
  var masks = Cover(layout.width(), is_separate: false), counter = Census()
  for field in layout.fields {
    var mask = copy layout.everything
    field.remove(edit mask, layout.everything)
    for option in [0, 4] { field.add(edit mask, option) }
    masks.push(mask)
  }

  // The second count would be wrong if the first left a number behind.
  for count in [most_cutters, 3, 0] {
    cutters = List.filled_by(count, at => Cutter { at })
    subtotals = counter.subtotals(layout, masks, layout.everything, cutters)
    expect subtotals.size == 1 << count
    expect subtotals.all(subtotal => {
      inside = subtotal.cutters.count_ones()
      subtotal.parts == 2.pow(inside) * 3.pow(count - inside) * 5.pow(most_cutters - count)
    })
  }
}
