import ./design { cell_named }

test "each design's best is the least of its own deliveries" (deliveries: List<(Bool, u8)>) {
  blank = Design.blank()
  pinned = blank.changed(:place(cell_named("A1"), :pin))
  var trials = Trials {}
  for (is_pinned, foldings) in deliveries {
    trials.note_delivery(if is_pinned { pinned } else { blank }, foldings, par: 0)
  }

  for (design, is_pinned) in [(blank, false), (pinned, true)] {
    own = deliveries.filter(delivery => delivery.0 == is_pinned)
    expect trials.best_on(design, par: 0) == own.map(delivery => Int(delivery.1)).min()
  }
}
