// The marks that lead to the events and to the pin.
part of timeline

pub type Subject = event(Event) | pin

// `id` stays the same as older frames go. `index` is that of the last frame before an event, or of
// the pinned frame itself.
pub data Mark { key id: (Int, Int), subject: Subject, index: Int }

pub fn Timeline.marks(self) -> List<Mark> {
  // Each mark leads to the pinned frame, or the last one before an event that's on the timeline.
  claim every mark in result {
    match mark.subject {
      :event(event) => 0 <= mark.index < @last() and @events_at(mark.index + 1).has(event)
      :pin => @pin_index() == mark.index
    }
  }

  // The pin has one mark, and so does each event.
  spec pins = if @pin is none { 0 } else { 1 }
  claim result.count(mark => mark.subject == :pin) == pins
  claim result.size == pins + @events_before(@entries.size)

  var found = List<Mark>()
  for index, entry in @entries {
    invariant found.size == @pins_before(index) + @events_before(index)

    for order, event in @events_at(index) {
      invariant found.count(mark => mark.subject == :pin) == @pins_before(index)
      invariant found.size == @pins_before(index) + @events_before(index) + order

      found.push(Mark { id: (entry.number, order), subject: :event(event), index: index - 1 })
    }

    if @pin_index() == index {
      found.push(Mark { id: (entry.number, -1), subject: :pin, index })
    }
  }

  found
}
