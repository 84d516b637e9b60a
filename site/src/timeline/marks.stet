// The marks that lead to the events and to the pin.
part of timeline

pub type Subject = event(Event) | pin

// An id goes by a frame's number, so it stays the same as older frames go. One frame can have
// several events, and the pin too.
type MarkId = event(frame_number: Int, order: Int) | pin(frame_number: Int)

// `index` is that of the last frame before an event, or of the pinned frame itself.
pub data Mark { key id: MarkId, subject: Subject, index: Int }

pub fn Timeline.marks(self) -> List<Mark> {
  // Each mark leads to the pinned frame, or the last one before an event that's on the timeline.
  claim every mark in result {
    match mark.subject {
      :event(event) => 0 <= mark.index < @last() and @events_at(mark.index + 1).has(event)
      :pin => @pin_index() == mark.index
    }
  }

  // The pin has one mark, and so does each event.
  spec pins = if @pin is none { 0 } else { 1 }
  claim result.count(mark => mark.subject == :pin) == pins
  claim result.size == pins + @events_before(@entries.size)

  pinned = @pin_index()
  var found = List<Mark>()
  for index, entry in @entries {
    invariant found.size == @pins_before(index) + @events_before(index)

    for order, event in @events_at(index) {
      invariant found.count(mark => mark.subject == :pin) == @pins_before(index)
      invariant found.size == @pins_before(index) + @events_before(index) + order

      found.push(Mark { id: :event(entry.number, order), subject: :event(event), index: index - 1 })
    }

    if pinned == index {
      found.push(Mark { id: :pin(entry.number), subject: :pin, index })
    }
  }

  found
}
