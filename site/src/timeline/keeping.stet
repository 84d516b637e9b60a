// Which frames are kept as time passes: the recent ones, the latest snap's and the pinned one.
part of timeline

const recent = 15s
const before_snap = 2s
const after_snap = 1s

// Drops the frames that aren't recent or part of the latest snap, and that those don't build on.
// The pinned frame stays too.
pub fn Timeline.drop_old(edit self) {
  claim identical(@present, old @present) and identical(@pinned_frame(), old @pinned_frame())
  claim every entry in @entries { (old self).has(entry) }

  // These have their own copy of the times, so that a slip in the code's can't move them.
  claim every entry in old @entries {
    if entry.time >= @present.time - 15s { @has(entry) }
  }

  claim every index, snap in old @entries {
    if (old self).is_latest_snap(index) {
      every entry in old @entries {
        if snap.time - 2s <= entry.time <= snap.time + 1s { @has(entry) }
      }
    }
  }

  recent_start = @whole_before(@shown_at(@present.time - recent))
  if @snap_stretch() is some((first, last)) {
    start = min(@whole_before(first), recent_start)
    if last < recent_start { @drop_unpinned(last + 1, recent_start) }
    prove @pins_before(start) == (old self).pins_before(start)
    @drop_unpinned(0, start)

    // This is where the snap's frames are now.
    prove every index, entry in old @entries {
      if start <= index <= last and index < recent_start {
        identical(@entries[index - start + (old self).pins_before(start)], entry)
      }
    }
  } else {
    @drop_unpinned(0, recent_start)
  }

  // This is where the recent frames are now.
  prove every index, entry in old @entries {
    if index >= recent_start { identical(@entries[index - (old @last() - @last())], entry) }
  }
}

// Drops the frames from `from` up to `to`, except for a pinned one, which then has to stand alone.
fn Timeline.drop_unpinned(edit self, from: Int, to: Int) {
  proved require 0 <= from <= to < @entries.size and @entries[to].whole is not none

  if @pin is some(pin) and @pin_index() is some(pinned) and from <= pinned < to {
    @entries[pinned].whole = pin.frame
    @entries.remove_range(pinned + 1, to)
    @entries.remove_range(from, pinned)
  } else {
    @entries.remove_range(from, to)
  }
}

// The first and last frames of the latest snap's stretch.
pub fn Timeline.snap_stretch(self) -> (Int, Int)? {
  claim (result is none) == every index in 0..@entries.size { not @events_at(index).has(:snapped) }
  claim if result is some((first, last)) { 0 <= first <= last < @entries.size }
  claim every index, snap in @entries {
    if @is_latest_snap(index) and result is some((first, last)) {
      every other, entry in @entries {
        if snap.time - 2s <= entry.time <= snap.time + 1s { first <= other <= last }
      }
    }
  }

  for index in reverse 0..@entries.size {
    if not @events_at(index).has(:snapped) { continue }
    time = @entries[index].time
    end = @entries.partition_point(entry => entry.time <= time + after_snap)
    return (@shown_at(time - before_snap), end - 1)
  }

  none
}

// The frame that was on the screen as this time came, or if that has gone, the next that's left.
fn Timeline.shown_at(self, time: Duration) -> Int {
  next = @entries.partition_point(entry => entry.time < time)
  if @is_continued(next) { next - 1 } else { next }
}
