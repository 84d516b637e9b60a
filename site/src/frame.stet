// All that the page shows of one moment, and the steps that lead from one moment to the next. The
// same step from the same frame always gives the same frame, which is what lets the page rewind.
import ./bench { Bench, Breath, Event }
import ./film { Piece }
import ./grid { Place }
import ./hoops { Hoops }
import ./trail { Trail }

// Something that's done to the bench.
pub type Action =
  | dip
  | aim(Hoops)
  | set_lids(Bool)
  | pump(Breath)
  | stir(Piece, Place?, Place)
  | pop(Piece, Place)

// The bench runs for `seconds`, which take `watched` to watch, and is then painted at `density`.
pub data Wait { seconds: F64, watched: Duration, density: F64 = 1.0 } where watched >= 0s

pub type Step = act(Action) | wait(Wait)

// `time` is how long the film has been watched, and `news` is what the latest step brought about.
// `density` is how finely the film is painted, which has to be kept to get the same pixels again.
pub data Frame {
  bench: Bench,
  trail: Trail = Trail {},
  time: Duration = 0s,
  density: F64 = 1.0,
  news: List<Event> = [],
}

pub fn Frame.after(take self, step: Step) -> Frame {
  claim result.time >= old @time
  claim before perform(_, action) { step is :act(asked) and identical(action, asked) }

  match step {
    :act(action) => perform(edit @bench, action)
    :wait(wait) => {
      @bench.advance(wait.seconds)
      @time += wait.watched
      @density = wait.density
    }
  }

  @news = @bench.take_news()
  @trail.follow(@bench, @news, @time)
  self
}

fn perform(edit bench: Bench, action: Action) {
  claim before Bench.pop(_, _, _) { action is :pop(_, _) }
  claim before Bench.stir(_, _, _, _) { action is :stir(_, _, _) }

  match action {
    :dip => bench.dip()
    :aim(wanted) => bench.aim(wanted)
    :set_lids(are_on) => bench.set_lids(are_on)
    :pump(breath) => bench.pump(breath)
    :stir(piece, from, to) => bench.stir(piece, from, to)
    :pop(piece, at) => bench.pop(piece, at: at)
  }
}
