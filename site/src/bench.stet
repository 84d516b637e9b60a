// The whole experiment, and everything that can happen to it. Other files can only change a Bench
// through these methods, so its claims hold whatever the page does.
import ./catenoid
import ./engine
import ./film { Film, Piece }
import ./grid { Place }
import ./hoops { Hoops, Side, least_gap }
import ./rules { is_closed, is_drained, is_swollen, is_tiny }
import ./sleeve { Sleeve }
import ./spray { Droplet }
import ./tension

// After a dip, the hoops open to this share of the widest gap that they could span.
const opening = 0.88

// A puff multiplies the trapped air by this, and a sip undoes a puff.
const puff = 1.2

// The nanometers that a wet finger adds where it first touches.
const first_drop = 320.0

pub type Event = dipped | rejoined | snapped | burst | popped(Piece) | drained(Piece)
pub type Breath = puff | sip

// `hoops` are where the hoops are now, and `wanted` is where they're gliding to. `news` has the
// events that the page hasn't taken yet, since one frame can have several, or repeat the latest.
pub type Bench {
  pub readonly hoops: Hoops,
  pub readonly wanted: Hoops,
  pub readonly film: Film,
  pub readonly droplets: List<Droplet> = [],
  pub readonly latest: Event = :dipped,
  news: List<Event> = [],
}
  claim @film.hangs_on(@hoops)
  claim not @film.has_closed_waist()
  claim if @film is :apart(remains) and remains.bubble is some(bubble) { is_tiny(bubble.radius) }
  // The caption reports the latest event, so that has to be true of the film that there is.
  claim match @latest {
    :dipped | :rejoined => @film.has(:sleeve)
    :snapped => every piece: Piece { @film.has(piece) == (piece != :sleeve) }
    :burst => @film.is_gone()
    :popped(piece) | :drained(piece) => not @film.has(piece) and not @film.has(:sleeve)
  }

// No film blinks out. A sleeve can turn into skins, and skins into a sleeve. If a piece goes in any
// other way, it leaves mist, and nothing else makes any.
spec fn Bench.shows_what_went(self, before: Bench) -> Bool {
  has_lost_film = any piece: Piece {
    before.film.has(piece) and not @film.has(piece) and match piece {
      :sleeve => @latest != :snapped
      :left_skin | :right_skin => not @film.has(:sleeve)
      :bubble => true
    }
  }

  if has_lost_film {
    @droplets.size > before.droplets.size
  } else {
    identical(@droplets, before.droplets)
  }
}

// Each change in which pieces there are is reported once, and nothing else is.
spec fn Bench.reports_what_changed(self, before: Bench) -> Bool {
  @news == if @film.has_same_pieces(before.film) { before.news } else { before.news + [@latest] }
}

// Hoops of these sizes, pressed together and fresh from the soap, about to be drawn apart.
pub fn Bench.dipped(sizes: Hoops) -> Bench {
  claim result.film.has(:sleeve) and not result.is_sealed() and result.latest == :dipped
  claim result.hoops.left == sizes.left and result.hoops.right == sizes.right

  hoops = Hoops { ..sizes, gap: least_gap }
  wanted = sizes.with_gap((opening * catenoid.widest_gap(sizes)).round())
  Bench { hoops, wanted, film: :joined(Sleeve(hoops)) }
}

pub fn Bench.dip(edit self) {
  claim @film.has(:sleeve) and @latest == :dipped and @news == old @news + [:dipped]

  self = Bench { ..Bench.dipped(@wanted), news: @news }
  report(:dipped, edit @latest, edit @news)
}

// It takes two fields and not the bench, whose film and latest event don't fit until it's done.
fn report(event: Event, edit latest: Event, edit news: List<Event>) {
  latest = event
  news.push(event)
}

pub fn Bench.take_news(edit self) -> List<Event> {
  claim result == old @news and identical(self, Bench { ..old self, news: [] })

  replace(edit @news, [])
}

pub fn Bench.aim(edit self, wanted: Hoops) {
  claim identical(self, Bench { ..old self, wanted })

  @wanted = wanted
}

pub fn Bench.is_sealed(self) -> Bool { @film is :joined(sleeve) and sleeve.trapped is not none }

// Lids trap whatever air the sleeve holds as they close. They come off when the sleeve goes.
pub fn Bench.set_lids(edit self, are_on: Bool) {
  claim @is_sealed() == (are_on and @film.has(:sleeve))
  claim @film.has_same_pieces(old @film)

  if edit @film is :joined(sleeve) {
    sleeve.trapped = if are_on { sleeve.air() } else { none }
  }
}

// Pumping puts the lids on, if they were off.
pub fn Bench.pump(edit self, breath: Breath) {
  claim @is_sealed() == @film.has(:sleeve)
  claim @film.has_same_pieces(old @film)

  if edit @film is :joined(sleeve) {
    sleeve.trapped = match breath {
      :puff => sleeve.air() * puff
      :sip => sleeve.air() / puff
    }
  }
}

// A wet finger comes down at `to`, or slides there from `from`.
pub fn Bench.stir(edit self, piece: Piece, from: Place?, to: Place) {
  claim @film.has_same_pieces(old @film)

  edit liquid = @film.liquid_of(piece) else return
  if from is some(start) { liquid.stir(start, to) } else { liquid.wet(to, first_drop) }
}

pub fn Bench.pop(edit self, piece: Piece, at: Place = Place {}) {
  // All of that piece goes, and nothing else does.
  claim every other: Piece {
    @film.has(other) == (other != piece and (old @film).has(other))
  }

  claim if (old @film).has(piece) { @latest == :popped(piece) } else { identical(self, old self) }
  claim @shows_what_went(old self)
  claim @reports_what_changed(old self)

  if @film.has(piece) { @lose(piece, :popped(piece), at: at) }
}

fn Bench.lose(edit self, piece: Piece, cause: Event, at: Place = Place {}) {
  proved require @film.has(piece)
  proved require cause == :popped(piece)
    or cause == :drained(piece)
    or (cause == :burst and piece == :sleeve)

  @droplets += spray.mist_of(@film, piece, at)
  @film.remove(piece)
  report(cause, edit @latest, edit @news)
}

pub fn Bench.advance(edit self, seconds: F64) {
  // Time never puts film on a bare hoop, and with the lids off, only draining takes it off one.
  claim every side: Side {
    if (old @film).is_bare(side) { @film.is_bare(side) }
  }

  claim every side: Side {
    if @film.is_bare(side) and not (old @film).is_bare(side) {
      (old self).is_sealed() or @latest is :drained(_)
    }
  }

  // A snap is always seen. A frame that takes the sleeve away leaves both skins and the bubble to
  // be drawn, unless the sleeve itself burst or drained.
  claim if (old @film).has(:sleeve) and not @film.has(:sleeve) and seconds <= 1.0 {
    @latest is :snapped | :burst | :drained(:sleeve)
  }

  @move(seconds)
  for piece in Piece.all { @flow(piece, seconds) }
  spray.fall(edit @droplets, seconds)
}

fn Bench.flow(edit self, piece: Piece, seconds: F64) {
  // A piece goes exactly when its liquid has drained, and takes no other with it.
  spec has_drained = (old @film).shape_of(piece) is some(before)
    and (old @film).liquid_of(piece) is some(held)
    and is_drained(engine.flowed(held, before.area(), seconds))
  claim every other: Piece {
    @film.has(other) == ((old @film).has(other) and not (other == piece and has_drained))
  }

  claim @latest == if has_drained { :drained(piece) } else { old @latest }
  claim @shows_what_went(old self)
  claim @reports_what_changed(old self)

  // A new piece gets through its first frame, and no piece is aged by another's flow.
  claim if (old @film).is_new(piece) and seconds <= 1.0 { not has_drained }
  claim every other: Piece {
    if other != piece and (old @film).is_new(other) { @film.is_new(other) }
  }

  shape = @film.shape_of(piece) else return
  edit liquid = @film.liquid_of(piece) else return
  liquid = engine.flowed(copy liquid, shape.area(), seconds)
  if liquid.has_drained() { @lose(piece, :drained(piece)) }
}

spec fn Bench.has_sleeve_or_just_lost_it(self) -> Bool {
  @film.has(:sleeve)
    or @latest == :burst
    or (@latest == :snapped and every piece: Piece { @film.is_new(piece) })
}

// Moves the hoops and the film's shape on by `seconds`.
pub fn Bench.move(edit self, seconds: F64) {
  // However the hoops are pulled about, a bare one stays bare, and only trapped air can bare one.
  claim every side: Side {
    if (old @film).is_bare(side) { @film.is_bare(side) }
  }

  claim if not (old self).is_sealed() {
    every side: Side { @film.is_bare(side) == (old @film).is_bare(side) }
  }

  // The pieces that a snap makes have all of their time ahead of them.
  claim if (old @film).has(:sleeve) { @has_sleeve_or_just_lost_it() }

  ticks = (seconds / tension.longest_tick).ceil().to_int() else panic("the time isn't a number")
  for _ in 0..ticks { @tick(seconds / F64(ticks)) }
}

fn Bench.tick(edit self, seconds: F64) {
  // A sleeve turns into two skins and a bubble exactly when its computed waist closes. If that's
  // still open, it bursts exactly when trapped air has swollen it too far, and otherwise it takes
  // the computed shape and keeps its air. The page is told which of these happened.
  claim if old @film is :joined(before) {
    shape = before.next_shape(@hoops, seconds)
    if is_closed(shape) {
      @latest == :snapped and every piece: Piece { @film.has(piece) == (piece != :sleeve) }
    } else if before.trapped is not none and is_swollen(shape, @hoops) {
      @latest == :burst and @film.is_gone()
    } else {
      @latest == old @latest
        and @film is :joined(after)
        and identical(after.shape, shape)
        and identical(after.trapped, before.trapped)
    }
  }

  // Two skins join exactly when their hoops come together, bubble or no bubble. Otherwise no piece
  // comes or goes, so film never comes from nowhere.
  claim if old @film is :apart(before) {
    if before.left is not none
        and before.right is not none
        and old @hoops.gap > 8.0
        and @hoops.gap == 8.0 {
      @latest == :rejoined and @film is :joined(after) and after.trapped is none
    } else {
      @latest == old @latest and @film.has_same_pieces(old @film)
    }
  }

  claim @shows_what_went(old self)
  claim @reports_what_changed(old self)

  // Only the liquid's flow ages a piece.
  claim if (old self).has_sleeve_or_just_lost_it() { @has_sleeve_or_just_lost_it() }

  were_touching = @hoops.are_touching()
  @hoops = @hoops.toward(@wanted, seconds)
  @film.move(@hoops, seconds)
  have_met = @hoops.are_touching() and not were_touching
  match @film {
    :joined(sleeve) if sleeve.has_closed() => {
      @film = Film.snapped(sleeve, @hoops)
      report(:snapped, edit @latest, edit @news)
    }
    :joined(sleeve) if sleeve.is_overblown() => @lose(:sleeve, :burst)
    :apart(remains) if have_met and remains.left is not none and remains.right is not none => {
      // The bubble pops, if it's still there, but it's the joining that gets reported.
      @droplets += spray.mist_of(@film, :bubble, Place {})
      @film = :joined(Sleeve(@hoops))
      report(:rejoined, edit @latest, edit @news)
    }
    else => {}
  }
}
