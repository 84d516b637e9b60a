// All the soap film that there is. The type has no room for a scrap: there's either one sleeve that
// joins both hoops, or at most one skin on each, and perhaps a bubble.
import ./bubble { Bubble }
import ./hoops { Hoops, Side }
import ./liquid { Liquid }
import ./profile { Profile }
import ./rules { is_closed }
import ./skin { Skin }
import ./sleeve { Sleeve }
import ./space { Vector }

pub type Film = joined(Sleeve) | apart(Remains)
pub data Remains { left: Skin? = none, right: Skin? = none, bubble: Bubble? = none }

pub type HoopState = bare | capped | joined

pub table Piece | label: Str {
  sleeve        | "sleeve"
  left_skin     | "left skin"
  right_skin    | "right skin"
  bubble        | "bubble"
}

pub fn Film.has(self, piece: Piece) -> Bool {
  :apart(remains) = self else return piece == :sleeve
  match piece {
    :sleeve => false
    :left_skin => remains.left is not none
    :right_skin => remains.right is not none
    :bubble => remains.bubble is not none
  }
}

pub fn Film.state_of(self, side: Side) -> HoopState {
  claim result == match self {
    :joined(_) => :joined
    :apart(remains) => if (if side == :left { remains.left } else { remains.right }) is none {
      :bare
    } else {
      :capped
    }
  }

  if @has(:sleeve) { return :joined }
  if @has(if side == :left { :left_skin } else { :right_skin }) { :capped } else { :bare }
}

pub spec fn Film.is_bare(self, side: Side) -> Bool { @state_of(side) == :bare }

pub spec fn Film.is_gone(self) -> Bool {
  every piece: Piece { not @has(piece) }
}

pub spec fn Film.has_same_pieces(self, other: Film) -> Bool {
  every piece: Piece { @has(piece) == other.has(piece) }
}

// No time has passed for this piece's liquid, if there is such a piece.
pub spec fn Film.is_new(self, piece: Piece) -> Bool {
  if @liquid_of(piece) is some(liquid) { liquid.age == 0.0 } else { true }
}

// Every edge of the film lies on a hoop.
pub spec fn Film.hangs_on(self, hoops: Hoops) -> Bool {
  match self {
    :joined(sleeve) =>
      sleeve.shape.first().is_on(hoops, :left) and sleeve.shape.last().is_on(hoops, :right)
    :apart(remains) => (if remains.left is some(skin) { skin.covers(hoops, :left) } else { true })
      and (if remains.right is some(skin) { skin.covers(hoops, :right) } else { true })
  }
}

pub spec fn Film.has_closed_waist(self) -> Bool {
  self is :joined(sleeve) and is_closed(sleeve.shape)
}

pub fn Film.snapped(sleeve: Sleeve, hoops: Hoops) -> Film {
  :apart(Remains {
    left: Skin.cut_from(sleeve, hoops, :left),
    right: Skin.cut_from(sleeve, hoops, :right),
    bubble: Bubble.pinched_from(sleeve, hoops),
  })
}

pub fn Film.move(edit self, hoops: Hoops, seconds: F64) {
  match edit self {
    :joined(sleeve) => sleeve.move(hoops, seconds)
    :apart(remains) => {
      if edit remains.left is some(skin) { skin.move(hoops, :left, seconds) }
      if edit remains.right is some(skin) { skin.move(hoops, :right, seconds) }
      if edit remains.bubble is some(bubble) { bubble.drift(hoops, seconds) }
    }
  }
}

pub fn Film.liquid_of(self, piece: Piece) -> edit Liquid? {
  match edit self {
    :joined(sleeve) => if piece == :sleeve { return sleeve.liquid }
    :apart(remains) => match piece {
      :sleeve => {}
      :left_skin => if edit remains.left is some(skin) { return skin.liquid }
      :right_skin => if edit remains.right is some(skin) { return skin.liquid }
      :bubble => if edit remains.bubble is some(bubble) { return bubble.liquid }
    }
  }

  none
}

pub fn Film.shape_of(self, piece: Piece) -> Profile? {
  claim (result is not none) == @has(piece)

  match self {
    :joined(sleeve) => if piece == :sleeve { sleeve.shape } else { none }
    :apart(remains) => match piece {
      :sleeve => none
      :left_skin => remains.left?.shape
      :right_skin => remains.right?.shape
      :bubble => remains.bubble?.shape()
    }
  }
}

// The point that a piece's shape is measured from. Only the bubble leaves the hoops' axis.
pub fn Film.center_of(self, piece: Piece) -> Vector {
  if piece == :bubble and self is :apart(remains) and remains.bubble is some(bubble) {
    return bubble.center
  }

  Vector {}
}

pub fn Film.remove(edit self, piece: Piece) {
  match edit self {
    :joined(_) => if piece == :sleeve { self = :apart(Remains {}) }
    :apart(remains) => match piece {
      :sleeve => {}
      :left_skin => remains.left = none
      :right_skin => remains.right = none
      :bubble => remains.bubble = none
    }
  }
}
