// How smooth a curve is where its pieces meet.

part of piecewise

// A point where one polynomial gives way to another. `smoothness` is the highest derivative that's
// continuous there: -1 at a jump, 0 at a corner, 1 if the slope carries on too, and so on.
pub data Joint { at: Fraction, smoothness: Int }

// Says whether the two sides of x have the same value, and the same derivatives up to this order.
pub spec fn Piecewise.is_smooth_at(self, x: Ratio, order: Int) -> Bool {
  @polynomial(:before, x).formula().agrees(@polynomial(:after, x).formula(), x, order)
}

pub spec fn Piecewise.is_continuous(self) -> Bool {
  every x: Ratio {
    @polynomial(:before, x).value(x).same(@polynomial(:after, x).value(x))
  }
}

pub spec fn Piece.meets(self, next: Piece, order: Int) -> Bool {
  opaque
  @polynomial.formula().agrees(next.polynomial.formula(), next.start.value(), order)
}

// Says whether the curve is just as smooth there as the joint says, and no smoother.
pub spec fn Piecewise.has_joint(self, joint: Joint) -> Bool {
  opaque
  joint.smoothness >= -1
    and @is_smooth_at(joint.at.value(), joint.smoothness)
    and not @is_smooth_at(joint.at.value(), joint.smoothness + 1)
}

// The curve has to be merged.
pub fn Piecewise.joints(self) -> List<Joint> {
  claim result.size == @pieces.size - 1
  claim every i, joint in result { joint.at == @pieces[i + 1].start and @has_joint(joint) }

  var joints = List<Joint>()
  for i in 1..@pieces.size {
    at = @pieces[i].start
    joint = Joint { at, smoothness: @pieces[i - 1].polynomial.contact(@pieces[i].polynomial, at) }
    prove @has_joint(joint) by {
      piece_holds(@pieces, i - 1, :before, at.value())
      piece_holds(@pieces, i, :after, at.value())
    }

    joints.push(joint)
  }

  joints
}
