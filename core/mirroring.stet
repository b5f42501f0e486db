// Turning a curve round, so that a move can be followed backward.
part of curve

// Returns the curve whose cost at x is this one's at -x.
internal fn Curve.mirrored(self) -> Curve {
  spec was = @outline()

  claim is_mirrored(result.outline(), was)

  width = @last.position - @first.position
  var stairs = Stairs.new(Step { run: width }), offset = width
  proof no_rises_are_mirrored(stairs.held(), was.steps[..0], width)
  @stairs.each_step((at, step) => {
    invariant offset == width - total(was.steps[..at], :position)
    invariant stairs.is_valid() and has_mirrored_rises(stairs.held(), was.steps[..at], width)

    spec then = stairs.held()
    proof rise_is_within(was.steps, at)
    offset -= step.run
    if step.rise > 0 { stairs.insert(:position, offset, step.rise) }
    proof one_more_rise(then, stairs.held(), was.steps, at)
  })

  (first, last) = (@last.mirrored(), @first.mirrored())
  curve = Curve { first, stairs, last, lead_in: @lead_out, lead_out: @lead_in }
  proof mirror_is_made(curve.outline(), was)
  curve
}
