// What a window holds.
part of window

pub spec fn Window.is_valid(self) -> Bool { @has_slots_in_order() and is_proper(@held()) }

spec fn Window.has_slots_in_order(self) -> Bool {
  0 <= @start <= @gap_start <= @gap_end <= @end <= @slots.size
}

pub spec fn Window.held(self) -> [Step] {
  claim result.size > 0

  @passed() + [@current] + @to_come()
}

spec fn Window.passed(self) -> [Step] {
  if @has_slots_in_order() { @slots[@start..@gap_start] } else { [] }
}

spec fn Window.to_come(self) -> [Step] {
  if @has_slots_in_order() { @slots[@gap_end..@end] } else { [] }
}

// Where the window starts on the whole staircase.
pub spec fn Window.base(self, axis: Axis) -> Int { @origin.along(axis) - total(@passed(), axis) }

// Two windows are at the same place on the staircase.
pub spec fn Window.starts_like(self, other: Window) -> Bool {
  @base(:position) == other.base(:position) and @base(:slope) == other.base(:slope)
}

// A window has only moved its current step or its slots.
pub spec fn Window.is_like(self, other: Window) -> Bool {
  @is_valid() and @held() == other.held() and @starts_like(other)
}

proof fn window_parts(window: Window) {
  require window.is_valid()

  spec (held, at) = (window.held(), window.passed().size)
  claim held[..at] == window.passed(),
    held[at] == window.current,
    held[at + 1..] == window.to_come()
  claim is_proper(window.passed()), is_proper(window.to_come())
  claim total(held[..at + 1], :position) == total(window.passed(), :position) + window.current.run
  claim total(held[..at + 1], :slope) == total(window.passed(), :slope) + window.current.rise
}

proof fn window_areas(window: Window, offset: Int) {
  require window.is_valid()

  spec (passed, current, to_come) = (window.passed(), window.current, window.to_come())
  spec past_origin = offset - total(passed, :position)
  spec past_current = past_origin - current.run
  spec distance = total(window.held(), :position) - offset
  claim area_until(window.held(), :position, offset)
    == area_until(passed, :position, offset)
      + if past_current > 0 {
        current.rise * past_current + area_until(to_come, :position, past_current)
      } else {
        0
      }

  claim area_over(window.held(), distance)
    == area_over(to_come, distance)
      + (if past_current < 0 { current.rise * -past_current } else { 0 })
      + (if past_origin < 0 { area_over(passed, -past_origin) } else { 0 })

  proper_join(passed + [current], to_come)
  proper_join(passed, [current])
  area_of_join(passed + [current], to_come, :position, offset)
  area_of_join(passed, [current], :position, offset)
  area_of_step(current, past_origin)
  area_over_join(passed + [current], to_come, distance)
  area_over_join(passed, [current], -past_current)
  area_over_step(current, -past_current)
  if past_origin >= 0 { area_over_nothing(passed, -past_origin) }
}

// This is the step at an index, and where it starts on the whole staircase.
spec fn Window.has_step(self, at: Int, start: Step, step: Step) -> Bool {
  0 <= at < @held().size
    and step == @held()[at]
    and start.run == @base(:position) + total(@held()[..at], :position)
    and start.rise == @base(:slope) + total(@held()[..at], :slope)
}
