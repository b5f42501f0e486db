// Each entry of a ledger stays true to the story that it stands for.
part of ledger

// An entry follows from those before it.
pub spec fn is_sound(entries: [Entry], at: Int) -> Bool {
  entry = entries.get(at) else return false
  if entry.moves != entry.story.move_count() { return false }
  if entry.branches != entry.story.branch_count() or not 1 <= entry.size <= at + 1 { return false }
  match entry.operation {
    :start(label, costs) => entry.size == 1 and entry.story == :start(label, costs.outline())
    :curve(axis, curve) => entries.get(at - 1) is some(own)
      and entry.size == own.size + 1
      and entry.story == own.story.with_curve(axis, curve.outline())
    :branch(axis) => entries.get(at - 1) is some(taken)
      and 1 <= taken.size
      and entries.get(at - 1 - taken.size) is some(own)
      and entry.size == own.size + taken.size + 1
      and entry.story == own.story.with_branch(axis, taken.story)
  }
}

spec fn are_sound(entries: [Entry]) -> Bool {
  opaque

  every at in 0..entries.size { is_sound(entries, at) }
}

pub proof fn entry_is_sound(ledger: Ledger, at: Int) {
  claim if 0 <= at < ledger.entries.size { is_sound(ledger.entries.items(), at) }
}

// The routes of some stages and of all their branches, from the last stage to the first.
spec fn routes_left(ledger: Ledger, waiting: [Stage]) -> [Story] {
  opaque

  stage = waiting.last() else return []
  if not ledger.has_stage(stage) { return [] }
  ledger.story_at(stage).routes() + routes_left(ledger, waiting[..waiting.size - 1])
}

proof fn one_more_waits(ledger: Ledger, waiting: [Stage], stage: Stage) {
  require ledger.has_stage(stage)
  claim routes_left(ledger, waiting + [stage])
    == ledger.story_at(stage).routes() + routes_left(ledger, waiting)
}

// An entry's choices are those of its merge, whose sides are on the routes that the code finds.
pub proof fn entry_is_merge(ledger: Ledger, at: Int, pins: [Pin]) {
  require 0 <= at < ledger.entries.size

  spec (entry, route) = (ledger.entries[at], ledger.route_at(at))
  claim (ledger.merge_at(at, pins) is none) == (entry.operation is :start(_, _))
  claim if ledger.merge_at(at, pins) is some(merge) {
    0 < at
      and at - entry.size < ledger.before(at) < at
      and 0 <= ledger.before(at)
      and ledger.choices(at, pins) == merge.choices()
      and ledger.route_at(ledger.before(at)) == route
  }

  claim if entry.operation is :branch(_) {
    ledger.route_at(at - 1) == route + ledger.entries[ledger.before(at)].branches + 1
  }

  claim if entry.operation is :start(_, costs) {
    entry.moves == 0
      and ledger.choices(at, pins)
        == :pinned(:priced(costs.outline()), pinned_values(pins, :stop, 0, route))
  }

  entry_is_sound(ledger, at)
}

// The entries of a stage include all those of each stage within it.
pub proof fn entries_are_nested(ledger: Ledger, outer: Int, inner: Int) {
  require 0 <= inner <= outer < ledger.entries.size, outer - ledger.entries[outer].size < inner
  decreases outer
  claim outer - ledger.entries[outer].size <= inner - ledger.entries[inner].size

  if inner < outer {
    spec before = ledger.before(outer)
    entries_are_nested(ledger, if inner <= before { before } else { outer - 1 }, inner)
  }
}
