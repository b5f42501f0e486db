// Working out one merge's needs leaves those of the later merges alone.
part of focus

// Only what an entry keeps has changed, and the needs of the stages within it.
spec fn differs_inside(now: Focus, was: Focus, ledger: Ledger, at: Int) -> Bool {
  entry = ledger.entries.get(at) else return false
  every k in 0..ledger.entries.size {
    (at - entry.size < k < at or now.scope(k) == was.scope(k))
      and (k == at or now.kept_scope(k) == was.kept_scope(k))
  }
}

proof fn later_merges_fit(now: Focus, was: Focus, ledger: Ledger, at: Int, last: Int, pins: [Pin]) {
  require differs_inside(now, was, ledger, at), last < ledger.entries.size
  require every later in at + 1..last + 1 { was.fits_at(ledger, later, pins) }
  claim every later in at + 1..last + 1 { now.fits_at(ledger, later, pins) } by {
    if ledger.merge_at(later, pins) is not none {
      spec before = ledger.before(later)
      if before < at { entries_are_nested(ledger, later - 1, at) }
    }
  }
}
