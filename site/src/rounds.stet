// What the looper's claims are stated in. None of this runs. Its numbers are written out from the
// rules, and not taken from the code's constants, so that a slip in one of those breaks a claim.
import ./layer { Blow, Layer, Tilt }

// A layer has a tilt for each slot of 50 milliseconds, twenty a second, and takes it at the slot's
// middle. So its last was taken at this moment, 25 milliseconds before its slots end.
spec fn last_tilt_at(it: Layer) -> Int { 50 * it.tilts.size - 25 }

// At most a hundred blows, and nothing that's past the end of the round.
pub spec fn is_within_limits(it: Layer, length: Int) -> Bool {
  it.blows.size <= 100
    and (every blow in it.blows { blow.at < length })
    and last_tilt_at(it) < length
}

// The layer would fit a round that ended now, or at a second, which is the shortest.
pub spec fn has_nothing_beyond(it: Layer, now: Int) -> Bool {
  (every blow in it.blows { blow.at <= now }) and last_tilt_at(it) < max(now, 1000)
}

// How many times the unmuted layers have this very blow.
pub spec fn times_unmuted(layers: [Layer], blow: Blow) -> Int {
  layers.sum(it => if it.is_muted { 0 } else { it.blows.count_of(blow) })
}

// How long it is until a moment next comes round. For `now` itself, that's a whole round.
pub spec fn wait_for(moment: Int, now: Int, length: Int) -> Int {
  if moment > now { moment - now } else { moment + length - now }
}

// These are just the unmuted layers' blows at one moment, once each.
pub spec fn are_blows_at(blows: [Blow], layers: [Layer], moment: Int) -> Bool {
  every blow: Blow {
    blows.count_of(blow) == if blow.at == moment { times_unmuted(layers, blow) } else { 0 }
  }
}

pub spec fn unmuted_tilt(it: Layer, slot: Int) -> Tilt? {
  if not it.is_muted and 0 <= slot < it.tilts.size { it.tilts[slot] } else { none }
}
