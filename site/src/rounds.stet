// What the looper's claims are stated in. None of this runs.
import ./layer { Blow, Layer, Tilt }

// At most a hundred blows, and nothing that's past the end of the round.
pub spec fn is_within_limits(it: Layer, length: Int) -> Bool {
  it.blows.size <= 100
    and (every blow in it.blows { blow.at < length })
    and 50 * it.tilts.size - 25 < length
}

// How many times the unmuted layers have this very blow.
pub spec fn times_unmuted(layers: [Layer], blow: Blow) -> Int {
  layers.sum(it => if it.is_muted { 0 } else { it.blows.count_of(blow) })
}

// How long it is until a moment next comes round. For `now` itself, that's a whole round.
pub spec fn wait_for(moment: Int, now: Int, length: Int) -> Int {
  if moment > now { moment - now } else { moment + length - now }
}

// These are just the unmuted layers' blows at one moment, once each.
pub spec fn are_blows_at(blows: [Blow], layers: [Layer], moment: Int) -> Bool {
  every blow: Blow {
    blows.count_of(blow) == if blow.at == moment { times_unmuted(layers, blow) } else { 0 }
  }
}

pub spec fn unmuted_tilt(it: Layer, slot: Int) -> Tilt? {
  if not it.is_muted and 0 <= slot < it.tilts.size { it.tilts[slot] } else { none }
}
