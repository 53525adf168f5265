// One layer, drawn along its round. A unit across is a millisecond, and each bowl has its own row.
import ../colors
import ../layer { Layer, Length, Tilt, full_tilt, slot_length }
import ../state/session

// This is room for a full tilt either way from the middle, and a margin.
const height = 2 * full_tilt + 8

pub view Strip(name: Str, shown: Layer, length: Length) {
  <svg
    class="strip"
    viewBox="0 0 {length} {height}"
    preserveAspectRatio="none"
    role="img"
    aria-label="{name}: {describe(shown)}"
  >
    <path class="held" d={trace_tilts(shown, length, _ => 0)} stroke-width={height}/>
    <path class="along" d={trace_tilts(shown, length, tilt => tilt.y)}/>
    <path class="across" d={trace_tilts(shown, length, tilt => tilt.x)}/>
    for i, blow in shown.blows key i {
      <path
        class="blow"
        d="M{blow.at} {height - 8 - 8 * blow.seat}h0"
        style.--hue={colors.hue(blow.seat)}
      />
    }
    <Now/>
  </svg>
}

// This is all that changes from frame to frame.
view Now() {
  <path class="now" d="M{session.looper.position} 0v{height}"/>
}

fn describe(shown: Layer) -> Text {
  numbers = Set.of(shown.blows.map(blow => blow.seat + 1)).keys().sorted().map(number => "{number}")
  bowls = if numbers.size == 1 { "bowl" } else { "bowls" }
  blows = if numbers.is_empty() {
    "no blows"
  } else {
    "{shown.blows.size.with_noun("blow", "blows")} on {bowls} {numbers.join(", ")}"
  }

  if shown.tilts.any(tilt => tilt is not none) { "{blows}, with tilts" } else { blows }
}

// A line that runs wherever a tilt is held, as far below the middle as `depth` says.
fn trace_tilts(shown: Layer, length: Length, depth: fn(Tilt) -> Int) -> Text {
  var path = ""
  for slot, held in shown.tilts {
    tilt = held else continue
    is_joined = slot > 0 and shown.tilts[slot - 1] is not none
    y = height / 2 + depth(tilt)
    end = if slot + 1 == layer.slots_in(length) { length } else { (slot + 1) * slot_length }
    path.add(if is_joined { "V{y}H{end}" } else { "M{slot * slot_length} {y}H{end}" })
  }

  path
}
