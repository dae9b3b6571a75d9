// A ministry's emblem, and the wax seal that bears it.
import icons { Icon }
import math { tau }
import ../ministries { Ministry, Side }

pub table emblem(ministry: Ministry) -> icons.Drawing {
  :fog   => icons.cloud_fog
  :bells => icons.bell
  :keys  => icons.key_round
  :rain  => icons.umbrella
  :forms => icons.scroll_text
  :birds => icons.bird
  :ink   => icons.feather
  :tea   => icons.coffee
  :haste => icons.snail
}

// The corners of a polygon, given how far each is from the center.
fn outline(corners: Size, radius_at: fn(F64) -> F64) -> Text {
  points = List.filled_by(corners, i => {
    angle = tau * F64(i) / F64(corners)
    radius = radius_at(angle)
    "{(radius * angle.cos()).to_fixed(1)},{(radius * angle.sin()).to_fixed(1)}"
  })

  points.join(" ")
}

// A circle whose edge wobbles, as poured wax does.
const puddle = outline(60, angle => 45.0 + 1.8 * (7.0 * angle).sin() + 1.6 * (4.0 * angle).cos())

pub view Seal(ministry: Ministry, ...svg) {
  <svg class="seal wax-{ministry.wax.name}" viewBox="-50 -50 100 100" aria-hidden="true" ...>
    <polygon class="puddle" points={puddle} transform="rotate({Int(ministry) * 40})"/>
    <circle class="glint" r="33" cx="1" cy="1.5"/>
    <circle class="well" r="33"/>
    <Icon name={emblem(ministry)} x="-22" y="-22" width="44" height="44"/>
  </svg>
}

// A star with many short points, as on a notary's wafer.
const wafer = outline(64, angle => 44.5 + 2.5 * (32.0 * angle).cos())

// This is what the winner gets.
pub view GreatSeal(winner: Side, label: Str) {
  <svg class="great by-{winner.name}" viewBox="-50 -50 100 122" role="img" aria-label={label}>
    <path class="ribbon" d="M-22 20-36 66l14-6 8 11L0 24l14 47 8-11 14 6-14-46z"/>
    <polygon class="wafer" points={wafer}/>
    <circle class="ribbon" r="34"/>
    <circle class="beads" r="29.5"/>
    <Icon name={icons.crown} x="-18" y="-19" width="36" height="36"/>
  </svg>
}
