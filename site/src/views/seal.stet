// A ministry's emblem, and the wax seal that bears it.
import icons { Icon }
import math { tau }
import ../ministries { Ministry }

pub table emblem(ministry: Ministry) -> icons.Drawing {
  :fog   => icons.cloud_fog
  :bells => icons.bell
  :keys  => icons.key_round
  :rain  => icons.umbrella
  :forms => icons.scroll_text
  :birds => icons.bird
  :ink   => icons.feather
  :tea   => icons.coffee
  :haste => icons.snail
}

// A circle whose edge wobbles, as poured wax does.
const puddle = List
  .filled_by(60, i => {
    angle = tau * F64(i) / 60.0
    radius = 45.0 + 1.8 * (7.0 * angle).sin() + 1.6 * (4.0 * angle + 1.0).sin()
    "{(radius * angle.cos()).to_fixed(1)},{(radius * angle.sin()).to_fixed(1)}"
  })
  .join(" ")

pub view Seal(ministry: Ministry, ...svg) {
  <svg class="seal wax-{ministry.wax.name}" viewBox="-50 -50 100 100" aria-hidden="true" ...>
    <polygon class="puddle" points={puddle} transform="rotate({Int(ministry) * 40})"/>
    <circle class="glint" r="33" cx="1" cy="1.5"/>
    <circle class="well" r="33"/>
    <Icon name={emblem(ministry)} x="-22" y="-22" width="44" height="44"/>
  </svg>
}
