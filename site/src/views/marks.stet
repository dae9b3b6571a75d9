// The small signs with which an option is printed.
import icons { Icon }
import math { tau }
import ../ministries { Ministry, Wax }
import ../rulebook { Action }

// The direction from one ministry to another, in degrees clockwise from the right.
fn bearing(from: Ministry, to: Ministry) -> F64 {
  (F64(to.row() - from.row()).atan2(F64(to.column() - from.column())) * 360.0 / tau).round()
}

expect bearing(:forms, :tea) == 90.0 and bearing(:forms, :keys) == -45.0

// An arrow that points where the petition would go. A referral's is set in the wax that it adds.
pub view ActionMark(ministry: Ministry, action: Action) {
  <span class="mark wax-{ministry.wax.name}" class.sealed={action is :refer(_)}>
    match action {
      :forward(to) | :refer(to) => <Icon
        name={icons.arrow_right}
        class="sign"
        style.rotate="{bearing(ministry, to)}deg"
      />
      :settle => <Icon name={icons.undo_2} class="sign"/>
    }
  </span>
}

// A dot of wax, or an empty ring for no seal.
pub view Dot(top: Wax?) {
  if top is some(wax) {
    <span class="dot wax-{wax.name}"></span>
  } else {
    <span class="dot bare"></span>
  }
}
