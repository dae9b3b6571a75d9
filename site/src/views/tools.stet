// The buttons under the choices.
import icons { Icon }
import ../office
import ./memo { Memo }

pub view Tools() {
  <footer>
    <div class="pencil">
      <button
        class.primary={office.is_sketching}
        disabled={not office.awaits_human}
        on.click={office.act(:toggle_pencil)}
      >
        if office.is_sketching {
          <Icon name={icons.eraser}/>"Rub out the pencil"
        } else {
          <Icon name={icons.pencil}/>"Think ahead in pencil"
        }
      </button>
      if office.is_sketching {
        <button disabled={not office.can_ink_in} on.click={office.act(:ink_in)}>
          <Icon name={icons.pen_tool}/>"Ink it in"
        </button>
      }
    </div>
    <Tool icon={icons.undo} disabled={not office.can_take_back} on.click={office.act(:take_back)}>
      "Take back"
    </Tool>
    <Tool
      icon={icons.rotate_ccw}
      disabled={not office.can_start_again}
      on.click={office.act(:start_again)}
    >
      "Start again"
    </Tool>
    if office.terms.opponent != :friend {
      <Tool
        icon={icons.concierge_bell}
        disabled={not office.can_get_help}
        on.click={office.act(:ask_for(:hint))}
      >
        "Get a hint"
      </Tool>
      <Tool
        icon={icons.mail_open}
        disabled={not office.can_get_help}
        on.click={office.act(:ask_for(:plan))}
      >
        "Read his plan"
      </Tool>
    }
  </footer>
  if office.is_reading_plan {
    <Memo terms={office.terms} outlook={office.future} on.close={office.act(:reseal_plan)}/>
  }
}

view Tool(icon: icons.Drawing, children: view(), ...button) {
  <button class="ghost small" ...><Icon name={icon}/>children()</button>
}
