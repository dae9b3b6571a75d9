// The buttons under the choices.
import icons { Icon }
import ../office
import ./memo { Memo }

pub view Tools() {
  var is_reading_memo = false

  fn read_memo() {
    office.accept_help()
    @is_reading_memo = true
  }

  <footer>
    <button
      class="pencil"
      class.primary={office.is_sketching}
      disabled={not office.inked.awaits(:clerk)}
      on.click={office.toggle_pencil()}
    >
      if office.is_sketching {
        <Icon name={icons.eraser}/>"Rub out the pencil"
      } else {
        <Icon name={icons.pencil}/>"Think ahead in pencil"
      }
    </button>
    <Tool icon={icons.undo} disabled={not office.can_take_back} on.click={office.take_back()}>
      "Take back"
    </Tool>
    <Tool
      icon={icons.rotate_ccw}
      disabled={not office.can_start_again}
      on.click={office.start_again()}
    >
      "Start again"
    </Tool>
    <Tool
      icon={icons.concierge_bell}
      disabled={not office.can_get_help}
      on.click={office.ask_for_hint()}
    >
      "Get a hint"
    </Tool>
    <Tool icon={icons.mail_open} disabled={not office.can_get_help} on.click={read_memo()}>
      "Read his plan"
    </Tool>
  </footer>
  if @is_reading_memo {
    <Memo outlook={office.future} on.close={@is_reading_memo = false}/>
  }
}

view Tool(icon: icons.Drawing, children: view(), ...button) {
  <button class="ghost small" ...><Icon name={icon}/>children()</button>
}
