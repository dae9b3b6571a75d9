// One ministry on the board, with its options printed on its front.
import icons { Icon }
import ../ministries { Ministry, Wax }
import ../office
import ../petition { Petition }
import ../rulebook { Action, Line, Option, Rulebook, tops }
import ../wording
import ./marks { ActionMark, Dot }
import ./roof { Roof }

// While a move is being previewed, `petition` is as that move would leave it.
pub view Building(ministry: Ministry, book: Rulebook, petition: Petition, is_current: Bool) {
  <section
    id={ministry.name}
    class="building wax-{ministry.wax.name}"
    aria-label="Ministry of {ministry.title}"
    aria-current={if is_current { "location" }}
    class.destination={petition.at == ministry and not is_current}
  >
    <Roof ministry={ministry}/>
    <Awaited ministry={ministry} seals={petition.seals}/>
    <div class="front">
      <h2><small>"Ministry of "</small>{ministry.title}</h2>
      for line, option in book.printed_at(ministry) key line {
        <PrintedOption ministry={ministry} line={line} option={option} petition={petition}/>
      }
    </div>
    if ministry.resident() is some(side) {
      <p class="steps desk by-{side.name}">"{wording.whose(office.terms, side)} desk"</p>
    } else {
      <div class="steps"></div>
    }
  </section>
}

// A ministry that's waiting for an answer shows its place in the line.
view Awaited(ministry: Ministry, seals: [Ministry]) {
  <div class="awaited">
    for height, issuer in reverse seals key height {
      if issuer != ministry { continue }
      place = seals.size - height
      <span role="img" aria-label="Number {place} in line for an answer">
        <Icon name={icons.undo_2} class="back"/>"{place}"
      </span>
    }
  </div>
}

// The keyboard skips these buttons, since the list of choices has the same moves.
view PrintedOption(ministry: Ministry, line: Line, option: Option, petition: Petition) {
  live is_open = office.choices.any(move => move.before.at == ministry and move.line == line)

  // The option that's being previewed isn't struck out until it's really used.
  live is_spent = petition.is_spent(ministry, line) and not @is_open

  <button
    class="option plain"
    class.applies={option.under.has(petition.top_wax())}
    class.spent={@is_spent}
    tabindex="-1"
    disabled={not @is_open}
    on.click={office.act(:choose(line))}
    on.pointermove={if @is_open { office.consider(line) }}
    on.pointerleave={office.consider(none)}
  >
    <ActionMark ministry={ministry} action={option.action}/>
    <Words action={option.action}/>
    if @is_spent { <span class="sr-only">"(worn out)"</span> }
    <Conditions option={option} top={petition.top_wax()}/>
  </button>
}

// A phone has no room for the verb, so there the mark has to stand for it.
view Words(action: Action) {
  <span class="words">
    match action {
      :forward(to) => { <span class="verb">"Forward to "</span> {to.title} }
      :refer(to) => { <span class="verb">"Refer to "</span> {to.title} }
      :settle => "Settle"
    }
  </span>
}

// There's a column for each kind of seal, and the one for the top seal is shaded.
view Conditions(option: Option, top: Wax?) {
  <span class="conditions" role="img" aria-label={wording.condition_text(option)}>
    for i, column in tops key i {
      <span class.top={column == top}>
        if option.under.has(column) { <Dot top={column}/> }
      </span>
    }
  </span>
}
