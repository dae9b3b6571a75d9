// The petition itself, with its seals stacked on a ribbon.
import ../bout { Terms }
import ../ministries { Ministry }
import ./seal { Seal }

pub view PetitionSheet(terms: Terms, seals: [Ministry]) {
  <section class="petition paper" aria-label="The petition">
    <p class="typed">
      if terms.papers is :case(case) { "Petition No. {case.number()}" } else { "A fresh petition" }
    </p>
    <h2>{terms.papers.title()}</h2>
    <p class="plea">"The undersigned humbly begs {terms.papers.plea()}."</p>
    <Par terms={terms}/>
    <h3 class="typed">
      if seals.is_empty() {
        "Nothing outstanding"
      } else {
        "{seals.size.with_noun("referral", "referrals")} outstanding"
      }
    </h3>
    <ol class="seals">
      for height, ministry in reverse seals key (height, ministry) {
        <Referral ministry={ministry} seals_above={seals.size - 1 - height}/>
      }
    </ol>
    <p class="room">
      <span class="ring" aria-hidden="true">"L.S."</span>
      if seals.is_empty() {
        "With no seals on it, both desks count."
      } else {
        "Neither desk counts until all are settled."
      }
    </p>
  </section>
}

view Par(terms: Terms) {
  live moves = terms.papers.moves()

  for_whom = if terms.opponent == :friend {
    " for {terms.papers.favorite().desk.title}"
  } else {
    ""
  }

  <p class="par">"Perfect play wins it{for_whom} in {@moves} moves."</p>
}

view Referral(ministry: Ministry, seals_above: Int) {
  <li class.top={seals_above == 0}>
    <Seal ministry={ministry} class="wax"/>
    <div>
      <strong>"Returns to {ministry.title}"</strong>
      if seals_above == 0 { <small>"Top seal, in {ministry.wax.name} wax"</small> }
    </div>
  </li>
}
