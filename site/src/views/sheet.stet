// The petition itself, with its seals stacked on a ribbon.
import ../cases { Case, plea }
import ../ministries { Ministry }
import ./seal { Seal }

pub view PetitionSheet(case: Case, seals: [Ministry]) {
  <section class="petition paper" aria-label="The petition">
    <p class="typed">"Petition No. {case.number()}"</p>
    <h2>{case.title}</h2>
    <p class="plea">"The undersigned humbly begs {plea(case)}."</p>
    <p class="par">"Perfect play wins it in {case.moves} moves."</p>
    <h3 class="typed">
      if seals.is_empty() {
        "Nothing outstanding"
      } else {
        "{seals.size.with_noun("referral", "referrals")} outstanding"
      }
    </h3>
    <ol class="seals">
      for height, ministry in reverse seals key (height, ministry) {
        <Referral ministry={ministry} seals_above={seals.size - 1 - height}/>
      }
    </ol>
    <p class="room">
      <span class="ring" aria-hidden="true">"L.S."</span>
      if seals.is_empty() {
        "With no seals on it, both desks count."
      } else {
        "Neither desk counts until all are settled."
      }
    </p>
  </section>
}

view Referral(ministry: Ministry, seals_above: Int) {
  <li class.top={seals_above == 0}>
    <Seal ministry={ministry} class="wax"/>
    <div>
      <strong>"Returns to {ministry.title}"</strong>
      if seals_above == 0 { <small>"Top seal, in {ministry.wax.name} wax"</small> }
    </div>
  </li>
}
