// The open commissions, and the mark on whatever has one's taste.
import ../art/ideal { Ideal }
import ../art/seal { Seal }
import ../session
import ../taste { Taste }
import ../words
import ./likings { Likings }

pub view CommissionBoard(...section) {
  live met = session.courtyard.commissions_met()

  <section class="commissions" aria-label="Commissions" ...>
    <h2>"Commissions "<small>"{@met} met"</small></h2>
    <ul>
      for commission in session.courtyard.commissions.all key commission.taste {
        <li>
          <Ideal taste={commission.taste}/>
          <Likings taste={commission.taste}/>
          if commission.attempt is some(attempt) {
            <small class="shortfall">{words.shortfall(attempt)}</small>
          }
        </li>
      }
    </ul>
  </section>
}

pub view Wanted(taste: Taste) {
  if session.courtyard.commissions.asks_for(taste) {
    <span class="wanted"><Seal/>"Matches a commission"</span>
  }
}
