// The adults that have just flown, and the news of each.
import widgets/toasts
import ./commissions { Attempt }
import ./larva { Jeweler, Larva }
import ./session
import ./words

// The adults that are still in sight, by the seats that they left.
pub var flying = Map<Int, Larva>()

pub action see_off(seat: Int, adult: Larva) {
  overlap if running

  (name, daughter) = (adult.jeweler.name, session.courtyard.larvae[seat].jeweler.name)
  toasts.show("{name} has flown and left you her case. Her daughter {daughter} has hatched.")
  report_on_commission(adult.jeweler)

  @flying[seat] = adult
  await sleep(5s)
  @flying.retain((other, _) => other != seat)
}

fn report_on_commission(maker: Jeweler) {
  jewel = session.courtyard.hoard.necklace.last_where(jewel => jewel.maker == maker) else return
  commission = session.courtyard.commissions.all.first_where(open => open.taste == maker.taste)
  if jewel.is_sealed {
    toasts.show(
      "{maker.name}’s case has met the commission for {words.taste(maker.taste)}, and wears its seal.",
      kind: :success,
      duration: 10s,
    )
  } else if commission?.attempt is not none {
    // The commission's own attempt may be that of another who flew in the same moment.
    hers = Attempt { maker: maker.name, percent: maker.taste.percent_met(jewel.case) else 0 }
    toasts.show("{words.shortfall(hers)} The commission stays open.", kind: :warning, duration: 10s)
  }
}
