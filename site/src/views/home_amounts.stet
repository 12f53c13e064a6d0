// What a figure comes to in the family's currency. Nothing is drawn unless one is set.
import ../rate_text
import ../rules/amounts { Money }
import ../rules/home { HomeAmount }
import ../state
import ../words

pub view HomeBill(bill: Money) {
  if state.home is some(home) {
    <small class="home">{words.home_money(home.code, home.bill(bill))}</small>
  }
}

pub view HomeChange(before: Money, after: Money) {
  <HomeEffect amount={state.home.map(home => home.change(before, after))}/>
}

pub view HomeEffect(amount: HomeAmount?) {
  if state.home is some(home) and amount is some(change) {
    <small class="home">{words.signed_home_money(home.code, change)}</small>
  }
}

pub view HomeRate() {
  live school = state.terms.currency.code

  if state.home is some(home) {
    <p class="muted home-rate">
      "Home amounts are at 1 {@school} = {rate_text.written(home.rate)} {home.code}, as entered. "
      "The school bills in {@school}."
    </p>
  }
}
