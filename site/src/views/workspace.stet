// The screen on which the plan is made.
import ./basket { Basket }
import ./ledger { Ledger }
import ./terms_form
import ./terms_summary { TermsSummary }
import ./timeline { Timeline }
import ./totals { BillTable }
import ./warnings { Warnings }

pub view Workspace() {
  <div class="workspace">
    <div class="inputs">
      <Basket/>
      <section class="panel school">
        <header>
          <h2>"The school's terms"</h2>
          <button class="small" on.click={terms_form.open()}>"Edit terms"</button>
        </header>
        <TermsSummary/>
      </section>
    </div>
    <div class="results">
      <Timeline/>
      <Warnings/>
      <div class="pair">
        <section class="panel">
          <header><h2>"Dated adjustments"</h2></header>
          <Ledger/>
        </section>
        <section class="panel">
          <header><h2>"The bill"</h2></header>
          <BillTable/>
        </section>
      </div>
    </div>
  </div>
}
