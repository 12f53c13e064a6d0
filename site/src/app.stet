import icons { Icon }
import widgets/toasts
import widgets/tooltips
import ./state
import ./views/basket { Basket }
import ./views/course_form { CourseDialog }
import ./views/ledger { Ledger }
import ./views/terms_form { TermsDialog }
import ./views/terms_summary { TermsSummary }
import ./views/timeline { Timeline }
import ./views/totals { BillTable, Equation }
import ./views/warnings { Warnings }

view Page() {
  <div class="app">
    <header class="masthead">
      <div class="bar">
        <h1><Icon name={icons.graduation_cap}/>"Tuition Before You Register"</h1>
      </div>
      <div class="headline">
        <div class="who">
          <p>"{state.terms.school} · {state.terms.term}"</p>
        </div>
        <Equation/>
      </div>
    </header>
    <main class="workspace">
      <div class="inputs"><Basket/><TermsPanel/></div>
      <div class="results">
        <Timeline/>
        <Warnings/>
        <div class="pair">
          <section class="panel">
            <header><h2>"Dated adjustments"</h2></header>
            <Ledger/>
          </section>
          <section class="panel">
            <header><h2>"The bill"</h2></header>
            <BillTable/>
          </section>
        </div>
      </div>
    </main>
    <CourseDialog/>
    <toasts.ToastList/>
    <tooltips.Tooltips/>
  </div>
}

view TermsPanel() {
  var is_editing = false

  <section class="panel">
    <header>
      <h2>"The school's terms"</h2>
      <button class="small" on.click={@is_editing = true}>"Edit terms"</button>
    </header>
    <TermsSummary/>
    if @is_editing { <TermsDialog on.close={@is_editing = false}/> }
  </section>
}
