// The bill in one line, and then line by line.
import fields
import extra/data_table
import ../rules/amounts { Money }
import ../rules/bill { Line }
import ../rules/outlook { EffectParts }
import ../state
import ../words { money, signed_money }
import ./home_amounts { HomeBill, HomeChange }

pub view Equation() {
  live original = state.statement.original.total()
  live adjusted_by = state.statement.adjusted_by()
  live final = state.statement.final.total()

  <dl class="equation">
    <div>
      <dt>"Original bill"</dt>
      <dd>{money(@original)}</dd>
      if state.home is not none { <dd class="at-home"><HomeBill bill={@original}/></dd> }
    </div>
    <div>
      <dt>"Dated adjustments"</dt>
      <dd>{signed_money(@adjusted_by)}</dd>
      if state.home is not none {
        <dd class="at-home"><HomeChange before={@original} after={@final}/></dd>
      }
    </div>
    <div class="final">
      <dt>"Final bill"</dt>
      <dd>{money(@final)}</dd>
      if state.home is not none { <dd class="at-home"><HomeBill bill={@final}/></dd> }
    </div>
  </dl>
}

data BillRow { label: Text, original: Money, change: Money, final: Money }
pub BillRow is fields.Fields

fn bill_row(label: Str, original: Money, final: Money) -> BillRow {
  BillRow { label, original, change: final - original, final }
}

pub view BillTable() {
  live original = state.statement.original
  live final = state.statement.final
  live rows = Line.all
      .map(line => bill_row(line.label, @original.amount(line), @final.amount(line)))
      .filter(row => row.original != 0 or row.final != 0)
    + [bill_row("Total", @original.total(), @final.total())]
  live columns = [
    data_table.column("label", "Item", sortable: false),
    data_table.column("original", "Original", sortable: false),
    data_table.column("change", "Change", sortable: false),
    data_table.column("final", "Final", sortable: false),
  ]
  live table = data_table.table(@rows, row => row.label, @columns)

  <data_table.Table table={@table} label="The bill, line by line" cards={false} class="bill">
    view cell(row, field) {
      match field {
        "label" => "{row.label}"
        "original" => "{money(row.original)}"
        "change" => <Effect amount={row.change}/>
        else => "{money(row.final)}"
      }
    }
  </data_table.Table>
  if state.statement.kept_tuition > 0 {
    <p class="muted footnote">
      "The final tuition is {money(state.statement.price_of_final_credits)} for the credits that remain, "
      "plus {money(state.statement.kept_tuition)} that isn't refunded."
    </p>
  }
  if @final.total() < 0 {
    <p class="muted footnote">
      "The scholarships come to more than the charges. Ask the school whether it pays out the rest."
    </p>
  }
}

pub view Effect(amount: Money) {
  <span class="effect" class.saves={amount < 0} class.costs={amount > 0}>
    {signed_money(amount)}
  </span>
}

pub view SplitEffect(parts: EffectParts) {
  "That's " <Effect amount={parts.on_the_day}/> " on {words.day(parts.day)}, "
  "and " <Effect amount={parts.later}/> " through later adds and drops."
}
