// The finalists' working for one mishap, side by side.
import fields
import extra/data_table
import widgets/tabs
import ../choices
import ../planner
import ../rules/categories { Section }
import ../rules/comparison { Quote }
import ../rules/line { Step }
import ../rules/money { brief, exact, percent_of }
import ../rules/terms { Loss }
import ../rules/worksheet { Cell, Kind, Row }
import ./policy_sheet { PolicyName }

pub view LineByLine() {
  var chosen_id = 0
  live mishaps = planner.plan.mishaps
  live position = @mishaps.find_where(it => it.id == @chosen_id) else 0

  <section id="line-by-line" class="sheet">
    <hgroup>
      <h2>"Line by line"</h2>
      <p>"Where the money goes between what a mishap costs and what each finalist pays."</p>
    </hgroup>
    mishap = @mishaps.get(@position) else return
    <tabs.Tabs
      id="mishap"
      aria-label="Mishap"
      items={@mishaps}
      selected={mishap}
      on.select={@chosen_id = value.id}
    >
      view label(item) { <span class="mishap">{item.title}</span> }
    </tabs.Tabs>
    <tabs.Panel id="mishap">
      if choices.finalists.is_empty() {
        <p class="empty">"Tick a policy or two in your shortlist to see their working."</p>
      } else {
        losses = planner.plan.losses_in(mishap)
        <ul class="summaries">
          for quote in choices.finalists key quote.policy.name {
            <Summary quote={quote} position={@position} losses={losses}/>
          }
        </ul>
        <Working losses={losses} position={@position}/>
      }
    </tabs.Panel>
  </section>
}

// Sets what a policy advertises against what it pays.
view Summary(quote: Quote, position: Size, losses: [Loss]) {
  settled = quote.settlements.get(position) else return

  <li>
    <h3><PolicyName policy={quote.policy}/></h3>
    for section in Section.all if losses.any(it => it.category.section == section) {
      headline = quote.policy.headline(section) else continue
      <small class="headline">"“{section.label} up to {brief(headline)}”"</small>
    }
    <p class="pays">"pays " <b>{brief(settled.payout())}</b></p>
    <div class="bar" aria-hidden="true">
      <div class="paid" style.width="{percent_of(settled.payout(), settled.cost())}%"></div>
      for step in Step.all if settled.cut_at(step) > 0 {
        <div
          class="step-{step.name}"
          style.width="{percent_of(settled.cut_at(step), settled.cost())}%"
          data-tip="{step.label}: {brief(settled.cut_at(step))}"
        ></div>
      }
    </div>
  </li>
}

// The table is given just each row's position, since it has nothing to sort or search by.
data RowNumber { at: Size }
RowNumber is fields.Fields

view Working(losses: [Loss], position: Size) {
  live settlements = choices.finalists.filter_map(quote => quote.settlements.get(position))
  live rows = worksheet.worksheet(losses, @settlements)
  live columns = [data_table.column("step", "Step", has_data: false)] + choices.finalists.map(
    it => data_table.column(it.policy.name, it.policy.name, numeric: true, has_data: false)
  )
  live table = data_table.table(
    List.filled_by(@rows.size, at => RowNumber { at }),
    number => "{number.at}",
    @columns,
    data_table.Query { page_size: @rows.size },
  )

  <data_table.Table
    table={@table}
    label="Working"
    cards={false}
    class="working pin-first"
    class.fits={@settlements.size <= 3}
  >
    view cell(number, field) {
      row = @rows.get(number.at) else return
      if choices.finalists.find_where(it => it.policy.name == field) is some(column) {
        if row.cells.get(column) is some(cell) { <Figure kind={row.kind} cell={cell}/> }
      } else {
        <Label row={row}/>
      }
    }
  </data_table.Table>
}

view Label(row: Row) {
  <div class="label kind-{row.kind.name}">
    if row.step is some(step) { <span class="swatch step-{step.name}"></span> }
    <span class="words">{row.label}</span>
    if not row.note.is_empty() { <small>{row.note}</small> }
  </div>
}

view Figure(kind: Kind, cell: Cell) {
  <div class="figure kind-{kind.name}">
    <span class="amount">
      if kind != :step and kind != :cut {
        {exact(cell.amount)}
      } else if cell.amount == 0 {
        <span class="muted">"–"</span>
      } else {
        "−{exact(cell.amount)}"
      }
    </span>
    if not cell.note.is_empty() { <small>{cell.note}</small> }
  </div>
}
