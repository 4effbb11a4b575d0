// The finalists' working for one mishap or for the bad trip, side by side.
import fields
import extra/data_table
import widgets/tabs
import ../choices
import ../planner
import ../rules/bad_trip { Incident }
import ../rules/categories { Section }
import ../rules/line { Step }
import ../rules/money { brief, exact, percent_of }
import ../rules/plan { Mishap }
import ../rules/policy { Policy }
import ../rules/settlement { Settlement }
import ../rules/topic { Topic }
import ../rules/wording { counted }
import ../rules/worksheet { Cell, Kind, Row }
import ./policy_sheet { PolicyName }

pub view LineByLine() {
  var chosen: Topic? = none

  // The first stands in while her choice is gone, and Undo may bring that back.
  live shown = planner.topics.first_where(it => @chosen is some(topic) and it.is_same_as(topic))
    else planner.topics.first()

  <section id="line-by-line" class="sheet" class.has-bad-trip={planner.has_bad_trip}>
    <hgroup>
      <h2>"Line by line"</h2>
      <p>"Where the money goes between what a mishap costs and what each finalist pays."</p>
    </hgroup>
    topic = @shown else return
    <tabs.Tabs
      id="mishap"
      aria-label="Mishap"
      items={planner.topics}
      selected={topic}
      on.select={@chosen = value}
    >
      view label(item) { <span class="mishap">{item.title()}</span> }
    </tabs.Tabs>
    <tabs.Panel id="mishap">
      if choices.finalists.is_empty() {
        <p class="empty">"Tick a policy or two in your shortlist to see their working."</p>
      } else {
        match topic {
          :mishap(position, _, _) => <OneMishap position={position}/>
          :bad_trip => <BadTrip/>
        }
      }
    </tabs.Panel>
  </section>
}

view OneMishap(position: Size) {
  mishap = planner.plan.mishaps.get(position) else return
  settlements = choices.finalists.map(quote => quote.settlements[position])

  <ul class="summaries">
    for i, quote in choices.finalists key quote.policy.name {
      <Summary policy={quote.policy} settled={settlements[i]}/>
    }
  </ul>
  <Working label="Working" rows={worksheet.worksheet(planner.plan.losses_in(mishap), settlements)}/>
}

view BadTrip() {
  live trips = choices.finalists.filter_map(quote => quote.bad_trip)

  whole = @trips.first()?.whole else return

  <p class="trip-cost">"Your bad trip costs " <b>{brief(whole.cost())}</b> "."</p>
  <ul class="summaries">
    for i, quote in choices.finalists key quote.policy.name {
      <Summary policy={quote.policy} settled={@trips[i].whole} has_loss={true}/>
    }
  </ul>
  for turn, incident in planner.incidents key incident.mishap.id {
    <Claim incident={incident} settlements={@trips.map(it => it.claims[turn])}/>
  }
  <div class="limits-left">
    <h3>"What's left of the headline limits"</h3>
    <Working
      label="Headline limits left"
      heading="Limit"
      rows={worksheet.headlines_left(@trips.map(it => it.left))}
    />
  </div>
}

// Two mishaps can have the same name, so each is given the number that it has in the chart.
view Claim(incident: Incident, settlements: [Settlement]) {
  <div class="claim">
    <h3>"Mishap {number_of(incident.mishap)}: {incident.mishap.title}"</h3>
    for earlier in planner.incidents key earlier.mishap.id {
      taker = earlier.mishap
      names = incident.gone.filter(it => it.taken_by == taker).map(it => counted(it.name, it.count))
      if names.is_empty() { continue }
      <p class="gone">
        "Already lost in “{taker.title}” (mishap {number_of(taker)}): {names.join(", ")}."
      </p>
    }
    <Working
      label="Working for {incident.mishap.title}"
      rows={worksheet.worksheet(incident.losses, settlements)}
    />
  </div>
}

fn number_of(mishap: Mishap) -> Int {
  (planner.plan.mishaps.find(mishap) else panic("a bad trip is made of the plan's mishaps")) + 1
}

// Sets what a policy advertises against what it pays.
view Summary(policy: Policy, settled: Settlement, has_loss: Bool = false) {
  <li>
    <h3><PolicyName policy={policy}/></h3>
    for section in Section.all if settled.lines.any(it => it.loss.category.section == section) {
      headline = policy.headline(section) else continue
      <small class="headline">"“{section.label} up to {brief(headline)}”"</small>
    }
    <p class="pays">"pays " <b>{brief(settled.payout())}</b></p>
    if has_loss {
      <p class="loses">"you lose " <b>{brief(settled.own_loss())}</b></p>
    }
    <div class="bar" aria-hidden="true">
      <div class="paid" style.width="{percent_of(settled.payout(), settled.cost())}%"></div>
      for step in Step.all if settled.cut_at(step) > 0 {
        <div
          class="step-{step.name}"
          style.width="{percent_of(settled.cut_at(step), settled.cost())}%"
          data-tip="{step.label}: {brief(settled.cut_at(step))}"
        ></div>
      }
    </div>
  </li>
}

// The table is given just each row's position, since it has nothing to sort or search by.
data RowNumber { at: Size }
RowNumber is fields.Fields

// Each row has a cell for each finalist.
view Working(label: Str, rows: [Row], heading: Str = "Step") {
  live columns = [data_table.column("step", heading, has_data: false)] + choices.finalists.map(
    it => data_table.column(it.policy.name, it.policy.name, numeric: true, has_data: false)
  )
  live table = data_table.table(
    List.filled_by(rows.size, at => RowNumber { at }),
    number => "{number.at}",
    @columns,
    data_table.Query { page_size: rows.size },
  )

  <data_table.Table
    table={@table}
    label={label}
    cards={false}
    class="working pin-first"
    class.fits={choices.finalists.size <= 3}
  >
    view cell(number, field) {
      row = rows.get(number.at) else return
      if choices.finalists.find_where(it => it.policy.name == field) is some(column) {
        if row.cells.get(column) is some(cell) { <Figure kind={row.kind} cell={cell}/> }
      } else {
        <Label row={row}/>
      }
    }
  </data_table.Table>
}

view Label(row: Row) {
  <div class="label kind-{row.kind.name}">
    if row.step is some(step) { <span class="swatch step-{step.name}"></span> }
    <span class="words">{row.label}</span>
    if not row.note.is_empty() { <small>{row.note}</small> }
  </div>
}

view Figure(kind: Kind, cell: Cell) {
  <div class="figure kind-{kind.name}">
    <span class="amount">
      if kind != :step and kind != :cut {
        {exact(cell.amount)}
      } else if cell.amount == 0 {
        <span class="muted">"–"</span>
      } else {
        "−{exact(cell.amount)}"
      }
    </span>
    if not cell.note.is_empty() { <small>{cell.note}</small> }
  </div>
}
