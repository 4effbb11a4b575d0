// A mishap as it stands in its form, where a number may still be blank or out of range.
import unicode
import ./categories { Category }
import ./money { Usd, cost_range }
import ./plan { Belonging, Bill, Mishap, Plan }
import ./terms { Cause, Count }
import ./typed { read_cost, read_count }

pub data MishapDraft {
  original: Mishap? = none,  // A new one has none.
  title: Text = "",
  cause: Cause = :theft,
  belonging_ids: List<Int> = [],
  counts: CountDrafts = CountDrafts {},
  bills: List<BillDraft> = [],
}

pub fn MishapDraft.of(mishap: Mishap, plan: Plan) -> MishapDraft {
  numbered = plan.belongings.filter(it => mishap.lost_counts.has(it.id))
  MishapDraft {
    original: mishap,
    title: mishap.title,
    cause: mishap.cause,
    belonging_ids: mishap.belonging_ids,
    counts: CountDrafts { by_id: Map.of(numbered, it => (it.id, "{mishap.count_lost(it)}")) },
    bills: drafts_of(mishap.bills),
  }
}

pub fn MishapDraft.differs_from(self, other: MishapDraft, plan: Plan) -> Bool {
  @as_shown(plan) != other.as_shown(plan)
}

// The form shows neither the order of her ticks, nor a number that it has stopped asking for.
fn MishapDraft.as_shown(self, plan: Plan) -> MishapDraft {
  by_id = Map.of(@asked_about(plan), it => (it.id, @counts.text(it)))
  MishapDraft { ..self, belonging_ids: @belonging_ids.sorted(), counts: CountDrafts { by_id } }
}

// The form asks how many are lost of just these.
fn MishapDraft.asked_about(self, plan: Plan) -> List<Belonging> {
  plan.belongings.filter(it => it.count > 1 and @belonging_ids.has(it.id))
}

// A ticked belonging that the form doesn't ask about keeps the number that it had.
fn MishapDraft.lost_counts(self, plan: Plan) -> Map<Int, Count> {
  var numbers = (@original?.lost_counts else Map()).filter((id, _) => @belonging_ids.has(id))
  for thing in @asked_about(plan) {
    match @counts.number(thing) {
      some(number) => numbers[thing.id] = number
      none => _ = numbers.swap_remove(thing.id)
    }
  }

  numbers
}

// It passes over a bill or a number that can't be read, so ask for the `refusal` before saving it.
pub fn MishapDraft.finished(self, id: Int, plan: Plan, decimal_mark: Str) -> Mishap {
  Mishap {
    id,
    title: unicode.trim(@title),
    cause: @cause,
    belonging_ids: @belonging_ids,
    lost_counts: @lost_counts(plan),
    bills: @bills.filter_map(bill => bill.finished(decimal_mark)),
  }
}

pub fn MishapDraft.cost(self, plan: Plan, decimal_mark: Str) -> Usd {
  any_id = 1
  plan.cost_of(@finished(any_id, plan, decimal_mark))
}

// The first reason that it can't be saved.
pub fn MishapDraft.refusal(self, plan: Plan, decimal_mark: Str) -> Text? {
  if unicode.trim(@title).is_empty() {
    "Give it a name."
  } else if @asked_about(plan).first_where(it => @counts.is_refused(it)) is some(thing) {
    "Say how many of “{thing.name}” are lost, as a whole number from 1 to {thing.count}, or leave it blank for all of them."
  } else if @bills.any(bill => bill.finished(decimal_mark) is none) {
    "Give each bill an amount {cost_range}, or remove it."
  } else if @cost(plan, decimal_mark) == 0 {
    "Tick a belonging or add a bill."
  } else {
    none
  }
}

// How many of each belonging are lost, as she typed it.
pub data CountDrafts { by_id: Map<Int, Text> = Map() }

pub fn CountDrafts.text(self, thing: Belonging) -> Text { @by_id.get(thing.id) else "" }

fn CountDrafts.number(self, thing: Belonging) -> Count? {
  count = try read_count(@text(thing))
  if count <= thing.count { count } else { none }
}

pub fn CountDrafts.is_refused(self, thing: Belonging) -> Bool {
  @number(thing) is none and not unicode.trim(@text(thing)).is_empty()
}

pub data BillDraft { key id: Int, category: Category, cost: Text }

pub fn drafts_of(bills: [Bill]) -> List<BillDraft> {
  List.filled_by(bills.size, i => BillDraft {
    id: i,
    category: bills[i].category,
    cost: "{bills[i].cost}",
  })
}

fn BillDraft.finished(self, decimal_mark: Str) -> Bill? {
  Bill { category: @category, cost: try read_cost(@cost, decimal_mark) }
}
