// Lines up several policies' settlements of one mishap, with a row for each step of the working.
import ./categories { Scope, Section }
import ./line { Clause, Step }
import ./money { Usd, exact }
import ./settlement { Settlement }
import ./terms { Loss, Terms }
import ./wording { clause_text, counted }

// A cut is a part of the step above it, and a share is one loss's part of the payout.
pub type Kind = cost | step | cut | payout | share | own_loss | left

pub data Cell { amount: Usd, note: Text = "" }
pub data Row { kind: Kind, step: Step? = none, label: Text, note: Text = "", cells: List<Cell> }

// What a cut was made to: one line of the claim, or all the lines that share a limit.
type Subject = line(Size) | pool(Scope)

// Each settlement has to be of these losses, and gets one cell in every row.
pub fn worksheet(losses: [Loss], settlements: [Settlement]) -> List<Row> {
  var rows = List<Row>()
  rows.push(Row {
    kind: :cost,
    label: "The mishap costs",
    cells: settlements.map(it => Cell { amount: it.cost() }),
  })

  for step in Step.all {
    rows.push(Row {
      kind: :step,
      step,
      label: step.label,
      note: step.meaning,
      cells: settlements.map(it => step_cell(it, step)),
    })

    for subject in subjects_at(step, losses.size, settlements) {
      cells = settlements.map(it => cut_cell(it, step, subject))
      rows.push(Row { kind: :cut, label: subject_label(subject, losses), cells })
    }
  }

  rows.push(Row {
    kind: :payout,
    label: "The policy pays",
    cells: settlements.map(it => Cell { amount: it.payout() }),
  })

  for at, loss in losses {
    cells = settlements.map(it => Cell { amount: it.lines[at].paid })
    note = "costs {money.brief(loss.total())}"
    rows.push(Row { kind: :share, label: counted(loss.name, loss.count), note, cells })
  }

  rows.push(Row {
    kind: :own_loss,
    label: "You lose",
    cells: settlements.map(it => Cell { amount: it.own_loss() }),
  })

  rows
}

// A row for each headline limit, from what the bad trip has left of each policy's terms.
pub fn headlines_left(remainders: [Terms]) -> List<Row> {
  Section.all.map(section => Row {
    kind: :left,
    label: section.label,
    cells: remainders.map(it => left_cell(it, section)),
  })
}

fn left_cell(remainder: Terms, section: Section) -> Cell {
  limit = remainder.limits.first_where(it => it.scope == :section(section))
    else panic("every policy on offer has a headline limit for each section")
  Cell { amount: limit.amount, note: "of {money.brief(limit.amount + limit.used)}" }
}

fn step_cell(settled: Settlement, step: Step) -> Cell {
  amount = settled.cut_at(step)
  if amount == 0 { return Cell { amount } }
  cut_so_far = Step.all[..Int(step) + 1].sum(it => settled.cut_at(it))
  Cell { amount, note: "leaves {exact(settled.cost() - cut_so_far)}" }
}

fn cut_cell(settled: Settlement, step: Step, subject: Subject) -> Cell {
  var cell = Cell { amount: 0 }
  for at, line in settled.lines {
    for cut in line.cuts {
      if cut.clause.step() == step and subject_of(cut.clause, at) == subject {
        cell = Cell { amount: cell.amount + cut.amount, note: clause_text(cut.clause) }
      }
    }
  }

  cell
}

// All that any of the policies cut at this step, in the order of the losses.
fn subjects_at(step: Step, line_count: Size, settlements: [Settlement]) -> Set<Subject> {
  var subjects = Set<Subject>()
  for at in 0..line_count {
    for cut in settlements.flat_map(it => it.lines[at].cuts) {
      if cut.clause.step() == step { subjects.add(subject_of(cut.clause, at)) }
    }
  }

  subjects
}

fn subject_of(clause: Clause, at: Size) -> Subject {
  match clause {
    :exclusion(_) | :depreciation(_) | :item_cap(_) => :line(at)
    :limit(limit) => :pool(limit.scope)
    :deductible(deductible) => :pool(:section(deductible.section))
  }
}

fn subject_label(subject: Subject, losses: [Loss]) -> Text {
  match subject {
    :line(at) => counted(losses[at].name, losses[at].count)
    :pool(scope) => scope.label()
  }
}
