// Common mishaps to start from. The bills are round guesses, for her to correct.
import ./categories { Category }
import ./mishap_draft { MishapDraft, drafts_of }
import ./money { Cost }
import ./plan { Bill, Plan }
import ./terms { Cause }

pub table Idea | title: Str                 | cause: Cause {
  pickpocket   | "Pickpocketed"             | :theft
  break_in     | "Rental car broken into"   | :unattended
  lost_bag     | "Checked bag lost"         | :airline
  hospital     | "A week in hospital"       | :illness
  rescue       | "Airlifted off a mountain" | :accident
  storm        | "Grounded by a storm"      | :weather
  strike       | "Stranded by a strike"     | :strike
  flare_up     | "Too ill to leave home"    | :old_condition
}

fn Idea.takes(self, category: Category) -> Bool {
  match self {
    :pickpocket => category.group == :wallet
    :break_in => category.group != :wallet
    :lost_bag => category.group is none
    else => false
  }
}

fn Idea.bills(self) -> List<Bill> {
  match self {
    :hospital => [bill(:hospital, 14_000), bill(:tickets, 700), bill(:bookings, 500)]
    :rescue => [bill(:rescue, 18_000), bill(:hospital, 4000)]
    :storm => [bill(:tickets, 640), bill(:lodging, 380)]
    :strike => [bill(:tickets, 450), bill(:lodging, 520), bill(:bookings, 300)]
    :flare_up => [bill(:bookings, 3200)]
    else => []
  }
}

fn bill(category: Category, cost: Cost) -> Bill { Bill { category, cost } }

pub fn Idea.draft_for(self, plan: Plan) -> MishapDraft {
  belonging_ids = plan.belongings.filter(it => @takes(it.category)).map(it => it.id)
  MishapDraft { title: @title, cause: @cause, belonging_ids, bills: drafts_of(@bills()) }
}
