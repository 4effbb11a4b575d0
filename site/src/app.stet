// Small Print runs a traveler's own mishaps through travel policies, to show what each would pay.
import icons { Icon }
import widgets/dialog { ConfirmDialog }
import widgets/tooltips { Tooltips }
import ./views/plan_panel { PlanPanel }
import ./views/policy_sheet { PolicySheet }
import ./views/results { Results }

view Page() {
  <header class="masthead">
    <h1><Icon name={icons.search_check}/>"Small Print"</h1>
    <p>"What would your travel insurance really pay?"</p>
  </header>
  <div class="workbench">
    <PlanPanel/>
    <Results/>
  </div>
  <PolicySheet/>
  <ConfirmDialog/>
  <Tooltips/>
}
