// A policy's small print, with its limits drawn as the nested boxes that they are.
import icons { Icon }
import locale
import time
import widgets/dialog { Sheet }
import ../planner
import ../rules/categories { Category, Group, Scope, Section }
import ../rules/cover { Cover }
import ../rules/money { brief }
import ../rules/policy { Policy }
import ../rules/terms { Terms }
import ../rules/wording

var reading: Policy? = none

pub view PolicyName(policy: Policy) {
  <button
    class="plain name"
    aria-haspopup="dialog"
    data-tip="Read the small print"
    on.click={@reading = policy}
  >
    {policy.name}
  </button>
}

pub view PolicySheet() {
  policy = @reading else return

  <Sheet side={:right} class="small-print" aria-label={policy.name} on.close={@reading = none}>
    <header>
      <hgroup><h2>{policy.name}</h2><p>{policy.pitch}</p></hgroup>
      <button class="icon ghost" aria-label="Close" on.click={@reading = none}>
        <Icon name={icons.x}/>
      </button>
    </header>
    <Facts policy={policy}/>
    <h3>"Limits within limits"</h3>
    <p class="muted">
      "A payout has to fit inside every box around it. "
      "The deductible comes off after the caps, once for each section."
    </p>
    <p class="muted">
      "Category caps, shared caps and headline limits last for the whole trip, so a claim gets only what earlier ones have left. "
      "Item caps apply to each thing, and the deductibles are taken again from every claim."
    </p>
    for section in Section.all {
      <SectionBox small_print={policy.terms} section={section}/>
    }
    <h3>"Exclusions"</h3>
    <ul class="exclusions">
      for i, exclusion in policy.terms.exclusions key i {
        <li>{wording.exclusion_text(exclusion)}</li>
      }
    </ul>
  </Sheet>
}

view Facts(policy: Policy) {
  <dl>
    <dt>"Price"</dt>
    <dd>
      if policy.price_for(planner.plan.trip) == 0 {
        "Free"
      } else {
        "{brief(policy.base_price)}, plus {brief(policy.daily_price)} a day"
      }
    </dd>
    <dt>"Where"</dt>
    <dd>{wording.places_text(policy.cover)}</dd>
    <dt>"When"</dt>
    <dd>{when_text(policy.cover)}</dd>
    <dt>"Activities"</dt>
    <dd>{wording.activities_text(policy.cover)}</dd>
    <dt>"Depreciation"</dt>
    <dd>{wording.depreciation_text(policy.terms.depreciation)}</dd>
  </dl>
}

fn when_text(cover: Cover) -> Text {
  length = "The first {cover.max_days} days of a trip"
  if cover.months.size == 12 { return length }
  names = cover.months.filter_map(it => locale.month_name(try time.Month.of(it), short: true))
  "{length}, in {locale.list(names)}"
}

view SectionBox(small_print: Terms, section: Section) {
  live categories = Category.all.filter(it => it.section == section)
  live groups = Group.all.filter(group => {
    small_print.limit_on(:group(group)) is not none and @categories.any(it => it.group == group)
  })

  <div class="box section">
    <Heading small_print={small_print} scope={:section(section)}/>
    for group in @groups {
      <div class="box group">
        <Heading small_print={small_print} scope={:group(group)}/>
        for category in @categories if category.group == group {
          <CategoryBox small_print={small_print} category={category}/>
        }
      </div>
    }
    for category in @categories if not @groups.any(group => category.group == group) {
      <CategoryBox small_print={small_print} category={category}/>
    }
    for i, deductible in small_print.deductibles key i {
      if deductible.section == section {
        <small class="deductible">"Less a {brief(deductible.amount)} deductible"</small>
      }
    }
  </div>
}

view CategoryBox(small_print: Terms, category: Category) {
  <div class="box category">
    <Heading small_print={small_print} scope={:category(category)}/>
    if small_print.exclusions.any(it => it.cause is none and it.scope.has(category)) {
      <small class="excluded">"Not covered"</small>
    } else if small_print.tightest_item_cap(category) is some(cap) {
      <small>"{brief(cap.amount)} an item"</small>
    }
  </div>
}

view Heading(small_print: Terms, scope: Scope) {
  <div class="heading">
    <span>{scope.label()}</span>
    if small_print.limit_on(scope) is some(amount) { <b>{brief(amount)}</b> }
  </div>
}
