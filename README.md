# Small Print

A travel insurance finder that runs your own feared mishaps through twelve made-up policies, to show what each would really pay. It's a web page with no server, written in Stet. Stet's pages are experimental, and this one has been tried only in Chromium.

It opens on an example. Change that, or start blank:

1. Under **Your plan**, enter your stops and activities, list your belongings, and assemble a few mishaps from belongings and bills.
2. Set the most you could bear to lose. The policies that would keep you within it make up the shortlist.
3. Tick your finalists, and compare their working **line by line**.

A policy's name opens its small print. Policies that miss part of the trip are listed last, with the days they miss. The plan is saved in the browser.

    stet run --watch    # serves it at http://127.0.0.1:8080
    stet test           # runs the tests
    stet prove          # proves the claims
    stet release        # writes the site to site/dist

## The rules it keeps

These are proved for any plan and any policy, in site/src/rules/. The proofs are about calls that return, so they don't rule out a panic.

- **The payout and your own loss add up to the cost, to the cent,** for each mishap and for each thing in it. Neither is ever negative (line.stet, settlement.stet).
- **No payout exceeds a limit that applies to it.** An excluded thing gets nothing, and nothing gets more than its depreciated value or an item cap. Things that share a category cap, a shared cap or a headline limit never get more than that together (settlement.stet).
- **No single step cuts more than it has to.** A thing starts with the most that the exclusions, depreciation and item caps allow. Applying a limit cuts just the excess, and applying a deductible cuts just the deductible, or all that's left if that's less (line.stet, settlement.stet).
- **A policy that misses even one day, place or activity of the trip is never quoted,** and every other policy is (cover.stet, comparison.stet).
- **A policy is on the shortlist just when no mishap would lose you more than you could bear** (comparison.stet).

These are only tested:

- That the steps are all taken, once each and in the right order, so that a policy doesn't pay too little, and that the deductibles are among them. The total is compared with a plain model on generated claims, and with claims worked out by hand.
- Which things a limit or an exclusion applies to, and the rate at which each loses value. The proofs take these from the same code as the page does.
- Gathering a mishap's belongings and bills, sharing a cut in proportion, and the prices.
- Which days and reasons are shown for a dropped policy.
- That the columns of the line-by-line table add up, and everything else that the page draws, saves or undoes.

## Where the brief was silent

- A claim goes through exclusions, depreciation, item caps, category caps, shared caps, headline limits and deductibles, in that order. So a deductible comes off the capped amount. Some real policies take it first.
- Baggage, medical and disruption each have their own deductible, which is taken once for a mishap.
- Things that share a cap or a deductible share its cut in proportion to what each has left.
- Each mishap is tried by itself, with fresh limits. To see two troubles share a limit, put them in one mishap.
- The most you could bear to lose is for any one mishap, and doesn't include the policy's price.
- The day you leave and the day you're back both need cover. A day of moving on belongs to both stops.
- A policy that excludes a place or an activity is dropped. One that excludes a cause or a kind of thing stays, and pays nothing for it.
- The three cheapest on the shortlist are the finalists until you pick your own, and again whenever none of your picks is on it.
- Money is in US dollars. One thing can cost up to $1,000,000 and be up to 99 years old, a stop lasts up to 365 nights, and a trip starts in the years 2000 to 2999.

## The code

site/src/rules/ has plain functions and the made-up policies. planner.stet and choices.stet hold the state, and site/src/views/ draws it.

The page uses Stet's look, data_table, sortable, undo, dialog, tabs, menus, tooltips, MultiSelect and icons. It leaves out:

- **toasts,** since one Undo button covers every change to the plan.
- **range_slider,** which has two thumbs, where the filter needs one.
- **diff_view,** which compares two texts, and not several columns of figures.
- **combobox** for countries and **MultiSelect** for a mishap's belongings. A plain select groups the countries by region, and checkboxes keep every belonging and its cost in view.

The chart and the bars are drawn by hand, since this copy of Stet has no part for charts.
