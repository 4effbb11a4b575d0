# Small Print

A travel insurance finder that runs your own feared mishaps through twelve made-up policies, to show what each would really pay. It's a web page with no server, written in Stet. Stet's pages are experimental, and this one has been tried only in Chromium.

It opens on an example. Change that, or start blank:

1. Under **Your plan**, enter your stops and activities, list your belongings and how many you have of each, and assemble a few mishaps from belongings and bills. Tick two or more as **on the same trip** to try them together too.
2. Set the most you could bear to lose. The policies that would keep you within it make up the shortlist.
3. Tick your finalists, and compare their working **line by line**.

A policy's name opens its small print. Policies that miss part of the trip are listed last, with the days they miss. The plan is saved in the browser.

    stet run --watch    # serves it at http://127.0.0.1:8080
    stet test           # runs the tests
    stet prove          # proves the claims
    stet release        # writes the site to site/dist

## Several of a thing

A belonging's form asks how many you have, from 1 to 99, and its cost and age are for each one. A mishap's form asks how many of them are lost. Blank means all of them, however many you later have. The numbers are saved, undone and shared between tabs with the rest of the form, and plans from before them have one of everything.

- Several of a thing are paid just what they'd be paid as belongings of their own. Each is depreciated, rounded and held to an item cap by itself. On a bad trip, the order of your belongings can change how a shared cut is rounded, and so move a later payout by a cent or so.
- Where there's more than one, the lists and the working write "Shirt × 4", in one row, with the amount for all four.
- A mishap never loses more than you have. If you come to have fewer than its number, it loses all of them, and its form shows that many. The old number stands, should you have more again, until you save the form with that field showing, which keeps the lowered number.

## The bad trip

Two or more ticked mishaps make your bad trip. They happen in the order of your list, which you can rearrange by dragging or by keyboard. Ticks and order are saved, undone and shared between tabs with the rest of the plan.

- Each mishap is a separate claim, with its own cause and its own deductibles. A later one never changes an earlier one's payout.
- Category caps, shared caps and headline limits last the whole trip. A claim gets the limit less what earlier claims paid for the things inside it, after their deductibles.
- Each thing is lost only once, even if nothing is paid for it. A mishap loses its number of a belonging from those that the earlier ones have left, or all that are left if that's fewer. Bills always count.
- Each mishap is still tried by itself too, with fresh limits.
- A policy's worst loss is the largest of its losses in each mishap alone and on the whole bad trip. It's called the bad trip's only if it's larger than every single mishap's.

## When Enter picks an activity

A click on an activity in the list always adds it. Enter adds the highlighted one only if:

- you've typed part of a name,
- you've moved through the list with the arrow keys, Page Up or Page Down since your last activity, or
- you've just opened the list and entered nothing yet.

Otherwise Enter enters whatever you've typed, ends your list and picks nothing. So once a paste, a comma or a semicolon has entered your last activity, Enter adds nothing more, even after spaces and however often you press it. That holds too if the activity was refused, or the stop already had it. The list's notes stay, there's no step for Undo, and no activity is drawn highlighted meanwhile.

After an activity, a click that opens the closed list counts as opening it, and a space doesn't. Erasing an activity of your own that you're correcting, and pressing Enter, just removes it.

The owner has accepted one limit. After a comma, the first Down goes to the list's second activity, and a screen reader may still announce the first, which hasn't been tried.

## Settled by the owner

- The deductible comes after the caps, once for each section, so a policy that has one never pays its full limit. Each policy's small print gives that order.
- The most you could bear to lose leaves out the policy's price.
- Saving a form adds back an entry that another tab has removed, and a belonging then comes back outside its mishaps.
- A killed browser may lose the last minute's changes to the filter and the finalists, but keeps the plan. A reload loses nights or an activity that were typed but not entered.
- "Replace it when I save" covers later changes too.
- Part of a name, such as "Riding", picks the one listed activity that it fits.
- On a short screen, you may have to scroll to a refusal's sentence.
- The click that enters a bearable loss may do nothing else.
- A departure in the past is priced like any other.

## The rules it keeps

These are proved for any plan and any policy, in site/src/rules/:

- **The payout and your own loss add up, to the cent, to the belongings and bills that you entered,** for each mishap and for each entry in it. A mishap counts its number of a belonging, or all of them if it has no number, and never more than you have. Neither amount is ever negative (plan.stet, line.stet, settlement.stet, comparison.stet).
- **No payout exceeds a limit that applies to it.** An excluded thing gets nothing, and nothing gets more than its depreciated value or an item cap. Several of a thing get at most that many times as much. Things that share a category cap, a shared cap or a headline limit never get more than that together (settlement.stet).
- **A policy pays just what it owes, and no less.** For each section (baggage, medical and disruption), that's the total left after exclusions, depreciation, caps, limits and the deductible (due.stet, settlement.stet, comparison.stet).
- **Several of a thing are paid what they'd be paid as belongings of their own.** That's proved for one claim, in all and for each section. That they leave the same caps for a bad trip's later claims is only tested (settlement.stet).
- **With one of everything, a mishap's numbers make no difference.** The mishap loses each belonging that's ticked in it. On the bad trip, a belonging is lost only in the first mishap that has it (bad_trip.stet).
- **Every cut comes from one of the policy's own clauses, and falls on a thing that the clause applies to.** On a bad trip, the clause may be what's left of a limit (line.stet, settlement.stet).
- **Over the whole bad trip, a policy never pays more than a category cap, a shared cap or a headline limit.** Each limit goes down by what the earlier claims paid inside it, and the next claim is paid just what's owed under what's left (trip_settlement.stet, comparison.stet).
- **The payout and your own loss add up for each claim of the bad trip, and for all of it.** It's made of the ticked mishaps in your order, if there are two or more. Each takes its number of a belonging from those that are left, so the trip never loses more than you have, and every bill counts (bad_trip.stet, comparison.stet).
- **A policy that misses even one day, place or activity of the trip is dropped, and every other gets a price.** That includes an activity of your own. No policy is listed twice (cover.stet, comparison.stet).
- **The days listed as missed are just the days without cover.** Each is listed under all the reasons that apply to it, and no others (trip.stet, cover.stet, comparison.stet).
- **A policy that covers your trip is on the shortlist just when neither a mishap alone nor the bad trip would lose you more than you could bear.** Its price is the policy's price for this trip, and the first is the cheapest you could bear. If the list is empty, the "nearest" has the smallest worst loss. A worst loss is the bad trip's just when that's larger than every single mishap's (policy.stet, comparison.stet).
- **No policy comes before one that's cheaper, or one that costs the same and has a smaller worst loss,** counting the bad trip. That holds among all that cover your trip, and on the shortlist. So no policy at the price of the first on the shortlist has a smaller worst loss (comparison.stet).
- **The finalists are your picks that are on the shortlist,** or its first three until you pick and whenever the filter hides all your picks. Unticking the last one yourself leaves none. Ticking one changes no other box, and keeps the picks that the filter is hiding (finalists.stet).
- **"The biggest baggage limit" is the biggest among the policies that cover your trip.** It's set against the mishap whose belongings cost the most, and the cost and the payout are for the same things (headline.stet, policy.stet).
- **Saving or removing a belonging, or saving a mishap, leaves the other entries as they were,** except that a removed belonging leaves its mishaps, along with its numbers (plan.stet).
- **A save doesn't overwrite another tab's change to the same entry.** What's proved is that a save goes through unless the entry differs from the version that the form expects. That the form expects the version you opened is only tested. With "Replace it when I save" ticked, it replaces whatever is there, even a change made after you ticked (plan.stet).
- **Saving a mishap changes no tick and moves no mishap.** Ticking or removing one changes no other tick (plan.stet).

Where the proofs stop:

- They say that an answer is right, and don't rule out the page stopping with an error instead. Overflow, indexes and a trip that runs past the end of the calendar are checked at run time.
- They take the catalog's policies and each country's region as given. What a limit takes in, when an exclusion applies and how things lose value are each written twice, once for the code and once for the claims (categories.stet, terms.stet), so only the same slip in both would pass.
- What's owed is proved for each section's total, and not for each row. The function that shares a cut is proved to keep each row within a cent of its exact proportion, but that every limit and deductible uses it is only tested. On a bad trip, the rows' payouts decide what's left of a category cap or a shared cap, so a later claim's payout rests on those tests too.

These are only tested:

- How much of a loss is put down to each step. That's compared with a plain model, on generated terms and on the catalog's, and with claims worked out by hand.
- That a row of several bears just the cuts that its things would one by one, to the cent, and so leaves the same caps for the bad trip's later claims. That's compared, for generated plans, with the same things entered one after another.
- That a plan with one of everything has the figures that it had before there were numbers, by the example's and by those worked out by hand.
- That each country is in its true region, against a second list in places.tests, and that only Kestrel Adventure and Condor Complete cover an activity of your own.
- Which earlier mishaps are named for a belonging that's gone, and with what numbers, that a new mishap starts unticked, and that rearranging the list reaches the plan.
- That the rows and columns of the line-by-line table add up.
- That policies with the same price and worst loss keep the catalog's order, and that the summary, the chart and the shortlist's table follow the proved order, until you sort the table yourself.
- That a stop's country is listed before its activities, and that the nearest misses come first.
- That the activities, dates, amounts and numbers that you type are the ones that reach the plan, that a number out of range is refused, and that plans from earlier versions open as they did.
- That every activity you enter is either counted or has a note, for drawn lists of three parts, typed and pasted, and four ways of finishing them.
- That a stop never gets an activity that you didn't type, paste or pick. That's compared with a plain model of when Enter picks, for drawn sessions of entries, spaces, arrows and clicks.
- That "Leave home", Undo and Redo do as a plain model says, for drawn sessions in two tabs.
- That the chart's dots don't overlap, for six mishaps and a bad trip at five widths from 320 to 1,280 pixels, and that long names fit.
- That the page shows what the rules work out, which is read back for generated plans and for the example.
- Everything else that the page draws, saves or undoes, including edits in two tabs at once or in a tab that was asleep. That the plan outlasts a killed browser was tried by hand.

## Where the brief was silent

- A claim goes through exclusions, depreciation, item caps, category caps, shared caps, headline limits and deductibles, in that order.
- Baggage, medical and disruption each have their own deductible, which is taken once for a mishap.
- Depreciation is by whole years, and a fraction of a cent is rounded in your favor.
- Things that share a cap or a deductible share its cut in proportion to what each has left.
- The most you could bear to lose is for any one mishap, and for the bad trip as a whole.
- The bad trip's mark in the chart is a square with a T. Its column comes before the mishaps' in the shortlist, and its tab comes after theirs. Its claims keep their mishaps' numbers.
- A claim of the bad trip that finds too few of a belonging left names each earlier mishap that took some, with how many it took. One that finds enough names none.
- A belonging that's unticked or removed loses its number in that mishap. The figure on the Belongings tab counts entries, so ten shirts are one.
- A mishap that's removed loses its tick. Undo brings both back, but a form that adds it back puts it last, unticked.
- The day you leave and the day you're back both need cover. A day of moving on belongs to both stops.
- A policy that excludes a place or an activity is dropped. One that excludes a cause or a kind of thing stays, and pays nothing for it.
- The three cheapest on the shortlist are the finalists until you pick your own, and again whenever none of your picks is on it, unless you unticked the last one yourself.
- An activity that you type is added when you leave the field. Words that fit one listed activity add that one, and words that fit none add an activity of your own, marked as not on the list. Words that fit several, text with no letter and text of over 40 characters get a note instead.
- Each refused part of a list gets its own note, whether it's typed or pasted. A list ends when you press Enter or leave the field. Its notes stay until you enter another activity at that stop, remove the stop or reload.
- An activity of your own keeps your spelling, and a stop has it once, whatever the capitals. Click it to correct it. A comma or a semicolon starts another. Only Kestrel Adventure and Condor Complete cover it.
- A date that's impossible or out of range leaves the departure as it was.
- A new departure is one step for Undo, however many keys it takes. An entry that ends on the date that you began with, refused or just typed again, leaves that tab's Undo and Redo as they were. The trip follows each key, so it may still clear another tab's.
- When another tab changes the departure, "Leave home" shows it at once, even if you haven't left the field. Whatever you type next starts from that date, and a refused date leaves it standing.
- If another tab has changed an entry while its form was open, Save asks which version to keep. The browser asks before you leave the page with a form open.
- Escape asks before it closes a form whose fields differ from how it opened. Cancel doesn't ask.
- If the saved plan can't be read, the page says so and shows the example. A tab that already had the plan open keeps it until a reload, and says that instead. Your next change takes its place, and the old text stays in the browser's storage.
- A plan from an earlier version of the page stands in only while there's no newer save at all, not even a damaged one.
- A button on each row of the chart lists that policy's loss in each mishap, and so does a tap on its dots. Dots that are close are stacked, which makes their row taller.
- An amount may have a leading dollar sign, commas between its thousands, and up to two decimals, which can follow a comma on a device that writes them so. One that can't be read, or could be read two ways, such as 1.000, is refused with a sentence, and the limit or the entry stays as it was.
- Money is in US dollars. One thing can cost up to $1,000,000 and be up to 99 years old, a stop lasts up to 365 nights, and a trip starts in the years 2000 to 2999.

## The code

site/src/rules/ has plain functions and the made-up policies. planner.stet and choices.stet hold the state, and site/src/views/ draws it.

The page uses Stet's look, data_table, sortable, undo, dialog, tabs, menus, tooltips, MultiSelect and icons. It leaves out:

- **toasts,** since one Undo button covers every change to the plan.
- **range_slider,** which has two thumbs, where the filter needs one.
- **diff_view,** which compares two texts, and not several columns of figures.
- **combobox** for countries and **MultiSelect** for a mishap's belongings. A plain select groups the countries by region, and checkboxes keep every belonging and its cost in view.

The chart and the bars are drawn by hand, since this copy of Stet has no part for charts.
