# Small Print

A travel policy's headline limit says little about what it pays for a stolen bag. Small Print runs your own feared mishaps through twelve made-up policies, to show what each would really pay and what you'd lose.

It's a web page with no server, written in Stet. Stet's pages are experimental, and this one has been tried only in Chromium.

    stet run --watch    # serves it at http://127.0.0.1:8080
    stet test           # runs the tests
    stet prove          # proves the claims
    stet release        # writes the site to site/dist

## A worked example

1. Run `stet run --watch`, and open http://127.0.0.1:8080. A first visit shows an example under **Your plan**, with 16 days in Japan and Indonesia, eight belongings and three mishaps. The most you could bear to lose starts at $2,500.

2. Read the answer at the top of the results.

   > Heron Classic is the cheapest you could bear, at $76. Your worst mishap would leave you $2,315 out of pocket.

   Eight of the twelve policies cover the whole trip. Five of those keep every loss within $2,500, and they make up **Your shortlist**. The four that miss part of the trip are listed last, with the days that they miss.

3. The shortlist's first three are ticked as your finalists. Untick Magpie Gadget and Kestrel Adventure, to leave just Heron Classic.

4. Scroll to **Line by line**, which is open at Daypack snatched. The thief took a camera ($1,800), a zoom lens ($950), a phone ($900), cash ($300) and a passport ($165). The page gives these steps, with a row under each for every cut.

   | Step | Heron Classic | Why |
   |-|-:|-|
   | The mishap costs | $4,115.00 | This is what the five things cost to replace. |
   | Exclusions | – | None applies to this theft. |
   | Depreciation | −$817.50 | The camera loses 30% for its age, and the lens and the phone lose 15%. |
   | Item caps | −$582.50 | Those three are capped at $750 each. |
   | Category caps | −$350.00 | The camera and the lens are capped at $1,200 together, and cash at $250. |
   | Shared caps | −$465.00 | Valuables are capped at $1,500, and money and papers at $400. |
   | Headline limits | – | The $1,900 that's left is within the $3,000 for baggage. |
   | Deductibles | −$100.00 | It takes $100 from each baggage claim. |
   | The policy pays | $1,800.00 | |
   | You lose | $2,315.00 | |

To try your own trip, change the example or press **Start blank**. Enter your stops and activities, list your belongings, and assemble a few mishaps from belongings and bills. Then set the most you could bear to lose. A policy's name opens its small print.

## What is proved, and what is only tested

The arithmetic is proved, for any plan and any policy. The payout and your own loss add up to the cost, no payout exceeds a limit, a policy that misses a day of the trip is dropped, and the policy that's named is the cheapest you could bear. Each rule below that begins with **Proved** says just how much is proved, and names the files in site/src/rules/ that have its claims.

The proofs stop in three places.

- They say that an answer is right, and don't rule out the page stopping with an error instead. Overflow, indexes and a trip that runs past the end of the calendar are checked at run time.
- They take the catalog's policies and each country's region as given. What a limit takes in, when an exclusion applies and how things lose value are each written twice, once for the code and once for the claims (categories.stet, terms.stet), so only the same slip in both would pass.
- What's owed is proved for each section's total, and not for each row. The function that shares a cut is proved to keep each row within a cent of its exact proportion, but that every limit and deductible uses it is only tested. On a bad trip, the rows' payouts decide what's left of a category cap or a shared cap, so a later claim's payout rests on those tests too.

Everything else is only tested, including all that the page reads from you, draws, saves or undoes. Besides cases that were worked out by hand, the tests make these checks.

- They read the page back for the example and for generated plans, and compare it with what the rules work out.
- They compare how much of a loss is put down to each step with a plain model, on generated terms and on the catalog's, and add up the rows and columns of the working.
- They compare several of a thing with the same things entered one by one, cut by cut and to the cent.
- They run drawn sessions against plain models of when Enter picks an activity, and of "Leave home", Undo and Redo in two tabs. Drawn lists of activities check that each part is counted or has a note.
- They check each country's region against a second list.
- They check that long names fit, and that the chart's dots don't overlap, for six mishaps and a bad trip at five widths from 320 to 1,280 pixels.

That the plan outlasts a killed browser was tried only by hand.

## The rules

SPEC.md is a short brief, so this is the only home of the rules. Those that end with "(owner)" were settled by the owner.

### The trip and its dates

- A trip starts in the years 2000 to 2999, and a stop lasts up to 365 nights. A departure in the past is priced like any other (owner).
- The trip follows each key that you type in "Leave home". A date that's impossible or out of range leaves the departure as it was.
- A new departure is one step for Undo, however many keys it takes. An entry that ends on the date that you began with, whether it was refused or just typed again, leaves that tab's Undo and Redo as they were. It may still clear another tab's.
- When another tab changes the departure, "Leave home" shows it at once, even if you haven't left the field. Whatever you type next starts from that date, so a refused one leaves it standing.

### Activities

- A stop gets only the activities that you type, paste or pick. One that you type is entered by a comma, a semicolon, Enter or leaving the field. A click on one in the list always adds it.
- Words that fit one listed activity add that one, even if they're only part of its name, such as "Riding" (owner).
- Words that fit none add an activity of your own, which is marked as not on the list. It keeps your spelling, and a stop has it once, whatever the capitals. Only Kestrel Adventure and Condor Complete cover it.
- You can click an activity of your own to correct it. Erasing it and pressing Enter just removes it.
- Words that fit several, text with no letter and text of over 40 characters are refused, and each refused part of a list gets its own note. A list ends when you press Enter or leave the field. Its notes stay until you enter another activity at that stop, remove the stop or reload.
- Enter adds the highlighted activity in just three cases. You've typed part of a name, or you've moved through the list with the arrow keys, Page Up or Page Down since your last activity, or you've just opened the list and entered nothing yet. A click that opens the closed list counts as opening it, and a space doesn't.
- Otherwise no activity is drawn highlighted, and Enter enters whatever you've typed, ends your list and picks nothing. So once a paste, a comma or a semicolon has entered your last activity, Enter adds nothing and makes no step for Undo, even after spaces and however often you press it. That holds too if the activity was refused, or the stop already had it.
- The owner accepts one limit. After a comma, the first Down goes to the list's second activity, and a screen reader may still announce the first, which hasn't been tried.

### Which policies cover the trip

- The day you leave and the day you're back both need cover. A day of moving on belongs to both stops.
- **Proved:** a policy that misses even one day, place or activity of the trip is dropped, and every other gets its price for this trip. That includes an activity of your own. No policy is listed twice (cover.stet, policy.stet, comparison.stet).
- A policy that excludes a cause or a kind of thing stays, and pays nothing for it.
- **Proved:** the days listed as missed are just the days without cover. Each is listed under all the reasons that apply to it, and no others (trip.stet, cover.stet, comparison.stet).
- The nearest misses come first, and a stop's country is listed before its activities.

### Belongings and mishaps

- You can have from 1 to 99 of a belonging, and its cost and age are for each one. One thing can cost up to $1,000,000 and be up to 99 years old. A number that's out of range is refused.
- Where there's more than one, the lists and the working write "Shirt × 4", in one row, with the amount for all four. The figure on the Belongings tab counts entries, so ten shirts are one.
- A mishap's form asks how many of a belonging are lost. Blank means all of them, however many you later have.
- **Proved:** a mishap loses its number of a belonging, or all of them if it has no number, and never more than you have. With one of everything, its numbers make no difference, alone or on the bad trip (plan.stet, bad_trip.stet).
- If you come to have fewer than a mishap's number, its form shows how many you have. The old number stands, should you have more again, until you save the form with that field showing, which keeps the lowered number. A belonging that's unticked loses its number in that mishap.
- **Proved:** saving or removing a belonging, or saving a mishap, leaves the other entries as they were, except that a removed belonging leaves its mishaps, along with its numbers (plan.stet).

### Forms and amounts

- Money is in US dollars. An amount may have a leading dollar sign, commas between its thousands, and up to two decimals, which can follow a comma on a device that writes them so. One that can't be read, or could be read two ways, such as 1.000, is refused with a sentence, and the limit or the entry stays as it was.
- A form gives no sentence for a refusal until you press Save. A belonging's then stays until the next Save, and a mishap's follows your typing. On a short screen, you may have to scroll to it (owner).
- Escape asks before it closes a form whose fields differ from how it opened, and Cancel doesn't ask. The browser asks before you leave the page with a form open.
- If another tab has changed an entry while its form was open, Save asks which version to keep. With "Replace it when I save" ticked, it replaces whatever is there, even a change that was made after you ticked (owner).
- **Proved:** a save goes through unless the entry differs from the version that the form expects, and it replaces no other version (plan.stet). That the form expects the version you opened is only tested.
- Saving a form adds back an entry that another tab has removed (owner). A belonging then comes back outside its mishaps, and a mishap comes back last and unticked.

### What a policy pays

- A claim goes through exclusions, depreciation, item caps, category caps, shared caps, headline limits and deductibles, in that order.
- Baggage, medical and disruption are the three sections, and each has its own deductible, which is taken once for a mishap. It comes after the caps, so a policy that has one never pays its full limit. Each policy's small print gives that order (owner).
- Depreciation is by whole years, and a fraction of a cent is rounded in your favor.
- Things that share a cap or a deductible share its cut in proportion to what each has left.
- **Proved:** the payout and your own loss add up, to the cent, to the belongings and bills that you entered, for each mishap and for each entry in it. Neither amount is ever negative (plan.stet, line.stet, settlement.stet, comparison.stet).
- **Proved:** no payout exceeds a limit that applies to it. An excluded thing gets nothing, and nothing gets more than its depreciated value or an item cap. Several of a thing get at most that many times as much. Things that share a category cap, a shared cap or a headline limit never get more than that together (settlement.stet).
- **Proved:** a policy pays just what it owes, and no less. For each section, that's the total left after all the steps (due.stet, settlement.stet, comparison.stet).
- **Proved:** every cut comes from one of the policy's own clauses, and falls on a thing that the clause applies to. On a bad trip, the clause may be what's left of a limit (line.stet, settlement.stet).
- **Proved:** in one claim, several of a thing are paid what they'd be paid as belongings of their own, in all and for each section (settlement.stet). Each is depreciated, rounded and held to an item cap by itself. That they leave the same caps for a bad trip's later claims is only tested.

### The bad trip

- **Proved:** if you tick two or more mishaps as "On the same trip", they make your bad trip, in the order of your list. Each takes its number of a belonging from those that the earlier ones have left, or all that are left if that's fewer. So each thing is lost only once, even if nothing is paid for it, and every bill counts. The payout and your own loss add up for each claim, and for the whole trip (bad_trip.stet, comparison.stet).
- Each mishap is a separate claim, with its own cause and its own deductibles, and a later one never changes an earlier one's payout. Each is still tried by itself too, with fresh limits.
- **Proved:** over the whole bad trip, a policy never pays more than a category cap, a shared cap or a headline limit. Each limit goes down by what the earlier claims paid inside it, after their deductibles, and the next claim is paid just what's owed under what's left (trip_settlement.stet, comparison.stet).
- The order of your belongings can change how a shared cut is rounded, and so move a later payout by a cent or so.
- A claim that finds too few of a belonging left names each earlier mishap that took some, with how many it took. One that finds enough names none.
- You can rearrange the mishaps by dragging or by keyboard. A new one starts unticked. One that's removed loses its tick, and Undo brings both back.
- **Proved:** saving a mishap changes no tick and moves no mishap. Ticking or removing one changes no other tick (plan.stet).
- The bad trip's mark in the chart is a square with a T. Its column comes before the mishaps' in the shortlist, and its tab comes after theirs. Its claims keep their mishaps' numbers.

### The shortlist and the finalists

- **Proved:** a policy's worst loss is the largest of its losses in each mishap alone and on the whole bad trip. It's called the bad trip's just when that's larger than every single mishap's (comparison.stet).
- **Proved:** a policy that covers your trip is on the shortlist just when its worst loss is no more than you could bear, and the first is the cheapest of those. If the list is empty, the "nearest" has the smallest worst loss (comparison.stet).
- The most you could bear to lose leaves out the policy's price (owner). The click that enters it may do nothing else (owner).
- **Proved:** no policy comes before one that's cheaper, or one that costs the same and has a smaller worst loss. That holds among all that cover your trip, and on the shortlist. So no policy at the price of the first on the shortlist has a smaller worst loss (comparison.stet).
- Policies with the same price and worst loss keep the catalog's order. The summary, the chart and the shortlist's table all follow that order, and sorting the table yourself changes only the table.
- **Proved:** the finalists are your picks that are on the shortlist. Its first three stand in until you pick, and whenever the filter hides all your picks, but unticking the last one yourself leaves none. Ticking one changes no other box, and keeps the picks that the filter is hiding (finalists.stet).
- **Proved:** "the biggest baggage limit" is the biggest among the policies that cover your trip. It's set against the mishap whose belongings cost the most, and the cost and the payout are for the same things (headline.stet, policy.stet).
- A button on each row of the chart lists that policy's loss in each mishap, and so does a tap on its dots. Dots that are close are stacked, which makes their row taller.

### Saving, Undo and other tabs

- The whole plan, with its numbers, ticks and order, is saved in the browser and shared between tabs, even one that was asleep.
- Undo goes back through the last 100 changes to the plan. A change in another tab clears it.
- A killed browser may lose the last minute's changes to the filter and the finalists, but keeps the plan. A reload loses nights or an activity that were typed but not entered (owner).
- If the saved plan can't be read, the page says so and shows the example. A tab that already had the plan open keeps it until a reload, and says that instead. Your next change takes its place, and the old text stays in the browser's storage.
- A plan from an earlier version of the page still opens, and has one of everything if it's from before there were numbers. It stands in only while there's no newer save at all, not even a damaged one.

## The code

Everything is in site/src/. The folder rules/ has the plain functions and the made-up policies. planner.stet holds the plan and its Undo, saved_plan.stet says which save stands, and choices.stet holds the filter and the finalists. The folder views/ draws them.

A file's tests are beside it, under the same name. These are the ones to look in for each subject.

| Subject | On the page, in views/ | In rules/ |
|-|-|-|
| The trip and its dates | itinerary, departure_field | example |
| Activities | activity_picker, activity_notes, activity_enter | activities, activity_list |
| Which policies cover the trip | dropped, policy_sheet | cover, catalog, places |
| Belongings and mishaps | belongings, mishaps, mishap_form | plan, mishap_draft |
| Forms and amounts | forms, amounts | typed |
| What a policy pays | line_by_line | line, settlement, worksheet |
| The bad trip | mishaps, line_by_line | bad_trip, trip_settlement |
| The shortlist and the finalists | results, loss_chart, shortlist, line_by_line | comparison |
| Saving, Undo and other tabs | plan_panel, and above views/, saved_plan, planner and two_tabs | history |

app.tests has the tests of the whole page, including the worked example. The spec functions and the tests' plain models look like copies of the code on purpose. Keep them apart from it, so that one slip can't change both.

The page uses Stet's look, data_table, sortable, undo, dialog, tabs, menus, tooltips, MultiSelect and icons. It leaves out these parts.

- It has no **toasts,** since one Undo button covers every change to the plan.
- **range_slider** has two thumbs, where the filter needs one.
- **diff_view** compares two texts, and not several columns of figures.
- It has no **combobox** for countries, or **MultiSelect** for a mishap's belongings. A plain select groups the countries by region, and checkboxes keep every belonging and its cost in view.

The chart and the bars are drawn by hand, since this copy of Stet has no part for charts.
