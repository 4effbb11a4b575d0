# Reviews

## 2027-01-09, at cb5c8c3

Two small bugs, and neither is in the figures.

### What was tried

All of it was on the release build, in Chromium.

- 420 generated plans were checked against a separate model that settles each thing by itself: which policies cover the trip, their prices, and each payout and loss, alone and on the bad trip. All agreed to the cent, and the working added up. 120 of them arrived from a second tab while the results were open.
- Odd amounts, nights, dates, names and activities, on American and German devices.
- Double clicks on Save and Remove, changing how many you have under a mishap's number, forms open in two tabs, reordering, and Undo after Start blank and Load the example.
- A killed browser, full storage, a saved plan cut short, and both forms on a phone.
- Size: 100 belongings in 30 ticked mishaps take half a second a change, and a trip of 30 years opens in a second. 100 belongings of 99 each, lost two at a time in 50 ticked mishaps, take 6 seconds a change with the bad trip's tab open.

### Bugs

1. **A refused date throws away Redo, and leaves an Undo that does nothing.**
   - Input: on the example, add a belonging and press Undo. Type 04/31/2027 in "Leave home", and leave the field.
   - Right: README.md says that an impossible date leaves the departure as it was. The plan hasn't changed, so Redo should still bring the belonging back, and there should be nothing to undo.
   - Seen: the date is back at March 19, but Redo is off and the belonging can't be got back. Undo is on, and pressing it changes nothing. Typing 02/29/2027 or 01/01/1999 adds such an empty step too.
2. **The page calls an out-of-date plan of yours "the example".** It takes a damaged save, so it should be rare.
   - Input: have a plan from an earlier version, under `plan` in localStorage, and change it in this version. Cut the text under `stet-account/:unsent/plan` short, and reload.
   - Right: README.md says that the page "says so and shows the example". The notice and the plan should at least agree.
   - Seen: "Your saved plan couldn't be read, so this is the example", above the earlier version's plan and its figures. There's no Example badge, and "Load the example" is offered.

### For the owner to decide

- **Should a part of a listed activity's name pick that activity?** Add "Riding" to the example, meaning horses, and press Tab. It becomes "Riding a scooter", and Heron Classic is recommended at $76. "Horse riding" drops Heron, and gives Kestrel Adventure at $118. Likewise "gliding" becomes Paragliding. README.md gives this rule, and only the chip shows what happened.
- **Should "Replace it when I save" cover later changes too?** Tick it in Camera's form, change the cost to $2,000 in a second tab, and then save in the first. The cost goes back to $1,800 with no second warning.
- **Should renaming a mishap lower its number?** Have ten shirts and lose 6. Change the ten to 3, rename the mishap, and go back to ten. It now loses 3, and without the rename it loses 6. README.md gives this rule.
- **Should a refusal scroll into view?** At 390 × 664, add ten shirts to the example, say that Daypack snatched loses 11 and press Enter. The field turns red, but the sentence is below the bottom of the screen. The same happens at 1,366 × 650 with 17 belongings.
- **May the order of your belongings move a bad trip's payout by a cent?** Take three nights in France, with everything new. One theft takes two $70 earbuds (electronics) and a $100 jacket, and a second on the same trip takes a $900 phone. Goldfinch Card pays $529.16 for "Earbuds × 2", and $529.17 if they're entered as earbuds, jacket, earbuds. The ticket asks for just the same payout, which holds when the separate entries are next to each other.

## 2027-01-09, a second review, at a6ec55d

Two more small bugs, both in the trip's fields. The first review's two weren't tried again, and the code hasn't changed since.

### What was tried

All of it was on the release build, in Chromium, and away from where the first review looked.

- 300 generated plans were checked against a separate model for each dropped policy's days, dates and reasons, the biggest baggage limit and its mishap, and the "Already lost" notes. They took in each policy's last day, stops of no nights, a leap day and the year 2999. All agreed.
- About 3,500 random clicks and entries, across two tabs. Nothing crashed, and once their fields were left, both tabs showed what a fresh one did.
- Lists of activities, typed and pasted, corrections to them, and switching tabs in the middle of an entry. Reordering while another tab removes a mishap, the Back button, and storage that's blocked.
- All twelve policies' small print, twelve finalists, picks that the filter hides, a working of 1,212 rows, and huge bearable losses.
- Seven time zones and languages, touch, widths from 320 pixels, dark mode, high contrast and the layout for print.

### Bugs

1. **A refused activity's note goes as soon as the next one in the same list is added.**
   - Input: on the example, type or paste "Paragliding off the cliffs above Lake Biwa, hiking" in Japan's activities, and leave the field. The first part has 42 characters.
   - Right: README.md says that a comma starts another activity, and that text of over 40 characters gets a note. The note should be there when you've finished, as it is with the two in the other order. It's the only sign that the paragliding isn't counted.
   - Seen: the note shows at the comma, and goes when you leave the field. Hiking is added, nothing is left of the paragliding, and Heron Classic is recommended at $76, though it doesn't cover paragliding. "Paragliding, hiking" gives Kestrel Adventure at $118. "ing, Golf" loses its note in the same way.
2. **"Leave home" can show a date that the results aren't for.**
   - Input: open the example in two tabs, with a bearable loss of $1,000. In the first, type 04/19/2027 in "Leave home", and go straight to the second. Enter 02/10/2027 there, and go back.
   - Right: the first tab should show 02/10/2027, since the plan is shared between tabs. It does if you pressed Enter before you left it, and the nights and the bearable loss follow without Enter.
   - Seen: it says "Leave home 04/19/2027" beside "Back on Feb 25, 2027", and recommends Ptarmigan Winter, which covers no day in April. That lasts until you leave the field. If you put the day up by one instead, both tabs move to April 20.

### For the owner to decide

- **Should a tie in price go to the smaller loss?** Cut the example down to three nights in Japan, from February 1. The summary names Heron Classic as the cheapest, at $37 with a worst loss of $2,315. Ptarmigan Winter is $37 too, with a worst loss of $975, and is second on the shortlist.
- **Should the click that enters a bearable loss count too?** On the example, type 5000 and then click Tern's box on the shortlist, without Enter. The rows move under the mouse, and Tern isn't ticked.
- **Should a reload keep an activity that's typed but not entered?** Type "Skydiving" and reload. It's gone, the browser doesn't ask, and Heron is still recommended. README.md settles this only for nights.
- **Should a departure in the past get a note?** 03/01/2026 is priced like any other date.
