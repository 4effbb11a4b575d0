# Reviews

## 2027-01-09, at cb5c8c3

Two small bugs, and neither is in the figures.

### What was tried

All of it was on the release build, in Chromium.

- 420 generated plans were checked against a separate model that settles each thing by itself: which policies cover the trip, their prices, and each payout and loss, alone and on the bad trip. All agreed to the cent, and the working added up. 120 of them arrived from a second tab while the results were open.
- Odd amounts, nights, dates, names and activities, on American and German devices.
- Double clicks on Save and Remove, changing how many you have under a mishap's number, forms open in two tabs, reordering, and Undo after Start blank and Load the example.
- A killed browser, full storage, a saved plan cut short, and both forms on a phone.
- Size: 100 belongings in 30 ticked mishaps take half a second a change, and a trip of 30 years opens in a second. 100 belongings of 99 each, lost two at a time in 50 ticked mishaps, take 6 seconds a change with the bad trip's tab open.

### Bugs

1. **A refused date throws away Redo, and leaves an Undo that does nothing.**
   - Input: on the example, add a belonging and press Undo. Type 04/31/2027 in "Leave home", and leave the field.
   - Right: README.md says that an impossible date leaves the departure as it was. The plan hasn't changed, so Redo should still bring the belonging back, and there should be nothing to undo.
   - Seen: the date is back at March 19, but Redo is off and the belonging can't be got back. Undo is on, and pressing it changes nothing. Typing 02/29/2027 or 01/01/1999 adds such an empty step too.
2. **The page calls an out-of-date plan of yours "the example".** It takes a damaged save, so it should be rare.
   - Input: have a plan from an earlier version, under `plan` in localStorage, and change it in this version. Cut the text under `stet-account/:unsent/plan` short, and reload.
   - Right: README.md says that the page "says so and shows the example". The notice and the plan should at least agree.
   - Seen: "Your saved plan couldn't be read, so this is the example", above the earlier version's plan and its figures. There's no Example badge, and "Load the example" is offered.

### For the owner to decide

- **Should a part of a listed activity's name pick that activity?** Add "Riding" to the example, meaning horses, and press Tab. It becomes "Riding a scooter", and Heron Classic is recommended at $76. "Horse riding" drops Heron, and gives Kestrel Adventure at $118. Likewise "gliding" becomes Paragliding. README.md gives this rule, and only the chip shows what happened.
- **Should "Replace it when I save" cover later changes too?** Tick it in Camera's form, change the cost to $2,000 in a second tab, and then save in the first. The cost goes back to $1,800 with no second warning.
- **Should renaming a mishap lower its number?** Have ten shirts and lose 6. Change the ten to 3, rename the mishap, and go back to ten. It now loses 3, and without the rename it loses 6. README.md gives this rule.
- **Should a refusal scroll into view?** At 390 × 664, add ten shirts to the example, say that Daypack snatched loses 11 and press Enter. The field turns red, but the sentence is below the bottom of the screen. The same happens at 1,366 × 650 with 17 belongings.
- **May the order of your belongings move a bad trip's payout by a cent?** Take three nights in France, with everything new. One theft takes two $70 earbuds (electronics) and a $100 jacket, and a second on the same trip takes a $900 phone. Goldfinch Card pays $529.16 for "Earbuds × 2", and $529.17 if they're entered as earbuds, jacket, earbuds. The ticket asks for just the same payout, which holds when the separate entries are next to each other.
