# Reviews

## 2027-01-09, at 410396a
Two bugs, both in how the screens are laid out. I found none in the plan, the permissions or the saved data.

The cases start as the ticket's do: a crew from Monday to Friday, and three slots that hold U, B and V.

### Bugs
**1. One long reason hides every Undo on the Tonight screen, and who recorded each swap.**
- *Input:* On Wednesday, March 3, tonight needs I, and a technician records slot 1, U out and I in. They then record slot 2 off the plan, B out and R in, with this reason, which is 127 of the 200 characters allowed: "Found a hairline scratch near the edge of B while cleaning it, so I took it out and loaded R for now. Going to the optics shop." They look at Tonight in Chromium, at 1280 by 800.
- *Right answer:* Both rows show an Undo, and "tom, 12:00". NOTES.md says that there's an Undo beside each slot's latest swap, and the ticket says that an undone swap shows who recorded it.
- *What it did:* Neither row shows an Undo, a name or a time. They're all behind "The wheel now", with the end of the reason, and a pointer there hits the wheel's drawing. Only the keyboard reaches them, unseen. Undoing slot 2 doesn't bring slot 1's Undo back, and the night's own page hides who recorded the swaps too.
- *How far it goes:* At 1280 wide, a reason of 100 characters starts to cover the Undo, and 120 cover it all. These 127 also cover it at 1366. On a phone 390 wide, 60 characters push it off the right edge, and the page has to be scrolled sideways.
- `tab.click` still presses the covered button, so look at a screenshot, or use `tab.point_at`.

**2. A longer name is drawn over Sign out.** This one is only ugly.
- *Input:* Someone takes the name "Christopher Papadopoulos", and opens Tonight at 1280 by 800.
- *Right answer:* The name stays in its own part of the side bar, since names may have 100 characters.
- *What it did:* Its end runs through the Sign out icon. A name of 65 characters runs out of the bar and over the screen beside it.

### For the owner to decide
The program does each of these as README.md or NOTES.md says, but each could hurt someone.
- **A day off can cost a filter later, with nobody asked.** Thursday needs B, Friday R, and Saturday I and V. While R is out of service, marking Friday as having no crew brings no warning. Once R is returned to service, Saturday's I goes from "Goes in Thu, Mar 4" to "No room in the wheel". Neither the manager nor the technician is told.
- **An undo gives no warning when it takes out tonight's filter.** On a Saturday that needs R, undoing the swap that loaded R only says "Slot 1 will be empty again". The night then shows "No crew to load it". Taking R out off the plan does bring a warning.
- **"Goes in today" is shown after the crew has gone.** At 07:00 on Saturday it's still Friday's night, so a new booking of R for Sunday shows "Goes in today". At 09:00 it shows "No crew to load it".
- **A name that's been given up can be taken.** Once tom is Thomas and a manager is "tom", the log reads "tom (now Thomas)" and "Undone by tom" for two different people.
- **A long question about crew days opens at its end.** With over 40 nights to lose a filter, the question and the earliest nights are scrolled out of sight, while "Change the crew days" is in view.

I also saw both limits that the last ticket settled, just as README.md gives them: a later booking takes a slot from someone's later night, and a new time zone skips Friday's list.

### What I tried
- **The built server against a model of my own,** for 30 runs of 400 random steps by four people: bookings, edits, swaps, undos, crew days, faults, wheel sizes and time zones, with the server killed twice in each. Every list, status, acceptance, refusal and "Times handled" agreed, so the proved rules held too.
- **Strangers, repeats and races:** calls with no session, four undos of one swap at once (50 times), and a second server on the same folder. A data file that's cut short is refused at start-up.
- **The largest schedule:** 731 nights, 12 slots and 200 filters. The board, plan, calendar and booking form's answers each took about a tenth of a second or less.
- **The page:** a list that changes while Record is asking or sending, going offline, edits from two places, odd addresses and wavelengths, random presses, printing, and long text on a phone and a desktop.
- **Accounts:** invitations that have expired, are disabled or are sent again, and an ADMIN_EMAIL that's already a member's.

## 2027-01-09, second review, at 0a8ca19
Three more bugs: two in the booking form's Filters field, which save a night with other filters than were typed, and one in the layout. I found none in the server. The code hasn't changed since the review above, so its two bugs are still open.

The cases use the built server in Chromium, at 1280 by 800, with five slots and a crew on every day. For the first two, the cabinet has all three standard sets.

### Bugs
**1. Typing a filter's exact name and pressing Enter chooses another filter.**
- *Input:* The wheel holds U, B, V, R and I. An astronomer opens tonight, and says what she'll observe. In Filters she types `B`, `V`, `R` and `I`, with Enter after each, and presses Book.
- *Right answer:* The night lists B, V, R and I, and there's nothing to swap. The field says "Type or choose", each is a filter's whole name, and NOTES.md says that "r and R are different filters".
- *What it did:* It booked B, V, **r′** and **O III**. The crew's list is then slot 1, U out and r′ in, and slot 4, **R out** and O III in. So it removes a filter that she asked for that night. The wrong names do show in the field before she books, but nothing points them out.
- *How far it goes:* `U` gives u′ too. For `I`, the filter of that name is offered last, after O III, S II and i′.

**2. A filter that's typed but not picked is dropped, and the night is booked without it.**
- *Input:* The wheel holds V. An astronomer opens tomorrow night, says what she'll observe, and chooses V. She types `Ha`, for Hα, and presses Enter as she did for V.
- *Right answer:* Nothing is booked until she has picked a filter or cleared the text. The time zone's picker does that, with "Choose one of the options."
- *What it did:* The list said "No matches", and Enter booked the night at once with V alone. She's told "You're booked." and **"Filters in place"**, and the crew is never asked for Hα.
- *How far it goes:* `OIII`, and `r'` with a keyboard's apostrophe, match nothing either. An exact name is lost too: choose V, type `R`, press Tab and then Book. The R is still in the field as she presses, and the night has only V. "Edit your night" does the same in both cases, and closes as if it had saved the filter.

**3. Five ordinary filter names crush a night's date in "Coming up", and hide whose night it is.** This one is only ugly.
- *Input:* Tomorrow night lists filters named Johnson U, Johnson B, Johnson V, Cousins R and Cousins I. Someone opens Tonight.
- *Right answer:* The row reads "Sun, Jan 10" and "ann · Cepheids", as it does at 1024 or 1440 wide. Names may have 12 characters.
- *What it did:* The date runs down five lines, as "Su / n, / Ja / n / 10", and the astronomer and program are cut to "a…". It's worse at 900 wide. A night with 12 of the standard filters is crushed too.

### For the owner to decide
None of these breaks a rule, but each could hurt someone.
- **A removed manager's old invitation still lets someone in,** as README.md warns. On test/support/old_data.zip, I disabled Max. His invitee cy then got a fresh link from "Forgot your password?", and signed in.
- **Someone who has left still costs swaps.** Disabling an astronomer leaves her nights booked, and the crew's list goes on loading for them. Tonight shows her night as it would anyone's.
- **Searching the log for a filter's name says "No results",** though that filter has swaps. Only the Filters menu beside the box finds them, so a technician could conclude that it was never handled.
- **An invitation that the mail relay refuses looks like any other.** After a 550 for the address, the manager gets no error, and the person is still listed as invited.
- **r' can be added beside r′.** One has an apostrophe and the other a prime, so the cabinet can have two filters that read alike.

### What I tried
- **A real pointer and keyboard:** typing in the pickers, double clicks on a mark's Clear, Back with a dialog open, odd run lengths, and two managers editing the weekdays.
- **A page that's left open** while its user is disabled or demoted, while someone else signs in over it, and with Record asking as the night ends.
- **Ten screens at nine widths** from 320 to 1920, with 12 slots, in dark mode. No button was covered. I also opened the calendar in five other browser languages.
- **Mail through a relay** that refuses, defers or hangs on some addresses, and one that's down while the server is killed. The good invitations arrived, and a withdrawn one didn't.
- **The data folder** running out of room, replaced while in use, reached through a link, and missing with DATA_THERE=1. No swap that had been accepted was lost.
- **A log of 20,000 swaps,** which is paged or searched in 0.02 s, and **all 598 time zones** against Python's. Tonight's date agreed in each. The clock was an hour apart in 13, probably because Python's zone data here is 2025b and the program's is 2026f.
- **Not tried:** out/backup, since this copy of the toolchain can't make it.
