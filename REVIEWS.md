# Reviews

## 2027-01-09, at 410396a
Two bugs, both in how the screens are laid out. I found none in the plan, the permissions or the saved data.

The cases start as the ticket's do: a crew from Monday to Friday, and three slots that hold U, B and V.

### Bugs
**1. One long reason hides every Undo on the Tonight screen, and who recorded each swap.**
- *Input:* On Wednesday, March 3, tonight needs I, and a technician records slot 1, U out and I in. They then record slot 2 off the plan, B out and R in, with this reason, which is 127 of the 200 characters allowed: "Found a hairline scratch near the edge of B while cleaning it, so I took it out and loaded R for now. Going to the optics shop." They look at Tonight in Chromium, at 1280 by 800.
- *Right answer:* Both rows show an Undo, and "tom, 12:00". NOTES.md says that there's an Undo beside each slot's latest swap, and the ticket says that an undone swap shows who recorded it.
- *What it did:* Neither row shows an Undo, a name or a time. They're all behind "The wheel now", with the end of the reason, and a pointer there hits the wheel's drawing. Only the keyboard reaches them, unseen. Undoing slot 2 doesn't bring slot 1's Undo back, and the night's own page hides who recorded the swaps too.
- *How far it goes:* At 1280 wide, a reason of 100 characters starts to cover the Undo, and 120 cover it all. These 127 also cover it at 1366. On a phone 390 wide, 60 characters push it off the right edge, and the page has to be scrolled sideways.
- `tab.click` still presses the covered button, so look at a screenshot, or use `tab.point_at`.

**2. A longer name is drawn over Sign out.** This one is only ugly.
- *Input:* Someone takes the name "Christopher Papadopoulos", and opens Tonight at 1280 by 800.
- *Right answer:* The name stays in its own part of the side bar, since names may have 100 characters.
- *What it did:* Its end runs through the Sign out icon. A name of 65 characters runs out of the bar and over the screen beside it.

### For the owner to decide
The program does each of these as README.md or NOTES.md says, but each could hurt someone.
- **A day off can cost a filter later, with nobody asked.** Thursday needs B, Friday R, and Saturday I and V. While R is out of service, marking Friday as having no crew brings no warning. Once R is returned to service, Saturday's I goes from "Goes in Thu, Mar 4" to "No room in the wheel". Neither the manager nor the technician is told.
- **An undo gives no warning when it takes out tonight's filter.** On a Saturday that needs R, undoing the swap that loaded R only says "Slot 1 will be empty again". The night then shows "No crew to load it". Taking R out off the plan does bring a warning.
- **"Goes in today" is shown after the crew has gone.** At 07:00 on Saturday it's still Friday's night, so a new booking of R for Sunday shows "Goes in today". At 09:00 it shows "No crew to load it".
- **A name that's been given up can be taken.** Once tom is Thomas and a manager is "tom", the log reads "tom (now Thomas)" and "Undone by tom" for two different people.
- **A long question about crew days opens at its end.** With over 40 nights to lose a filter, the question and the earliest nights are scrolled out of sight, while "Change the crew days" is in view.

I also saw both limits that the last ticket settled, just as README.md gives them: a later booking takes a slot from someone's later night, and a new time zone skips Friday's list.

### What I tried
- **The built server against a model of my own,** for 30 runs of 400 random steps by four people: bookings, edits, swaps, undos, crew days, faults, wheel sizes and time zones, with the server killed twice in each. Every list, status, acceptance, refusal and "Times handled" agreed, so the proved rules held too.
- **Strangers, repeats and races:** calls with no session, four undos of one swap at once (50 times), and a second server on the same folder. A data file that's cut short is refused at start-up.
- **The largest schedule:** 731 nights, 12 slots and 200 filters. The board, plan, calendar and booking form's answers each took about a tenth of a second or less.
- **The page:** a list that changes while Record is asking or sending, going offline, edits from two places, odd addresses and wavelengths, random presses, printing, and long text on a phone and a desktop.
- **Accounts:** invitations that have expired, are disabled or are sent again, and an ADMIN_EMAIL that's already a member's.
