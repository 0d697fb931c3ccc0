# Tonight's Filter Wheel

This web app plans which filters go in a telescope's camera. The camera's wheel holds only a few, and every swap risks scratching one.

Astronomers book nights and list the filters that they need. Each afternoon the day crew gets a list of what to remove and what to load, which always takes out the filter that won't be needed for longest. Technicians record each swap, and astronomers watch their filters go in. A swap that was recorded by mistake can be undone on the Tonight screen, until that night ends.

Some days may have no crew. The last list before them then loads for all the nights until the crew is back, which are called a *stretch*.

## Try it
You need Stet, and Node 22.15 or later. Start the app from this folder:

    ADMIN_EMAIL=you@example.com ADMIN_PASSWORD=a-long-password stet run --watch

Open http://127.0.0.1:8081, and sign in with that address and password. You're a manager, so you can do the astronomer's and the technician's parts yourself.

1. In **Settings**, set "Slots in the wheel" to 2, and press Save.
2. In **Cabinet**, press "Add a standard set", and choose "Johnson UBVRI".
3. In **Tonight**, press "Swap…" beside slot 1. Say that B went in, give "Setting up" as the reason, and press "Record the swap". Put V in slot 2 in the same way.
4. In **Nights**, open tonight, which the calendar highlights. Say that you'll observe Cepheids, type R in Filters, press Enter, and press Book.
5. Look at **Tonight**. The crew's list says to **remove B** from slot 1 and load R. No night needs B or V yet, so it has picked the lower slot.
6. Book tomorrow night with B, and the night after that with V.
7. Look at **Tonight** again. The list now says to **remove V** from slot 2 and load R. It has looked ahead, and seen that B is needed first.
8. Press Record, and then "Yes, record it". Your night says "Filters in place", and the **Log** begins with "V out, R in".

For a real observatory, set the time zone and the crew days in Settings too, and invite everyone else from People. `stet run` prints the mail that it would send them, and saves everything in the folder data/. NOTES.md says who may do what, and has the rest of the rules.

## What's proved
A proof covers every input, and `stet prove` proves all of the rules below. They're about what the server saves and sends, so what the screens make of that is only tested. So are the observatory's local time, which decides which night is tonight, and that each person has the role that they were given. The proofs take Stet's store and sign-in on trust, and say nothing about a call that panics.

A stretch *fits* if its nights list no more different filters than the wheel has slots.

**The plan** (src/plan_rules.stet):
- It covers each booked night from tonight on, and each crew day whose stretch has a booking. It starts from the saved wheel, and supposes that the crew makes each day's swaps.
- A day with no crew has no swaps.
- Each swap takes out just what its slot holds. No day's list changes a slot twice, or loads a filter twice.
- A list never removes a filter that's needed that night, and only takes one out if it also fills every empty slot.
- What comes out is what won't be needed for longest, and everything that goes in is needed sooner.
- A crew day's list only loads filters that its stretch lacks and that are in service. It loads all of those, unless the wheel ends up full of filters that are needed at least as soon.
- So if the crew follows the plan, each night of a stretch that fits gets all of its filters that are in service, unless the stretch's crew day has already passed. A crew day's own night gets them even if its stretch doesn't fit. Both suppose that no single night has more filters than the wheel has slots.

**What an astronomer is told about each filter** (src/report_rules.stet):
- "In slot 3" means that it's there now, and the plan leaves it there until that night. If all of a night's filters say this, any swap that afternoon is for a later night of its stretch.
- "Goes in" and "Out, then back" mean that the plan loads it on the date that's given, and keeps it in until that night.
- "No crew to load it" means that the plan won't have it in the wheel that night, and there's no crew day from tonight to then.
- "No room in the wheel" means that the plan won't have it in the wheel that night, though there is a crew day by then.
- "Out of service" means just that, and a coming night never says anything else of such a filter.

**Recording a swap** (src/swaps.stet):
- It's refused if the slot doesn't hold the filter that the request says the technician saw.
- A technician or a manager can record any swap on today's list, which is the list that the Tonight screen is sent.
- With a reason, they can empty any slot, or load any filter that's in service and isn't already in the wheel.
- It's logged as it was described, and changes only its own slot.
- Nothing but recording a swap or undoing one can change the wheel.

**Undoing a swap** (src/swaps.stet):
- A technician or a manager can undo a swap when all of these hold, and at no other time:
  - It was recorded for tonight, and hasn't been undone.
  - Every later swap in its slot has been undone, and the slot is as this swap left it.
  - Any filter that it took out can go back: that filter is in service and in no other slot, and the wheel still has the slot.
- An undo changes only its own slot, and puts back just what that swap took out. It marks that one swap as undone.

**Every change that the server can make** (src/rules.stet), including any that's added later:
- A night is only booked or edited by its astronomer's own account, and only canceled by them or a manager. So nobody's booking replaces another's.
- A night that's over doesn't change, and no change of settings ends a booked night or reopens one.
- No change leaves a coming night with more filters than the wheel has slots.
- Only a change of crew days can make a coming stretch stop fitting.
- The wheel only changes by a swap or an undo that's logged, under the account of the technician or manager who made it.
- A logged swap never changes, and neither do the names of the technician and filters that are saved with it.
- The filter that a swap logs as removed is the one that its slot held.
- A swap needs a reason unless it's on that day's list. So it needs one to take out tonight's filter, or on a day with no crew. An undo never needs one, even if it takes out tonight's filter.
- A swap is undone once at most, and for good. That's only for tonight's swaps, latest first in each slot, and it changes nothing in the wheel but to put that slot back as it was.
- No filter is in two slots, and the wheel holds only filters that are in service.
- A night lists only the cabinet's filters, and a filter isn't deleted while a night or a swap names it.
- Only a date that could be booked is marked with or without a crew, or cleared. That this means from tonight's to 730 days ahead is only tested.
- Only a manager changes the settings or the crew days, only a technician or a manager changes the cabinet, and a technician can't book a night.

**Booking** (src/nights.stet):
- A booking is saved as it was asked for. Booking, editing or canceling a night changes no other night's booking, though it can change the plan for that night.
- The booking form is given a count of added swaps just when the chosen filters are the cabinet's and fit the wheel. That the count is right is only tested.

## What's only tested
Tests try these on chosen and generated cases, and nothing proves them.

**The plan:**
- No other plan takes fewer loads, so long as every stretch fits. It's compared with every other choice, on wheels of up to four slots and six filters.
- Recording one swap leaves the rest of the list as it was. A night's filters are loaded in the order that it lists them, and a tie goes to the lower slot.
- The dates are right for when a filter is next needed, which night a swap is for, and the next crew day. So are the days with no crew that the calendar and the Plan screen list.
- The calendar and "Coming up" list the right nights, and say whose each is. Each filter's id is sent with its own name and details.

**Bookings, the settings and the crew days:**
- A fair booking, edit, change to the cabinet or change of settings is accepted. src/model.tests compares the server with a plain model on generated steps.
- An edit to a night is saved as it was typed. An edit or a cancellation is refused if the night has changed since it was shown.
- The booking form is told how many swaps a choice adds, which filters it wouldn't get, and why.
- A stretch that already doesn't fit is refused a new filter or a smaller wheel. A refused booking or change of settings gives the right dates.
- A change of crew days names the nights and filters that it would cost, as things stand and with every filter in service. It isn't saved until those are confirmed, and it's never refused for lack of room.
- The observatory's local time is right. That tonight moves on at the set hour of that time is proved.

**The log and the cabinet:**
- A slot always holds what its latest standing swap loaded, so that never stops an undo. The right swaps have an Undo beside them, and a refused undo is told why.
- "Times handled" is right, and the screens say who undid a swap and when.
- The names saved with a swap or an undo are the ones in use at the time, and the log shows them and searches by them.
- A filter can't be given a name that looks like another's.

**Accounts:**
- Visitors see nothing and can't join, and only managers see email addresses. Everyone who's signed in sees all the rest, so no table is private.
- Each invitation is saved with its sender, and when a manager is demoted or disabled, just theirs are withdrawn. src/invitations.tests compares that with a plain model.
- Two people's names count as the same if they look the same, whatever their capitals. The rest of accounts and invitations is only tested too.

**The page,** none of which is proved:
- It sends what the technician saw, and turns each filter's status into a label such as "Filters in place".
- No night is saved while a filter is typed and not picked, and a whole name and Enter pick no other filter. src/filter_field.tests tries generated keys and cabinets.
- No text covers or crushes anything. src/long_text.tests puts each text at its limit, and measures the screens that show them at eight widths from 320 to 1920.
- The example above works as it's shown. src/readme.tests follows it.

**The running server:**
- Nothing is lost or done twice when people act at once, a reply is lost or the server restarts.
- No large request keeps it busy. test/large_requests.py tries every export but those for accounts.
- An earlier release's data opens with a crew on every day, and its swaps keep their names. test/old_data.py starts on some.

Three rules are checked on every change, and not proved:
- Only a manager sets someone else's name.
- Nobody is given a name that another account has, apart from a manager who's added at start-up.
- An open invitation's saved sender is a manager who can sign in.

The proofs are about this release's changes. So before it starts on data that another release saved, it checks the wheel and the nights' filters.

These commands run the proofs and the tests:

    stet prove
    stet test --thorough --scripts

The scripts also need Python 3, and some tests need Chromium. test/play.sh starts it through scripts/chromium.sh, which says why. Without `--thorough` the scripts get a slower build, which can miss the time limit in test/large_requests.py.

## Limits
**The plan**
- Earlier nights are served first, even by a later booking. So in a stretch that already has more filters than the wheel has slots, a booking or an edit that brings no new filter can take a slot from someone's later night. That night then shows "No room in the wheel", and whoever booked isn't told.
- "Goes in today" lasts until the night ends, even once the crew has gone.
- An undo gives no warning if it takes out tonight's filter.
- A change of crew days asks about what it would cost as things stand, and with every filter in service. It doesn't try each mix in between, and nobody is asked when a filter is returned to service. So bringing back only some of them could cost a filter that nobody was asked about.

**The clock**
- A new time zone or hour needs no confirming, even if it skips a crew day's list. If Friday's night is free, it can move tonight on to Saturday before Friday's list is done, and the weekend then shows "No crew to load it". Changing it back at once brings the list back.
- Setting the server's clock back isn't a change that the proofs cover. It can reopen a night, even one with more filters than the wheel now has slots. The plan loads those that fit, and the rest are shown as having no room.

**People**
- A disabled astronomer's nights stay booked until they're canceled.
- An invitation that the mail relay refuses looks like any other.
- Any manager can demote or disable any other, which withdraws the invitations that they sent and nobody has accepted. Invitations from before the app saved senders have no known sender, so they stay until they're withdrawn by hand on the People screen, or sent again.
- Nobody can take a name that another account has, but they can take one that only reads like it in the log. Once tom is Thomas, someone else can be "tom", or even "tom (now Thomas)", and "аnn" with a Cyrillic а isn't ann. Each swap is still saved under the account that recorded it.

## The code
Start with src/state.stet for the data, src/rules.stet and src/access.stet for what may change it, and src/planner.stet. src/forecast.stet runs the planner over the coming nights, and src/schedule.stet reports on them. What those two have to answer is in src/plan_rules.stet and src/report_rules.stet. src/stretches.stet finds the stretches, which src/stretch_rules.stet defines, and src/crew_days.stet changes them. The lemmas are in src/proofs/. The screens are in site/src/, and the scenes that test them are in src/, with the steps that they share in src/helpers/. After changing a saved type, run `stet accept`.

The tables, dialogs, menus, toasts and pickers are Stet's own parts. Undo asks in a dialog of its own, since `dialog.confirm` withdraws its question if someone else gets there first, and doesn't say why. The calendar, the marked dates and the afternoon's swaps are lists and not extra/data_table, since they have no columns to sort or search. The choice of a filter to load off the plan is a plain select and not a combobox, since it's short and needs no typing on a phone.

## Putting it online
Stet's pages are experimental.

For a hosting service, run `stet release --verify --target x86_64-linux-gnu` and then `stet deploy docker`, which adds a Dockerfile and out/backup. Ship everything in out/, and give it these settings. `stet doc DEPLOY BACKUPS` has the rest.
- HOST=0.0.0.0 serves other machines, and PORT is 8080 by default. HOSTS lists the names that people call it by, separated by commas, such as notes.example.com or a router's nas.lan or nas.fritz.box. The server refuses any other, apart from an address or a local name such as localhost.
- STET_BEHIND_PROXY=https says that a proxy in front of it handles TLS. With no proxy, as on a local network, set it to `none`. Passwords and cookies then travel unencrypted.
- DATA is the folder that it saves in, which has to be on a disk that lasts. After the first start, set DATA_THERE=1, so that it won't start empty if that disk is missing. Back it up with `out/backup --from FOLDER --to NEW_FOLDER`, and never with cp.
- The first start on data from before swaps had their names saves today's names with each swap. An earlier release then refuses that data, so back it up first.
- A release from before crew days, or before undos, refuses data that this one has saved, so back that up first too.
- ADMIN_EMAIL and ADMIN_PASSWORD add a manager. Use an address that's yours, since its mail can reset the password. If no manager can sign in, a new address adds another.
- SMTP is the mail relay's HOST:PORT, and SMTP_LOGIN is user:password@HOST if it needs a login. MAIL_FROM is the sender's address, and SITE_URL is where a mail's links lead.
