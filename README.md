# Tonight's Filter Wheel

A telescope's camera holds only a few filters, and every swap risks scratching one. Astronomers book nights and list the filters that they need. Each afternoon the day crew gets a list of what to remove and what to load, which always takes out the filter that won't be needed for longest. Technicians record each swap, and astronomers watch their filters go in.

    ADMIN_EMAIL=you@example.com ADMIN_PASSWORD=… stet run --watch

Open http://127.0.0.1:8081 and sign in as that manager. Set the wheel's size and the time zone, stock the cabinet, and invite everyone else. `stet run` prints the mail that it would send them. It needs Node 22.15 or later.

NOTES.md says who may do what. Any manager can demote or disable any other.

## What's proved
`stet prove` shows these for the planner (src/planner.stet), whatever wheel and nights it's given:
- It never removes a filter that's needed that night, and only takes one out if it also fills every empty slot.
- Whatever it leaves in the wheel is needed no later than what it takes out.
- It loads only what the night lacks and isn't out of service. It loads all of that, if the night fits the wheel and no filter is in two slots.

It shows these for every change that the server can make (src/rules.stet), taking Stet's store on trust:
- A night is only booked or edited in its astronomer's own name, and only canceled by them or a manager. So nobody's booking replaces another's.
- A night before tonight never changes, and no change leaves a coming night with more filters than the wheel has slots.
- The wheel only changes by a swap that's logged, in the name of the technician or manager who recorded it. The log's entries never change.
- The filter that a swap logs as removed is the one that its slot held. One that's needed tonight only comes out with a reason.
- Only a manager changes the settings, only the day crew or a manager changes the cabinet, and a technician can't book a night.

A swap's check of its slot is also proved to pass just when the slot exists and holds the filter that the technician is said to have seen.

## What's only tested
- Working out which date is tonight, and looking up what tonight and the coming nights need. The proved rules and the code share those steps.
- Handing the saved wheel and nights to the planner, and turning its answer into the crew's list and each filter's status.
- That what the technician saw on the page is what reaches that check, and that a change which is allowed is saved as it was asked for.
- That no other plan takes fewer loads. It's compared with every other choice, on wheels of up to four slots and six filters.
- That visitors see nothing, and that only managers see email addresses. Everyone who's signed in sees all the rest, so no table is private.
- Everything on the page, and what happens when people act at once, a reply is lost or the server restarts.

A few rules are checked on every change, and not proved: no filter is in two slots, the wheel holds only filters that are in service, a night lists only the cabinet's filters, and a filter that's been used is never deleted.

    stet prove
    stet test --scripts    # The scripts also need Python 3, and some tests need Chromium.

## The code
Start with src/state.stet for the data, src/rules.stet and src/access.stet for what may change it, and src/planner.stet. src/forecast.stet runs the planner over the coming nights, and src/schedule.stet reports on them. The screens are in site/src/, and the scenes that test them are in src/. After changing a saved type, run `stet accept`.

The tables, dialogs, menus, toasts and pickers are Stet's own parts. The calendar and the afternoon's swaps are lists and not extra/data_table, since they have no columns to sort or search. The choice of a filter to load off the plan is a plain select and not a combobox, since it's short and needs no typing on a phone.

## Putting it online
Stet's pages are experimental.

For a hosting service, run `stet release --verify --target x86_64-linux-gnu` and then `stet deploy docker`, which adds a Dockerfile and out/backup. Ship everything in out/, and give it these settings. `stet doc DEPLOY BACKUPS` has the rest.
- HOST=0.0.0.0 serves other machines, and PORT is 8080 by default. HOSTS lists the names that people call it by, separated by commas, such as notes.example.com or a router's nas.lan or nas.fritz.box. The server refuses any other, apart from an address or a local name such as localhost.
- STET_BEHIND_PROXY=https says that a proxy in front of it handles TLS. With no proxy, as on a local network, set it to `none`. Passwords and cookies then travel unencrypted.
- DATA is the folder that it saves in, which has to be on a disk that lasts. After the first start, set DATA_THERE=1, so that it won't start empty if that disk is missing. Back it up with `out/backup --from FOLDER --to NEW_FOLDER`, and never with cp.
- ADMIN_EMAIL and ADMIN_PASSWORD add a manager. Use an address that's yours, since its mail can reset the password. If no manager can sign in, a new address adds another.
- SMTP is the mail relay's HOST:PORT, and SMTP_LOGIN is user:password@HOST if it needs a login. MAIL_FROM is the sender's address, and SITE_URL is where a mail's links lead.
