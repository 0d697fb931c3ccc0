# Notes

## Rules that must always hold
Everyone is invited by a manager, and has one role. Someone who isn't signed in sees nothing.

| | Astronomer | Technician | Manager |
|-|-|-|-|
| See the wheel, the plan, the nights, the crew days, the cabinet and the log | yes | yes | yes |
| Book a night, for their own account | yes | | yes |
| Edit a night | their own | any that they booked in another role | their own |
| Cancel a night | their own | the same | any |
| Record or undo a swap, and look after the cabinet | | yes | yes |
| Change the settings and the crew days, invite people, give roles and see email addresses | | | yes |

**Accounts**
- Nobody is renamed or invited to a name that another account has, even a disabled or invited one. People who already share a name keep it, and a manager who's added at start-up is never refused for theirs.
- No invitation whose sender was saved can be accepted once whoever sent it last has stopped being a manager who can sign in. It's withdrawn at that moment, and enabling or promoting them again doesn't bring it back. People who have accepted stay.

**Crew days**
- At least one weekday has a crew. A date's mark overrides its weekday.
- Only dates from tonight's to 730 days ahead are marked or cleared.
- A change of crew days is never refused for lack of room, but isn't saved until the manager has confirmed what it would cost. It costs a night a filter if the plan has it in the wheel that night before the change, and not after, either as things stand or with every filter in service. The question gives each loss once, and says which only come once filters are back in service. If the losses change while the manager is being asked, even from one kind to the other, nothing is saved, unless there are none left.

**The plan**

A *stretch* is a crew day's night and the following nights until the next crew day, leaving out any that are over. It *fits* if it lists no more filters than the wheel has slots, counting those that are out of service.
- No swap is planned, or recorded as planned, on a day with no crew.
- A crew day's list loads for its whole stretch, even if its own night is free.
- It never removes a filter that's needed that night, and never takes one out for a filter that's needed no sooner.
- It never takes a filter out when an empty slot would do.
- When a filter has to come out, it's the one that won't be needed for longest.
- It only loads filters that the stretch lacks and that are in service, and each only once. If the stretch fits, the list leaves all of its filters that are in service in the wheel.
- Recording one swap leaves the rest of the list as it was.

**Swaps**
- A swap is refused if the slot no longer holds the filter that the technician saw.
- The wheel only changes by a swap or an undo that's in the log, under the account of whoever made it.
- Nothing in the log is ever changed or removed. An undo is added to it, and its swap stays.
- A recorded swap always shows the names that it was recorded with, whatever is renamed later. One from before names were saved keeps those that it showed at the upgrade.
- A technician may depart from the plan with a reason. A swap with no reason was on that day's list, so a filter that's needed tonight only comes out with a reason, or by an undo of the swap that loaded it.
- No filter is in two slots, and none that's out of service is in the wheel.

**Undoing a swap**
- An undo changes only its own slot, and puts back just what that swap took out.
- A swap is undone once at most, and an undo can't be undone.
- Only a swap that was recorded for tonight's date is undone, and only once every later swap in its slot has been, whichever night that was for.
- The rules for the wheel outrank an undo. It's refused while the filter that it would put back is in another slot or out of service, or the wheel no longer has that slot.

**Nights**
- A night has one astronomer, so none is booked twice.
- A night that's over can't be booked, edited or canceled, unless the server's clock is set back.
- No change of settings ends a booked night or reopens one.
- No change leaves a coming night needing more filters than the wheel has slots.
- No booking, edit or change of the wheel's size makes a stretch that fit stop fitting.
- Every filter that a night lists is one of the cabinet's.

**Screens**
- The Filters field saves no other filters than were typed.
  - While it holds any text but spaces, Enter and the button save nothing. The form says to choose a filter or clear the text, and keeps all that was entered.
  - The filter whose whole name was typed is offered first, and Enter picks it and no other. Names are compared as the cabinet compares them. If it's already chosen, the list says so, and Enter just clears the text.
- No text that the app accepts covers or crushes anything beside it, or puts a button out of reach, on any screen from 320 to 1920 wide. Long text wraps, so each recorded swap's whole reason, who recorded it, its time and its Undo stay in view. Only a name in the calendar ends in an ellipsis, and a table whose columns need more room scrolls sideways by itself.

## Other rules

**The settings and crew days**
- The wheel has 1 to 12 slots, and can't lose one that has a filter in it. It has five until a manager says otherwise.
- A night is named by the date of its evening. "Tonight" moves on to the next date each morning, at an hour and in a time zone that a manager sets. Until they do, that's 8:00 UTC.
- Changing the time zone or the hour takes effect at once, so it can move tonight either way across nights that aren't booked. If it would cross a booked one, the refusal names the earliest, and nothing in the form is saved.
- Every weekday has a crew until a manager says otherwise. Up to 31 dates in a row are marked at once, and any number are cleared.
- Days that are over aren't shown as having no crew, since the weekdays may have been different then.

**Nights**
- A run of up to 31 nights is booked at once, or not at all. Afterward each of its nights is edited by itself. An astronomer may hold any number of nights, up to 730 days ahead.
- A booking or an edit is refused if it brings a new filter to a stretch that then wouldn't fit. A smaller wheel is refused if any stretch wouldn't fit it. Each refusal gives the earliest such stretch's dates, from tonight at the soonest, unless one night is too much for the wheel by itself.
- The booking form counts the added swaps for the whole run, or up to its first night that's taken, and warns of each filter that it wouldn't get. In a stretch that doesn't fit, a booking can also save swaps.
- A night that won't get a filter, for want of room or of a crew, is labeled "Short of a filter". If one of its filters is out of service, it's labeled "Filter out of service" instead, unless another has no room.
- A night that isn't in tonight's year is always written with its year.
- The calendar calls a night dark, gray or bright by the Moon's average month, so that can be a day out.

**The list, and recording swaps**
- A list loads the earliest night's filters first, in the order that the night lists them.
- If two filters are next needed on the same night, or never, the one in the lower slot comes out.
- A swap from the list is refused if it's no longer on the list. It can still be recorded as off the plan.
- Taking out a filter off the plan brings a warning if any night of the current stretch needs it.
- The Tonight screen has an Undo beside each slot's latest swap that isn't undone, whoever recorded it. It asks first, and works on a day with no crew. If the wheel's rules refuse it, the Undo is still there, and the refusal says what's in the way.

**The log**
- An undone swap says who undid it and when, with the date if that isn't the day on which it was recorded. That person's name is kept, shown and searched as the technician's is.
- If a recorded swap's technician or filter has another name today, that's added, as in "tom (now Thomas)". A search finds the technician or a filter by either name, and narrowing the log to a filter finds all its swaps. Everything else shows today's names.
- A search of the log looks in each swap's reason and names. Every word has to be found, and capitals and accents don't count, so a search for R also finds r′ and any reason with an r in it.
- A request of over 64 KiB is refused. The log can still be narrowed to 1,500 filters at once.

**The cabinet, and names**
- A filter is only taken out of service while it's out of the wheel. A night may still list it, in case it's back by then.
- A filter that a night or a swap names can be renamed but not deleted, even if that swap has been undone.
- "Times handled" counts neither an undone swap nor its undo.
- Capitals count in a filter's name, since r and R are different filters. Extra spaces and invisible characters are dropped, and a new name is refused if it's then another's, even with a letter coded differently, as µ can be. Letters of different alphabets count as different, even if they look alike.
- A person's new name is tidied and compared as a filter's is, except that capitals don't count. Someone who shares a name can save it unchanged, but can't respell it, as from Sam to SAM.
