# Notes

## Rules that always hold

### Who may see and do what
- A visitor sees nothing. Nobody joins without a publicist's invitation.
- Everyone on the team sees every show, performance, critic, booking, review, note, ring-back time and sheet of calls.
- A critic's phone number and email address are seen only by their holder and by publicists. They make no difference to what anyone else's search finds.
- Only a publicist enters or changes shows, performances and critics. The one exception is that a critic's holder may change the dates that they can attend.
- Only a critic's holder, or a publicist, records anything about them.
- Only a publicist invites people, gives roles and disables accounts. Publicists can demote or disable each other, but not themselves.

### Holding a critic
- There can be several shows, which share one list of critics.
- Only one person holds each critic, for all the shows, and keeps them after a cancellation. A hold is of a critic on file, by someone who is still on the team.
- An assistant can take any number of critics whom nobody holds, and let go of their own. Only a publicist can take a critic away from someone, or hand them to someone.

### Entering critics
- Nobody can add or rename a critic so that two have the same name and outlet, or each entry could get a holder of its own. The name and the outlet are compared separately.
- Capitals, spaces, invisible marks and the shape of a quote or a dash make no difference to that, and i, I, ı and İ count as one letter. Other accents do make a difference.

### Entering performances
- No performance is added on a day that the publicist has left unticked. In "New performances", a day stays unticked until someone ticks it or closes the form, whatever is typed in either date meanwhile.

### What a critic is worth
- A critic's value is the number of uncanceled performances on the days after their review is expected. One on the day of publication doesn't count, however late it starts.
- The review is expected their usual number of days after the earliest performance that they can attend.
- They can attend a performance that isn't canceled, hasn't started, is on one of their dates, and doesn't overlap their booking for another show.
- The call list puts the critics with the highest value first.
- A critic stops being worth chasing when the last performance starts that they can attend and that would leave something to sell.
- While a critic has no dates entered, and is on the call list of a show with an uncanceled performance to come, that list and their own screen say "Ask for dates" for it. Neither calls them no longer worth chasing for it, or unable to attend.

### Bookings and reviews
- A critic has at most one booking or review for each show.
- A critic is only booked into a performance that they can attend. Removing a review never makes a new booking.
- A critic who is no longer worth chasing may still be booked. The page says that it would sell nothing in this run.
- A date on which a critic has a booking to come can't be taken off their dates.
- A show can't be lengthened into a booking that one of its critics has to come. The refusal names the critic, and one booking has to be moved or called off first.
- Nobody stays booked into a canceled performance. Canceling it puts its critics back on the call list.
- A reminder to tell a critic of a cancellation goes only when their holder or a publicist records that they know, books them again for that show, or records that they said no. It stays when the canceled performance's time passes, and when that's reinstated or deleted.
- A visit is only recorded as missed once its performance has started. That puts the critic back on the call list.
- A review is of a performance that has started and wasn't canceled. It's dated no earlier than that performance, and no later than today.
- Recording a review never ends a booking for another performance.
- Nobody rewrites a critic's history, or writes in it under another person's name.
- A refused change leaves everything as it was, including the critic's history.

### The sheet of calls
- Each critic who fits a heading is on just one sheet, once: their holder's, or else Not taken.
- A value or a "chase until" on a sheet is the one on that show's call list.
- Putting a critic off never hides them while they're still to be told of a cancellation, or when their last chance would pass meanwhile, whatever has changed since.

### Finding a critic
- A critic who's found appears once, with the same heading, values and times as on their sheet.
- An assistant's search by number or address finds only the critics whom they hold, and the page says so. Otherwise a search for part of one would give the rest away a character at a time.
- Searching changes nothing that's saved.

### Ringing back
- A critic has at most one ring-back time, for all the shows. Only their holder or a publicist sets, changes or clears it, and each of those writes a line in their history.
- When it's set, it's after now, within 30 days, and before their last chance if they have one. A refusal for the last chance names it.
- Once it has come, booking them or recording a no, in any show, clears it. Before then, those leave it.
- It stays with the critic when their holder changes or leaves. It never stops them being deleted.

## Other rules
- Every date and time is Edinburgh's, wherever the reader is. Days are the calendar's, so a performance that starts after midnight is on the new day, though the Fringe programme lists it under the night before.
- A show has up to 200 performances, each within a year of the day that it's entered. Past ones may be entered, and canceled.
- A performance isn't moved. It's canceled, and another is added.
- Two entries on file that have the same name and outlet stay, and can be edited, until a publicist deletes or renames one. A change to either's name or outlet has to tell them apart.
- People choose their own names, so an assistant can be "Pat (publicist)".
- Two people on the team can't have the same name, compared as critics' names are, even if one has been disabled. Two who already share one keep it until either changes it. A second publicist from ADMIN_EMAIL is called "Publicist 2".
- A critic takes 0 to 60 days to publish.
- Disabling an account, or deleting its invitation, frees the critics that it held. Both ask first, with the person's name and how many critics that is. "Disable" also says that enabling them won't give any back.
- That number follows changes while the question is open. Such a change doesn't stop the answer from going through, so nobody can put off being disabled by taking critics and letting them go.
- Of critics who are worth the same, the one who stops being worth chasing sooner is listed first. After that they go by name.
- Critics who are worth nothing stay at the foot of the call list, first those under "Ask for dates" and then those who are no longer worth chasing. Each group goes by name.
- A row under "Ask for dates" says "No dates entered yet" in place of the drawing of the run.
- A publicist can load a sample show, but only while there are no shows and no critics.
- A critic who has said no is off that show's call list until someone puts them back.
- Reinstating a performance doesn't bring back its bookings.
- A performance at which a critic has a seat can't be deleted.
- A review can be recorded without a booking, for a critic who came unannounced.
- A review of a show is refused while its critic is booked for a different performance of it. The refusal names that booking, and says to call it off first if it's still to come, or to record the missed visit first if it has started.
- A review of a show is refused while its critic is still to be told of a cancellation in that show. The refusal says to record first that they know.
- The page says those things in place of the review's fields, as soon as the form is opened or such a performance is chosen. If no performance has been played, it says only that, so that nobody gives up a seat for nothing.
- Removing a review gives its critic back their booking for that performance, with the review awaited. If they had none, or it would now overlap another, they go back on the call list. So do the critics of reviews that were saved before the app recorded that.
- A performance that has been reviewed can't be canceled.
- A review that's overdue is valued as if it came out today.
- A show or a critic can be deleted only while it has no bookings, reviews or reminders of a cancellation. If it has reminders, the refusal names every critic who is still to be told in that show, or every show that the critic is still to be told about. A critic's history goes with them.
- A critic's invitations are the shows whose call lists have them with a value above 0. The highest value comes first, then the sooner "chase until", and then the title. Their last chance is the latest of those times.
- "Calls" opens on one's own critics. A critic goes under the first of these headings that fits, or isn't listed. Other ties go by name.
  1. To tell: they're still to be told of a cancellation. The earliest canceled performance comes first.
  2. Ring back now: their ring-back time has come, earliest first.
  3. Later, shown at the foot: that time is still to come, earliest first. If their last chance is at or before it, they go under To invite instead, marked as unable to wait.
  4. To invite: they have an invitation. They're ranked by the value and the "chase until" of their first.
  5. Review overdue: a review is overdue, and would sell something if it came out today. The longest overdue comes first.
  6. Ask for dates: they have no dates entered, and are on the call list of a show with an uncanceled performance to come. A critic whose dates have all passed doesn't go here, since they may have left town.
- Under any heading, a row has their contact details if the reader may see them, their latest note, ring-back time, cancellations to tell, such overdue reviews, and first three invitations. The rest are a click away, and so are their other shows.
- Anyone can switch to Not taken, or to the sheet of anyone on the team who hasn't been disabled. So assistants see the names of all their colleagues, including those who are only invited.
- The 30 days for a ring-back time end at the same time on Edinburgh's clock, even if the clocks change meanwhile.
- The form for a ring-back time shows each invitation's value now and at that time. Saving the time that's already there writes no line.
- A booking or a no that clears a ring-back time writes no extra line in the history.
- Moving a booking counts as booking them, and so clears a ring-back time that has come. Getting a booking back by removing a review doesn't.
- A show's call list shows ring-back times, which don't affect its order or its values. "Ring these first" leaves out critics who are under Later, and says who holds the rest.
- While "Find a critic", at the top of Calls, has more than spaces in it, the critics found take the sheet's place. It looks through the whole list, including critics who fit no heading. Switching sheets leaves the text, and only changes which sheet comes back when it's emptied.
- Part of a name, an outlet or an email address finds a critic, and the text has to be within one of those. Capitals, accents, spaces at either end, repeated spaces, invisible marks and the shape of a quote or a dash make no difference.
- Part of a phone number finds them too, from four digits as typed, so "+44 13" is enough. Spaces, dots, dashes and brackets make no difference. A leading +44, or +44 (0), counts as 0, whether typed or saved, and so does one that leads a second number in the same field.
- A leading 44 or 0044 with nine or more digits after it counts as +44, whether typed or saved. So does one that leads a second number, if a word or a mark such as a slash or a comma comes between the two. The digits as they're written still match too, so "0044" finds "0044 7700 900999".
- The critics found go by name and then outlet, ignoring capitals and accents. Each has their row from the sheet, with who holds them and their heading, or "No call needed". If nobody is found, the page says so.
- What's typed in "Find a critic" may be someone's number, so it isn't put in the page's address or stored on the device. Back brings it back, but a reload doesn't.
