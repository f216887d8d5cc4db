# Notes

## Rules that always hold

### Who may see and do what
- A visitor sees nothing. Nobody joins without a publicist's invitation.
- Everyone on the team sees every show, performance, critic, booking, review, note, ring-back time and sheet of calls.
- A critic's phone number and email address are seen only by their holder and by publicists. They make no difference to what anyone else's search finds, or a search for part of one would give the rest away. The page tells an assistant so.
- Only a publicist enters or changes shows, performances and critics. The one exception is that a critic's holder may change the dates that they can attend.
- Only a critic's holder, or a publicist, records anything about them, including a ring-back time.
- Only a publicist invites people, gives roles and disables accounts. Publicists can demote or disable each other, but not themselves.
- Nobody rewrites a critic's history, or writes in it under another person's name.
- A refused change leaves everything as it was, including the critic's history. So does a search.

### Critics
- All the shows share one list of critics. Only one person holds each critic, for all the shows, and keeps them after a cancellation. A hold is of a critic on file, by someone who is still on the team.
- An assistant can take any number of critics whom nobody holds, and let go of their own. Only a publicist can take a critic away from someone, or hand them to someone.
- Nobody can add or rename a critic so that two have the same name and outlet, or each entry could get a holder of its own. The name and the outlet are compared separately. Capitals, spaces, invisible marks and the shape of a quote or a dash make no difference, and i, I, ı and İ count as one letter. Other accents do make a difference.

### What a critic is worth
- A critic's value is the number of uncanceled performances on the days after their review is expected. That's their usual number of days after the earliest performance that they can attend. One on the day of publication doesn't count, however late it starts.
- They can attend a performance that isn't canceled, hasn't started, is on one of their dates, and doesn't overlap their booking for another show.
- The call list puts the critics with the highest value first.
- A critic stops being worth chasing when the last performance starts that they can attend and that would leave something to sell. That's their "chase until" time.
- A critic is to be asked for dates while they have none entered, and are on the call list of a show with an uncanceled performance to come. That list and their own screen say "Ask for dates" for the show, and never that they're no longer worth chasing or unable to attend. Their row on the list says "No dates entered yet" in place of the drawing of the run.

### Performances, bookings and reviews
- No performance is added on a day that the publicist has left unticked. In "New performances", a day stays unticked until someone ticks it or closes the form, whatever is typed in either date meanwhile.
- A critic has at most one booking or review for each show.
- A critic is only booked into a performance that they can attend. Removing a review never makes a new booking.
- A critic who is no longer worth chasing may still be booked. The page says that it would sell nothing in this run.
- A booking that's to come is protected. Its date can't be taken off the critic's dates, and no show can be lengthened into it. That refusal names the critic, and one booking has to be moved or called off first.
- Nobody stays booked into a canceled performance. Canceling it puts its critics back on the call list, each with a reminder to tell them.
- A reminder goes only when the critic's holder or a publicist records that they know, books them again for that show, or records that they said no. It stays when the performance's time passes, and when that's reinstated or deleted. While it stands, their review of that show is refused, and neither they nor the show can be deleted.
- A visit is only recorded as missed once its performance has started. That puts the critic back on the call list.
- A review is of a performance that has started and wasn't canceled. It's dated no earlier than that performance, and no later than today.
- Recording a review never ends a booking for another performance, so it's refused while the critic is booked for a different performance of that show.

### Calls
- Each critic who fits a heading is on just one sheet, once: their holder's, or else Not taken.
- A value or a "chase until" on a sheet is the one on that show's call list. A critic whom a search finds appears once, with the same heading, values and times as on their sheet.
- A critic has at most one ring-back time, for all the shows. It stays with them when their holder changes or leaves, and never stops them being deleted. Setting, changing or clearing it writes a line in their history.
- A ring-back time is set for after now, within 30 days, and before the critic's last chance if they have one. A refusal for the last chance names it.
- Once that time has come, booking them or recording a no, in any show, clears it. Before then, those leave it.
- Putting a critic off never hides them while they're still to be told of a cancellation, or when their last chance would pass meanwhile, whatever has changed since.

## Other rules

### Shows and critics
- Every date and time is Edinburgh's, wherever the reader is. Days are the calendar's, so a performance that starts after midnight is on the new day, though the Fringe programme lists it under the night before.
- A show has up to 200 performances, each within a year of the day that it's entered. Past ones may be entered, and canceled.
- A performance isn't moved. It's canceled, and another is added. Reinstating one doesn't bring back its bookings.
- A performance can't be deleted while a critic has a seat at it, or canceled once it has been reviewed.
- A show or a critic can't be deleted while it has a booking or a review. If it has reminders, the refusal names every critic who is still to be told in that show, or every show that the critic is still to be told about. A critic's history goes with them.
- A critic takes 0 to 60 days to publish.
- Two entries on file that have the same name and outlet stay, and can be edited, until a publicist deletes or renames one. A change to either's name or outlet has to tell them apart.

### The team
- People choose their own names, so an assistant can be "Pat (publicist)". Two people can't have the same name, compared as critics' names are, even if one has been disabled. Two who already share one keep it until either changes it. A second publicist from ADMIN_EMAIL is called "Publicist 2".
- Disabling an account and deleting its invitation both ask first, with the person's name and how many critics will be freed. "Disable" also says that enabling them won't give any back. The number follows changes while the question is open, and they don't stop the answer, so nobody can put off being disabled by taking critics and letting them go.

### A call list
- Critics who are worth nothing stay at the foot, first those under "Ask for dates" and then those who are no longer worth chasing. Each of those groups goes by name, and so do other critics who tie on both value and "chase until".
- A critic who has said no is off that show's call list until someone puts them back.
- A call list shows ring-back times, which don't affect its order or its values. "Ring these first" leaves out critics who are under Later, and says who holds the rest.

### Reviews
- A review can be recorded without a booking, for a critic who came unannounced.
- If a booking or a reminder stands in a review's way, the refusal names it, and says what to do first: call off a booking that's to come, record the missed visit for one that has started, or record that they know. The page says that in place of the review's fields, as soon as the form is opened or such a performance is chosen. If no performance has been played, it says only that, so that nobody gives up a seat for nothing.
- Removing a review gives its critic back their booking for that performance, with the review awaited. If they had none, or it would now overlap another, they go back on the call list. So do the critics of reviews that were saved before the app recorded that.
- A review that's overdue is valued as if it came out today.

### The sheet of calls
- A critic's invitations are the shows whose call lists have them with a value above 0. The highest value comes first, then the sooner "chase until", and then the title. Their last chance is the latest of those times.
- A critic goes under the first of these headings that fits, or isn't listed. Other ties go by name.
  1. To tell: they have a reminder. The earliest canceled performance comes first.
  2. Ring back now: their ring-back time has come, earliest first.
  3. Later, shown at the foot: that time is still to come, earliest first. If their last chance is at or before it, they go under To invite instead, marked as unable to wait.
  4. To invite: they have an invitation. They're ranked by the value and the "chase until" of their first.
  5. Review overdue: a review is overdue, and would sell something if it came out today. The longest overdue comes first.
  6. Ask for dates: they're to be asked for dates, for any show.
- Under any heading, a row has their contact details if the reader may see them, their latest note, ring-back time, reminders, such overdue reviews, and first three invitations. The rest are a click away, and so are their other shows.
- Anyone can switch to Not taken, or to the sheet of anyone on the team who hasn't been disabled. So assistants see the names of all their colleagues, including those who are only invited.

### Ringing back
- The 30 days end at the same time on Edinburgh's clock, even if the clocks change meanwhile.
- The form shows each invitation's value now and at the chosen time.
- Saving the time that's already there writes no line in the history, and a booking or a no that clears it writes no extra one.
- Moving a booking counts as booking them, and so clears a time that has come. Getting a booking back by removing a review doesn't.

### Finding a critic
- While "Find a critic" has more than spaces in it, the critics found take the sheet's place. It looks through the whole list, including critics who fit no heading. Switching sheets leaves the text, and only changes which sheet comes back when it's emptied.
- Part of a name, an outlet or an email address finds a critic, and the text has to be within one of those. Capitals, accents, spaces at either end, repeated spaces, invisible marks and the shape of a quote or a dash make no difference.
- Part of a phone number finds them too, from four digits as typed, so "+44 13" is enough. Spaces, dots, dashes and brackets make no difference. The digits match as they're written, so "0044" finds "0044 7700 900999".
- Whether typed or saved, a leading +44 or +44 (0) also counts as 0, and so does one that leads a second number in the same field. A leading 44 or 0044 counts as +44 if nine or more digits follow it. Before a second number, that needs a word or a mark such as a slash or a comma between the two.
- The critics found go by name and then outlet, ignoring capitals and accents. Each has their row from the sheet, with who holds them and their heading, or "No call needed". If nobody is found, the page says so.
- What's typed may be someone's number, so it isn't put in the page's address or stored on the device. Back brings it back, but a reload doesn't.
