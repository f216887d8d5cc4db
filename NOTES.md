# Notes

## Rules that always hold

### Who may see and do what
- A visitor sees nothing. Nobody joins without a publicist's invitation.
- Everyone on the team sees every show, performance, critic, booking, review and note.
- A critic's phone number and email address are seen only by their holder and by publicists.
- Only a publicist enters or changes shows, performances and critics. The one exception is that a critic's holder may change the dates that they can attend.
- Only a critic's holder, or a publicist, records anything about them.
- Only a publicist invites people, gives roles and disables accounts. Publicists can demote or disable each other, but not themselves.

### Holding a critic
- There can be several shows, which share one list of critics.
- Only one person holds each critic, for all the shows, and keeps them after a cancellation. A hold is of a critic on file, by someone who is still on the team.
- An assistant can take any number of critics whom nobody holds, and let go of their own. Only a publicist can take a critic away from someone, or hand them to someone.

### What a critic is worth
- A critic's value is the number of uncanceled performances on the days after their review is expected. One on the day of publication doesn't count, however late it starts.
- The review is expected their usual number of days after the earliest performance that they can attend.
- They can attend a performance that isn't canceled, hasn't started, is on one of their dates, and doesn't overlap their booking for another show.
- The call list puts the critics with the highest value first.
- A critic stops being worth chasing when the last performance starts that they can attend and that would leave something to sell.

### Bookings and reviews
- A critic has at most one booking or review for each show.
- A critic is only booked into a performance that they can attend. Removing a review never makes a new booking.
- A critic who is no longer worth chasing may still be booked. The page says that it would sell nothing in this run.
- A date on which a critic has a booking to come can't be taken off their dates.
- A show can't be lengthened into a booking that one of its critics has to come. The refusal names the critic, and one booking has to be moved or called off first.
- Nobody stays booked into a canceled performance. Canceling it puts its critics back on the call list.
- A reminder to tell a critic of a cancellation goes only when their holder or a publicist records that they know, books them again for that show, or records that they said no. It stays when the canceled performance's time passes, and when that's reinstated or deleted.
- A visit is only recorded as missed once its performance has started. That puts the critic back on the call list.
- A review is of a performance that has started and wasn't canceled. It's dated no earlier than that performance, and no later than today.
- Recording a review never ends a booking for another performance.
- Nobody rewrites a critic's history, or writes in it under another person's name.
- A refused change leaves everything as it was, including the critic's history.

## Other rules
- Every date and time is Edinburgh's, wherever the reader is. Days are the calendar's, so a performance that starts after midnight is on the new day, though the Fringe programme lists it under the night before.
- A show has up to 200 performances, each within a year of the day that it's entered. Past ones may be entered, and canceled.
- A performance isn't moved. It's canceled, and another is added.
- Two critics can't have the same name and outlet, or each entry could get a holder of its own. Capitals, spacing, invisible marks and the shape of a quote or a dash make no difference, but accents do. Two such entries that are already on file stay until a publicist deletes or renames one.
- People choose their own names, so an assistant can be "Pat (publicist)".
- Two people on the team can't have the same name, by that same comparison, even if one has been disabled. Two who already share one keep it until either changes it. A second publicist from ADMIN_EMAIL is called "Publicist 2".
- A critic takes 0 to 60 days to publish.
- Disabling an account, or deleting its invitation, frees the critics that it held.
- Of critics who are worth the same, the one who stops being worth chasing sooner is listed first. After that they go by name.
- Critics who are worth nothing stay at the foot of the call list, under their own heading.
- A publicist can load a sample show, but only while there are no shows and no critics.
- A critic who has said no is off that show's call list until someone puts them back.
- Reinstating a performance doesn't bring back its bookings.
- A performance at which a critic has a seat can't be deleted.
- A review can be recorded without a booking, for a critic who came unannounced.
- A review of a show is refused while its critic is booked for a different performance of it. The refusal names that booking, and says to call it off first if it's still to come, or to record the missed visit first if it has started.
- A review of a show is refused while its critic is still to be told of a cancellation in that show. The refusal says to record first that they know.
- The page says those things in place of the review's fields, as soon as the form is opened or such a performance is chosen. If no performance has been played, it says only that, so that nobody gives up a seat for nothing.
- Removing a review gives its critic back their booking for that performance, with the review awaited. If they had none, or it would now overlap another, they go back on the call list. So do the critics of reviews that were saved before the app recorded that.
- A performance that has been reviewed can't be canceled.
- A review that's overdue is valued as if it came out today.
- A show or a critic can be deleted only while it has no bookings, reviews or reminders of a cancellation. If it has reminders, the refusal names every critic who is still to be told in that show, or every show that the critic is still to be told about. A critic's history goes with them.
