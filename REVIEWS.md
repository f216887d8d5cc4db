# Reviews

## 9 January 2027, at e1dfa3e
I read all of the server and the page, and tried them in scenes and as the built server, with Chromium at desktop and phone sizes. That covered:
- Searches with many alphabets and ways of writing a number, Back, reloads, and what's kept on the device.
- A visitor, three people taking one critic, edits that cross, double clicks, lost replies, a killed server, and invitations that are repeated, withdrawn or left for 100 days.
- Cancellations, missed visits, reviews and ring-back times, as the clock moves and with the browser in another time zone.
- 20 shows and 400 critics, with 26 to 200 performances in each show. The server answered every search within 0.3 s.

I found no wrong value or heading, no leak of contact details, and no saved data lost.

### Bugs
**1. Correcting a date in "New performances" puts the days off back in the run.**
- **Input:** In Chromium, a publicist presses "Add performances", and enters 6 August 2027, 28 August 2027 and 19:30. They untick 16 and 23 August. They then click the day of the month in "Last day", type 30, and press "Add to the run".
- **Right answer:** 23 performances, with none on the 16th or the 23rd, since nobody ticked those again. The days off do stay unticked if the date is changed with an arrow key.
- **What it did:** Both days were ticked again as the date was typed, with no message. It said "Added 25 performances", and saved one on each day off. Such performances count in critics' values, and can be booked. Typing 07 over the day in "First day" ticks them again too.

**2. A critic can be entered twice with different spacing, and then has two holders.**
- **Input:** A publicist adds Jo Kerr of "ThreeWeeks", and then Jo Kerr of "Three Weeks".
- **Right answer:** The second is refused. NOTES.md says that two critics can't have the same name and outlet, and that capitals and spacing make no difference. SPEC.md says that only one assistant holds each critic.
- **What it did:** It saved both. Two assistants then took one each, and booked Jo Kerr for two nights of the same show. With one outlet, it also took "J.K. Smith" beside "J. K. Smith", "Ann Lee-Roe" beside "Ann Lee - Roe", and "Işık" beside "IŞIK", which differ only in capitals.

### For the owner to decide
I saw each of these. They're allowed by NOTES.md or README.md, or neither rules them out, but they could hurt a user.
- **An assistant can't look up the number of a critic whom they don't hold.** The full number of an untaken critic gives "No critics found", with a small note of why, though the ticket says that the search looks through the whole list. This is the open question in NOTES.md. For an untaken critic it protects little, since any assistant can take them, read the number and let go.
- **Some common ways of writing a number find nobody.** A saved "+44 7700 900777" isn't found by "447700900777", or even by "44 7700 900777". A saved "07700.900888" or "0044 7700 900999" isn't found by its plain 07700 form, nor "+353 (0)1 555 0199" by "+353 1 555 0199". Nor does a pasted "Alpha <first@example.com>" find Alpha.
- **A critic with no dates entered is called "No longer worth chasing"** on their own screen and on a show's call list, while the rules for Calls put them under Ask for dates. An assistant could give up on someone who has never been asked.
- **A critic whose dates have passed can never return to Ask for dates.** That they don't go there is a rule, but "None" in "Change dates" keeps past dates too. So at the next festival, last year's critics will all be "No call needed" until someone enters new dates.
- **A reminder doesn't say that its performance has been reinstated.** It still reads "Their booking on Wed 11 Aug, 19:30 was canceled", so an assistant could tell a critic that a performance is off when it's on.
- **Later can outlast a show.** In the ticket's cases, Alpha can be put off until 14 August at 13:59, a minute before their last chance for Lear. They leave Hamlet's "Ring these first" at once, and come back with no invitation for Hamlet. Only the form shows that cost.
- **An assistant can pass for someone else.** Bo can take the name "Аnn", with a Cyrillic А, or "You" or "Nobody". Everyone's call list then shows that as the holder of Bo's critics.
- **Ties put accented names last.** Sheets and call lists have Émile after Zoe, though a search has Émile first.

## 9 January 2027, at e9629b7
I looked where the review above didn't. The code is the same, so its two bugs still stand. I read the server and the page, and tried them in scenes and as the built server, with Chromium. That covered:
- Upgrading data that c39aec9 had saved, a journal that's cut short, a linked data folder, two servers on one folder, and a mail relay that's down across a restart.
- Demoting and disabling people while their screens are open, signing in again with a note half typed, and a history of 131 lines.
- Dialogs that are open during a colleague's change, a slow save, midnight or the start of a performance. Also odd dates, numbers and phone numbers in the forms, and long text on a phone.
- The Critics table, scrolling and printing a sheet of 205 critics, and about 3,000 random clicks in three tabs, which gave no error in the page or the server.
- Eight people with Shows open, for 20 shows and 400 critics. With 200 performances in each show, the server took 0.6 s for that list, and saves and searches stayed quick.

### Bugs
I found no new one.

### For the owner to decide
I saw each of these. SPEC.md, README.md and NOTES.md don't rule them out, but they could hurt a user.
- **"Every day" means only the weeks that are drawn.** With Hamlet ending on 14 August, it saved dates up to the 15th. Lear was then added for 17 to 22 August, and called that critic "No longer worth chasing". With no performances entered, it saved 9 January to 7 February, and August couldn't be chosen. Once an August show was added, that critic was on no sheet, not even under Ask for dates.
- **One press of "Disable" frees all of an assistant's critics.** It doesn't ask first or say so, and it's next to "Make publicist". "Enable" gives none back, so each has to be handed over again.
- **Canceling the wrong past night can't be undone.** A critic saw 10 August, and was under Review overdue. That night was canceled and then reinstated. They went under To tell, and then To invite, for a show that they'd seen. A past night can't be booked again, so nothing chases their review.
- **A click outside a dialog throws away what's typed.** A filled-in "New critic" and a note about a call each went, with no question and no notice.
- **When two people change one critic's dates, the second has to choose blind.** One added 15 January while another was adding the 14th. The second was offered "Keep mine" or "Use theirs", with no sight of what theirs were, and neither choice has both days.
- **After a missed visit, the review form starts on the night that was missed.** Pressing "Record review" saved a review of 10 August for a critic who was recorded as missing it. Reviews doesn't show which night was seen, and "Edit" can't change it.
- **Inviting an address that's still invited overwrites that person.** Bo was invited as a publicist and handed a critic. Inviting "Cy" at Bo's address gave no warning, and made that account Cy, an assistant, who held Bo's critic. That form is also the only way to send an invitation again, and its role starts at assistant.
- **A history isn't a true record of changes to dates.** "Save dates" with nothing changed writes "Changed their dates". Clearing all of them in "Edit critic" writes nothing.
- **A phone link joins up what's in brackets.** "0131 496 0123 (204)" links to 01314960123204, and "07700 900123 (0131 496 0123)" to all 22 digits. Numbers with "ext" or "/" in them have no link.
