# Reviews

## 2027-01-08, at 6219458
I found four bugs. None gave wrong points, advice or averages for the figures that were approved, or showed a manager a rival's open report.

I tried these in scenes, on the built server, and in Chromium at 1280 and 390 pixels:
- A stranger and a manager making the director's queries, invitations to odd spellings of one address, and an invitation that's 400 days old.
- Two directors removing each other at once, a correction racing a close, a repeated close, a double click on Approve, and a kill with a month open.
- Editing, moving and removing measures, moving a manager, and closing or canceling the month under a half-typed form, with a reload or Back too. Deciding from a screen that's out of date.
- Odd ways of typing a figure or a range, sliders at a billion either way, and leagues of up to 500 hotels with 10 measures or 200 with 50. Their tables' averages matched a separate sum, and the slowest call that I timed took 0.6 seconds.

### Bugs, worst first
**1. After a reload or Back, a figure that was typed in one unit is sent in another, with no warning.**
- Input: Revenue is a typed measure in £. Ann types 5200 on the figures form, and clicks Table before sending it. The director changes the unit to €. Ann presses Back, and then "Send for approval".
- Right answer: the first press is refused, as it is if she stays on the form. NOTES.md says that figures "are refused once if, since they began typing, a measure … has a new name, direction or unit".
- What happened: the form put 5200 back, and the first press saved it as €5,200. Nothing told Ann or the director that it was typed as pounds. The same happens if she comes back by the Figures link, or reloads. A reload also lets counts through after a new multiplier or precision. A new name is noticed.

**2. "Keep mine" leaves the figures form unable to send.**
- Input: Ann types Occupancy 81, Guest rating 7 and Complaints 3. The director removes Guest rating. She presses "Send for approval", and is told "Entries: “7” was removed while you were editing, and you've changed it", with "Keep mine" and "Use theirs". She presses "Keep mine", and sends again.
- Right answer: 81 and 3 are sent. NOTES.md says that after a measure is removed, figures are refused once.
- What happened: every press is refused with "The measures have changed. Check your figures, and send them again", even after she edits a figure. The form shows just the two right fields, so there's nothing to correct, and both choices have gone. A reload frees it, but nothing says so.

**3. A very large league can't cancel a month.**
- Input: 500 hotels and 10 measures, half of them worked out, with one month closed and every report approved in the next. Choose "Cancel this month", and "Throw it away". 200 hotels with 50 measures do the same, and 200 with 20 can be canceled.
- Right answer: the month is canceled. Nothing limits a league's size, and a month of that size can be closed.
- What happened: the page says "the request is too large", and the month stays open.

**4. Tied hotels are out of order if a name begins with a small or accented letter.**
- Input: easyHotel Leeds, Écluse and Travel Inn tie for first place.
- Right answer: that order, which is how the review lists them. README.md said that hotels which share a place are listed by name, and budget chains do have such names.
- What happened: the table, its podium and the season list Travel Inn, easyHotel Leeds, Écluse. Their places and points are right.

### For the owner to decide
README.md or NOTES.md allows each of these. I tried them, and each could hurt someone.
- **Should a hotel that's level at a measure's limit be warned?** Abbey and Bridge both had 0 complaints, and Castle sent nothing. Abbey was told "No lead to defend", though one complaint in its 500 stays would have cost it half a point and its share of first place.
- **Should a manager have to resend a figure whose measure now means something else?** After Abbey's 80% was approved, I changed Occupancy to Empty rooms, lower is better. The report went back to "In review", with no reason given to its manager. One more approval published 80% empty rooms, for good.
- **Should a manager see who last sent their hotel's figures?** A director can invite a second address of their own as a hotel's manager, replace its figures from there, and approve them. The real manager's form then shows the new figures as "Approved", and doesn't say who sent them.
- **Should moving a manager during an open month come with a warning?** Ann, moved from Abbey to Bridge, could read Bridge's unapproved figures at once. Picking the wrong hotel in "Change job" is enough.
- **Do any managers write decimals with a comma?** On a measure in pounds and pence, "8,500" is saved as £8,500 and "5.200" as £5.20. Only the range or the director would catch that.
- **Should the form show the open month's average?** The ticket asks for it, and the form stays on the closed month. That's the open question in NOTES.md, and I agree that showing it would give away rivals' figures.

## 2027-01-08, at dd24b9b
I looked where the review above didn't, and found two small bugs. Neither gives wrong points or shows a rival's open report. The code hasn't changed since that review, so I didn't try its four bugs again.

I tried these on the built server and in Chromium, with the network faults in scenes:
- 24 months of drawn figures and counts, full of ties and gaps, closed out of order. The totals, places, improvements, seasons and provisional tables matched a separate brute-force model, and 92 slider moves paid what the advice promised.
- Upgrading the data of two earlier releases (226b120 and 9d70c7a) with a month open and pages still showing. A data file cut short, a missing folder with DATA_THERE, two servers on one folder, and restarts with a disabled director's, a manager's or an invited address as ADMIN_EMAIL.
- A mail relay that refuses, delays or hangs on some addresses among good ones, a kill with mail unsent, and SMTP=log behind a proxy.
- Two managers changing one count each, a correction under an open "Send back" dialog, and a new report under "Close and publish". A demotion, a retirement, a new password or a sign-out with a screen open. A late, lost or repeated send, followed by a reload and a correction.
- A manager reusing a rival's request key, or listening for a rival's sending. Bad addresses, far time zones, a month left with no measures or hotels, and a review of 300 hotels scrolled from end to end.

I couldn't try out/backup or the Dockerfile, since `stet deploy docker` needs a tool that this copy of Stet doesn't have.

### Bugs, worst first
**1. A hotel with a missing figure can be advised a figure that no counts could give.**
- Input: Refund rate is worked out as refunds × 100 ÷ stays, in %, lower is better, from -100 to 100. Abbey sends 0 of 500, Bridge 0 of 400, and Castle nothing. Approve both, close the month, and open Castle's page. It takes a range that goes below zero, which a typed measure keeps when it's switched to counts.
- Right answer: 0.0% draws level with Abbey and Bridge, for 1 point and joint 1st. A top count can't be below 0, so nothing could pass them. README.md says, under "Advice is proved", that the advice "is something that it could have sent".
- What happened: Castle is told "Reporting -0.1% passes Abbey and Bridge. Worth 2 points, and 1st place overall". Sending -1 of 1,000 is refused. Abbey, which is on 0.0%, is told that no improvement would earn another point.

**2. A doubled space lets two hotels, or two measures, have the same name.**
- Input: add the hotel `Travel Inn`, and then `Travel  Inn`, with two spaces, both in Leeds. `Guest rating` and `Guest  rating` do the same as measures.
- Right answer: "Another hotel already has that name", as it says for other capitals, or a space at either end. The page draws two spaces as one, so nobody can tell the names apart.
- What happened: both were saved. The list of hotels, the provisional table and an invitation's choice of hotel each show "Travel Inn" twice. Both hotels are ranked, and both measures hand out points.

### For the owner to decide
None of these breaks a rule in README.md or NOTES.md. I tried them, and each could hurt someone.
- **Should a manager be told of a measure that's added after their approval?** I approved Abbey, and then added Rating. Ann's first screen still said just "Approved", with no prompt to enter figures. Her form said "These figures will count", above an empty Rating on which she'd rank last. Only the director is warned, on closing.
- **Should a hotel that's retired in January still count in an open December?** With every report approved, Abbey led Bridge by 10 points to 9. I retired Castle, which was third, and December closed with Abbey and Bridge joint first, for good. Retiring warns that the hotel won't be ranked, but closing doesn't say that an approved report is being dropped.
- **Should Approve always say whose figures it's for?** With seven measures at 1280 or 1920 pixels, five at 1024, or four at 820, scrolling to the button takes the hotel's name and note out of sight. And when the review is sorted by Status, a new report can take another's row. A press aimed at Bridge approved Abbey's 0.8% occupancy, 1.2 seconds after that had appeared. One within 0.6 seconds was stopped.
- **Should the director see that an invitation couldn't be delivered?** The relay answered "no such user", and the People screen's list had that person as "Invited", like anyone else.
