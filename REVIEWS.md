# Reviews

## 2027-01-08, at 6219458
I found four bugs. None gave wrong points, advice or averages for the figures that were approved, or showed a manager a rival's open report.

I tried these in scenes, on the built server, and in Chromium at 1280 and 390 pixels:
- A stranger and a manager making the director's queries, invitations to odd spellings of one address, and an invitation that's 400 days old.
- Two directors removing each other at once, a correction racing a close, a repeated close, a double click on Approve, and a kill with a month open.
- Editing, moving and removing measures, moving a manager, and closing or canceling the month under a half-typed form, with a reload or Back too. Deciding from a screen that's out of date.
- Odd ways of typing a figure or a range, sliders at a billion either way, and leagues of up to 500 hotels with 10 measures or 200 with 50. Their tables' averages matched a separate sum, and the slowest call that I timed took 0.6 seconds.

### Bugs, worst first
**1. After a reload or Back, a figure that was typed in one unit is sent in another, with no warning.**
- Input: Revenue is a typed measure in £. Ann types 5200 on the figures form, and clicks Table before sending it. The director changes the unit to €. Ann presses Back, and then "Send for approval".
- Right answer: the first press is refused, as it is if she stays on the form. NOTES.md says that figures "are refused once if, since they began typing, a measure … has a new name, direction or unit".
- What happened: the form put 5200 back, and the first press saved it as €5,200. Nothing told Ann or the director that it was typed as pounds. The same happens if she comes back by the Figures link, or reloads. A reload also lets counts through after a new multiplier or precision. A new name is noticed.

**2. "Keep mine" leaves the figures form unable to send.**
- Input: Ann types Occupancy 81, Guest rating 7 and Complaints 3. The director removes Guest rating. She presses "Send for approval", and is told "Entries: “7” was removed while you were editing, and you've changed it", with "Keep mine" and "Use theirs". She presses "Keep mine", and sends again.
- Right answer: 81 and 3 are sent. NOTES.md says that after a measure is removed, figures are refused once.
- What happened: every press is refused with "The measures have changed. Check your figures, and send them again", even after she edits a figure. The form shows just the two right fields, so there's nothing to correct, and both choices have gone. A reload frees it, but nothing says so.

**3. A very large league can't cancel a month.**
- Input: 500 hotels and 10 measures, half of them worked out, with one month closed and every report approved in the next. Choose "Cancel this month", and "Throw it away". 200 hotels with 50 measures do the same, and 200 with 20 can be canceled.
- Right answer: the month is canceled. Nothing limits a league's size, and a month of that size can be closed.
- What happened: the page says "the request is too large", and the month stays open.

**4. Tied hotels are out of order if a name begins with a small or accented letter.**
- Input: easyHotel Leeds, Écluse and Travel Inn tie for first place.
- Right answer: that order, which is how the review lists them. README.md said that hotels which share a place are listed by name, and budget chains do have such names.
- What happened: the table, its podium and the season list Travel Inn, easyHotel Leeds, Écluse. Their places and points are right.

### For the owner to decide
README.md or NOTES.md allows each of these. I tried them, and each could hurt someone.
- **Should a hotel that's level at a measure's limit be warned?** Abbey and Bridge both had 0 complaints, and Castle sent nothing. Abbey was told "No lead to defend", though one complaint in its 500 stays would have cost it half a point and its share of first place.
- **Should a manager have to resend a figure whose measure now means something else?** After Abbey's 80% was approved, I changed Occupancy to Empty rooms, lower is better. The report went back to "In review", with no reason given to its manager. One more approval published 80% empty rooms, for good.
- **Should a manager see who last sent their hotel's figures?** A director can invite a second address of their own as a hotel's manager, replace its figures from there, and approve them. The real manager's form then shows the new figures as "Approved", and doesn't say who sent them.
- **Should moving a manager during an open month come with a warning?** Ann, moved from Abbey to Bridge, could read Bridge's unapproved figures at once. Picking the wrong hotel in "Change job" is enough.
- **Do any managers write decimals with a comma?** On a measure in pounds and pence, "8,500" is saved as £8,500 and "5.200" as £5.20. Only the range or the director would catch that.
- **Should the form show the open month's average?** The ticket asks for it, and the form stays on the closed month. That's the open question in NOTES.md, and I agree that showing it would give away rivals' figures.
