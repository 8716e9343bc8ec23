# Notes

## Open questions
- **Is one question acceptable for a figure that's typed for a newly added measure?** If a measure is added while a manager is typing, and they fill it in before their first press, the refusal comes with "Keep mine" and "Use theirs". The form isn't sent until they choose, and "Use theirs" clears that figure. The question is Stet's own, and no way was found to skip it that kept their typing safe through a reload.

## Rules that always hold
Who may see and do what:
- A visitor sees only the sign-in form. People join by a director's invitation.
- An invitation can be accepted only if the director who sent its link has been an enabled director ever since.
- Only a director chooses the measures, the hotels and their managers, and opens or closes a month.
- Only a hotel's own manager enters its figures. A director can approve them or send them back, but can't change them.
- Only a director approves figures, and nobody approves a report that they sent any version of in that month.
- A manager sees a rival's figures and counts only after the director closes the month, and then only approved ones. Notes between a manager and the director are never shown to a rival.
- A person manages one hotel at a time.
- A manager who has no hotel in the league sees nothing of it.
- A server that's put online as the README describes never prints a link that sets someone's password.

Figures and months:
- A worked-out figure is always exactly what its saved counts give: top times multiplier, divided by bottom, rounded to the measure's precision with halves upward. Hotels are ranked, and tie, on that rounded figure.
- Figures that change have to be approved again. So do those whose counts or note change, or whose measure gets a new name, direction, unit or name for a count. The director's new approval is enough, and the manager needn't send them again.
- A figure is never sent for a measure whose meaning has changed since it was typed without one refusal, however the manager came back to the form. Unless something changes again, the next press sends any figures that fit.
- A director never approves figures, or closes a month, on the strength of a screen that's out of date.
- Any figure that a table shows, typed back in for the same typed measure, is saved as that same figure.
- Figures can only be entered or decided on while their month is open.
- A month closes only with at least two competing hotels, whether or not both reported. One that closed earlier with a single hotel stays as it is.
- A month closes with exactly the figures and counts that were approved.
- A closed month is final, even if a mistake was approved. It never changes, whatever happens later to the measures or the hotels.

Points:
- On each measure, last place earns 1 point and each place above it earns 1 more. The size of a lead earns nothing.
- Tied hotels split the points for their places equally.
- A missing figure ranks below every real one.
- Every measure hands out the same total.
- The improvement that a manager is shown really would gain points, and no smaller one would pass a rival on that measure.
- Had a hotel sent the advised count, it would have earned exactly the points and place promised, and no smaller change in that count would have passed a rival.
- On a worked-out measure, no advice or slider gives a figure below zero.
- Improvements and threats on different measures are compared as a percentage of the hotel's own figure.
- Advice comes from one month's table, and never from the season's.

Averages:
- An average is exactly what the approved figures of the month that it names give.
- An average earns nothing, and changes no hotel's points, place or advice.
- A manager is never shown an average of the open month.

Trying it out:
- The README's opening steps work exactly as written. On one machine with no mail relay, they lead from nothing to a closed month.

## Other rules
- One server holds one league, and one month is open at a time.
- A director can open any month that has begun (in UTC) and hasn't been closed, once there's a measure and two hotels. The page offers the last two years.
- The due date is only a reminder. Late figures are accepted until the month is closed.
- A decision on a hotel's figures is refused if, since the director's screen was drawn, the report or the measures have changed, or the hotel has been renamed or retired.
- The review keeps each hotel's name in sight, level with its buttons, however far it's scrolled sideways. At 768 pixels or less, each hotel has a card instead.
- A new status shows in the review at once, but moves no row until the director sorts again or reopens it. Until then, a hotel that has joined the list is ordered as "Not sent".
- Sending a report bars you from approving it until the month is closed or canceled, even if you only repeated figures that stood approved. You can still send it back. Of those who sent a report before senders were kept, only the last is barred.
- A manager's figures are refused once if, since they began typing, a measure has been added, removed or moved, or has a new name, direction or unit. So they are if it has been switched between typed and worked out, or is worked out and has a new multiplier, precision or name for a count. What they typed stays.
- That refusal also comes after Back, a link or a reload, and each tab answers for its own typing. Text that can't go back in its field is quoted in a notice, as all of a closed tab's is if the measures have changed in one of those ways. Figures that were sent before the change are the director's to approve again, and aren't refused.
- A figure that was typed for a measure which is then removed is dropped, with no choice offered.
- A month can't be closed while figures are in review, or if none are approved. Figures that were sent back and not corrected count as missing. It can be closed before its last day, after a warning.
- Closing a month deletes its notes and its unapproved figures. Canceling one deletes all that was sent, and it can be opened again.
- Each measure has a range and up to two decimal places. A typed figure that doesn't fit is refused, and never rounded. A worked-out one has to be in range before it's rounded. A report needs at least one figure.
- With a unit such as ",000", "5,000" is five thousand, as a table writes it, and "5 ,000" is 5.
- A measure is typed, or worked out from its own two counts with a multiplier of 1, 100 or 1,000. The suggested Occupancy and Complaints per 100 stays are worked out.
- A count is a whole number of up to a billion, and is read as a figure is, so 2,400 and 2400.0 are the same. The top is at least 0, and the bottom at least 1. Two blanks are a missing figure, and one blank is refused.
- A change to the measures or the hotels applies to the open month at once. Approved figures stay approved through a new range or precision, and when a measure is added, moved or removed. They're missing for one that's added. A measure can't be narrowed past a figure that has been sent, taken before any rounding.
- Switching a measure between typed and worked out, or changing a worked-out one's multiplier or precision, is refused while any report in the open month has a figure for it. That includes one that was sent back, and a retired hotel's.
- The month before's figure is shown beside a measure, unless that has since had a new name, direction, unit, multiplier or name for a count. A switch between typed and worked out doesn't hide it.
- A measure's average for a month is the mean of the competing hotels' approved figures, leaving out missing ones. Each hotel counts once, so a worked-out measure uses the rounded figures. It's rounded to the measure's precision, with halves going to the higher number, so -2.5 becomes -2.
- A closed month's table ends with each measure's average and its number of hotels, or a dash, however it's sorted. The provisional table has no such row.
- Sorting a month's table by a measure scrolls that heading wholly into view.
- The figures form shows the average of the month that "Last time" comes from, as that month's table has it, even to a hotel that had no figure then. Whatever hides last time's figure hides that average too, and no older month takes its place.
- The review shows the open month's average for each measure that has an approved figure, and the form's average for any other. A measure with no average shows nothing in either place.
- Hotels that are missing the same figure tie for last place. Hotels with the same total share a place, with no tie-break.
- If a rival is at a measure's limit, the advice is to draw level. Such advice comes after any that passes a rival, and advice about a missing figure comes last.
- A hotel that has counts is advised the smallest change in its top count that passes a rival, with the bottom unchanged, or else the smallest that draws level, or else nothing. Only counts that could be sent are considered. The figure that the count gives decides which point is nearest.
- A threat adds the smallest change for the worse in the hotel's own top count that would have cost it any points, if that could be sent. Those may be lost to a rival that's level at the measure's limit, whom the threat doesn't name. It reads "This would have cost points: complaints up 1, from 11 to 12", with "down" for a fall.
- The what-if slider moves a hotel's top count, among those that could be sent. A hotel with a missing figure is advised in figures, and its slider moves the figure.
- A worked-out measure whose whole range is below zero has no advice and no slider. On one whose range goes below zero, a rival that's level at zero is still named as a threat.
- A gap between two percentages is called percentage points.
- Percentages are compared exactly, and a figure of zero counts as the measure's smallest step. Of two that are equal, the one with more points at stake comes first.
- A rival that's level is the nearest threat, unless both are at the measure's limit. One that reported nothing isn't counted as a threat.
- Everyone in the league can open any hotel's advice, since it all follows from the table.
- A hotel may have several managers, who share its report.
- A director can move a manager, or demote another director, while a month is open, though that person remembers what they saw.
- An address that's already invited can't be invited again, in any mix of capitals, even once its link has expired. Withdrawing the invitation frees it.
- Disabling or demoting a director withdraws each of their invitations that hasn't been accepted, and restoring them revives none. An invitation belongs to whoever sent its latest link.
- The People screen names those whose invitations went that way, to every director, until they're invited again or a director dismisses the notice.
- An invitation that was saved before senders were kept is withdrawn when any director is disabled or demoted. Someone who is only invited as a director doesn't count as one.
- A hotel is retired, and never deleted. It keeps its closed months, and its managers lose sight of the league.
- In a season, a hotel earns nothing for a month that it didn't compete in.
