# Notes

## Rules that always hold
Who may see and do what:
- A visitor sees only the sign-in form. People join by a director's invitation, which can be accepted only if the director who sent its link has been an enabled director ever since.
- Only a director chooses the measures, the hotels and their managers, and opens or closes a month.
- Only a hotel's own manager enters its figures. A director can approve them or send them back, but can't change them.
- Nobody approves a report that they sent any version of, even one that only repeated approved figures, until its month is closed or canceled. They can still send it back. Of those who sent a report before senders were kept, only the last is barred.
- A manager sees a rival's figures and counts only after the director closes the month, and then only approved ones. So a manager is never shown an average of the open month. Notes between a manager and the director are never shown to a rival.
- A person manages one hotel at a time. A manager who has no hotel in the league sees nothing of it.
- A server that's put online as README.md describes never prints a link that sets someone's password.

Figures and months:
- Figures can only be entered or decided on while their month is open.
- A worked-out figure is always exactly what its saved counts give: top times multiplier, divided by bottom, rounded to the measure's precision with halves upward. Hotels are ranked, and tie, on that rounded figure.
- Any figure that a table shows, typed back in for the same typed measure, is saved as that same figure.
- A form is refused once if the measures have changed since its manager began typing, however they came back to it, and each tab answers for its own typing.
  - A change is a measure that's added, removed, moved, switched between typed and worked out, or given a new name, direction or unit. For a worked-out measure, so is a new multiplier, precision or name for a count.
  - What was typed stays, except that a removed measure's figure is dropped with no choice offered. Text that can't go back in its field is quoted in a notice, as all of a closed tab's is after such a change.
  - Unless something changes again, the next press sends any figures that fit. The exception is a figure that was typed for a newly added measure before the first press, for which the manager first chooses "Keep mine" or "Use theirs".
- Figures have to be approved again if they, their counts or their note change, or if their measure gets a new name, direction, unit or name for a count. The manager isn't refused for that, and needn't send them again.
- A director never decides on figures, or closes a month, on the strength of a screen that's out of date. A decision is refused if the report or the measures have changed since the screen was drawn, or the hotel has been renamed or retired.
- A month closes only with at least two competing hotels, whether or not both reported, and with exactly the figures and counts that were approved.
- A closed month is final, even if a mistake was approved. It never changes, whatever happens later to the measures or the hotels.

Points, advice and averages:
- On each measure, last place earns 1 point and each place above it earns 1 more. The size of a lead earns nothing.
- Tied hotels split the points for their places equally, and a missing figure ranks below every real one. So every measure hands out the same total.
- Had a hotel sent the figure or count that it's advised, it would have earned exactly the points and place promised, and no smaller change would have passed a rival on that measure.
- On a worked-out measure, no advice or slider gives a figure below zero.
- Improvements and threats on different measures are compared as a percentage of the hotel's own figure.
- Advice comes from one month's table, and never from the season's.
- An average is exactly what the approved figures of the month that it names give. It changes no hotel's points, place or advice.

Trying it out:
- README.md's example works exactly as written. On one machine with no mail relay, it leads from nothing to a closed month.

## Other rules
Months:
- One server holds one league, and one month is open at a time.
- A director can open any month that has begun (in UTC) and hasn't been closed, once there's a measure and two hotels. The page offers the last two years.
- The due date is only a reminder. Late figures are accepted until the month is closed.
- A month can't be closed if no figures are approved. It can be closed before its last day, after a warning. Figures that were sent back and not corrected count as missing.
- Closing a month deletes its notes and its unapproved figures. Canceling one deletes all that was sent, and it can be opened again.

Figures and measures:
- Each measure has a range and up to two decimal places. A typed figure that doesn't fit is refused, and never rounded. A report needs at least one figure.
- With a unit such as ",000", "5,000" is five thousand, as a table writes it, and "5 ,000" is 5.
- A count is a whole number of up to a billion, and is read as a figure is, so 2,400 and 2400.0 are the same. The top is at least 0, and the bottom at least 1. Two blanks are a missing figure, and one blank is refused.
- A change to the measures or the hotels applies to the open month at once. Approved figures stay approved through a new range or precision, and when a measure is added, moved or removed.
- A measure can't be narrowed past a figure that has been sent, taken before any rounding. While any report in the open month has a figure for it, it can't be switched between typed and worked out, and a worked-out one can't get a new multiplier or precision. That includes a report that was sent back, and a retired hotel's.

Last time, and averages:
- A hotel's figure from the month before is shown beside a measure, unless that has since had a new name, direction, unit, multiplier or name for a count. A switch between typed and worked out doesn't hide it.
- That month's average is shown as its table has it, even to a hotel that had no figure then. Whatever hides last time's figure hides the average too, and no older month takes its place. The form and the review show nothing for a measure that has no average.
- A worked-out measure's average is the mean of the hotels' rounded figures.

The review and the tables:
- The review keeps each hotel's name in sight, level with its buttons, however far it's scrolled sideways. At 768 pixels or less, each hotel has a card instead.
- A new status shows in the review at once, but moves no row until the director sorts again or reopens it. Until then, a hotel that has joined the list is ordered as "Not sent".
- A closed month's table ends with each measure's average and its number of hotels, or a dash, however it's sorted. The provisional table has no such row.
- Sorting a month's table by a measure scrolls that heading wholly into view.
- Hotels that are missing the same figure tie for last place.
- In a season, a hotel earns nothing for a month that it didn't compete in.

Advice:
- Everyone in the league can open any hotel's advice, since it all follows from the table.
- Advice and sliders consider only counts that could be sent. A worked-out measure whose whole range is below zero has no advice and no slider.
- When gaps are compared as percentages, a figure of zero counts as the measure's smallest step. Of two that are equal, the one with more points at stake comes first.
- A rival that's level is the nearest threat, unless both are at the limit of the measure's range. For that, a worked-out measure's range doesn't stop at zero.
- A threat's warning about the hotel's own count reads "This would have cost points: complaints up 1, from 11 to 12", with "down" for a fall. Those points may be lost to a rival that's level at the measure's limit, whom the threat doesn't name.
- A gap between two percentages is called percentage points.

People and hotels:
- A hotel may have several managers, who share its report.
- A director can move a manager, or demote another director, while a month is open, though that person remembers what they saw.
- An address that's already invited can't be invited again, in any mix of capitals, even once its link has expired. Withdrawing the invitation frees it.
- An invitation belongs to whoever sent its latest link, and restoring a director revives none that were withdrawn. One that was saved before senders were kept is withdrawn when any director is disabled or demoted. Someone who is only invited as a director doesn't count as one.
- The People screen tells every director whose invitations were withdrawn with their sender, until those people are invited again or a director dismisses the notice.
- A hotel is retired, and never deleted. It keeps its closed months, and its managers lose sight of the league.
