# Hotel Category League

This is a web app in which a region's budget hotels compete each month. A regional director chooses the measures, such as occupancy or complaints, and each hotel's manager sends in its figures. Hotels earn points for their rank on each measure, so a huge lead in one buys nothing extra. Each manager then sees the table, the smallest improvement that would pass a rival, and where they're closest to being caught.

## Try it
This example takes two hotels from an empty league to a closed month. Build the server and start it.

    stet build
    SMTP=log ADMIN_EMAIL=you@example.com ADMIN_PASSWORD=a-long-password tmp/main

Open http://127.0.0.1:8080 and sign in with that address and password, which makes you the director. SMTP=log prints each mail in the terminal instead of sending it, so you need no mail relay.

1. On Measures, press the suggestions "Occupancy" and "Room turnaround".
2. On Hotels, use "Add a hotel" to add Abbey and Bridge, both in Leeds.
3. On People, use "Invite someone" to invite Ann (ann@example.com) to Abbey, and Bo (bo@example.com) to Bridge. For each, the terminal prints a link between quotes, on a line marked `mail:`.
4. On Review, press "Open the month". The form has already chosen last month.
5. Open Ann's link in a private window, so that you stay signed in as the director. Set a password, press "Sign in with it", and sign in as Ann. On Figures, type Abbey's row from the table below, and press "Send for approval". Then do the same with Bo's link and Bridge's row.

   | Hotel | room nights sold | room nights available | Room turnaround |
   |-|-|-|-|
   | Abbey | 800 | 1,000 | 30 |
   | Bridge | 807 | 1,000 | 30 |

6. Go back to the director's window. On Review, press "Approve" for each hotel. Then press the button that closes the month, and "Close and publish".

The league table appears. Bridge earns 2 points for the better occupancy, and Abbey earns 1. They tie on turnaround, so each earns 1½ there.

| Place | Hotel | Points | Occupancy | Room turnaround |
|-|-|-|-|-|
| 1 | Bridge | 3½ | 80.7% | 30 min |
| 2 | Abbey | 2½ | 80.0% | 30 min |

Press Abbey's name to see the page that Ann now starts on. It gives her nearest point to gain, which is on Occupancy.

> room nights sold: 8 more, 808 instead of 800. That gives 80.8%, which passes Bridge.
>
> Worth 1 point, and 1st place overall

## Running a month
A director sets up the measures, the hotels and their managers once, and can change them at any time. Directors can also demote or disable each other, which withdraws that person's unaccepted invitations. Each month then goes like this.

1. The director opens the month on Review, and gives it a due date.
2. Each manager sends their figures on Figures, with a note if they like. They can correct them until the month closes, and no rival sees them before then.
3. The director approves each report, or sends it back with a reason. A report that changes has to be approved again.
4. The director closes the month, which publishes the approved figures and can't be undone. A month that was opened by mistake can be canceled under "Month options".
5. Everyone reads the result on Table, and each manager finds their advice on My hotel, where sliders replay the month with other figures. Season adds up the year's closed months.

## How points are earned
On each measure, last place earns 1 point, and each place above it earns 1 more. So with five hotels, first place earns 5 points and second earns 4. Hotels that tie split their places' points equally, so two that tie for first would earn 4½ each. A missing figure ranks last.

A hotel's total is the sum of its points on all the measures. Hotels with the same total share a place, and are listed alphabetically in every month. That order ignores capitals and accents, and puts Inn 2 before Inn 10.

## Entering figures
A figure can be typed as the tables write it, with or without its unit, as in £1,234.50, 1234.5 or -£3.00. Decimals take a point, and a comma only separates thousands. It has to follow one to three digits that don't begin with 0, with groups of exactly three after it, before any point. Any other comma is refused, as in 8,5 or 0,085.

A measure can instead be worked out from two counts that the director names, as the suggested Occupancy and Complaints per 100 stays are. Its figure is the top count times 1, 100 or 1,000, divided by the bottom count, and rounded with halves upward. Counts take commas as figures do. The director reviews them, and they're on each hotel's page once the month closes. To switch a typed measure to counts, edit it before anyone has sent a figure for it in the open month.

## Advice and averages
Measures have different units, so improvements and threats on different measures are compared as a percentage of the hotel's own figure. Raising occupancy from 80.0% to 80.8% is a change of 1%, so it's nearer than cutting complaints from 2.0 to 1.9, which is 5%.

For a hotel that sent counts, the advice and the slider change the top count, and show the figure that this really gives. That figure decides which point is nearest. A hotel that sent no counts is advised a figure, and its slider moves the figure. On a worked-out measure, neither goes below zero, whatever the range says.

A measure's average is the mean of the competing hotels' approved figures, each counted once, and it earns no points. It's at the foot of each closed month's table, on the figures form and on the director's review. The form always uses the month that "Last time" comes from, because the open month's average would give away rivals' figures. The review does too, until the open month has an approved figure for that measure.

## Limits
These affect a month.
- A league as large as 500 hotels with 10 measures can't cancel a month.
- A hotel that's retired while a month is open drops out of it, even with approved figures.
- A manager isn't told of a measure that's added after their approval. The director is warned on closing.
- If the measures change while a manager is typing, their form is refused once, and the next press sends it. But if they had already filled in a newly added measure, they first have to choose "Keep mine" or "Use theirs", and "Use theirs" clears that figure.
- A comma is never a decimal point, so 1,500 is always fifteen hundred, even if one and a half was meant.

These affect advice.
- A measure with small figures, such as complaints, is seldom named as the nearest point, since even its smallest step is a large share of the figure. Its advice is still shown beside its result.
- A hotel that sent no counts may be advised a figure that its own bottom count can't give exactly, since the league doesn't know that count. A count is at most a billion, so a figure over ten million may be one that no counts give, as 999,999,999.99 is with a multiplier of 1.
- A measure with no threat gives no warning, even where a slip would cost points, as when all who reported had no complaints.

These affect names and mail.
- Two hotels or measures can have names that differ only in the spaces between their words.
- Some letters can't be put in their own language's order. Å, Ä, Ö, Ø and Ñ go with A, O and N, and Æ, Œ and ß count as AE, OE and SS. Þ and a few rare Latin letters, such as Ƿ and Ȝ, come after Z. So do other scripts, such as Greek, Cyrillic and Chinese, which keep roughly to Unicode's order.
- An invitation that couldn't be delivered still shows as "Invited".
- While a link to reset a password is unused, asking again within ten minutes doesn't send or print another.

Stet's pages are also experimental, and `stet doc KNOWN.pages` lists their known bugs.

## What's proved and what's tested
A rule that's proved holds for every input, while one that's tested has only been tried on some. The proofs cover what the server saves and replies, in calls that finish without a panic. They don't cover the page, and they take Stet's store and sign-in on trust. They also take each person's role as given, so it's only tested that nobody but a director can make someone a director.

**Points and tables are proved,** for any figures:
- Each measure hands out the same total, tied hotels split their places' points equally, a better figure earns more, and a missing one ranks last.
- A month's table lists each hotel once, with its own figures, their points and the sum of those. More points place higher, and equal points share a place.
- A season has just its year's closed months and the hotels that competed in them. A hotel's total is what it earned in those months, and places follow the totals.
- In both tables, hotels that share a place are listed in the order of their names' sorting keys. That those keys ignore capitals and accents is only tested.
- A table or advice comes from what was saved when its month closed, and from no other month.

**Working a figure out is proved.** If two counts' exact result is in the measure's range, the figure is that result rounded to the measure's precision, halves upward. Otherwise they give no figure.

**Averages are proved,** for any figures:
- An average is the mean of a measure's figures in the month that it names, leaving out missing ones, and it says how many there are. It's rounded to the precision that the measure had then, with halves going to the higher number. If the figures fit that precision, it's never above them all or below them all.
- A closed month's table has an average for each measure that has a figure, and for no other.
- Any average on the form comes from a closed month. So does any on the review, until a competing hotel has an approved figure for that measure. The review then has the open month's.
- Which closed month the form and the review use, and whether they show its average, are only tested.

**Advice is proved,** for any month that passes the checks made on every close, which are listed below:
- A hotel is advised on each measure where it could gain points. The advice does gain points, and fits the measure's range and precision.
- On a worked-out measure, the advised figure is never below zero, and if it's no more than ten million, there are counts that give it.
- A hotel that has counts is advised a new top count, with the same bottom count, and is told the figure that this really gives. Any other is advised a figure.
- The advice is the smallest change that passes a rival. If nothing could pass one, it's the smallest that draws level.
- It names just the rivals that it passes or draws level with. With that figure, the table would give just the points and the place that it promises.
- There's a threat on each measure where a rival that reported could take points by improving. It names the nearest such rivals, which may be level, and just the points that the hotel would lose if they passed it, or caught it at the measure's limit.
- If the hotel has counts, that threat also gives the smallest change in its top count that would have cost it points, if such a count could be sent.
- Threats are listed nearest first, by the gap as an exact percentage of the hotel's own figure. So are improvements, except that those which only draw level come later, and missing figures last.

**These rules are proved for every change that the server can make:**
- Only a director changes the measures, the hotels or who manages them, opens or closes a month, or approves figures or sends them back.
- Only a hotel's own manager enters its figures, their counts or their note, and only while a month is open.
- Figures, their counts and their note are approved as they were sent, by a director who isn't recorded as one of the report's senders. If any of those change, the approval ends. So it does if a figure's measure gets a new name, direction, unit or name for a count.
- Nobody is dropped from a report's senders while its month is open.
- A month is published only when a director closes it. That takes at least two competing hotels, with none of their figures still in review.
- A closed month never changes. It holds the measures, each competing hotel's name and town, and exactly their approved figures and counts for those measures.

**These are proved for the calls that the server has today,** so a new call needs a claim of its own:
- Sending a report puts the sender among its senders, even if it only repeats figures that stand approved.
- A director's page sends what it showed along with each decision. Approving or sending back is refused if any of that is out of date: the month, the measures, the hotel's name, whether it's retired, or the report's figures, counts, note or status. Closing is refused unless what it would publish is what the page showed.
- No reply or refusal to a manager depends on a rival's open report: its figures, its counts, its notes, or whether it has been sent, approved or sent back. That covers the seven calls listed in src/privacy.stet, and not how long they take. Sending, approving and sending back change nothing in the league but that one report.
- The one function which gives out a saved report does so only to a director or that hotel's manager.
- A manager with no hotel in the league is refused tables, seasons, advice and reports.

**This is checked on every close, and isn't proved.** The month's figures have to fit their measures and be what their counts give, and no measure may be listed twice.

**These are checked on every change, and aren't proved:**
- Each worked-out figure in the open month is what its saved counts give, and no other figure has counts.
- Only a director sets someone else's name, and never in place of one that they have.
- The recorded sender of each unaccepted invitation is an enabled director.

**The rest is only tested:**
- A valid request is accepted, and visitors and managers are refused a director's calls.
- The remaining routes give a rival no hint of a report. Those tests compare every route's replies with and without a sending, an approval or a sending back, and after a close with other notes and unapproved figures.
- Each invitation's link is recorded under its sender and stops working when it's withdrawn, even if its sender isn't known. An address can't be invited twice.
- A typed figure or count is read correctly, including any figure that a table shows. It's refused unless it fits, and is saved under its own measure.
- A measure can't be switched, or given a new multiplier, precision or range, if that clashes with what has been sent.
- A month isn't canceled, and a form isn't saved, from a screen that's out of date.
- Figures are refused once if the measures changed after they were typed, and the next press sends them, with the exception under Limits.
- A month can still be closed after its measures and hotels have changed, and no approval ends needlessly.
- The right month or season is shown by default. Last time's figures and averages come from the right month, and are hidden by just the right changes to a measure.
- The places gained since last time are right, and so are a season's names and monthly columns, and the order of advice that ties.
- The server copes with races, crashes and lost replies. Accounts work, and a server that's online prints no link that sets a password.
- The page shows what it should, including the sliders and where they stop, and the order of the review's rows. It tells the server truly what it showed.

## Working on it
share/ has the scoring and the advice, src/ is the server, and site/ is the page. Start reading at share/points.stet, src/rules.stet and src/access.stet. NOTES.md has the rules that must always hold and the finer ones that this page leaves out, and AGENTS.md says how the code is kept.

`stet prove` checks the proofs. `stet test` runs the tests, which need Node 22.15 or later and Chromium, and one of them clicks through the example above. `stet test --thorough --scripts` also runs that example on the built server.

The page uses the starter's look, data_table, sortable, dialog, menus, tabs, toasts, tooltips, avatar and icons. It leaves out combobox, since a region's hotels and months fit a plain select, and data_table's grid, since a manager fills in just one row and a director mustn't edit any.

## Putting it online
For a hosting service, run `stet release --verify --target x86_64-linux-gnu` and then `stet deploy docker`, which adds a Dockerfile and out/backup. Ship everything in out/, and give it these settings. `stet doc DEPLOY BACKUPS` has the rest.
- HOST=0.0.0.0 serves other machines, and PORT is 8080 by default. HOSTS lists the names that people call it by, separated by commas, such as notes.example.com or a router's nas.lan or nas.fritz.box. The server refuses any other, apart from an address or a local name such as localhost.
- STET_BEHIND_PROXY=https says that a proxy in front of it handles TLS. With no proxy, as on a local network, set it to `none`. Passwords and cookies then travel unencrypted.
- DATA is the folder that it saves in, which has to be on a disk that lasts. After the first start, set DATA_THERE=1, so that it won't start empty if that disk is missing. Back it up with `out/backup --from FOLDER --to NEW_FOLDER`, and never with cp.
- Back up before an upgrade, since an earlier release refuses data that has a field which it doesn't know.
- ADMIN_EMAIL and ADMIN_PASSWORD add a director. Use an address that's yours, since its mail can reset the password. If no director can sign in, a new address adds another.
- SMTP is the mail relay's HOST:PORT, and SMTP_LOGIN is user:password@HOST if it needs a login. MAIL_FROM is the sender's address, and SITE_URL is where a mail's links lead. Invitations and password resets are refused until SMTP, MAIL_FROM and SITE_URL are all set. They're refused with SMTP=log too, once the server is online, since whoever reads the log could use the links.
