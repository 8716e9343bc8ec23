# Hotel Category League

A league for a region's budget hotels. The director chooses the measures, managers send monthly figures or the counts behind them, and the director approves them and closes the month. Hotels earn points for their rank on each measure. Each manager then sees the table, the smallest improvement that would pass a rival, and where they're closest to being caught. Sliders replay the month with other figures, and a season's table adds up the year.

    stet build
    SMTP=log ADMIN_EMAIL=you@example.com ADMIN_PASSWORD=a-long-password tmp/main

Open http://127.0.0.1:8080 and sign in as that director. The first screen leads you through choosing measures, adding hotels and inviting their managers. Directors can demote or disable each other, which withdraws that person's unaccepted invitations.

SMTP=log prints each mail in the terminal instead of sending it, so you need no mail relay. For an invitation or a password reset, open the link that's printed between quotes, on a line marked `mail:`. Use a private window for a manager, and you'll stay signed in as the director. If you haven't used a reset link, asking again within ten minutes doesn't print another.

`stet test` runs the tests, which need Node 22.15 or later and Chromium. `stet test --thorough --scripts` also follows the steps above on the built server, as far as a closed month.

NOTES.md has the league's rules. share/ has the scoring and the advice, src/ is the server, and site/ is the page. Start reading at share/points.stet, src/rules.stet and src/access.stet.

## Which point is nearest
Measures have different units, so improvements and threats on different measures are compared as a percentage of the hotel's own figure. Raising occupancy from 80.0% to 80.8% is a change of 1%, so it's nearer than cutting complaints from 2.0 to 1.9, which is 5%.

That rule has a limit. A measure with small figures, such as complaints, is seldom named as the nearest point, since even its smallest step is a large share of the figure. The advice for each measure is still shown beside that measure's result.

## Figures from counts
A measure can be worked out from two counts that the director names, as the suggested Occupancy and Complaints per 100 stays are. Its figure is the top count times 1, 100 or 1,000, divided by the bottom count, and rounded with halves upward. To switch a typed measure, edit it before anyone has sent a figure for it in the open month.

The director reviews the counts, and they're on each hotel's scorecard once the month closes. Advice and the slider then change the top count, as in "complaints: 1 fewer, 7 instead of 8", and show the figure that this really gives. That figure also decides which point is nearest.

A hotel that sent no counts is advised a figure, and its slider moves the figure. Neither goes below zero, whatever the range says. That advice has a limit. The league doesn't know the hotel's bottom count, with which the figure may be impossible to hit exactly. And since a count is at most a billion, a figure over ten million may be one that no counts give, as 999,999,999.99 is with a multiplier of 1.

## League averages
A measure's average is the mean of the competing hotels' approved figures, each counted once, and it earns no points. It's at the foot of each closed month's table, on the director's review and on the figures form.

The review uses the open month as soon as that has an approved figure for the measure. The form always uses the month that "Last time" comes from, because the open month's average would give away rivals' figures before it closes.

## The order of tied hotels
Hotels that share a place are listed alphabetically, ignoring capitals and accents, and Inn 2 comes before Inn 10. That goes for every closed month too.

Some letters can't be put in their own language's order. Å, Ä, Ö, Ø and Ñ go with A, O and N, and Æ, Œ and ß count as AE, OE and SS. Þ and a few rare Latin letters, such as Ƿ and Ȝ, come after Z. So do other scripts, such as Greek, Cyrillic and Chinese, which keep roughly to Unicode's order.

## Typing a figure
A figure can be typed as the tables write it, with or without its unit, as in £1,234.50, 1234.5 or -£3.00.

Decimals take a point. A comma only ever separates thousands, so 1,500 is always fifteen hundred, even if one and a half was meant. It has to follow one to three digits that don't begin with 0, with groups of exactly three after it, before any point. Any other comma is refused, as in 8,5 or 0,085. Counts take commas in the same way.

## What's proved and what's tested
The proofs cover what the server saves and replies, in calls that finish without a panic. They don't cover the page, and they take Stet's store and sign-in on trust. They also take each person's role as given: that only a director can make someone a director is only tested. Two of the bugs in REVIEWS.md are still open: a very large league can't cancel a month, and a doubled space gets past the check for a duplicate name.

**Points and tables are proved,** for any figures:
- Each measure hands out the same total, tied hotels split their places' points equally, a better figure earns more, and a missing one ranks last.
- A month's table lists each hotel once, with its own figures, their points and the sum of those. More points place higher, and equal points share a place.
- A season has just its year's closed months and the hotels that competed in them. A hotel's total is what it earned in those months, and places follow the totals.
- In both tables, hotels that share a place are listed in the order of their names' sorting keys. That those keys ignore capitals and accents is only tested.
- A table or advice comes from what was saved when its month closed, and from no other month.

**Working a figure out is proved.** If two counts' exact result is in the measure's range, the figure is that result rounded to the measure's precision, halves upward. Otherwise they give no figure.

**Averages are proved,** for any figures:
- An average is the mean of a measure's figures in the month that it names, leaving out missing ones, and it says how many there are. It's rounded to the precision that the measure had then, with halves going to the higher number. If the figures fit that precision, it's never above them all or below them all.
- A closed month's table has an average for each measure that has a figure, and for no other.
- Any average on the form comes from a closed month. So does any on the review, until a competing hotel has an approved figure for that measure. The review then has the open month's.
- Which closed month the form and the review use, and whether they show its average, are only tested.

**Advice is proved,** for any month that passes the checks made on every close, which are listed below:
- A hotel is advised on each measure where it could gain points. The advice does gain points, and fits the measure's range and precision.
- On a worked-out measure, the advised figure is never below zero, and if it's no more than ten million, there are counts that give it.
- A hotel that has counts is advised a new top count, with the same bottom count, and is told the figure that this really gives. Any other is advised a figure.
- The advice is the smallest change that passes a rival. If nothing could pass one, it's the smallest that draws level.
- It names just the rivals that it passes or draws level with. With that figure, the table would give just the points and the place that it promises.
- There's a threat on each measure where a rival that reported could take points by improving. It names the nearest such rivals, which may be level, and just the points that the hotel would lose if they passed it, or caught it at the measure's limit.
- If the hotel has counts, that threat also gives the smallest change in its top count that would have cost it points, if such a count could be sent. A measure with no threat gives no such warning, even where a slip would cost points, as when all who reported had no complaints.
- Threats are listed nearest first, by the gap as an exact percentage of the hotel's own figure. So are improvements, except that those which only draw level come later, and missing figures last.

**Proved for every change that the server can make:**
- Only a director changes the measures, the hotels or who manages them, opens or closes a month, or approves figures or sends them back.
- Only a hotel's own manager enters its figures, their counts or their note, and only while a month is open.
- Figures, their counts and their note are approved as they were sent, by a director who isn't recorded as one of the report's senders. If any of those change, the approval ends. So it does if a figure's measure gets a new name, direction, unit or name for a count.
- Nobody is dropped from a report's senders while its month is open.
- A month is published only when a director closes it. That takes at least two competing hotels, with none of their figures still in review.
- A closed month never changes. It holds the measures, each competing hotel's name and town, and exactly their approved figures and counts for those measures.

**Proved for the calls that the server has today,** so a new call needs a claim of its own:
- Sending a report puts the sender among its senders, even if it only repeats figures that stand approved.
- A director's page sends what it showed along with each decision. Approving or sending back is refused if any of that is out of date: the month, the measures, the hotel's name, whether it's retired, or the report's figures, counts, note or status. Closing is refused unless what it would publish is what the page showed.
- No reply or refusal to a manager depends on a rival's open report: its figures, its counts, its notes, or whether it has been sent, approved or sent back. That covers the seven calls listed in src/privacy.stet, and not how long they take. Sending, approving and sending back change nothing in the league but that one report.
- The one function which gives out a saved report does so only to a director or that hotel's manager.
- A manager with no hotel in the league is refused tables, seasons, advice and reports.

**Checked on every close, and not proved:** that the month's figures fit their measures and are what their counts give, and that it lists no measure twice.

**Checked on every change, and not proved:**
- Each worked-out figure in the open month is what its saved counts give, and no other figure has counts.
- Only a director sets someone else's name, and never in place of one that they have.
- The recorded sender of each unaccepted invitation is an enabled director.

**Only tested:**
- That a valid request is accepted, and that visitors and managers are refused a director's calls.
- That the remaining routes give a rival no hint of a report. Those tests compare every route's replies with and without a sending, an approval or a sending back, and after a close with other notes and unapproved figures.
- That each link is recorded under its sender and stops working when it's withdrawn, what happens to invitations whose sender isn't known, and refusing to invite an address twice.
- Reading a typed figure or count, including any figure that a table shows, deciding whether a typed figure fits, and saving each under its own measure.
- Refusing to switch a measure, or to change its multiplier, precision or range, when that clashes with what has been sent.
- Refusing to cancel a month or save a form from a screen that's out of date.
- Refusing figures once if the measures changed after they were typed, and sending them at the next press. After Back, a link or a reload it's the page that refuses, since the server can't know when they were typed.
- That a month can still be closed after its measures and hotels have changed, and that no approval ends needlessly.
- Which month or season is shown by default, which month's figures and averages are shown as last time's, when a change to a measure hides such an average, the places gained since then, a season's names and monthly columns, and the order of advice that ties.
- Races, crashes and lost replies, accounts, and that a server which is online prints no link that sets a password.
- Everything that the page shows, including the sliders and where they stop, the order of the review's rows, and that it tells the server truly what it showed.

## Stet's parts
The page uses the starter's look, data_table, sortable, dialog, menus, tabs, toasts, tooltips, avatar and icons. It leaves out combobox, since a region's hotels and months fit a plain select, and data_table's grid, since a manager fills in just one row and a director mustn't edit any.

## Putting it online
Stet's pages are experimental, and `stet doc KNOWN.pages` lists their known bugs.

For a hosting service, run `stet release --verify --target x86_64-linux-gnu` and then `stet deploy docker`, which adds a Dockerfile and out/backup. Ship everything in out/, and give it these settings. `stet doc DEPLOY BACKUPS` has the rest.
- HOST=0.0.0.0 serves other machines, and PORT is 8080 by default. HOSTS lists the names that people call it by, separated by commas, such as notes.example.com or a router's nas.lan or nas.fritz.box. The server refuses any other, apart from an address or a local name such as localhost.
- STET_BEHIND_PROXY=https says that a proxy in front of it handles TLS. With no proxy, as on a local network, set it to `none`. Passwords and cookies then travel unencrypted.
- DATA is the folder that it saves in, which has to be on a disk that lasts. After the first start, set DATA_THERE=1, so that it won't start empty if that disk is missing. Back it up with `out/backup --from FOLDER --to NEW_FOLDER`, and never with cp.
- Back up before an upgrade, since an earlier release refuses data that has a field which it doesn't know.
- ADMIN_EMAIL and ADMIN_PASSWORD add a director. Use an address that's yours, since its mail can reset the password. If no director can sign in, a new address adds another.
- SMTP is the mail relay's HOST:PORT, and SMTP_LOGIN is user:password@HOST if it needs a login. MAIL_FROM is the sender's address, and SITE_URL is where a mail's links lead. Invitations and password resets are refused until SMTP, MAIL_FROM and SITE_URL are all set. They're refused with SMTP=log too, once the server is online, since whoever reads the log could use the links.
