# Hotel Category League

A league for a region's budget hotels. The director chooses the measures, managers send monthly figures, and the director approves them and closes the month. Hotels earn points for their rank on each measure. Each manager then sees the table, the smallest improvement that would pass a rival, and where they're closest to being caught. Sliders replay the month with other figures, and a season's table adds up the year.

    stet build
    SMTP=log ADMIN_EMAIL=you@example.com ADMIN_PASSWORD=a-long-password tmp/main

Open http://127.0.0.1:8080 and sign in as that director. The first screen leads you through choosing measures, adding hotels and inviting their managers. Directors can demote or disable each other.

SMTP=log prints each mail in the terminal instead of sending it, so you need no mail relay. For an invitation or a password reset, open the link that's printed between quotes, on a line marked `mail:`. Use a private window for a manager, and you'll stay signed in as the director. If you haven't used a reset link, asking again within ten minutes doesn't print another.

`stet test` runs the tests, which need Node 22.15 or later and Chromium. `stet test --thorough --scripts` also follows the steps above on the built server, as far as a closed month.

NOTES.md has the league's rules. share/ has the scoring and the advice, src/ is the server, and site/ is the page. Start reading at share/points.stet, src/rules.stet and src/access.stet.

## Which point is nearest
Measures have different units, so improvements and threats on different measures are compared as a percentage of the hotel's own figure. Raising occupancy from 80.0% to 80.8% is a change of 1%, so it's nearer than cutting complaints from 2.0 to 1.9, which is 5%.

That rule has a limit. A measure with small figures, such as complaints, is seldom named as the nearest point, since even its smallest step is a large share of the figure. The advice for each measure is still shown beside that measure's result.

## What's proved and what's tested
Proved, for one measure and any figures:
- It hands out the same total, tied hotels split their places' points equally, a better figure earns more, and a missing one ranks last.
- The target that's suggested can be reported and gains points. If any figure would pass a rival then the target does, and no smaller improvement would.
- No rival with a worse figure is closer behind than the one that's picked as the threat.

Proved for every change that the server can make, taking Stet's store and sign-in on trust:
- Only a director changes the measures, the hotels or who manages them, or opens or closes a month.
- Only a hotel's own manager enters its figures, and only while a month is open.
- Figures are approved as they were sent, by a director who didn't send them.
- A month is published only when a director closes it, and never changes afterward.

It's also proved that the one function which gives out a saved report does so only to a director or that hotel's manager. That a month closes with exactly the approved figures is checked on every close, and isn't proved.

Only tested: adding points up into tables and seasons, choosing the nearest of the measures, the points and rivals that the advice names, refusing calls from a screen that's out of date, keeping outsiders from closed months, that no reply gives a rival any hint of the open month's figures, crashes and lost replies, accounts, that a server which is online prints no link that sets a password, and everything that the page shows.

## Stet's parts
The page uses the starter's look, data_table, sortable, dialog, menus, tabs, toasts, tooltips, avatar and icons. It leaves out combobox, since a region's hotels and months fit a plain select, and data_table's grid, since a manager fills in just one row and a director mustn't edit any.

## Putting it online
Stet's pages are experimental, and `stet doc KNOWN.pages` lists their known bugs.

For a hosting service, run `stet release --verify --target x86_64-linux-gnu` and then `stet deploy docker`, which adds a Dockerfile and out/backup. Ship everything in out/, and give it these settings. `stet doc DEPLOY BACKUPS` has the rest.
- HOST=0.0.0.0 serves other machines, and PORT is 8080 by default. HOSTS lists the names that people call it by, separated by commas, such as notes.example.com or a router's nas.lan or nas.fritz.box. The server refuses any other, apart from an address or a local name such as localhost.
- STET_BEHIND_PROXY=https says that a proxy in front of it handles TLS. With no proxy, as on a local network, set it to `none`. Passwords and cookies then travel unencrypted.
- DATA is the folder that it saves in, which has to be on a disk that lasts. After the first start, set DATA_THERE=1, so that it won't start empty if that disk is missing. Back it up with `out/backup --from FOLDER --to NEW_FOLDER`, and never with cp.
- ADMIN_EMAIL and ADMIN_PASSWORD add a director. Use an address that's yours, since its mail can reset the password. If no director can sign in, a new address adds another.
- SMTP is the mail relay's HOST:PORT, and SMTP_LOGIN is user:password@HOST if it needs a login. MAIL_FROM is the sender's address, and SITE_URL is where a mail's links lead. Invitations and password resets are refused until SMTP, MAIL_FROM and SITE_URL are all set. They're refused with SMTP=log too, once the server is online, since whoever reads the log could use the links.
