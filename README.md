# Change It Before It Fails

Engineers on sister ships report each spare part's running hours when it comes out, and whether it had failed. The app draws those lives as bars. The fleet superintendent drags a replacement interval across them, sees the breakdowns that it would have prevented and the good hours that it would have thrown away, and publishes one for the fleet. If a later breakdown gets past that interval, the part is flagged for review.

## Starting it
    ADMIN_EMAIL=you@example.com ADMIN_PASSWORD=a-long-password stet run --watch

Open http://127.0.0.1:8081 and sign in with those, as the superintendent. Add ships, list a part, and invite an engineer to a ship from People. The invitation's link is printed in the terminal. An engineer can report one removal at a time, or paste a history from a spreadsheet. /example has a replay to try with no account.

Anyone can create an account, but sees nothing of the fleet until a superintendent lets them in. Superintendents can demote or disable each other. NOTES.md has the rules, and the questions that the brief left open.

## What's proved, and what's tested
`stet prove` proves these for any lives and any interval:
- A failure is counted as prevented exactly when it came after the interval. A sound part is counted as unknown exactly when it came out before it.
- The hours thrown away are the hours run past the interval. A replay loses no life, breakdown or hour, and makes none up.
- A longer interval never prevents more, throws away more, or leaves fewer unknown.

It proves these for every mutation, and they're also checked as each change is saved:
- A ship's reports are changed only by an engineer who is aboard it, and are added only for parts that it carries.
- Only a superintendent publishes an interval, in their own name, and it's never changed or removed afterward.
- Only a superintendent changes the ships, the parts and who is aboard. They do choose whom to post, so this doesn't stop one from posting a second account of their own.
- No ship or part that has reports is removed.

These are checked as each change is saved, and tested, but not proved: no removal is dated in the future or reported twice, a part lists only ships that exist, and nobody publishes on figures that have changed.

The rest is only tested, by `stet test --scripts`. That includes:
- that the right lives are passed to a replay, and every figure, bar and curve on the screens;
- the flag for review, the suggested intervals, pasting and downloading;
- that someone who hasn't been let in learns nothing, and that engineers don't see email addresses;
- old screens, people acting at once, lost replies, crashes and restarts.

## Finding your way
- share/replay.stet is the replay, which the page and the server both run.
- src/ is the server. state.stet has the data and its rules, and access.stet says who may see and do what.
- site/src/ is the page. part_screen.stet and workbench.stet are the heart of it.

The page uses Stet's look, data tables, dialogs, menus, tabs, toasts, tooltips and icons. It leaves out a few parts that might have fitted:
- zoomable, since dragging on the bars moves the interval, and they're drawn to fit;
- combobox, since a few sister ships and one ship's parts fit in checkboxes and a select;
- uploads and the data table's grid, since a history is pasted as text and checked as a whole before anything is saved.

A screen loads all of its part's or its ship's reports. With 30,000 on one ship, the server took a quarter of a second to send them.

## Putting it online
Stet's pages are experimental.

For a hosting service, run `stet release --verify --target x86_64-linux-gnu` and then `stet deploy docker`, which adds a Dockerfile and out/backup. Ship everything in out/, and give it these settings. `stet doc DEPLOY BACKUPS` has the rest.
- HOST=0.0.0.0 serves other machines, and PORT is 8080 by default. HOSTS lists the names that people call it by, separated by commas, such as notes.example.com or a router's nas.lan or nas.fritz.box. The server refuses any other, apart from an address or a local name such as localhost.
- STET_BEHIND_PROXY=https says that a proxy in front of it handles TLS. With no proxy, as on a local network, set it to `none`. Passwords and cookies then travel unencrypted.
- DATA is the folder that it saves in, which has to be on a disk that lasts. After the first start, set DATA_THERE=1, so that it won't start empty if that disk is missing. Back it up with `out/backup --from FOLDER --to NEW_FOLDER`, and never with cp.
- ADMIN_EMAIL and ADMIN_PASSWORD add a superintendent. Use an address that's yours, since its mail can reset the password. If no superintendent can sign in, a new address adds another.
- SMTP is the mail relay's HOST:PORT, and SMTP_LOGIN is user:password@HOST if it needs a login. MAIL_FROM is the sender's address, and SITE_URL is where a mail's links lead. Without these nobody can join or be invited. SMTP=log prints the mail instead.
