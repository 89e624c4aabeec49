# Braids That Last

A web app for a braiding salon. An apprentice logs a head that she shared with a senior, under a job number, by marking who braided each section. When the client comes back, a senior rates how each section has held, on a sheet that leaves off who braided it. The app compares the apprentice's worst section with the senior's worst, and shows the styles in which her work now lasts as well, and the parts of the head to practice.

NOTES.md has the salon's rules, and the questions that the brief left open.

## Starting it

    ADMIN_EMAIL=you@example.com ADMIN_PASSWORD=a-long-password stet run --watch

Open http://127.0.0.1:8081, and sign in with those as the salon's owner. Set your name from the menu in the corner, and invite the braiders under People. Their links are printed where the server runs, until it's given a mail relay. With no settings it starts, but nobody can sign in. It needs Node 22.15 or later.

    stet prove --thorough             # proves the claims
    stet test --thorough --scripts    # runs the tests, and then tries the built server

Start reading at share/verdict.stet and share/standing.stet, which judge a head and a style. src/state.stet has the rules that every change has to pass, and src/access.stet says who may see and do what. The rest of src/ is what the screens in site/src/ call.

## What's proved

For every change that the server can make, trusting Stet's store and its sign-in:

- Only a senior saves a rating, under her own name, and never for a job on which she was the apprentice.
- A job that has a rating is never changed or removed, and nor is the rating.
- A job is logged by its apprentice and stays hers. Only she or a senior corrects it, and only a senior who wasn't its apprentice removes it.
- No return visit is dated before the braiding.
- Only seniors change the styles, and none is deleted.

For the functions that judge, whatever sections, ratings and verdicts they're given:

- A job counts exactly when both braiders have sections and all of those are rated. It falls short exactly when the apprentice's worst is below the senior's worst.
- So rough wear isn't blamed on her, and good sections don't hide a bad one.
- A style lasts as well exactly when its last three counted jobs held as well.
- A job that doesn't count makes no difference to a style's standing.

No query can look inside a saved rating except through one function, which opens it only for a senior or the apprentice whom it judges.

## What's only tested

- Giving those functions the right things: a job's latest rating, and one apprentice's jobs in one style, in order.
- That an apprentice sees no other apprentice's jobs or progress, by any route.
- That a job's number is unique, that each braider has a section, that its senior works here, that its dates are within the limits, and that a rating has just the braided sections. These are also checked on every change.
- Everything that the page shows, including the totals, the weak spots and the drawings.
- Accounts and roles, stale screens, people acting at once, lost replies, crashes and restarts.
- That the built server gives the right figures for 3,000 jobs (test/busy_salon.mjs).

## Stet's parts

The page uses the look, data_table, dialog, menus, toasts, tooltips, avatar and icons. The head and the bars are drawn by hand, since there's no part for charts. It leaves out combobox, since a salon's styles and seniors fit a plain select, which is easier on a phone. It leaves out tabs, since each screen has one subject and its own address, and shortcuts, since it's used at the chair. It leaves out uploads, since a photo would identify a client who is meant to be only a number.

## Putting it online
Stet's pages are experimental, and `stet doc KNOWN.pages` lists their known bugs.

For a hosting service, run `stet release --verify --target x86_64-linux-gnu` and then `stet deploy docker`, which adds a Dockerfile and out/backup. Ship everything in out/, and give it these settings. `stet doc DEPLOY BACKUPS` has the rest.
- HOST=0.0.0.0 serves other machines, and PORT is 8080 by default. HOSTS lists the names that people call it by, separated by commas, such as notes.example.com or a router's nas.lan or nas.fritz.box. The server refuses any other, apart from an address or a local name such as localhost.
- STET_BEHIND_PROXY=https says that a proxy in front of it handles TLS. With no proxy, as on a local network, set it to `none`. Passwords and cookies then travel unencrypted.
- DATA is the folder that it saves in, which has to be on a disk that lasts. After the first start, set DATA_THERE=1, so that it won't start empty if that disk is missing. Back it up with `out/backup --from FOLDER --to NEW_FOLDER`, and never with cp.
- ADMIN_EMAIL and ADMIN_PASSWORD add an owner. Use an address that's yours, since its mail can reset the password. If no owner can sign in, a new address adds another. Any owner can demote or disable the others.
- SMTP is the mail relay's HOST:PORT, and SMTP_LOGIN is user:password@HOST if it needs a login. MAIL_FROM is the sender's address, and SITE_URL is where a mail's links lead.
