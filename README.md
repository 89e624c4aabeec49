# Braids That Last

This is a web app for a braiding salon, where an apprentice and a senior braider often share one head of hair. The apprentice logs who braided each section, under a job number. When the client comes back, a senior rates how each section has held, on a sheet that leaves off who braided it.

The app compares the apprentice's worst section with the senior's worst, so that rough wear isn't blamed on the learner. It shows the styles in which her work now lasts as well, and the parts of the head to practice. Once her run of good jobs in a style has covered the whole head, a senior can sign her off to braid it alone.

SPEC.md is the owner's brief, NOTES.md has the salon's rules, and AGENTS.md is for anyone who changes the code.

## Try it

You need Stet, and Node 22.15 or later. Start the app from this folder:

    ADMIN_EMAIL=you@example.com ADMIN_PASSWORD=a-long-password stet run

1. **Sign in.** Open http://127.0.0.1:8080, and sign in with that address and password. You're the salon's owner, who is also a senior braider.
2. **Invite an apprentice.** Under People, enter the name `Ama` and the email `ama@example.com`, and press "Invite". No mail is set up yet, so her link is printed in the terminal.
3. **Be Ama.** Open that link in a private window, enter a password of 8 characters or more, and press "Set password". Press "Sign in with it", and sign in as ama@example.com.
4. **Log a head.** Press "New job". Choose the style "Box braids" and the senior braider "Salon owner", and set "Braided on" to two weeks ago. Press "The left", and then "Save job". This is job 1.
5. **Rate it.** Back in the owner's window, press "Returns", enter the job number `1`, and press "Find job". The sheet warns that the job was logged late, as it was. Give every section a 4, and press "Save rating".
6. **Read the result.** The job's screen says "Ama's braids held as well as Salon owner's". In Ama's window, Progress shows Box braids as "On the way", with "1 in a row, and 2 to go."

## What's proved, and what's only tested

A *proved* rule holds for every input. A *checked* one is tested by the server on every change. One that's *only tested* held in the cases that were tried.

    stet prove --thorough
    stet test --thorough --scripts

The proofs trust Stet's store and its sign-in, go by the dates that were entered, and don't rule out an internal error. They cover just what's named here, and stop at the server. So all that the page shows, keeps or sends is only tested, including that it reports truly what a senior saw. That the server accepts a valid request to save something is only tested too.

**Jobs.** It's proved that a job is saved as it was sent, stays with the apprentice who logged it, and is fixed once it's rated. Only she or a senior corrects it, nobody hides another's correction, and only a senior removes it. After 24 hours she can't change its number, style or day, and no job is added to a day on which she already has 40. Only seniors change the styles. It's checked that numbers and styles' names are unique, and that a new job's senior works here. That spacing alone can't set two styles apart is only tested.

**Ratings.** It's proved that only a senior rates, under her own name and never on a job where she was the apprentice, and that no rating is changed or lost. An accepted sheet is the rating that then counts, and its job was still as the page had it. A withdrawn rating doesn't count. A rating that has been unfinished (partly rated or too soon to tell) for over 24 hours lends no marks to the next sheet that the server sends. A sheet's warnings are sent whenever they apply. A swap, for a head that was rated as in a mirror, exchanges left and right and nothing else, and is never accepted twice. It's only tested that an open sheet starts over, that old unsaved marks aren't saved, and that a senior is told once of a correction.

Most proofs about replies assume that each job's ratings are in order and belong to its apprentice. That's proved of what this release saves, and only checked of what an earlier one did.

**Results.** It's proved that a fully rated job falls short exactly when the apprentice's worst section is below the senior's worst. A job that's unrated, partly rated, too worn or too soon makes no difference to her standing. No pass rests on under 7 days' wear, or on a head where a section of hers came out. A style "lasts as well" exactly when its last three counted jobs held as well. The standings that the server sends, and the outcomes for a job's screen and the jobs table, come from just the right jobs, each by its latest rating. The weak spots, the bars, the advice, the number of jobs not counted, the lists of returns and a job's history are only tested. So are the order of the styles, where a job's number leads, and that the jobs table and the seniors' overview leave nothing out.

**Sign-offs.** It's proved that only a senior signs off or takes back, never for herself, and that no such decision is changed or lost. Neither is accepted if another was made since she looked. An apprentice is only signed off when she's ready, and "ready" and "On hold" follow the rules in NOTES.md. So nobody shows as "Signed off" unless a senior decided so and she's still ready, and a later job never lifts a hold. It's only tested that her run is still the one that the senior saw, that a former apprentice is refused, and that "Ready to sign off" is hidden just for her or a retired style. The sections still to show, the jobs that a hold blames, and the lists on cards, confirmations and the seniors' screens are only tested too.

**Privacy.** It's proved that an apprentice can't open or look up another's job, find it in the jobs table, or read her progress, ratings or sign-offs. That nothing else gives another away, such as a count or a refusal, is only tested. Which job numbers are in use isn't secret, and nothing tests how long a reply takes.

**Accounts and failures.** It's checked that no open invitation's sender has been disabled or demoted. That just her invitations end is only tested. So are accounts and roles, people acting at once, lost replies, crashes, restarts and a salon of 3,000 jobs.

## Its limits

### What it can't know

- The app can't know of a head that's never logged, so an apprentice's standing is only as complete as her log.
- A head that she braids alone isn't logged, so if one goes badly, a senior has to take the sign-off back by hand. Nor does a bad head bring a hold if it's only partly rated, is too worn to judge, or was braided before the sign-off's first job.
- The app can't tell a second visit from the mending of a mistake. Saving the sheet of a job that counts replaces its result, even a shortfall. The sheet warns of that, but doesn't stop her.
- The server doesn't know the salon's time zone. It accepts any day that has begun anywhere, which from 10:00 UTC includes tomorrow, so a head can pass after six days. A taking back goes by the day in UTC, so the later job that it asks for can be a day out.

### Ratings and jobs

- A rating that has been unfinished for over 24 hours can't be swapped, even if that would show a shortfall, so its marks have to be entered by hand. Swapping an old shortfall can make it too soon to tell, and its sheet then opens with the old marks for 24 hours.
- When two seniors share a sheet, the rows that the second is told to check can be squashed and hard to read, especially on a phone. The right marks are still saved.
- A rating on the wrong job can be withdrawn, but that job stays fixed and its warnings don't come back.
- Saving an unchanged sheet doesn't give an unfinished rating another 24 hours.
- A job's history shows a replaced rating's marks, but not its date or advice.
- A partly rated job's number opens its screen, which shows who braided what. "Finish" on Returns goes straight to the sheet.
- "Cancel" doesn't stop a swap that was confirmed while offline.
- Two corrections at once can be merged into a head that neither person entered.
- A job whose number is left blank gets one more than the highest in use. That may be the next ticket's number, or a removed job's, so a client's number can lead to another head.
- A session that ends may erase an unsaved form, as a sign-out does, since the salon's tablet is shared. A session lasts 30 days.

### People

- Two people may have the same name, so an apprentice can take a senior's.
- An invitation that the mail relay refuses still shows as "Invited". Only the server's log says so.
- Raising an invited person's role doesn't count as sending her invitation, so the new role outlasts the owner who raised it.

### Size and upgrades

- The seniors' Returns, Apprentices, Jobs and Styles screens read every job. With the longest notes, the server answers in 0.2 s for 20,000 jobs, and runs out of a request's memory before 60,000. A call of over 16 KiB is refused, and the largest forms are tested to fit.
- The earliest releases didn't record who sent an invitation, so one of theirs works for its whole week, whatever happens to its sender. After upgrading from one, withdraw or send again each that's marked "Invited" under People. A sheet that one of them left unsaved is only listed, to copy from.

## Putting it online

Stet's pages are experimental. For a hosting service, run `stet release --verify --target x86_64-linux-gnu` and then `stet deploy docker`, which adds a Dockerfile and out/backup. Ship everything in out/, and give it these settings. `stet doc DEPLOY BACKUPS` has the rest.

- HOST=0.0.0.0 serves other machines, and PORT is 8080 by default. HOSTS lists the names that people call it by, separated by commas, such as salon.example.com. The server refuses any other, apart from an address or a local name such as localhost.
- STET_BEHIND_PROXY=https says that a proxy in front of it handles TLS. With no proxy, as on a local network, set it to `none`. Passwords and cookies then travel unencrypted.
- DATA is the folder that it saves in, which has to be on a disk that lasts. After the first start, set DATA_THERE=1, so that it won't start empty if that disk is missing. Back it up with `out/backup --from FOLDER --to NEW_FOLDER`, and never with cp.
- ADMIN_EMAIL and ADMIN_PASSWORD add an owner, and without them nobody can sign in to a new salon. Use an address that's yours, since its mail can reset the password. If no owner can sign in, a new address adds another. Any owner can demote or disable the others.
- SMTP is the mail relay's HOST:PORT, and SMTP_LOGIN is user:password@HOST if it needs a login. MAIL_FROM is the sender's address, and SITE_URL is where a mail's links lead.

## Stet's parts

The page uses Stet's look, data_table, drafts, dialog, menus, toasts, tooltips, avatar and icons. The head and the bars are drawn by hand, since there's no part for charts. It leaves out combobox, since a plain select is easier on a phone; tabs, since each screen has one subject; shortcuts, since it's used at the chair; and uploads, since a photo would identify a client. The swap's preview leaves out diff_view, which is for prose and code, and data_table, since its seven lines have nothing to sort.
