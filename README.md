# Braids That Last

A web app for a braiding salon. An apprentice logs a head that she shared with a senior, under a job number, by marking who braided each section. When the client comes back, a senior rates how each section has held, on a sheet that leaves off who braided it. The app compares the apprentice's worst section with the senior's worst, and shows the styles in which her work now lasts as well, and the parts of the head to practice. A head that's too worn to judge, or that came back too soon to tell, is neither a pass nor a failure. If a head was rated as in a mirror, a senior can swap the rating's left and right from the job's screen.

Once her run of good jobs in a style has shown every section of the head, a senior can sign her off to braid it alone. A sign-off goes on hold if a later job falls short or the jobs behind it stop being enough, and a senior can take it back.

NOTES.md has the salon's rules.

## Its limits

The app can't know of a head that's never logged, so an apprentice's standing is only as complete as her log. It does warn the senior of one that was logged over 2 days after its braiding.

A head that she braids alone isn't logged, since a job needs a senior's sections to compare with. So it can't put a sign-off on hold, and if one goes badly, a senior has to take the sign-off back by hand.

The app can't tell a second visit from the mending of a mistake. Saving the sheet of a job that counts replaces its result, even a shortfall. The sheet warns of that, and says that a later visit isn't to be rated, but it doesn't stop her.

A rating that has been partly rated or too soon to tell for over 24 hours can't be swapped. A senior can enter its marks by hand. Saving an unchanged sheet doesn't start those 24 hours again.

What's unsaved is kept on the device, but a session that ends may erase it, as a sign-out does, since the salon's tablet is shared. A sheet starts over 24 hours after its first unsaved entry, by that device's clock. One that was left unsaved under a release that didn't note that time is only listed, to copy from.

Disabling or demoting someone ends the unaccepted invitations that she was the last to send. An invitation from a release that didn't record its sender isn't ended in that way, and works until its week is up. So after upgrading, look under People, and withdraw or send again each one that's marked "Invited".

## Starting it

    ADMIN_EMAIL=you@example.com ADMIN_PASSWORD=a-long-password stet run --watch

Open http://127.0.0.1:8081, and sign in with those as the salon's owner. Set your name from the menu in the corner, and invite the braiders under People. Their links are printed where the server runs, until it's given a mail relay. With no settings it starts, but nobody can sign in. It needs Node 22.15 or later.

    stet prove --thorough             # proves the claims
    stet test --thorough --scripts    # runs the tests, and then tries the built server

Start reading at share/verdict.stet, share/finding.stet and share/standing.stet, which judge a head, say whether it counts, and judge a style. share/readiness.stet and src/sign_off_status.stet say whether she's ready, signed off or on hold. src/state.stet has the rules that every change has to pass, and src/access.stet says who may see and do what. src/specs.stet says what the claims mean by "her jobs" and "its latest rating". The rest of src/ is what the screens in site/src/ call.

## What's proved

The proofs trust Stet's store and its sign-in. They're about calls that end with an answer or a refusal, so they don't rule out a panic. They stop at the server: that the page shows what it's sent, and reports truly what a senior saw, is only tested. Days go by the dates that were entered, and the server's own day is the one in UTC.

For every change that the server can make:

- Only a senior saves a rating, under her own name, and never for a job on which she was the apprentice.
- A job that has a rating is never changed or removed, and nor is the rating.
- A job's ratings are numbered from 0 with no gap, and a new one goes last. Each belongs to that job's apprentice.
- A job is logged by its apprentice and stays hers. Only she or a senior corrects it, and only a senior who wasn't its apprentice removes it.
- Nobody removes or forges the record that someone else corrected a job.
- From 24 hours after a job is logged, its apprentice can't change its number, style or day.
- A job, a correction and a rating each carry the time at which they were saved. No return visit is dated before the braiding.
- No job is added or moved to a day on which its apprentice already has 40.
- Only seniors change the styles, and none is deleted.
- Only a senior signs off or takes back, under her own name and with the time, and never for herself.
- No sign-off or taking back is ever changed or lost.

For the functions that judge, whatever sections, ratings and verdicts they're given:

- A job is judged exactly when both braiders have sections and all of those are rated. It falls short exactly when the apprentice's worst is below the senior's worst, however early the client came back.
- So rough wear isn't blamed on her, and good sections don't hide a bad one.
- A judged job is "too worn" exactly when both worst sections are 1. Otherwise it's "too soon" exactly when it didn't fall short and was worn for under 7 days. Those two don't count, and every other judged job does.
- So no job that's taken for a pass was worn for under 7 days, or had a section of hers come out.
- A job that isn't judged is "partly rated" if its client has come back. Otherwise it's "waiting" for 84 days, and then "no return".
- A style "lasts as well" exactly when its last three counted jobs held as well. Otherwise it's "on the way" if the latest one did, "needs practice" if that fell short, and has "no result" if no job counts.
- A job that doesn't count makes no difference to a style's standing, and no style needs practice unless a job fell short.
- Her run in a style is her counted jobs since the last that fell short. She's ready exactly when it has at least three jobs, and she braided each section on one of them and got 3 or better for it. After a taking back, one of them also has to be braided on a later day.
- Her latest sign-off, unless it was taken back, is "On hold" in just two cases: the first job that it rests on, or any later one, falls short; or the jobs that it rests on would no longer make her ready by themselves. Otherwise it's "Signed off".
- So nobody is "Signed off" unless the last decision about her in that style was a sign-off, and she's ready in it now. Adding a later job never lifts a hold.

For a call that's accepted:

- A new job or a correction is saved as it was sent.
- A sheet is saved as it was sent: the rating that then counts has its marks, date and advice. That doesn't promise a new rating, and an unchanged sheet adds none. A sheet is only accepted if the job, and the time of its latest correction, are still as the page had them.
- Once a rating is withdrawn, none of that job's ratings counts.
- A rating *lapses* if it's partly rated or too soon to tell, and was saved over 24 hours ago. The next sheet then has to start blank, and the server adds none of the old marks to it. That the page starts an open sheet over is only tested.
- A swap adds one rating to its job, which is then the one that counts. It has the marks of the one before, with the fronts, the sides and the napes exchanged, and the same crown, return date and advice. So no mark is added, dropped or altered. A swap that would change no mark is never accepted, and nor is a swap of a lapsed rating.
- A swap is only accepted if no rating of the job was saved or withdrawn since the senior looked. So the same swap is never accepted twice.
- A sign-off is saved with its note, and rests on her whole run. She was ready and not "Signed off", the style isn't retired, and no decision was added since the senior looked. That the run is still the one she saw, and that a former apprentice is refused, is only tested.
- A taking back is saved with its reason. There was a sign-off to take back, and no decision was added since the senior looked.

For what the server sends:

- A job's outcome, on its own screen and in the jobs table, comes from its latest rating, and goes with that job's own style, day, sections and braiders. The marks on its screen are that rating's too.
- Until a job's first rating is saved, its sheet has two warnings, each exactly when it applies: that its apprentice corrected it over 24 hours after logging it, and that it was logged over 2 days after its braiding. Withdrawing that rating doesn't bring them back.
- A sheet comes with the day of the visit that its job counts from, exactly when the job counts.
- A sheet is blank, and says why, if the job's latest rating has lapsed. Otherwise it has that rating's marks.
- A swap's preview has the latest rating's marks, and the same marks with left and right exchanged.
- An apprentice's standings have each style that she has logged a job in, once. Each is worked out from all of her jobs in that style and no others, by day and then by number, using each job's latest rating. That covers her home screen, her progress screen and the seniors' overview.
- On those three, the label beside a standing comes from the same jobs and ratings, and from her saved decisions in that style. Only "Ready to sign off" is ever left off. That this happens just for a former apprentice or a retired style is only tested.
- A senior can open or look up any job, and an apprentice exactly her own. The jobs table sends her no row of anyone else's, and she's refused another's progress.
- No query can read a saved rating, sign-off or taking back, except for a senior or the apprentice whom it's about.

The proofs about calls and replies stop at those that are named above, so a new one needs a claim of its own. Most of them also rest on the ratings' being numbered and owned as the first list says. For ratings that an earlier release saved, that's checked and not proved.

## What's checked as it runs

- On every change: the rules of the first list, again. Also that no two jobs share a number and no two styles a name, that each braider has a section, that a job's senior works here, that its dates are within the limits, that a rating has just the braided sections, that a reason for taking back isn't blank, that only a senior sets someone else's name, and that no open invitation's sender is disabled or has a lower role than when she sent it.
- When a release first starts on stored rows: that each job's style is on the list, and that its ratings have no gap and belong to its apprentice. If not, it doesn't start.

## What's only tested

- That nothing else gives an apprentice away, such as a count or a refusal. src/access.tests tries every route in two salons that differ only in another's rating, her sign-off or its taking back, her email address, or her job's style, sections, notes, day and senior. Which job numbers are in use isn't secret, and nothing tests how long a reply takes.
- That a valid job, correction, rating, swap, sign-off or taking back is accepted, that a refused swap gives the right reason, and that the page sends what was typed.
- The rest of what's sent: the weak spots, the bars, the advice, the number of jobs not counted, the order of the styles, the seniors' lists of returns, whether a job's number opens its sheet, a job's history, and that the jobs table and the seniors' overview leave nothing out. src/model.tests compares most of these with a plain notebook, over generated seasons.
- The sections still to show on a card and on the form, the jobs that a hold blames, a card's list of decisions, the jobs on a confirmation, the list of what needs a senior, and the names on Styles. src/sign_off_model.tests compares the first three with a notebook too.
- Everything that the page shows, including the totals, the labels and the drawings. Also that the forms work by keyboard, and keep what was entered through a reload, a link or a closed tab, and that a sheet keeps what still applies when its job is corrected.
- That no mark is saved over 24 hours after it was entered. The page sees to that, by the device's clock, since the server never hears of an unsaved mark. src/sheet_model.tests compares a sheet with a notebook while its tab sleeps, hides, reloads and closes.
- That a senior is told, once, of any correction since she began her marks. The same notebook has those.
- That an empty form's date follows the device's, and stays once anything is entered.
- That disabling or demoting someone ends just the invitations that she was the last to send, and for good. src/invitations.tests compares generated histories of accounts with a notebook.
- Accounts and roles, stale screens, people acting at once, lost replies, crashes and restarts.
- That a style is refused if only its spacing or invisible characters set it apart from another.
- That a call of over 16 KiB is refused, and that the largest forms fit.
- That the built server gives the right figures for 3,000 jobs, signs off a run of 1,000, and swaps once for eight calls at a time (test/busy_salon.mjs).

The seniors' Returns, Apprentices and Jobs screens read every job. With the longest notes, they answer in 0.2 s for 20,000 jobs, and run out of a request's memory before 60,000. Styles reads them too for its names, but shows its list without waiting.

## Stet's parts

The page uses the look, data_table, drafts, dialog, menus, toasts, tooltips, avatar and icons. The head and the bars are drawn by hand, since there's no part for charts. It leaves out combobox, since a salon's styles and seniors fit a plain select, which is easier on a phone. It leaves out tabs, since each screen has one subject and its own address, and shortcuts, since it's used at the chair. It leaves out uploads, since a photo would identify a client who is meant to be only a number. The swap's preview is two heads and a plain list. It leaves out diff_view, which compares prose and code, and data_table, since its seven lines have nothing to sort or filter and would become cards on a phone.

## Putting it online
Stet's pages are experimental, and `stet doc KNOWN.pages` lists their known bugs.

For a hosting service, run `stet release --verify --target x86_64-linux-gnu` and then `stet deploy docker`, which adds a Dockerfile and out/backup. Ship everything in out/, and give it these settings. `stet doc DEPLOY BACKUPS` has the rest.
- HOST=0.0.0.0 serves other machines, and PORT is 8080 by default. HOSTS lists the names that people call it by, separated by commas, such as notes.example.com or a router's nas.lan or nas.fritz.box. The server refuses any other, apart from an address or a local name such as localhost.
- STET_BEHIND_PROXY=https says that a proxy in front of it handles TLS. With no proxy, as on a local network, set it to `none`. Passwords and cookies then travel unencrypted.
- DATA is the folder that it saves in, which has to be on a disk that lasts. After the first start, set DATA_THERE=1, so that it won't start empty if that disk is missing. Back it up with `out/backup --from FOLDER --to NEW_FOLDER`, and never with cp.
- ADMIN_EMAIL and ADMIN_PASSWORD add an owner. Use an address that's yours, since its mail can reset the password. If no owner can sign in, a new address adds another. Any owner can demote or disable the others.
- SMTP is the mail relay's HOST:PORT, and SMTP_LOGIN is user:password@HOST if it needs a login. MAIL_FROM is the sender's address, and SITE_URL is where a mail's links lead.
