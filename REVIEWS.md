# Reviews

## 8 January 2027, of 1e9612f

Two bugs, both in the 24-hour rule for an unfinished rating. None was found in the swap itself, in who may see or do what, or in what's stored.

Marks are in this order: front left, front right, left side, crown, right side, left nape, right nape. `?` is not rated. The scenes start on 1 March 2027 at 09:00 UTC, and the lines below run in `stet eval src/main.stet`, after `import ./salon { mark }`.

### What I tried

- **The page, in scenes:** a swap, a withdrawal and another senior's save under an open sheet or dialog; a swap that's double-clicked, late, repeated, offline or loses its reply; sheets left for hours and days; a session that ends under a dialog; odd job numbers, addresses, notes and style names; two takings back; re-inviting people of every rank; and pictures at phone sizes with long text.
- **The built server:** a visitor and both kinds of apprentice on six routes; malformed sheets and dates; nine swaps at once; two owners demoting each other at once, 40 times; a kill and restart with 20,000 jobs; and a data file cut in half, which starts with half of the jobs and warns in its log. With 60,000 jobs and notes of 500 plain letters, the seniors' lists answered in under a second.
- **Not tried:** starting on an earlier release's data, or a real mail relay.

### Bugs

**1. Marks left unsaved on an open sheet go into a rating days later, and can put a sign-off on hold.**

Input: Ama is signed off, and braided the left of a further head on 15 February. On 1 March Grace opens its sheet, marks her own four sections `?5?55?5`, and leaves the tab open without saving. Six days later she marks Ama's three `4?4??4?` in that tab, and saves.

    salon = open_salon(); salon.sign_ama_off(); id = salon.log(on: "2027-02-15", head: "asassas"); tab = salon.grace.open_tab("/jobs/{id}/rate"); mark(tab, "?5?55?5"); tab.hide(); wait(24h * 6); tab.show(); mark(tab, "4?4??4?"); tab.click("Save rating"); salon.card(salon.ama_id).label

Right answer: the old marks don't go into the later rating, and are listed to copy from. NOTES.md says "A rating left unfinished for over 24 hours lends no marks to a later one", and that an unsaved "rating that was begun on an earlier day" is listed to copy from. The sheet does start over if she reloads the tab, or if she had saved the four marks.

What it did: the sheet kept the four marks and the date 1 March, and said nothing of their age. It saved `4545545` as one visit. The job fell short, 4 against 5, and Ama went "On hold", so six days' extra wear was blamed on her. It's the same after 25 hours in a tab that stays in view. It also works the other way: on a head braided on 27 February, her three marked 5 on day 2, and the senior's marked 4 and dated day 8, gave "held as well".

**2. Saving an unfinished rating unchanged doesn't start its 24 hours again.**

Input: a job is saved as `?????55` at 09:00 on 1 March. After 23 hours a senior opens its sheet, changes nothing and presses "Save rating". Two hours later she presses "Finish rating".

    salon = open_salon(); id = salon.log(); salon.rate(id, "?????55"); wait(23h); tab = salon.grace.open_tab("/jobs/{id}/rate"); tab.click("Save rating"); wait(2h); tab.click("Finish rating"); tab.screen()

Right answer: the sheet has its two marks, since NOTES.md says "Each save starts the 24 hours again". If an unchanged save isn't meant to count, NOTES.md should say so.

What it did: the save returned to the job's screen like any other, but added nothing to the history. Two hours later the sheet was blank, "because the last rating was saved over 24 hours ago, on Mar 1, 2027, 9:00 AM". A too-soon rating lapses in the same way. This is minor, since the marks can still be read on the job's screen.

### For the owner to decide

I saw each of these. They follow the notes, or aren't ruled out by them, but could hurt someone.

1. **A mirrored shortfall can't be swapped out after a day** (the open question in NOTES.md). Ama took the left on 27 February, and the head was rated `5355555` on 1 March, which is too soon to tell. The right way round it falls short. After 25 hours the swap is refused, and the client is no longer there to be rated afresh.
2. **A swap can reopen old marks.** The same head, rated `3555555`, falls short. Swapped 20 days later it's too soon to tell, and its number then opens a sheet that's filled in with the 20-day-old marks and date. Any other too-soon sheet of that age is blank.
3. **The history shows only a rating's marks.** Once a rating is replaced, its advice and return date are on no screen. A senior changed only the date and cleared the advice, which turned a pass into "Too soon to tell", and the history listed the same marks twice with nothing to say what had changed.
4. **A taking back goes by the day in UTC, though its dialog says "after today".** In Los Angeles at 5 pm on 1 March, the card then asks for a job braided after 2 March, and a good one braided on 2 March doesn't make her ready. East of UTC it's too lenient: a job dated 2 March that was logged an hour before a taking back at 22:00 UTC on 1 March made her ready again.
5. **Tomorrow is accepted as a return date from 10:00 UTC.** A head braided on 23 February, and rated at 15:00 UTC on 1 March with the date 2 March, passed after six days.
6. **A rating on the wrong job ends that job's warnings for good.** Ama changed who braided what 25 hours after logging. After a stray rating was saved and withdrawn, the sheet had no warning of that or of her late logging, and no senior could correct the job.
7. **She stays "Signed off" after some bad heads, and nothing prompts a senior to look.** That's so when all her sections came out (`111555?`) but one of the senior's was never rated, when one of the senior's came out too, and when the head fell short after the sign-off but was braided a day before its first job.
8. **An apprentice can take a senior's name.** After Ama renamed herself Grace, her correction read "Grace last corrected the job".
9. **"Cancel" doesn't stop a swap that's been confirmed.** Offline, Grace pressed "Confirm swap" and then "Cancel". The swap was saved when the network came back.

## 8 January 2027, second review, of 0a07f64

Three more bugs, all on the page. None was found in the server, or in what it stores. The code hasn't changed since the review above, so its two bugs are still open.

Marks and scenes are as above. The lines also need `import ./account { sign_in_by_form }`.

### What I tried

- **Earlier releases' data:** salons made by c3acd2a, 00ed87c and 1a3a60b, with corrections, an unbraided section, 45 jobs on one day and two styles that read the same. Jobs, marks, histories, sessions and invitations all came through. Going back to either of the first two releases refuses to start, and loses nothing.
- **Mail, through a small relay on the loopback address:** a refused and a hanging address held up no other. A deferred invitation outlasted a kill, and came five minutes later.
- **Starting:** ADMIN_EMAIL as a disabled owner, an apprentice, an invited person and a new address; two servers on one folder; DATA_THERE with no data.
- **Chromium on the built server:** Back and Forward after a sign-out and as another apprentice, which showed nothing private, and going back to another job with a dialog open.
- **The page, in scenes:** unsaved forms through an ended session, a new day, a removed job and a retired style; two people correcting or rating at once; the table's filter with commas, percent signs and spaces in a style's name; odd pages and orders; four other languages at UTC-11.
- **Not tried:** a backup and restore, since this toolchain doesn't write out/backup, or a relay with TLS or a login.

### Bugs

**1. An unsaved rating or job is erased when its author's session ends, though she never signed out.**

Input: Grace signed in on 1 March. A session lasts 30 days from then, however much it's used. Ten minutes before it ends she marks all seven sections, and puts the phone down. Fifteen minutes later the tab is reloaded, and she signs in again as herself.

    salon = open_salon(); id = salon.log(); wait(24h * 30 - 10m); tab = salon.grace.open_tab("/jobs/{id}/rate"); mark(tab, "3454543"); tab.hide(); wait(15m); tab.show(); tab.reload(); sign_in_by_form(tab, "grace", "a-password"); tab.screen()

Right answer: her marks are back on the sheet, or listed to copy from. NOTES.md says that an unsaved job, correction or rating "stays on that device until it's saved or canceled, or its author signs out".

What it did: the sheet was blank, and nothing was listed. It said only "Your last change may not have been saved before you left". The braids may be down by then, so the head can't be rated again. A new job in a closed tab was lost in the same way. So was a rating after she changed her password on another device, which I also saw in Chromium, and one after she followed "Forgot your password?" from the sign-in dialog. The marks do stay if she signs in from that dialog with no reload.

**2. A senior isn't told that the job was corrected under her rating, if her tab reloads or she visits another screen.**

Input: Ama braided the left of a head on 28 February, and logs it on 1 March. The client is back that day, and Grace marks `3535535`, which falls short. Before she saves, Ama exchanges their sections. Grace's tab is reloaded, and she presses "Save rating".

    salon = open_salon(); id = salon.log(on: "2027-02-28", head: "asassas"); tab = salon.grace.open_tab("/jobs/{id}/rate"); mark(tab, "3535535"); _ = salon.ama.send(salon.correction(id, "sasaasa")); wait(10s); tab.reload(); tab.click("Save rating"); tab.screen()

Right answer: the first press is stopped, as it is with no reload. NOTES.md says "If a job is corrected while a senior is rating it, she's told once, and can then save".

What it did: her marks came back with no word of the correction, and the first press saved them. That fixed the job with Ama's three 3s as Grace's, and it was "Too soon to tell" in place of "Fell short". On a head braided on 10 February it gave "held as well". The sheet's own warning covers only an apprentice's correction over 24 hours after logging. src/rating_screen.tests expects no stop after a visit to another screen, so if that's meant, NOTES.md should say so.

**3. When two seniors share a sheet, the rows that the second is told to check are squashed and overprinted.**

Input: on a phone 390 pixels wide, Grace marks three sections. The owner saves the other four, and Grace presses "Save rating".

    salon = open_salon(); id = salon.log(); tab = salon.grace.open_tab("/jobs/{id}/rate"); tab.resize(390, 800); mark(tab, "444????"); _ = salon.owner.send(salon.rating(id, "???3333")); wait(10s); tab.click("Save rating"); tab.screenshot("shared")

Right answer: she can read and press each row's choices, since she's asked to "check it and try again".

What it did: "This changed while you were editing" took most of each changed row. The five buttons shrank to 14 pixels each, with their words printed over one another. At 1280 pixels it's the same for a section that both have marked, and "Keep mine" or "Use theirs" doesn't say what theirs is. This is minor, since the right marks are saved.

### For the owner to decide

I saw each of these. They follow the notes, or aren't ruled out by them, and aren't in the list above.

1. **A form for a new job keeps the day that it was opened.** Ama left "New job" open and empty on 1 March, and logged a head in it on 3 March. It was dated 1 March, and passed on 8 March after five days' wear, with no warning on its sheet.
2. **Two corrections at once can make a head that neither entered.** On a job logged as "The left", Ama saved "The front" while Grace had picked "The back". Grace was stopped once, and her second press gave Ama the front right and the right nape.
3. **Disabling an owner doesn't end the invitations that she sent.** An owner invited a second address as an owner, and was then disabled. The link still worked, and the new account disabled the first owner. The invitation is listed under People, where it could have been withdrawn.
4. **A client's number can lead to another head.** After ticket 1001, a job with a blank number took 1002, and the real ticket 1002 was then refused. A removed job's number also went to the next job, and looking it up opened that job's sheet.
5. **A second visit can erase an early shortfall.** A head fell short on day 3. On day 28 its number led to "Change rating", which kept the first date. Good marks then made it "Too soon to tell", which is neither the shortfall nor a pass.
6. **The senior who finishes a rating sees who braided what first.** A partly rated job's number opens its screen, which names each section's braider, and not its sheet. "Finish" on Returns does go straight to the sheet.
7. **An invitation that the relay refuses looks sent.** It's accepted, and People shows "Invited". Only the server's log says that the mail was given up.
