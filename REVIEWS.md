# Reviews

## 8 January 2027, of 1e9612f

Two bugs, both in the 24-hour rule for an unfinished rating. None was found in the swap itself, in who may see or do what, or in what's stored.

Marks are in this order: front left, front right, left side, crown, right side, left nape, right nape. `?` is not rated. The scenes start on 1 March 2027 at 09:00 UTC, and the lines below run in `stet eval src/main.stet`, after `import ./salon { mark }`.

### What I tried

- **The page, in scenes:** a swap, a withdrawal and another senior's save under an open sheet or dialog; a swap that's double-clicked, late, repeated, offline or loses its reply; sheets left for hours and days; a session that ends under a dialog; odd job numbers, addresses, notes and style names; two takings back; re-inviting people of every rank; and pictures at phone sizes with long text.
- **The built server:** a visitor and both kinds of apprentice on six routes; malformed sheets and dates; nine swaps at once; two owners demoting each other at once, 40 times; a kill and restart with 20,000 jobs; and a data file cut in half, which starts with half of the jobs and warns in its log. With 60,000 jobs and notes of 500 plain letters, the seniors' lists answered in under a second.
- **Not tried:** starting on an earlier release's data, or a real mail relay.

### Bugs

**1. Marks left unsaved on an open sheet go into a rating days later, and can put a sign-off on hold.**

Input: Ama is signed off, and braided the left of a further head on 15 February. On 1 March Grace opens its sheet, marks her own four sections `?5?55?5`, and leaves the tab open without saving. Six days later she marks Ama's three `4?4??4?` in that tab, and saves.

    salon = open_salon(); salon.sign_ama_off(); id = salon.log(on: "2027-02-15", head: "asassas"); tab = salon.grace.open_tab("/jobs/{id}/rate"); mark(tab, "?5?55?5"); tab.hide(); wait(24h * 6); tab.show(); mark(tab, "4?4??4?"); tab.click("Save rating"); salon.card(salon.ama_id).label

Right answer: the old marks don't go into the later rating, and are listed to copy from. NOTES.md says "A rating left unfinished for over 24 hours lends no marks to a later one", and that an unsaved "rating that was begun on an earlier day" is listed to copy from. The sheet does start over if she reloads the tab, or if she had saved the four marks.

What it did: the sheet kept the four marks and the date 1 March, and said nothing of their age. It saved `4545545` as one visit. The job fell short, 4 against 5, and Ama went "On hold", so six days' extra wear was blamed on her. It's the same after 25 hours in a tab that stays in view. It also works the other way: on a head braided on 27 February, her three marked 5 on day 2, and the senior's marked 4 and dated day 8, gave "held as well".

**2. Saving an unfinished rating unchanged doesn't start its 24 hours again.**

Input: a job is saved as `?????55` at 09:00 on 1 March. After 23 hours a senior opens its sheet, changes nothing and presses "Save rating". Two hours later she presses "Finish rating".

    salon = open_salon(); id = salon.log(); salon.rate(id, "?????55"); wait(23h); tab = salon.grace.open_tab("/jobs/{id}/rate"); tab.click("Save rating"); wait(2h); tab.click("Finish rating"); tab.screen()

Right answer: the sheet has its two marks, since NOTES.md says "Each save starts the 24 hours again". If an unchanged save isn't meant to count, NOTES.md should say so.

What it did: the save returned to the job's screen like any other, but added nothing to the history. Two hours later the sheet was blank, "because the last rating was saved over 24 hours ago, on Mar 1, 2027, 9:00 AM". A too-soon rating lapses in the same way. This is minor, since the marks can still be read on the job's screen.

### For the owner to decide

I saw each of these. They follow the notes, or aren't ruled out by them, but could hurt someone.

1. **A mirrored shortfall can't be swapped out after a day** (the open question in NOTES.md). Ama took the left on 27 February, and the head was rated `5355555` on 1 March, which is too soon to tell. The right way round it falls short. After 25 hours the swap is refused, and the client is no longer there to be rated afresh.
2. **A swap can reopen old marks.** The same head, rated `3555555`, falls short. Swapped 20 days later it's too soon to tell, and its number then opens a sheet that's filled in with the 20-day-old marks and date. Any other too-soon sheet of that age is blank.
3. **The history shows only a rating's marks.** Once a rating is replaced, its advice and return date are on no screen. A senior changed only the date and cleared the advice, which turned a pass into "Too soon to tell", and the history listed the same marks twice with nothing to say what had changed.
4. **A taking back goes by the day in UTC, though its dialog says "after today".** In Los Angeles at 5 pm on 1 March, the card then asks for a job braided after 2 March, and a good one braided on 2 March doesn't make her ready. East of UTC it's too lenient: a job dated 2 March that was logged an hour before a taking back at 22:00 UTC on 1 March made her ready again.
5. **Tomorrow is accepted as a return date from 10:00 UTC.** A head braided on 23 February, and rated at 15:00 UTC on 1 March with the date 2 March, passed after six days.
6. **A rating on the wrong job ends that job's warnings for good.** Ama changed who braided what 25 hours after logging. After a stray rating was saved and withdrawn, the sheet had no warning of that or of her late logging, and no senior could correct the job.
7. **She stays "Signed off" after some bad heads, and nothing prompts a senior to look.** That's so when all her sections came out (`111555?`) but one of the senior's was never rated, when one of the senior's came out too, and when the head fell short after the sign-off but was braided a day before its first job.
8. **An apprentice can take a senior's name.** After Ama renamed herself Grace, her correction read "Grace last corrected the job".
9. **"Cancel" doesn't stop a swap that's been confirmed.** Offline, Grace pressed "Confirm swap" and then "Cancel". The swap was saved when the network came back.
