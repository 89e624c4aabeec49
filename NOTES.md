# Notes

## Rules that always hold

Who may do what:

- Only people who were invited can sign in. A visitor sees nothing of the salon.
- Nobody gets in on an invitation whose last sender has since been disabled or demoted, whatever its role. Its link fails for good, it leaves People, and the address can be invited afresh. README.md has the exception, for invitations from the earliest releases.
- An apprentice logs her own jobs, and can correct who braided what until they're rated. She sees her own jobs, ratings, progress and sign-offs, and never another apprentice's.
- A senior braider sees every job and every apprentice's progress. She rates jobs, corrects or removes unrated ones, signs apprentices off, keeps the list of styles, and invites or disables apprentices.
- An owner is a senior braider who also gives out roles.

Jobs:

- A client is known by a job number, and no two jobs have the same one.
- A job has one apprentice and one senior braider, and each braided at least one section.
- Nobody logs a job in someone else's name, and a job never moves to another apprentice.
- Who braided what is fixed once a rating is saved. So is the rest of the job, and it can't be removed.
- An apprentice can't drop a logged head that went badly. She can't remove a job, and from 24 hours after logging it she can't change its number, style or day. A senior can do those for her.
- Nobody's correction of a job hides another's.
- A job, a correction and a rating each carry the time at which they were saved. Nothing is dated in the future, and no client returns before her hair was braided.

Ratings:

- Apprentices can't enter ratings. Even after a promotion, nobody rates a job on which she was the apprentice.
- Only sections that were braided are rated.
- A saved rating is never changed or lost. A change is saved after it, under the name of whoever made it. A job's ratings are numbered from 0 with no gap, in that order, and each belongs to the job's apprentice.
- A head is rated at one visit, so a mark that has waited for over 24 hours goes into no later rating unless it's entered again. That covers a saved rating that's partly rated or too soon to tell, which then *lapses*, and an unsaved entry, which is then *overdue*.
- A senior never saves marks on a job that was corrected after she began them, or while its sheet was open, without being told. Her first press saves nothing and tells her, and the next saves. That holds through a reload, another screen or a closed tab, and for any correction, even her own or one that was undone.
- A swap only moves marks to the other side of the head. It never adds, drops or alters one. Two seniors who confirm the same swap, or one who sends it twice, swap it once.

Judging:

- The apprentice's worst section is compared with the senior's worst on the same head. So rough wear isn't blamed on the learner, and good sections never hide a bad one.
- A job counts only when every section of both braiders has been rated, and it's neither too worn nor too soon. It's "too worn to judge" if both worst sections are 1. Otherwise it falls short if her worst is lower, however early the client came back. If hers is no worse, it held as well, or is "too soon to tell" if the client came back in under 7 days. So "Lasts as well" never rests on so short a wear, or on a head where a section of hers came out.
- A job that doesn't count, as when its client never returns, is neither a pass nor a failure. It doesn't add to a run, break one or enter "Where to practice".
- An apprentice's standing in a style comes from just her jobs in that style, each going by its latest rating. She and the seniors see the same one.

Signing off:

- Nobody shows as "Signed off" in a style unless a senior signed her off in it, and she's still ready in it now.
- Only a senior signs off or takes back, under her own name, and never for herself, even after a promotion.
- No sign-off or taking back is ever changed or lost.

## Other rules that a user would notice

Jobs and styles:

- A head has seven sections, and the drawing labels the client's left and right. A section can be left unbraided, as for a shaved side.
- The job number is the one on the salon's ticket, in digits only, so that it can't be a name. An apprentice can tell that a number is in use, though not by whom.
- A job can't be dated more than 90 days before it was logged.
- Only a senior who has accepted her invitation, and isn't disabled, can be put on a job. Jobs that already name her keep her.
- A job shows everyone who has corrected it, and when each last did, but not what they changed. Removing a job is stopped once if it was corrected meanwhile, even if that was undone.
- A new salon starts with eight common styles. A style can be renamed or retired, but not deleted, and no two share a name, even with other capitals, extra spaces or invisible characters. A retired one isn't offered for new jobs, and its old jobs still count.
- The jobs table's search looks at a job's number, style, apprentice and senior, and not at its outcome or day.

Forms:

- While nothing has been entered on a new job or a blank sheet, its date is the device's own. Once anything is, the date stays as shown.
- An unsaved job, correction or rating stays on that device until it's saved or canceled, or its author signs out. If it can't go back into its form, as when a sheet has started over, it's listed to copy from.

The sheet:

- A section is rated from 1 (came out) to 5 (like new). A head is "rough wear" if the senior's own worst section is 1 or 2.
- A senior may rate a head that she braided herself. Each rating shows who gave it.
- A sheet opens with the latest rating's marks, so one that was saved part way can be finished by any senior. Each save that changes something, and each swap, starts its 24 hours again. Once it has lapsed, the sheet is blank, has today's date and says why, and one that's open starts over. The lapsed rating stays on the job's screen until another is saved.
- A sheet starts over, as if newly opened, once its first unsaved entry is overdue by the device's clock. An entry is a mark, a date or advice, even if it's undone. That goes for a tab that's in view, hidden, offline or reloaded. A sheet that was blank also starts over if it's reloaded or reopened on a later day.
- When its job is corrected, a sheet has just the sections that are now braided, and keeps her marks on those, her date and her advice. A section that becomes braided starts unrated. If another senior has saved meanwhile too, she's stopped once more for that.
- Until a job is first rated, its sheet warns if its apprentice corrected it over 24 hours after logging it. It also warns, with the number of days, if the job was logged more than 2 days after its braiding, going by the date in UTC. The job still counts.
- The sheet of a job that counts gives the day of that visit, and says that a later visit isn't to be rated.
- A job whose rating is withdrawn waits for its client again.

Swapping:

- Whoever may change a rating can swap its left and right, after seeing the marks as they are and as they would be. The fronts, the sides and the napes change places, and "not rated" moves like a mark. The crown, the return date and the advice stay.
- A swap is refused, with the reason, if it would change no mark or put one on an unbraided section. It's also refused if any rating of the job was saved or withdrawn since it was opened, even if the marks are the same again. She then has to open it afresh.

Returns and progress:

- After 12 weeks with no rating, a job is listed as "no return". It can still be rated.
- A too-soon job is listed on Returns as waiting, until 12 weeks after its braiding. Its number opens its sheet, even after that. "See them all" filters the jobs table by outcome, so that shows the older ones too.
- Her jobs go in order of the day of braiding and then of the job number, and not of when the client came back.
- A style that doesn't yet last as well is "on the way" if its latest counted job held as well, and "needs practice" if that fell short. With no counted job, it has "no result yet".
- "Where to practice" looks at her last 12 counted jobs, in any style. A section is red if it did worse than the senior's worst at least a quarter of the times that she braided it.

Signing off:

- Her run in a style is her counted jobs since the last that fell short. She has shown a section if she braided it on a job in that run, and it was rated 3 or better. She's ready when the run has at least three jobs that between them show all seven sections.
- Her card names the sections still to show, and so does the form for a new job once she picks the style.
- A senior can sign her off in a style in which she's ready, unless she's already "Signed off", and may add a note of up to 500 characters. The sign-off rests on the whole run.
- If the run or her sign-off has changed since the senior saw them, nothing is saved and she's told. A new rating of one of the run's jobs is such a change. A job that's outside the run and stays outside it isn't.
- Her latest sign-off is "On hold" while a job of hers in the style falls short that's the first it rests on or comes after it, or while the jobs that it rests on wouldn't make her ready by themselves. That goes by the latest ratings, so mending one can lift the hold. Further good jobs can't, but once she's ready she can be signed off afresh.
- A hold links to the jobs at fault. Those are the ones that fell short, and those of the sign-off's own that have lost something which the rest don't make up for.
- A senior can take back the latest sign-off, on hold or not, with a reason of up to 500 characters that isn't blank. That doesn't bring back an earlier one. If her sign-off has changed since the senior saw it, nothing is saved.
- After a taking back she isn't ready until her run has a job braided after that day. The jobs of any later sign-off have to go on including such a job.
- Her card lists every sign-off and taking back, oldest first. Apprentices begins with the holds and then those ready to sign off, each by name and then style. Someone who is on hold and ready again is listed once, as a hold. Styles tells only seniors who's signed off, and the rating sheet shows none of this.
- A promoted or disabled apprentice, or a retired style, gets no new sign-off, and is left out of that list and those names until she or the style returns. "Signed off" or "On hold" stays on her card, and a senior can still take it back. Renaming a style keeps its sign-offs.
