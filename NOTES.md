# Notes

## Open questions for the owner

There are none.

## Rules that always hold

Who may do what:

- Only people who were invited can sign in. A visitor sees nothing of the salon.
- Nobody gets in on an invitation whose sender has since been disabled or demoted. README.md has the exception, for invitations from earlier releases.
- An apprentice logs her own jobs, and can correct who braided what until they're rated. She sees her own jobs, ratings, progress and sign-offs, and never another apprentice's.
- A senior braider sees every job and every apprentice's progress. She rates jobs, corrects or removes unrated ones, signs apprentices off, keeps the list of styles, and invites or disables apprentices.
- An owner is a senior braider who also gives out roles.

Jobs and ratings:

- A client is known by a job number, and no two jobs have the same one.
- A job has one apprentice and one senior braider, and each braided at least one section.
- Nobody logs a job in someone else's name, and a job never moves to another apprentice.
- Apprentices can't enter ratings. Even after a promotion, nobody rates a job on which she was the apprentice.
- Who braided what is fixed once a rating is saved. So is the rest of the job, and it can't be removed.
- An apprentice can't drop a logged head that went badly. She can't remove a job, and from 24 hours after logging it she can't change its number, style or day. A senior can do those for her.
- A saved rating is never changed or lost. A correction is saved after it, under the name of whoever made it.
- A job's ratings are numbered from 0 with no gap, in the order that they were saved. Each belongs to that job's apprentice.
- A job, a correction and a rating each carry the time at which they were saved.
- Nobody's correction hides another's.
- Only sections that were braided are rated.
- A rating left unfinished for over 24 hours lends no marks to a later one.
- No mark that has gone unsaved for over 24 hours goes into a rating unless it's entered again.
- A senior never saves marks on a job that was corrected after she began them without being told.
- A swap only moves marks to the other side of the head. It never adds, drops or alters one.
- Two seniors who confirm the same swap, or one who sends it twice, swap it once.
- Nothing is dated in the future, and no client returns before her hair was braided.

Judging:

- A job counts only when every section of both braiders has been rated.
- An apprentice's standing in a style comes from just her jobs in that style, each going by its latest rating. She and the seniors see the same one.
- A client who never returns is neither a pass nor a failure. Her job doesn't add to a run, or break one.
- The apprentice's worst section is compared with the senior's worst on the same head. If it's no worse, her work held as well, unless the head was too worn or came back too soon.
- "Lasts as well" never rests on a head that was worn for under 7 days, or on one where a section of hers came out.
- A job that's too worn or too soon is neither a pass nor a failure. It doesn't add to a run, break one or enter "Where to practice".
- Rough wear isn't blamed on the learner, and good sections never hide a bad one.

Signing off:

- Nobody shows as "Signed off" in a style unless a senior signed her off in it, and she's still ready in it now.
- Only a senior signs off or takes back, under her own name, and never for herself, even after a promotion.
- No sign-off or taking back is ever changed or lost.

## Other rules that a user would notice

- A head has seven sections. One can be left unbraided, as for a shaved side.
- A section is rated from 1 (came out) to 5 (like new). A head is "rough wear" if the senior's own worst section is 1 or 2.
- A fully rated job is "too worn to judge" if both worst sections are 1. Otherwise, one that would hold as well is "too soon to tell" if the client came back fewer than 7 days after the braiding. One that falls short counts however early she came. This goes for every rating, whenever it was saved.
- A too-soon job is listed on Returns as waiting, until 12 weeks after its braiding. Its number opens its sheet, even after that. "See them all" filters the jobs table by outcome, so that shows the older ones too.
- The job number is the one on the salon's ticket, in digits only, so that it can't be a name. If it's left blank, the job gets one more than the highest in use, which may be one that a removed job had. An apprentice can therefore tell that a number is in use, though not by whom.
- A job can't be dated more than 90 days before it was logged.
- An apprentice can't have more than 40 jobs dated on one day.
- A senior may rate a head that she braided herself. Each rating shows who gave it.
- A rating can be saved part way and finished within 24 hours, by any senior. The latest one saved is the one that counts.
- Over 24 hours after a partly rated or too-soon job's latest rating was saved, its sheet is blank, has today's date and says why. Each save that changes something starts the 24 hours again, and saving an unchanged sheet doesn't. A sheet that's open at that time starts over too, and anything unsaved on it is listed to copy from. The earlier rating stays on the job's screen until another is saved, and in its history for good. Any other job's sheet opens with its saved marks.
- Over 24 hours after its first unsaved entry, by the device's clock, any sheet starts over as if newly opened, and lists what was entered to copy from. An entry is a mark, a date or advice, even if it's undone. That goes for a tab that's in view, hidden, offline or reloaded. A sheet that was blank also starts over if it's reloaded or reopened on a later day.
- If a job is corrected after a senior began marking it, or while its sheet is open, her first press saves nothing and tells her so, and the next saves. That holds through a reload, another screen or a closed tab, and for any correction, even her own or one that was undone. If another senior has saved meanwhile too, she's stopped once more for that. Her sheet has just the sections that are now braided, and keeps her marks on those, her date and her advice. A section that becomes braided starts unrated.
- If a job was logged more than 2 days after its day of braiding, going by the date in UTC, its sheet says how many days after, until a rating is saved. The job still counts.
- The sheet of a job that counts says so, with the day of that visit, that saving replaces that result, and that a later visit isn't to be rated. It can still be saved.
- A rating that was put on the wrong job can be withdrawn. That job then waits for its client again, and stays fixed.
- Whoever may change a rating can swap its left and right, after seeing the marks as they are and as they would be. The fronts, the sides and the napes change places, and "not rated" moves like a mark. The crown, the return date and the advice stay. The result is saved as a new rating under her name, and like any save it starts an unfinished rating's 24 hours again.
- A swap is refused, with the reason, if it would change no mark, if it would put a mark on an unbraided section, or if the job has been partly rated or too soon to tell for over 24 hours. She can then enter its marks by hand. An unbraided section is no obstacle while the one opposite has no mark.
- A swap is also refused if any rating of the job was saved or withdrawn since it was opened, even if the marks are the same again. She has to open it afresh.
- A style "lasts as well" when her three latest counted jobs in it all held as well. One that falls short starts the run again.
- "Latest" goes by the day of braiding and then by the job number, and not by when the client came back.
- A style that doesn't yet last as well is "on the way" if its latest counted job held as well, and "needs practice" if that fell short. With no counted job, it has "no result yet".
- After 12 weeks with no rating, a job is listed as "no return". It can still be rated.
- "Where to practice" looks at her last 12 counted jobs, in any style. A section is red if it did worse than the senior's worst at least a quarter of the times that she braided it.
- Her run in a style is her counted jobs since the last that fell short. She has shown a section if she braided it on a job in that run, and it was rated 3 or better. She's ready when the run has at least three jobs that between them show all seven sections.
- Her card names the sections still to show, and so does the form for a new job once she picks the style. The drawn head labels the client's left and right.
- A senior can sign her off in a style in which she's ready, unless she's already "Signed off", and may add a note of up to 500 characters. The sign-off rests on the whole run.
- If the run or her sign-off has changed since the senior saw them, nothing is saved and she's told. A new rating of one of the run's jobs is such a change. A job that's outside the run and stays outside it isn't.
- Her latest sign-off is "On hold" while a job of hers in the style falls short that's the first it rests on or comes after it, or while the jobs that it rests on wouldn't make her ready by themselves. That goes by the latest ratings, so mending one can lift the hold. Further good jobs can't, but once she's ready she can be signed off afresh.
- A hold links to the jobs at fault. Those are the ones that fell short, and those of the sign-off's own that have lost something which the rest don't make up for.
- A senior can take back the latest sign-off, on hold or not, with a reason of up to 500 characters that isn't blank. That doesn't bring back an earlier one. If her sign-off has changed since the senior saw it, nothing is saved.
- After a taking back she isn't ready until her run has a job braided after that day, going by the date in UTC. The jobs of any later sign-off have to go on including such a job.
- Her card lists every sign-off and taking back, oldest first. Apprentices begins with the holds and then those ready to sign off, each by name and then style. Someone who is on hold and ready again is listed once, as a hold. Styles tells only seniors who's signed off, and the rating sheet shows none of this.
- A promoted or disabled apprentice, or a retired style, gets no new sign-off, and is left out of that list and those names until she or the style returns. "Signed off" or "On hold" stays on her card, and a senior can still take it back. Renaming a style keeps its sign-offs.
- Two people may have the same name.
- Disabling or demoting someone ends every unaccepted invitation that she was the last to send, whatever its role. Its link fails, it leaves People, and the address can be invited afresh. Enabling or promoting her again doesn't bring it back. Changing an invited person's role doesn't count as sending her invitation.
- Only a senior who has accepted her invitation, and isn't disabled, can be put on a job. Jobs that already name her keep her.
- A job shows everyone who has corrected it, and when each last did, but not what they changed. If its apprentice did so over 24 hours after logging it, the rating sheet warns of that until a rating is saved.
- A new salon starts with eight common styles. A style can be renamed or retired, but not deleted, and no two share a name, even with other capitals, extra spaces or invisible characters. A retired one isn't offered for new jobs, and its old jobs still count.
- The server doesn't know the salon's time zone, so it refuses a day as "in the future" only if that day hasn't begun anywhere. While nothing has been entered on a new job or a blank sheet, its date is the device's own. Once anything is, the date stays as shown.
- A job, a correction or a rating that hasn't been saved stays on that device until it's saved or canceled, or its author signs out. A session that ends may erase it too, since the salon's tablet is shared. If it can't go back into its form, as when a sheet has started over, it's listed to copy from.
- The jobs table's search looks at a job's number, style, apprentice and senior, and not at its outcome or day.
