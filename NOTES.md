# Notes

## Open questions for the owner

1. **When does a style "now last as well"?** The brief gives no number. Here it's when her three latest counted jobs in that style all held as well as the senior's. One that falls short starts the run again.
2. **Should a head count if the senior's braids came out too?** The brief compares worst with worst, so it's a tie, and counts for the apprentice. Three heads on which all her braids came out show as "lasts as well" if one of the senior's sections did too. Each job is marked "rough wear", but the style's badge isn't. The alternative is not to count such a head.
3. **May a senior rate a head that she braided herself?** Here she may, since a small salon may have only one senior. Each rating shows who gave it.
4. **Is the salon's owner a senior braider?** Here she is, so she can share a head and rate one.
5. **Can more than two people share a head?** The brief says "both braiders", so a job has one apprentice and one senior.
6. **Should the senior confirm a job when it's braided?** Here it's the apprentice's word. She can leave a bad head unlogged, or log one up to 90 days later, once she has seen which sections held, and the rating sheet doesn't warn of that. The alternatives are a confirmation, or a limit of a day or two.
7. **Should all of a head be rated at one visit?** Here a rating can be finished at any time. If the senior's sections are rated after two days and the apprentice's after eight weeks, the extra wear is blamed on her. The alternative is to have every section rated again on a later day.
8. **How soon can a return visit be?** Here it can be on the day of braiding, when every section is like new, and three such heads show as "lasts as well". The alternative is a least time, such as a week.
9. **Should a freed job number be given out again?** Here, if the highest-numbered job is removed or renumbered, the next blank one can get its number. If that's still on a client's booking, a senior could rate the wrong job. The alternative is never to reuse one.
10. **May two people have the same name?** Here anyone can take any name, so an apprentice could appear in a job's history under a senior's. It gives her no rights. The alternative is that only seniors set names.
11. **Are two limits that the brief doesn't give right?** An apprentice has 24 hours to correct a job's number, style or day herself, and can have 40 jobs on one day.

## Rules that always hold

Who may do what:

- Only people who were invited can sign in. A visitor sees nothing of the salon.
- An apprentice logs her own jobs, and can correct who braided what until they're rated. She sees her own jobs, ratings and progress, and never another apprentice's.
- A senior braider sees every job and every apprentice's progress. She rates jobs, corrects or removes unrated ones, keeps the list of styles, and invites or disables apprentices.
- An owner is a senior braider who also gives out roles.

Jobs and ratings:

- A client is known by a job number, and no two jobs have the same one.
- A job has one apprentice and one senior braider, and each braided at least one section.
- Nobody logs a job in someone else's name, and a job never moves to another apprentice.
- Apprentices can't enter ratings. Even after a promotion, nobody rates a job on which she was the apprentice.
- Who braided what is fixed once a rating is saved. So is the rest of the job, and it can't be removed.
- An apprentice can't drop a logged head that went badly. She can't remove a job, and from 24 hours after logging it she can't change its number, style or day. A senior can do those for her.
- A saved rating is never changed or lost. A correction is saved after it, under the name of whoever made it.
- A job's ratings are numbered from 0 with no gap, in the order that they were saved. Each belongs to that job's apprentice.
- A job, a correction and a rating each carry the time at which they were saved.
- Nobody's correction hides another's.
- Only sections that were braided are rated.
- Nothing is dated in the future, and no client returns before her hair was braided.

Judging:

- A job counts only when every section of both braiders has been rated.
- An apprentice's standing in a style comes from just her jobs in that style, each going by its latest rating. She and the seniors see the same one.
- A client who never returns is neither a pass nor a failure. Her job doesn't add to a run, or break one.
- The apprentice's worst section is compared with the senior's worst on the same head. If it's no worse, her work held as well.
- Rough wear isn't blamed on the learner, and good sections never hide a bad one.

## Other rules that a user would notice

- A head has seven sections. One can be left unbraided, as for a shaved side.
- A section is rated from 1 (came out) to 5 (like new). A head is "rough wear" if the senior's own worst section is 1 or 2.
- The job number is the one on the salon's ticket, in digits only, so that it can't be a name. If it's left blank, the job gets one more than the highest in use. An apprentice can therefore tell that a number is in use, though not by whom.
- A job can't be dated more than 90 days before it was logged.
- An apprentice can't have more than 40 jobs dated on one day.
- A rating can be saved part way and finished later, by any senior. The latest one saved is the one that counts.
- A rating that was put on the wrong job can be withdrawn. That job then waits for its client again, and stays fixed.
- "Latest" goes by the day of braiding and then by the job number, and not by when the client came back.
- A style that doesn't yet last as well is "on the way" if its latest counted job held as well, and "needs practice" if that fell short. With no counted job, it has "no result yet".
- After 12 weeks with no rating, a job is listed as "no return". It can still be rated.
- "Where to practice" looks at her last 12 counted jobs, in any style. A section is red if it did worse than the senior's worst at least a quarter of the times that she braided it.
- Only a senior who has accepted her invitation, and isn't disabled, can be put on a job. Jobs that already name her keep her.
- A job shows everyone who has corrected it, and when each last did, but not what they changed. If its apprentice did so over 24 hours after logging it, the rating sheet warns of that until a rating is saved.
- A new salon starts with eight common styles. A style can be renamed or retired, but not deleted, and no two share a name, even with other capitals, extra spaces or invisible characters. A retired one isn't offered for new jobs, and its old jobs still count.
- The server doesn't know the salon's time zone, so it refuses a day as "in the future" only if that day hasn't begun anywhere. A form starts with the device's own date.
- A job, a correction or a rating that hasn't been saved stays on that device until it's saved or canceled, or its author signs out. If it can't go back into its form, as with a rating that was begun on an earlier day, it's listed to copy from.
- The jobs table's search looks at a job's number, style, apprentice and senior, and not at its outcome or day.
