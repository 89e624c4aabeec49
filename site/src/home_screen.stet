// The first screen: her own progress for an apprentice, and the return visits for a senior.
import locale
import router
import ../../src/home { Visits }
import ../../src/summary { Summary }
import ./layout { Shell }
import ./progress_screen { ProgressReport }

view HomeScreen() at "/" in Shell {
  live shown = await Server.home.get()

  match @shown {
    :for_apprentice(progress) => <ProgressReport shown={progress} is_own={true}/>
    :for_senior(visits) => <ReturnVisits visits={visits}/>
  }
}

view ReturnVisits(visits: Visits) {
  <title>"Return visits"</title>
  <h1>"Return visits"</h1>
  <LookUpForm/>
  if not visits.part_rated.is_empty() {
    <section class="part-rated">
      <h2>"Partly rated"</h2>
      <JobsToRate jobs={visits.part_rated} verb="Finish"/>
    </section>
  }
  <section class="waiting">
    <header>
      <h2>"Waiting for a return ({visits.waiting_count})"</h2>
      if visits.waiting_count > visits.expected.size {
        <a href="/jobs?filter=status:waiting,status:too_soon">"See them all"</a>
      }
    </header>
    if visits.expected.is_empty() {
      <p class="empty">
        "When an apprentice logs a shared head, it waits here until the client comes back."
      </p>
    }
    <JobsToRate jobs={visits.expected} verb="Rate"/>
  </section>
}

view LookUpForm() {
  <form
    class="look-up"
    data-never-store=""
    on.submit={
      found = await Server.home.look_up(form)
      if found.is_to_rate {
        router.push("/jobs/{found.id}/rate")
      } else {
        router.push("/jobs/{found.id}")
      }
    }
  >
    <hgroup>
      <h2>"Is a client back in the chair?"</h2>
      <p>"Find her job, and rate each section before you take anything down."</p>
    </hgroup>
    <div class="entry">
      <div>
        <input
          name="number"
          aria-label="Job number"
          placeholder="Job number"
          inputmode="numeric"
          autocomplete="off"
          required
        />
      </div>
      <button class="primary">"Find job"</button>
    </div>
  </form>
}

view JobsToRate(jobs: List<Summary>, verb: Str) {
  <ul class="list">
    for job in jobs {
      <li>
        <div>
          <a href="/jobs/{job.id}">"Job {job.number} · {job.style}"</a>
          <small>"{job.apprentice} with {job.senior}, {locale.date(job.braided_on)}"</small>
        </div>
        <a class="button" href="/jobs/{job.id}/rate" aria-label="{verb} job {job.number}">{verb}</a>
      </li>
    }
  </ul>
}
