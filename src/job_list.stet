// The list of jobs, a page at a time.
import text_search
import extra/data_table { Query, ServerPage }
import extra/text_order
import server/backend { Now, User }
import ./access
import ./state { State }
import ./summary { Summary, summarize_all }

export query find(user: User, db: State, now: Now, query: Query) -> ServerPage<Summary> {
  claim if succeeds and db.is_valid() {
    every row in result.rows { row.is_fit_for(user, db, now) }
  }

  var found = summarize_all(db, user, now, access.jobs(db, user))
  (statuses, styles) = (query.filter_values("status"), query.filter_values("style"))
  found.retain(job => statuses.is_empty() or statuses.has(job.status.name))
  found.retain(job => styles.is_empty() or styles.has(job.style))

  // Every row shows the word "Job", so that one rules nothing out.
  for word in query.search_words().filter(typed => typed != "job") {
    invariant if db.is_valid() {
      every row in found { row.is_fit_for(user, db, now) }
    }

    found.retain(
      job => text_search.contains("{job.number} {job.style} {job.apprentice} {job.senior}", word)
    )
  }

  order = query.order("-braided_on")
  sort(edit found, order.field)
  if order.is_descending { found.reverse() }
  query.page_of(found)
}

// The jobs come in order of date, which also settles any tie.
fn sort(edit jobs: List<Summary>, field: Str) {
  claim is_permutation(jobs, old jobs)

  match field {
    "job" => jobs.sort_by(job => job.number)
    "status" => jobs.sort_by(job => Int(job.status))
    "style" => text_order.sort_by(edit jobs, job => job.style)
    "apprentice" => text_order.sort_by(edit jobs, job => job.apprentice)
    "senior" => text_order.sort_by(edit jobs, job => job.senior)
    else => {}
  }
}
