// Every job that this person may see, in a table whose search and order are kept in the address.
import locale
import extra/data_table { DataTable, FilterOption, Query, column }
import ../../share/status { Status }
import ../../src/account
import ../../src/job_list
import ../../src/styles { ListedStyle }
import ./head_map { MiniHead }
import ./job_parts { LogJobButton, Scores, StatusBadge }
import ./layout { Shell }

view JobsScreen(
  edit search: Text = "",
  edit filter: Text = "",
  edit sort: Text = "",
  edit page: Int = 1,
  edit page_size: Int = 25,
) at "/jobs" in Shell {
  live me = await Server.account.me()
  live all_styles = await Server.styles.list()
  live found = await Server.job_list.find(Query {
    search: @search,
    filter: @filter,
    sort: @sort,
    page: @page,
    page_size: @page_size,
  })

  live query = Query {
    search: @search,
    filter: @filter,
    sort: @sort,
    page: @page,
    page_size: @page_size,
  }

  live columns = columns_for(@all_styles, is_senior: @me.is_senior)
  live table = data_table.table(
    @found.rows,
    job => job.id,
    @columns,
    @query,
    default_sort: "-braided_on",
    server_total: @found.total,
    is_loading: @found.query != @query,
    on.query: (@search, @filter, @sort, @page, @page_size) = value.parts(),
  )

  <title>"Jobs"</title>
  <header>
    <h1>
      if @me.is_senior { "All jobs" } else { "Your jobs" }
    </h1>
    if not @me.is_senior { <LogJobButton/> }
  </header>
  <DataTable table={@table} label="Jobs" empty="No jobs have been logged yet.">
    view cell(job, field) {
      match field {
        "job" => <a class="row-link job-link" href="/jobs/{job.id}">
          <MiniHead sections={job.sections}/>"Job {job.number}"
        </a>
        "braided_on" => "{locale.date(job.braided_on)}"
        "status" => <StatusBadge job={job}/>
        "worst" => <Scores job={job}/>
        else => "{@table.cell_text(job, field)}"
      }
    }
  </DataTable>
}

fn columns_for(all_styles: [ListedStyle], is_senior: Bool) -> List<data_table.Column> {
  statuses = Status.all.map(it => FilterOption { value: it.name, label: it.label })
  style_names = all_styles.map(it => FilterOption { value: it.name, label: it.name })
  [
    column("job", "Job"),
    column("style", "Style", options: style_names),
    column("apprentice", "Apprentice", hidden: not is_senior),
    column("worst", "Worst sections", cell_class: "wide-only", has_data: false),
    column("status", "Outcome", options: statuses, cell_class: "card-top"),
    column("braided_on", "Braided"),
    column("senior", "Senior"),
  ]
}
