import ../share/dates { day }
import ../share/head { sections_of }

test "a job that an earlier release saved keeps its correction" {
  logged_at = day("2027-03-01").start_of_day()
  corrected: Stamp? = each(none, some(Stamp { user_id: "ama", at: logged_at + 25h }))
  job = Job.upgrade(JobV1 {
    number: 412,
    style_id: "box",
    braided_on: day("2027-02-01"),
    apprentice_id: "ama",
    senior_id: "grace",
    sections: sections_of("aaasss-"),
    notes: "",
    logged_at,
    corrected,
  })

  expect job.corrections.first() == corrected and job.corrections.size <= 1
}
