// The people and the calls that the scenes share, as screens.tests has what they do in a tab. A
// scene starts on Monday 2027-03-01.
import calls { Edit, ExportCall, Seen }
import random
import server/scenarios { TestClient }
import ../share/dates { day }
import ../share/head { marks_of, sections_of }
import ./account { signed_in }
import ./jobs { Details }
import ./people { invited }
import ./ratings { RatingForm, RatingSeen }
import ./progress
import ./sheet { SheetDraft }
import ./sign_off_card { SignOffCard }
import ./sign_offs
import ./styles
import ./job_report

// Ama is an apprentice, and Grace is a senior braider.
pub data Salon {
  owner: TestClient,
  ama: TestClient,
  ama_id: Text,
  grace: TestClient,
  grace_id: Text,
}

pub fn open_salon() -> Salon {
  ((ama, ama_id), (grace, grace_id)) = (invited("Ama"), invited("Grace", :senior))
  Salon { owner: signed_in("owner"), ama, ama_id, grace, grace_id }
}

pub fn Salon.style_id(self, name: Str) -> Text {
  listed = @owner.send(Server.styles.list())
  listed.first_where(style => style.name == name)?.id else panic("there's no such style")
}

// A job that was shared with Grace. `head` is written as in share/head.tests.
pub fn Salon.details(
  self,
  style: Str = "Box braids",
  on: Str = "2027-02-01",
  head: Str = "aaassss",
) -> Details {
  Details {
    number: none,
    style_id: @style_id(style),
    braided_on: day(on),
    senior_id: @grace_id,
    sections: sections_of(head),
    notes: "",
  }
}

// Has Ama log such a job, and returns its id.
pub fn Salon.log(
  self,
  style: Str = "Box braids",
  on: Str = "2027-02-01",
  head: Str = "aaassss",
) -> Text {
  @ama.send(Server.jobs.log(@details(style, on, head)))
}

pub fn Salon.rating_form(self, id: Str) -> RatingForm { @owner.send(Server.ratings.form_for(id)) }

// The call that changes who braided what.
pub fn Salon.correction(self, id: Str, head: Str) -> ExportCall<Details> {
  shown = @rating_form(id).job.details
  Server.jobs.correct(id, Edit.of(shown, Details { ..shown, sections: sections_of(head) }))
}

pub fn Salon.removal(self, id: Str) -> ExportCall<()> {
  Server.jobs.remove(Seen.of(@rating_form(id).job))
}

// The call that a form which is opened now would send. `holds` is written as in share/head.tests.
pub fn Salon.rating(
  self,
  id: Str,
  holds: Str,
  on: Str = "2027-03-01",
  advice: jobs.Note = "",
) -> ExportCall<SheetDraft> {
  shown = @rating_form(id)
  sheet = SheetDraft { returned_on: day(on), marks: marks_of(holds), advice }
  Server.ratings.save(Seen.of(shown.job), Edit.of(shown.sheet, sheet))
}

// Has Grace rate a job.
pub fn Salon.rate(self, id: Str, holds: Str, on: Str = "2027-03-01", advice: jobs.Note = "") {
  _ = @grace.send(@rating(id, holds, on, advice))
}

// Has an apprentice log a job, which is then rated 4 all over, and returns its id.
pub fn Salon.good_job(
  self,
  apprentice: TestClient,
  on: Str,
  head: Str,
  style: Str = "Box braids",
) -> Text {
  id = apprentice.send(Server.jobs.log(@details(style, on, head)))
  @rate(id, "4444444")
  id
}

// The fewest jobs that make her ready: the fronts, the sides, and then the crown and the napes.
pub fn Salon.three_jobs(self, apprentice: TestClient, style: Str = "Box braids") -> List<Text> {
  [
    @good_job(apprentice, "2027-02-01", "aasssss", style),
    @good_job(apprentice, "2027-02-03", "ssasass", style),
    @good_job(apprentice, "2027-02-05", "sssasaa", style),
  ]
}

// The call that a confirmation which is opened now would send.
pub fn Salon.signing_off(
  self,
  apprentice_id: Str,
  style: Str = "Box braids",
  note: jobs.Note = "",
) -> ExportCall<()> {
  shown = @owner.send(Server.sign_offs.confirmation(apprentice_id, @style_id(style)))
  Server.sign_offs.sign_off(Seen.of(shown.case), note)
}

// The call that a card which is opened now would send.
pub fn Salon.taking_back(
  self,
  apprentice_id: Str,
  style: Str = "Box braids",
  reason: sign_offs.Reason = "Too slow",
) -> ExportCall<()> {
  style_id = @style_id(style)
  decided = @owner.send(Server.sign_offs.confirmation(apprentice_id, style_id)).case.decided
  Server.sign_offs.take_back(
    Seen.of(sign_offs.SignOffSeen { apprentice_id, style_id, decided }),
    reason,
  )
}

// Has Grace sign Ama off on `three_jobs`, and returns their ids.
pub fn Salon.sign_ama_off(self) -> List<Text> {
  ids = @three_jobs(@ama)
  @grace.send(@signing_off(@ama_id))
  ids
}

// What her first card says about signing off.
pub fn Salon.card(self, apprentice_id: Str) -> SignOffCard {
  @owner.send(Server.progress.of_apprentice(apprentice_id)).styles[0].sign_off
}

// The call that a job's screen which is opened now would send.
pub fn Salon.withdrawal(self, id: Str) -> ExportCall<()> {
  Server.ratings.withdraw(id, Seen.of(@grace.send(Server.job_report.get(id)).sheet))
}

pub fn Salon.withdraw(self, id: Str) { @grace.send(@withdrawal(id)) }

// Each of the job's ratings, oldest first, written as in share/head.tests.
pub fn Salon.saved_holds(self, id: Str) -> List<Text> {
  @owner.send(Server.job_report.get(id)).history.filter_map(event => {
    :rated(sheet) = event.what else return none
    sheet.marks.map(mark => mark.hold.map(hold => "{hold}") else "?").join("")
  })
}

// The call that would swap the job's latest rating, even if the page wouldn't offer it.
pub fn Salon.swapping(self, id: Str) -> ExportCall<()> {
  history = @owner.send(Server.job_report.get(id)).history
  times_rated = history.count(event => event.what is :rated(_) | :withdrew_rating)
  Server.ratings.swap(Seen.of(RatingSeen { job_id: id, times_rated }))
}

// For the scenes that take their steps at random.
pub fn pick<T: Copy + Owned>(edit rng: random.Rng, choices: [T]) -> T {
  choices[rng.below(choices.size)]
}
