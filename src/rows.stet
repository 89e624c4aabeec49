// The rows that the server saves. A form shows the message that follows each `where`.
import time { Date }
import unicode
import server/store
import ../share/head { Mark, Sections, Zone }

pub type UserName = Text
  where not unicode.trim(it).is_empty() and it.char_count() <= 100,
    "Enter a name of up to 100 characters."

pub type StyleName = Text
  where not unicode.trim(it).is_empty() and it.char_count() <= 40,
    "Enter a name of up to 40 characters."

pub type JobNumber = Int where 1 <= it <= 999_999_999, "Enter a job number of up to nine digits."
pub type Note = Text where it.char_count() <= 500, "Keep this to 500 characters."

pub type Reason = Text
  where not unicode.trim(it).is_empty() and it.char_count() <= 500,
    "Give a reason of up to 500 characters."

// Whoever last sent someone's invitation, and the rank that she had then.
pub data Sender { user_id: Text, rank: Int }

// A retired style isn't offered for new jobs.
pub data Style { name: StyleName, is_retired: Bool = false }

pub data StyleIndexes { name: store.Index<Text> }

pub StyleIndexes is store.Indexes<Text, Style> {
  fn add_keys(edit self, _id: Text, style: Style) { @name.add_unique(unicode.name_key(style.name)) }
}

// Who did something, and when.
pub data Stamp { user_id: Text, at: Moment }

// One head that an apprentice and a senior shared. The number is all that's known of the client.
pub data Job {
  number: JobNumber,
  style_id: Text,
  braided_on: Date,
  apprentice_id: Text,
  senior_id: Text,
  sections: Sections,
  notes: Note,
  logged_at: Moment,

  // Each person's latest correction, oldest first.
  corrections: List<Stamp> = [],
} where apprentice_id != senior_id

pub Job is store.Row {
  version = 2

  fn upgrade(take old: JobV1) -> Job {
    JobV1 {
      number,
      style_id,
      braided_on,
      apprentice_id,
      senior_id,
      sections,
      notes,
      logged_at,
      corrected,
    } = take old

    corrections: List<Stamp> = if corrected is some(stamp) { [stamp] } else { [] }
    Job {
      number,
      style_id,
      braided_on,
      apprentice_id,
      senior_id,
      sections,
      notes,
      logged_at,
      corrections,
    }
  }
}

// A job as the first releases saved it.
data JobV1 {
  number: JobNumber,
  style_id: Text,
  braided_on: Date,
  apprentice_id: Text,
  senior_id: Text,
  sections: Sections,
  notes: Note,
  logged_at: Moment,
  corrected: Stamp? = none,
} where apprentice_id != senior_id

pub JobV1 is store.Row

pub data JobIndexes {
  number: store.Index<Int>,
  apprentice: store.Index<Text>,
  working_day: store.Index<(Text, Date)>,
}

pub JobIndexes is store.Indexes<Text, Job> {
  fn add_keys(edit self, _id: Text, job: Job) {
    @number.add_unique(job.number)
    @apprentice.add(job.apprentice_id)
    @working_day.add((job.apprentice_id, job.braided_on))
  }
}

// What a senior found when the client came back.
pub data Visit { returned_on: Date, marks: List<Mark>, advice: Note }

// `visit` is none if this withdraws the rating before it.
pub data Rating { saved: Stamp, visit: Visit? }

// A job that a sign-off rests on. `shown` is as it was then, so that a hold can say what was lost.
pub data Support { job_id: Text, number: Int, shown: List<Zone> }

pub type Ruling = signed_off(rests_on: List<Support>, note: Note) | took_back(reason: Reason)

// What a senior decided about one apprentice in one style.
pub data Decision { saved: Stamp, ruling: Ruling }
