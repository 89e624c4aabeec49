// The rows that the server saves. A form shows the message that follows each `where`.
import time { Date }
import unicode
import server/store
import ../share/head { Mark, Sections }

pub type UserName = Text
  where not unicode.trim(it).is_empty() and it.char_count() <= 100,
    "Enter a name of up to 100 characters."

pub type StyleName = Text
  where not unicode.trim(it).is_empty() and it.char_count() <= 40,
    "Enter a name of up to 40 characters."

pub type JobNumber = Int where 1 <= it <= 999_999_999, "Enter a job number of up to nine digits."
pub type Note = Text where it.char_count() <= 500, "Keep this to 500 characters."

// A retired style isn't offered for new jobs.
pub data Style { name: StyleName, is_retired: Bool = false }

pub data StyleIndexes { name: store.Index<Text> }

pub StyleIndexes is store.Indexes<Text, Style> {
  fn add_keys(edit self, _id: Text, style: Style) { @name.add_unique(unicode.name_key(style.name)) }
}

// Who did something, and when.
pub data Stamp { user_id: Text, at: Moment }

// One head that an apprentice and a senior shared. The number is all that's known of the client.
pub data Job {
  number: JobNumber,
  style_id: Text,
  braided_on: Date,
  apprentice_id: Text,
  senior_id: Text,
  sections: Sections,
  notes: Note,
  logged_at: Moment,
  corrected: Stamp? = none,
} where apprentice_id != senior_id

pub data JobIndexes { number: store.Index<Int>, apprentice: store.Index<Text> }

pub JobIndexes is store.Indexes<Text, Job> {
  fn add_keys(edit self, _id: Text, job: Job) {
    @number.add_unique(job.number)
    @apprentice.add(job.apprentice_id)
  }
}

// What a senior found when the client came back.
pub data Visit { returned_on: Date, marks: List<Mark>, advice: Note }

// `visit` is none if this withdraws the rating before it.
pub data Rating { saved: Stamp, visit: Visit? }
