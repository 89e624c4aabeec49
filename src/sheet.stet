// A rating as the page has it. It has a mark for every zone, so that a correction of the job
// doesn't change the sheet under a senior. One that wasn't braided has no hold.
import json { Json }
import time { Date }
import ../share/head { Mark, Zone, hold_at }
import ./jobs { Note }
import ./rows { Visit }

// As it was saved.
pub data Sheet { returned_on: Date?, marks: List<Mark>, advice: Note }

pub fn sheet_of(saved: Visit?) -> Sheet {
  Sheet {
    returned_on: saved?.returned_on,
    marks: Zone.all.map(zone => Mark { zone, hold: hold_at(saved?.marks else [], zone) }),
    advice: saved?.advice else "",
  }
}

// As a senior is filling it in. `begun` is only for the page, and is never sent. It's here because
// a form keeps just one value on the device, which has to be of the type that its mutation takes.
pub data SheetDraft { returned_on: Date?, marks: List<Mark>, advice: Note, begun: Begun? = none }

pub SheetDraft is Json { skip begun }

// The time of her first unsaved entry, by her device's clock, and the job's latest correction that
// she knows of.
pub data Begun { at: Moment, job_corrected_at: Moment? }

pub fn draft_of(saved: Visit?) -> SheetDraft {
  Sheet { returned_on, marks, advice } = sheet_of(saved)
  SheetDraft { returned_on, marks, advice }
}

pub spec fn SheetDraft.is_blank(self) -> Bool {
  @returned_on is none and @advice == "" and every mark in @marks { mark.hold is none }
}
