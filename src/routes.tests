// How large a call may be.
import calls { Edit }
import extra/data_table { Query }
import server/scenarios { anonymous }
import ./jobs { Details }
import ./main { play }
import ./salon { open_salon }

with scenarios

test "a call of over 16 KiB is refused unread, whichever kind of route it's for" {
  play(() => {
    salon = open_salon()
    body: Text = "\{}".pad_end(16_385)
    for route in ["job_list/find", "jobs/log", "people/invite", "live"] {
      expect salon.owner.post("/_calls/{route}", body).status() == 413
    }

    for route in ["account/sign_in", "reset/send_link", "live"] {
      expect anonymous().post("/_calls/{route}", body).status() == 413
    }
  })
}

// No character takes more room in JSON than this one's six bytes, and an edit sends its text twice.
test "the longest correction and rating fit" {
  play(() => {
    salon = open_salon()
    notes = jobs.Note.of("\u{1}".repeat(500)) else panic("that's the longest note")
    details = Details { ..salon.details(), number: 999_999_999, notes }
    id = salon.ama.send(Server.jobs.log(details))
    _ = salon.ama.send(Server.jobs.correct(id, Edit.of(details, Details { ..details, number: 1 })))
    salon.rate(id, "1111111", advice: notes)
    salon.rate(id, "5555555", advice: notes)
  })
}

test "a filter that names 200 styles of 40 letters fits" {
  play(() => {
    salon = open_salon()
    _ = salon.log("Cornrows")
    var query = Query {}.with_filter("style", "Cornrows", true)
    for i in 0..200 {
      query = query.with_filter("style", "{i}".pad_end(40, 'x'), true)
    }

    expect salon.grace.send(Server.job_list.find(query)).total == 1
  })
}
