// These call the server directly, as anyone could.
import tasks
import server/scenarios { anonymous }
import ../share/head { marks_of }
import ./main { play }
import ./people { invited }
import ./salon { open_salon }

with scenarios

test "an apprentice can't enter a rating, for her own job or another's" {
  play(() => {
    (salon, (bisi, _)) = (open_salon(), invited("Bisi"))
    id = salon.log()
    rating = salon.rating(id, "5555555")
    expect salon.ama.send(rating) fails e and e.message == "Only a senior braider can rate a job."
    expect bisi.send(rating) fails e and e.kind is :not_found
    expect anonymous().send(rating) fails e and e.kind is :signed_out
    expect salon.rating_form(id).sheet.marks == marks_of("???????")
  })
}

test "a promoted apprentice rates other people's jobs, but not her own" {
  play(() => {
    (salon, (bisi, _)) = (open_salon(), invited("Bisi"))
    (hers, bisis) = (salon.log(), bisi.send(Server.jobs.log(salon.details())))
    salon.owner.send(Server.people.set_role(salon.ama_id, each(:senior, :owner)))
    expect salon.ama.send(salon.rating(hers, "5555555")) fails e
      and e.message == "You were the apprentice on this job, so you can't rate it."
    _ = salon.ama.send(salon.rating(bisis, "5555555"))
  })
}

test "a rating needs a possible day, and a hold for a section that was braided" {
  play(() => {
    salon = open_salon()
    id = salon.log(on: "2027-02-01", head: "aaasss-")
    mistakes = [
      ("555555-", "2027-01-31", "That's before this head was braided."),
      ("555555-", "2027-03-02", "That day hasn't come yet."),
      ("5555555", "2027-03-01", "Those aren't the sections that were braided."),
      ("5-5555-", "2027-03-01", "Those aren't the sections that were braided."),
      ("??????-", "2027-03-01", "Rate at least one section."),
    ]
    for (holds, day, refusal) in mistakes {
      expect salon.grace.send(salon.rating(id, holds, on: day)) fails e and e.message == refusal
    }
  })
}

test "of two seniors who rate a head at once, the second doesn't overwrite the first" {
  play(() => {
    salon = open_salon()
    id = salon.log()
    (seniors, holds) = ([copy salon.grace, copy salon.owner], ["5555555", "1112222"])
    sheets = holds.map(digits => salon.rating(id, digits))
    replies = simulate(only: [], () => tasks.map_index(2, i => seniors[i].post_call(sheets[i])))
    expect replies.count(reply => reply.status() == 200) == 1
    first = if replies[0].status() == 200 { 0 } else { 1 }
    expect salon.rating_form(id).sheet.marks == marks_of(holds[first])
  })
}
