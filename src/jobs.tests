// These call the server directly, as anyone could.
import tasks
import server/scenarios { anonymous, wait }
import ../share/dates { day }
import ../share/head { sections_of }
import ./home
import ./main { play }
import ./people { id_of, invited }
import ./salon { open_salon }

with scenarios

test "only an apprentice logs a job" {
  play(() => {
    salon = open_salon()
    logging = Server.jobs.log(salon.details())
    expect anonymous().send(logging) fails e and e.kind is :signed_out
    expect salon.owner.send(logging) fails e and e.message == "A job is logged by its apprentice."
    _ = salon.ama.send(logging)
  })
}

test "a job needs a senior braider who works here" {
  play(() => {
    salon = open_salon()
    ((_, apprentice_id), (_, leaver_id)) = (invited("Bisi"), invited("Lola", :senior))
    salon.owner.send(Server.people.set_disabled(leaver_id, true))
    salon.owner.send(Server.people.invite("Nia", "nia@example.com", :senior))
    invitee_id = id_of(salon.owner, "Nia")
    for senior_id in [copy salon.ama_id, apprentice_id, leaver_id, invitee_id, "nobody"] {
      expect salon.ama.send(Server.jobs.log(Details { ..salon.details(), senior_id })) fails e
        and e.message == "Choose the senior braider who shared this head."
    }
  })
}

test "a job needs one of the salon's styles, and a day that's possible" {
  play(() => {
    salon = open_salon()
    expect salon.ama.send(Server.jobs.log(Details { ..salon.details(), style_id: "perm" })) fails e
      and e.message == "Choose a style that the salon offers."
    expect salon.ama.send(Server.jobs.log(salon.details(on: "2027-03-02"))) fails e
      and e.message == "That day hasn't come yet."
    expect salon.ama.send(Server.jobs.log(salon.details(on: "2026-03-01"))) fails e
      and e.message == "A job can't be dated more than 90 days before it's logged."
  })
}

test "of three apprentices who log the same number at once, one gets it" {
  play(() => {
    salon = open_salon()
    apprentices = ["Bisi", "Chi", "Dede"].map(name => invited(name).0)
    logging = Server.jobs.log(Details { ..salon.details(), number: 412 })
    replies = simulate(only: [], () => tasks.map_index(3, i => apprentices[i].post_call(logging)))
    expect replies.count(reply => reply.status() == 200) == 1
    expect replies.count(reply => reply.contains("Another job already has that number.")) == 2
  })
}

test "a job with no number gets the one after the highest, or else the lowest that's free" {
  play(() => {
    salon = open_salon()
    typed: List<JobNumber?> = [none, 412, 7, none, 999_999_999, none]
    given = typed.map(number => {
      id = salon.ama.send(Server.jobs.log(Details { ..salon.details(), number }))
      salon.rating_form(id).job.details.number
    })

    expect given == [1, 412, 7, 413, 999_999_999, 2]
  })
}

test "one apprentice can't go on logging jobs without end" {
  play(() => {
    salon = open_salon()
    logging = Server.jobs.log(salon.details())
    for _ in 0..100 { _ = salon.ama.post_call(logging) }
    expect salon.ama.send(logging) fails e and e.kind is :invalid

    // Her other days and other apprentices aren't affected, but she can't move a job to that day.
    other = salon.rating_form(salon.log(on: "2027-02-02")).job
    expect other.details.number == 41
    _ = invited("Bisi").0.send(logging)
    moving = Edit.of(other.details, Details { ..other.details, braided_on: day("2027-02-01") })
    expect salon.ama.send(Server.jobs.correct(other.id, moving)) fails e
      and e.message == "An apprentice can't have more than 40 jobs on one day."
  })
}

test "its apprentice or a senior corrects a job, until one section is rated" {
  play(() => {
    (salon, (bisi, _)) = (open_salon(), invited("Bisi"))
    id = salon.log()
    _ = salon.ama.send(salon.correction(id, "asassss"))
    _ = salon.grace.send(salon.correction(id, "asasas-"))
    expect bisi.send(salon.correction(id, "sssaaaa")) fails e and e.kind is :not_found

    salon.rate(id, "1?????-")
    for person in [copy salon.ama, copy salon.grace, copy salon.owner] {
      expect person.send(salon.correction(id, "ssasas-")) fails e
        and e.message == "This job has been rated, so who braided what is fixed."
    }

    expect salon.rating_form(id).job.details.sections == sections_of("asasas-")
  })
}

test "only a senior removes a job, and only before it's rated" {
  play(() => {
    (salon, (bisi, _)) = (open_salon(), invited("Bisi"))
    (unrated, rated) = (salon.log(), salon.log())
    salon.rate(rated, "1??????")
    expect salon.ama.send(salon.removal(unrated)) fails e
      and e.message == "You can't remove your own job. Ask a senior braider."
    expect bisi.send(salon.removal(unrated)) fails e and e.kind is :not_found
    expect salon.owner.send(salon.removal(rated)) fails e
      and e.message == "This job has been rated, so it can't be removed."

    late_rating = salon.rating(unrated, "5555555")
    salon.grace.send(salon.removal(unrated))
    expect salon.owner.send(late_rating) fails e
      and e.message == "That job isn't here. It may have been removed."
  })
}

test "an apprentice can't hide a head from the seniors by giving it another number and day" {
  play(() => {
    salon = open_salon()
    id = salon.log(on: "2027-03-01")
    shown = salon.rating_form(id).job.details
    hidden = Details { ..shown, number: 987_654, braided_on: day("2026-12-02") }
    wait(25h)
    _ = salon.ama.post_call(Server.jobs.correct(id, Edit.of(shown, hidden)))

    expect salon.grace.send(Server.home.get()) is :for_senior(visits) and visits.waiting_count == 1
    expect salon.grace.send(Server.home.look_up(1)).id == id
  })
}

test "if a job is corrected just as it's rated, only one of the two is saved" {
  play(() => {
    salon = open_salon()
    id = salon.log(head: "aaassss")
    (correction, rating) = (salon.correction(id, "sssaaaa"), salon.rating(id, "1115555"))
    replies = simulate(only: [], () => tasks.map_index(2, i => {
      if i == 0 { salon.ama.post_call(correction) } else { salon.grace.post_call(rating) }
    }))

    expect replies.count(reply => reply.status() == 200) == 1
  })
}

test "a job is logged once, even if the server crashes or its disk fails" {
  play(() => {
    salon = open_salon()
    (same_call, logging) =
      (salon.ama.with_header("idempotency-key", "k1"), Server.jobs.log(salon.details()))
    _ = simulate(() => same_call.post_call(logging))
    _ = same_call.send(logging)
    expect salon.rating_form(salon.log()).job.details.number == 2
  })
}
