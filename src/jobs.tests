// These call the server directly, as anyone could.
import tasks
import server/scenarios { anonymous }
import ./main { play }
import ./people { id_of, invited }
import ./salon { open_salon }

with scenarios

test "only an apprentice logs a job" {
  play(() => {
    salon = open_salon()
    logging = Server.jobs.log(salon.details())
    expect anonymous().send(logging) fails e and e.kind is :signed_out
    expect salon.owner.send(logging) fails e and e.message == "A job is logged by its apprentice."
    _ = salon.ama.send(logging)
  })
}

test "a job needs a senior braider who works here" {
  play(() => {
    salon = open_salon()
    ((_, apprentice_id), (_, leaver_id)) = (invited("Bisi"), invited("Lola", :senior))
    salon.owner.send(Server.people.set_disabled(leaver_id, true))
    salon.owner.send(Server.people.invite("Nia", "nia@example.com", :senior))
    invitee_id = id_of(salon.owner, "Nia")
    for senior_id in [copy salon.ama_id, apprentice_id, leaver_id, invitee_id, "nobody"] {
      expect salon.ama.send(Server.jobs.log(Details { ..salon.details(), senior_id })) fails e
        and e.message == "Choose the senior braider who shared this head."
    }
  })
}

test "a job needs one of the salon's styles, and a day that's possible" {
  play(() => {
    salon = open_salon()
    expect salon.ama.send(Server.jobs.log(Details { ..salon.details(), style_id: "perm" })) fails e
      and e.message == "Choose a style that the salon offers."
    expect salon.ama.send(Server.jobs.log(salon.details(on: "2027-03-02"))) fails e
      and e.message == "That day hasn't come yet."
    expect salon.ama.send(Server.jobs.log(salon.details(on: "2026-03-01"))) fails e
      and e.message == "A job can't be dated more than 90 days before it's logged."
  })
}

test "of three apprentices who log the same number at once, one gets it" {
  play(() => {
    salon = open_salon()
    apprentices = ["Bisi", "Chi", "Dede"].map(name => invited(name).0)
    logging = Server.jobs.log(Details { ..salon.details(), number: 412 })
    replies = simulate(only: [], () => tasks.map_index(3, i => apprentices[i].post_call(logging)))
    expect replies.count(reply => reply.status() == 200) == 1
    expect replies.count(reply => reply.contains("Another job already has that number.")) == 2
  })
}
