// Swapping a rating's left and right. These call the server directly, as anyone could.
import calls { Seen }
import tasks
import server/scenarios { anonymous, wait }
import ../share/dates { day }
import ../share/head { marks_of }
import ./main { play }
import ./people { invited }
import ./salon { Salon, open_salon }
import ./job_report
import ./sheet { SheetDraft }
import ./ratings

with scenarios

pub const stale = "This rating has changed since you saw it, so nothing was saved."
pub const no_change = "A swap would change no mark, since left and right are rated the same."
pub const lapsed = "This rating is unfinished or too soon to tell, and over 24 hours old, so it can't be swapped. Rate the head afresh."

// Ama took the left of the head, and Grace has rated it. Returns its id.
pub fn left_sided_job(salon: Salon, holds: Str = "3534445", on: Str = "2027-02-01") -> Text {
  id = salon.log(on: on, head: "asassas")
  salon.rate(id, holds, on: "2027-02-22", advice: "Smaller parts.")
  id
}

fn expect_refusal(salon: Salon, id: Str, reason: Str) {
  before = salon.owner.send(Server.job_report.get(id))
  expect salon.grace.send(Server.ratings.preview_swap(id)) fails e and e.message == reason
  expect salon.grace.send(salon.swapping(id)) fails e and e.message == reason
  expect salon.owner.send(Server.job_report.get(id)) == before
}

test "a swap saves the marks that were shown, with the same day and advice" {
  play(() => {
    salon = open_salon()
    id = left_sided_job(salon)
    shown = salon.owner.send(Server.ratings.preview_swap(id))
    expect shown.before == marks_of("3534445") and shown.after == marks_of("5344354")
    salon.owner.send(Server.ratings.swap(Seen.of(shown.rating)))
    expect salon.rating_form(id).sheet
      == SheetDraft { returned_on: day("2027-02-22"), marks: shown.after, advice: "Smaller parts." }
    expect salon.saved_holds(id) == ["3534445", "5344354"]
  })
}

test "a swap that's sent again is refused, even once the marks are back as they were" {
  play(() => {
    salon = open_salon()
    id = left_sided_job(salon)
    first = salon.swapping(id)
    salon.grace.send(first)
    expect salon.grace.send(first) fails e and e.message == stale
    salon.owner.send(salon.swapping(id))
    expect salon.grace.send(first) fails e and e.message == stale
    expect salon.saved_holds(id) == ["3534445", "5344354", "3534445"]
  })
}

test "of two seniors who send the same swap at once, one swaps it" {
  play(() => {
    salon = open_salon()
    id = left_sided_job(salon)
    (seniors, call) = ([copy salon.grace, copy salon.owner], salon.swapping(id))
    replies = simulate(only: [], () => tasks.map_index(2, i => seniors[i].post_call(call)))
    expect replies.count(reply => reply.status() == 200) == 1
    expect salon.saved_holds(id) == ["3534445", "5344354"]
  })
}

test "of a swap and a changed rating that are sent at once, one is saved" {
  play(() => {
    salon = open_salon()
    id = left_sided_job(salon)
    (swap, change) = (salon.swapping(id), salon.rating(id, "1234512"))
    replies = simulate(only: [], () => tasks.map_index(2, i => {
      if i == 0 { salon.grace.post_call(swap) } else { salon.owner.post_call(change) }
    }))

    expect replies.count(reply => reply.status() == 200) == 1
    expect salon.saved_holds(id)
      == ["3534445", if replies[0].status() == 200 { "5344354" } else { "1234512" }]
  })
}

test "a swap that would change no mark is refused" {
  holds = each("4435322", "???4???", "33?????")
  play(() => {
    salon = open_salon()
    expect_refusal(salon, left_sided_job(salon, holds), no_change)
  })
}

test "a job with no rating, or a withdrawn one, can't be swapped" {
  play(() => {
    salon = open_salon()
    (unrated, withdrawn) = (salon.log(), left_sided_job(salon))
    late = salon.swapping(withdrawn)
    salon.withdraw(withdrawn)
    expect salon.grace.send(late) fails e and e.message == stale
    for id in [unrated, withdrawn] { expect_refusal(salon, id, "This job has no rating to swap.") }
  })
}

test "no apprentice swaps a rating, and nor does a promoted one swap her own" {
  play(() => {
    (salon, (bisi, _)) = (open_salon(), invited("Bisi"))
    id = left_sided_job(salon)
    (preview, call) = (Server.ratings.preview_swap(id), salon.swapping(id))
    expect salon.ama.send(preview) fails e and e.kind is :forbidden
    expect salon.ama.send(call) fails e and e.message == "Only a senior braider can rate a job."
    expect bisi.send(call) fails e and e.kind is :not_found
    expect anonymous().send(call) fails e and e.kind is :signed_out
    salon.owner.send(Server.people.set_role(salon.ama_id, each(:senior, :owner)))
    expect salon.ama.send(call) fails e and e.kind is :forbidden
    expect salon.saved_holds(id) == ["3534445"]
  })
}

test "an unbraided section stops a swap only if a mark would land on it" {
  play(() => {
    salon = open_salon()
    shaved = salon.log(head: "as-ssas")
    salon.rate(shaved, "35-4445")
    expect_refusal(
      salon,
      shaved,
      "A swap would put a mark on the left side, which wasn't braided. Change the rating by hand instead.",
    )

    salon.rate(shaved, "35-4?45")
    salon.grace.send(salon.swapping(shaved))
    expect salon.saved_holds(shaved).last() == "53?4?54"

    mohawk = salon.log(head: "as-s-as")
    salon.rate(mohawk, "35-4-45")
    salon.grace.send(salon.swapping(mohawk))
    expect salon.saved_holds(mohawk).last() == "53?4?54"
  })
}

test "a rating that has lapsed lends no marks to a swap, even one that was opened in time" {
  (braided_on, holds) = each(("2027-02-01", "3??4???"), ("2027-02-20", "5344354"))
  play(() => {
    salon = open_salon()
    id = left_sided_job(salon, holds, on: braided_on)
    wait(24h - 1s)
    shown = salon.grace.send(Server.ratings.preview_swap(id))
    wait(2s)
    expect salon.grace.send(Server.ratings.swap(Seen.of(shown.rating))) fails e
      and e.message == lapsed
    expect_refusal(salon, id, lapsed)
  })
}

test "a finished rating can be swapped days later, and an unfinished one gets 24 hours more" {
  (holds, delay, swapped) =
    each(("3534445", 72h, "5344354"), ("1134445", 72h, "1144354"), ("3??4???", 23h, "?3?4???"))
  play(() => {
    salon = open_salon()
    id = left_sided_job(salon, holds)
    wait(delay)
    salon.grace.send(salon.swapping(id))
    wait(23h)
    expect salon.rating_form(id).sheet.marks == marks_of(swapped)
  })
}
