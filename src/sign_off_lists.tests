// These read back who needs a senior on Apprentices, and who's signed off on Styles.
import calls { Edit }
import test_tabs { css }
import server/scenarios { becomes_true }
import ./main { play }
import ./people { invited }
import ./salon { Salon, open_salon }
import ./screens { badges, decisions_listed }
import ./styles
import ./home

with scenarios, test_tabs

fn needs(salon: Salon) -> List<Text> {
  salon.grace.open_tab("/apprentices").texts(css(".needs li"))
}

// Returns each style that has names under it, with those names.
fn named(salon: Salon) -> List<Text> {
  salon.grace.open_tab("/styles").texts(css("li > div:has(.signed-off)"))
}

test "she's listed while she's ready or on hold, and named while she's signed off" {
  play(() => {
    salon = open_salon()
    expect salon.grace.open_tab("/apprentices")
      .is_visible("Nobody is on hold or ready to sign off.")
    _ = salon.three_jobs(salon.ama)
    expect needs(salon) == ["Ama · Box braids Ready to sign off"] and named(salon).is_empty()

    salon.grace.send(salon.signing_off(salon.ama_id))
    expect needs(salon).is_empty() and named(salon) == ["Box braids Signed off: Ama"]
    expect salon.grace.open_tab("/apprentices").texts(css(".apprentice li"))
      == ["Box braids Lasts as well Signed off"]

    salon.rate(salon.log(on: "2027-02-10"), "3444444")
    expect needs(salon) == ["Ama · Box braids On hold"] and named(salon).is_empty()
    for i, head in ["aasssss", "ssasass", "sssasaa"] {
      _ = salon.good_job(salon.ama, "2027-02-{11 + i}", head)
    }

    expect needs(salon) == ["Ama · Box braids On hold"]
    tab = salon.grace.open_tab("/apprentices")
    tab.click("Ama · Box braids")
    expect tab.is_visible("Sign off in Box braids")
  })
}

test "the holds come first, and each part goes by name and then by style" {
  play(() => {
    (salon, (zuri, zuri_id), (bisi, bisi_id)) = (open_salon(), invited("Zuri"), invited("bisi"))
    for (client, id) in [(zuri, zuri_id), (bisi, bisi_id), (copy salon.ama, salon.ama_id)] {
      for style in ["Cornrows", "Box braids", "Fulani braids"] {
        _ = salon.three_jobs(client, style)
      }

      // The longer run puts Cornrows first on her card, which mustn't carry over to the list.
      _ = salon.good_job(client, "2027-02-10", "aasssss", "Cornrows")
      salon.grace.send(salon.signing_off(id, "Fulani braids"))
    }

    expect named(salon) == ["Fulani braids Signed off: Ama, bisi, Zuri"]
    salon.withdraw(salon.grace.send(Server.home.look_up(7)).id)
    salon.withdraw(salon.grace.send(Server.home.look_up(17)).id)
    expect needs(salon) == [
      "bisi · Fulani braids On hold",
      "Zuri · Fulani braids On hold",
      "Ama · Box braids Ready to sign off",
      "Ama · Cornrows Ready to sign off",
      "bisi · Box braids Ready to sign off",
      "bisi · Cornrows Ready to sign off",
      "Zuri · Box braids Ready to sign off",
      "Zuri · Cornrows Ready to sign off",
    ]
  })
}

test "a renamed style keeps its sign-offs, and a retired one has them again when it's back" {
  play(() => {
    (salon, (bisi, bisi_id)) = (open_salon(), invited("Bisi"))
    (_, _, id) = (salon.sign_ama_off(), salon.three_jobs(bisi), salon.style_id("Box braids"))
    _ = salon.grace.send(Server.styles.rename(id, Edit.of("Box braids", "Singles")))
    expect needs(salon) == ["Bisi · Singles Ready to sign off"]
    expect named(salon) == ["Singles Signed off: Ama"]

    opened_before = salon.signing_off(bisi_id, "Singles")
    salon.grace.send(Server.styles.set_retired(id, true))
    expect needs(salon).is_empty() and named(salon).is_empty()
    expect salon.grace.send(opened_before) fails e
      and e.message == "This style is retired, so nobody can be signed off in it."
    expect badges(bisi.open_tab("/")) == ["Lasts as well"]
    expect decisions_listed(salon.ama.open_tab("/")) == ["Sign-off by Grace, on jobs 1, 2 and 3"]

    salon.grace.send(Server.styles.set_retired(id, false))
    expect needs(salon) == ["Bisi · Singles Ready to sign off"]
    expect named(salon) == ["Singles Signed off: Ama"]
  })
}

fn set_away(salon: Salon, how: Str, is_away: Bool) {
  if how == "disabled" {
    return salon.owner.send(Server.people.set_disabled(salon.ama_id, is_away))
  }

  salon.owner.send(
    Server.people.set_role(salon.ama_id, if is_away { :senior } else { :apprentice })
  )
}

test "a promoted or disabled apprentice keeps just her record, until she's back" {
  play(() => {
    (salon, how) = (open_salon(), each("promoted", "disabled"))
    (_, _) = (salon.sign_ama_off(), salon.three_jobs(salon.ama, "Cornrows"))
    held = salon.three_jobs(salon.ama, "Fulani braids")[0]
    salon.grace.send(salon.signing_off(salon.ama_id, "Fulani braids"))
    salon.withdraw(held)

    opened_before = salon.signing_off(salon.ama_id, "Cornrows")
    set_away(salon, how, true)
    expect needs(salon).is_empty() and named(salon).is_empty()
    expect salon.grace.send(opened_before) fails e
      and e.message == "She's no longer an apprentice here, so she can't be signed off."
    tab = salon.grace.open_tab("/apprentices/{salon.ama_id}")
    expect badges(tab) == ["Lasts as well", "Signed off", "Lasts as well", "On the way", "On hold"]
    expect decisions_listed(tab)
      == ["Sign-off by Grace, on jobs 1, 2 and 3", "Sign-off by Grace, on jobs 7, 8 and 9"]
    expect not tab.is_visible("Sign off in Cornrows")

    set_away(salon, how, false)
    expect becomes_true(5s, () => tab.is_visible("Sign off in Cornrows"))
    expect needs(salon) == ["Ama · Fulani braids On hold", "Ama · Cornrows Ready to sign off"]
    expect named(salon) == ["Box braids Signed off: Ama"]
  })
}

test "an apprentice's Styles screen names nobody, and a rating sheet shows no sign-off" {
  play(() => {
    (salon, (bisi, _)) = (open_salon(), invited("Bisi"))
    _ = salon.three_jobs(salon.ama)
    fourth = salon.log(on: "2027-02-10")
    before =
      (bisi.open_tab("/styles").screen(), salon.grace.open_tab("/jobs/{fourth}/rate").screen())
    salon.grace.send(salon.signing_off(salon.ama_id))
    expect bisi.open_tab("/styles").screen() == before.0 and before.0.contains("Box braids")
    expect salon.grace.open_tab("/jobs/{fourth}/rate").screen() == before.1
  })
}
