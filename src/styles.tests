import test_tabs { css }
import server/scenarios { anonymous, kill, start }
import ./account { signed_in }
import ./job_form
import ./main { play }
import ./salon { open_salon }

with scenarios

test "a new salon has the common styles, and a restart doesn't add them again" with test_tabs {
  play(() => {
    kill()
    start([])
    names = signed_in("owner").open_tab("/styles").texts(css("li p"))
    expect names.size == 8 and names[0] == "Box braids" and names[7] == "Senegalese twists"
    expect anonymous().send(Server.styles.list()) fails e and e.kind is :signed_out
  })
}

test "a senior adds and renames styles, but no two get the same name" with test_tabs {
  play(() => {
    tab = open_salon().grace.open_tab("/styles")
    tab.type("Its name", " box BRAIDS")
    tab.click("Add")
    expect tab.is_visible("“Box braids” is already on the list.")
    tab.type("Its name", "bantu knots")
    tab.click("Add")
    tab.click("Rename bantu knots")
    tab.type("New name", "Bantu knots")
    tab.click("Save")
    expect tab.texts(css("li p"))[..2] == ["Bantu knots", "Box braids"]
  })
}

test "a doubled space doesn't make a second style" {
  play(() => {
    expect signed_in("owner").send(Server.styles.add("Box  braids")) fails e
      and e.message == "“Box braids” is already on the list."
  })
}

table Unseen       | characters: Str {
  space            | " "
  tab              | "\t"
  new_line         | "\n"
  no_break_space   | "\u{a0}"
  zero_width_space | "\u{200b}"
  soft_hyphen      | "\u{ad}"
  direction_mark   | "\u{200e}"
}

fn characters_of(run: [Unseen]) -> Text {
  run[..min(4, run.size)].map(it => it.characters).join("")
}

test "a name is taken exactly if it reads the same as another" (
  start: List<Unseen>,
  middle: List<Unseen>,
  end: List<Unseen>,
) {
  var db = State {}
  db.styles.insert("box", rows.Style { name: "Box braids" })
  word = each("braids", "BRAIDS", "twists")
  typed: Text = "{characters_of(start)}Box {characters_of(middle)}{word}{characters_of(end)}"
  if word == "twists" {
    check_name_is_free(db, typed, "new")
  } else {
    expect check_name_is_free(db, typed, "new") fails e and e.kind is :invalid
    check_name_is_free(db, typed, "box")
  }
}

test "a retired style takes no new jobs, but its old ones go on" with test_tabs {
  play(() => {
    salon = open_salon()
    (id, tab) = (salon.log("Box braids"), salon.grace.open_tab("/styles"))
    tab.click("Retire Box braids")
    expect salon.ama.send(Server.job_form.for_new_job()).styles[0].name == "Cornrows"
    expect salon.log("Box braids") fails e and e.message == "Choose a style that the salon offers."
    expect salon.ama.send(Server.job_form.for_correction(id)).choices.styles[0].name == "Box braids"
    _ = salon.ama.send(salon.correction(id, "as-----"))
    salon.rate(id, "55-----")

    tab.click("Bring back Box braids")
    _ = salon.log("Box braids")
  })
}

test "an apprentice can't change the styles" {
  play(() => {
    salon = open_salon()
    id = salon.style_id("Cornrows")
    expect salon.ama.send(Server.styles.add("Locs")) fails e and e.kind is :forbidden
    expect salon.ama.send(Server.styles.set_retired(id, true)) fails e and e.kind is :forbidden
    expect salon.ama.send(Server.styles.rename(id, Edit.of("Cornrows", "Locs"))) fails e
      and e.kind is :forbidden
  })
}
