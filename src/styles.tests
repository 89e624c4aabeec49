import test_tabs { css }
import server/scenarios { anonymous, kill, start }
import ./account { signed_in }
import ./main { play }

with scenarios

test "a new salon has the common styles, and a restart doesn't add them again" with test_tabs {
  play(() => {
    kill()
    start([])
    names = signed_in("owner").open_tab("/styles").texts(css("li"))
    expect names.size == 8 and names[0] == "Box braids" and names[7] == "Senegalese twists"
    expect anonymous().send(Server.styles.list()) fails e and e.kind is :signed_out
  })
}
