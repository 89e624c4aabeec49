// The salon's list of styles, which seniors keep.
import editing { Draft }
import extra/text_order { sort_key }
import ../../src/account
import ../../src/apprentices { Apprentice }
import ../../src/styles { ListedStyle }
import ./layout { Field, Shell }

view StylesScreen() at "/styles" in Shell {
  live all_styles = await Server.styles.list()
  live me = await Server.account.me()

  <title>"Styles"</title>
  <hgroup>
    <h1>"Styles"</h1>
    <p>"A retired style isn't offered for new jobs, but its old jobs still count."</p>
  </hgroup>
  <div class="columns">
    <ul class="list wide">
      if @me.is_senior {
        <SeniorsRows styles={@all_styles}/>
      } else {
        for style in @all_styles { <StyleRow listed={style} may_change={false}/> }
      }
    </ul>
    if @me.is_senior { <div><NewStyleForm/></div> }
  </div>
}

view SeniorsRows(styles: List<ListedStyle>) {
  // This reads every job, so the styles don't wait for it.
  live everyone = Server.apprentices.list()

  for style in styles {
    <StyleRow
      listed={style}
      may_change={true}
      signed_off={signed_off_in(style.id, @everyone else [])}
    />
  }
  if @everyone.failure is some(error) {
    <li class="danger">"Who's signed off can't be shown. {error.message}"</li>
  }
}

fn signed_off_in(style_id: Str, everyone: [Apprentice]) -> List<Text> {
  everyone
    .filter(
      her => her.styles.any(
        it => it.id == style_id and it.is_current and it.label is some(:signed_off)
      )
    )
    .map(her => her.name)
    .sorted_by(name => sort_key(name))
}

view NewStyleForm() {
  <form
    class="card"
    on.submit={
      await Server.styles.add(form)
      form.reset()
    }
  >
    <h2>"Add a style"</h2>
    <Field label="Its name" name="name" required autocomplete="off"/>
    <button class="primary">"Add"</button>
  </form>
}

view StyleRow(listed: ListedStyle, may_change: Bool, signed_off: List<Text> = []) {
  live verb = if listed.is_retired { "Bring back" } else { "Retire" }
  var is_renaming = false

  <li tabindex="-1">
    if @is_renaming {
      <RenameForm listed={listed} on.close={@is_renaming = false}/>
    } else {
      <div>
        <p>{listed.name}</p>
        if not signed_off.is_empty() {
          <small class="signed-off">"Signed off: {signed_off.join(", ")}"</small>
        }
      </div>
      if listed.is_retired { <span class="badge">"Retired"</span> }
      if may_change {
        <button class="ghost" aria-label="Rename {listed.name}" on.click={@is_renaming = true}>
          "Rename"
        </button>
        <button
          class="ghost"
          aria-label="{@verb} {listed.name}"
          on.click={await Server.styles.set_retired(listed.id, not listed.is_retired)}
        >
          {@verb}
        </button>
      }
    }
  </li>
}

view RenameForm(listed: ListedStyle, on.close) {
  var draft = Draft.of(listed.name)

  <form
    class="row"
    edits={edit @draft}
    key={listed.id}
    on.submit={
      await Server.styles.rename(listed.id, form)
      on.close()
    }
  >
    <div><input aria-label="New name" value={edit @draft} required autofocus/></div>
    <button class="primary">"Save"</button>
    <button type="button" on.click={on.close()}>"Cancel"</button>
  </form>
}
