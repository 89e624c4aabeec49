// The salon's list of styles, which seniors keep.
import editing { Draft }
import ../../src/account
import ../../src/styles { ListedStyle }
import ./layout { Field, Shell }

view StylesScreen() at "/styles" in Shell {
  live all_styles = await Server.styles.list()
  live me = await Server.account.me()

  <title>"Styles"</title>
  <hgroup>
    <h1>"Styles"</h1>
    <p>"A retired style isn't offered for new jobs, but its old jobs still count."</p>
  </hgroup>
  <div class="columns">
    <ul class="list wide">
      for style in @all_styles { <StyleRow listed={style} may_change={@me.is_senior}/> }
    </ul>
    if @me.is_senior { <div><NewStyleForm/></div> }
  </div>
}

view NewStyleForm() {
  <form
    class="card"
    on.submit={
      await Server.styles.add(form)
      form.reset()
    }
  >
    <h2>"Add a style"</h2>
    <Field label="Its name" name="name" required autocomplete="off"/>
    <button class="primary">"Add"</button>
  </form>
}

view StyleRow(listed: ListedStyle, may_change: Bool) {
  live verb = if listed.is_retired { "Bring back" } else { "Retire" }
  var is_renaming = false

  <li tabindex="-1">
    if @is_renaming {
      <RenameForm listed={listed} on.close={@is_renaming = false}/>
    } else {
      <p>{listed.name}</p>
      if listed.is_retired { <span class="badge">"Retired"</span> }
      if may_change {
        <button class="ghost" aria-label="Rename {listed.name}" on.click={@is_renaming = true}>
          "Rename"
        </button>
        <button
          class="ghost"
          aria-label="{@verb} {listed.name}"
          on.click={await Server.styles.set_retired(listed.id, not listed.is_retired)}
        >
          {@verb}
        </button>
      }
    }
  </li>
}

view RenameForm(listed: ListedStyle, on.close) {
  var draft = Draft.of(listed.name)

  <form
    class="row"
    edits={edit @draft}
    key={listed.id}
    on.submit={
      await Server.styles.rename(listed.id, form)
      on.close()
    }
  >
    <div><input aria-label="New name" value={edit @draft} required autofocus/></div>
    <button class="primary">"Save"</button>
    <button type="button" on.click={on.close()}>"Cancel"</button>
  </form>
}
