// The salon's list of styles.
import ../../src/styles
import ./layout { Layout }

view StylesScreen() at "/" in Layout {
  live all_styles = await Server.styles.list()

  <title>"Styles"</title>
  <header>
    <h1>"Styles"</h1>
    <button on.click={Server.sign_out("/")}>"Sign out"</button>
  </header>
  <ul class="list">
    for style in @all_styles { <li>{style.name}</li> }
  </ul>
}
