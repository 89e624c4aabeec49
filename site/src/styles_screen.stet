// The salon's list of styles.
import ../../src/styles
import ./layout { Shell }

view StylesScreen() at "/styles" in Shell {
  live all_styles = await Server.styles.list()

  <title>"Styles"</title>
  <h1>"Styles"</h1>
  <ul class="list">
    for style in @all_styles { <li>{style.name}</li> }
  </ul>
}
