// Shows a rating's marks as they are and with left and right exchanged, for a senior to confirm.
import calls { Seen }
import widgets/dialog
import ../../share/head { Hold, hold_at }
import ../../src/ratings { SwapPreview }
import ./marked_head { MarkedHead }

// This doesn't follow the rating. If it did, a second press after someone else's swap would undo
// it.
pub view SwapDialog(shown: SwapPreview, on.close) {
  <dialog.AlertDialog aria-label="Swap left and right?" on.close={on.close()}>
    <form
      on.submit={
        // allow(unchecked-edit): `shown` is fetched once, when this opens, and no refresh changes it.
        await Server.ratings.swap(Seen.of(shown.rating))
        await on.close()
      }
    >
      <hgroup>
        <h2>"Swap left and right?"</h2>
        <p>"The crown, the return date and the advice stay as they are."</p>
      </hgroup>
      <div class="both-ways">
        <div><h3>"Now"</h3><MarkedHead marks={shown.before}/></div>
        <div><h3>"After the swap"</h3><MarkedHead marks={shown.after}/></div>
      </div>
      <ul>
        for mark in shown.before {
          <li>
            <span>{mark.zone.label}</span>
            <b>" {hold_text(mark.hold)} → {hold_text(hold_at(shown.after, mark.zone))}"</b>
          </li>
        }
      </ul>
      <footer>
        <button type="button" autofocus on.click={on.close()}>"Cancel"</button>
        <button class="primary">"Confirm swap"</button>
      </footer>
    </form>
  </dialog.AlertDialog>
}

fn hold_text(hold: Hold?) -> Text { hold.map(rated => "{rated}") else "not rated" }
