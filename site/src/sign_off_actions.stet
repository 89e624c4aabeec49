// A senior's buttons on a style's card.
import calls
import widgets/dialog
import ../../src/progress { StyleProgress }
import ../../src/sign_offs { SignOffSeen }

pub view SignOffActions(style: StyleProgress, apprentice_id: Text) {
  live card = style.sign_off
  live has_sign_off = @card.label is some(:signed_off | :on_hold)
  live decision = calls.deciding_on(SignOffSeen {
    apprentice_id,
    style_id: style.id,
    decided: @card.history.size,
  })

  var is_taking_back = false

  if @card.can_be_signed_off or @has_sign_off {
    <div class="row">
      if @card.can_be_signed_off {
        <a
          class="button primary"
          href="/apprentices/{apprentice_id}/sign-off/{style.id}"
          aria-label="Sign off in {style.name}"
        >
          "Sign off"
        </a>
      }
      if @has_sign_off {
        <button aria-label="Take back {style.name}" on.click={@is_taking_back = true}>
          "Take back"
        </button>
      }
    </div>
  }
  if @is_taking_back {
    <dialog.AlertDialog aria-label="Take back a sign-off" on.close={@is_taking_back = false}>
      <form
        on.submit={
          await Server.sign_offs.take_back(@decision.seen, form)
          @is_taking_back = false
        }
      >
        <hgroup>
          <h2>"Take back her sign-off in {style.name}?"</h2>
          <p>
            "She'll see your reason, and won't be ready until her run has a job braided after today."
          </p>
        </hgroup>
        <div>
          <label>"Reason" <textarea name="reason" rows="3" required autofocus></textarea></label>
        </div>
        <footer>
          <button
            type="button"
            on.click={
              form.reset()
              @is_taking_back = false
            }
          >
            "Cancel"
          </button>
          <button class="danger">"Take it back"</button>
        </footer>
      </form>
    </dialog.AlertDialog>
  }
}
