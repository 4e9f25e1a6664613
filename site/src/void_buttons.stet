// What an admin presses to void a closed round, or to restore it.
import widgets/dialog
import ../../src/voiding
import ./layout { Field }

pub view VoidButton(number: Int) {
  var is_asking = false

  <button on.click={@is_asking = true}>"Void the round"</button>
  if @is_asking {
    <dialog.Dialog aria-label="Void this round?" on.close={@is_asking = false}>
      <form
        on.submit={
          await Server.voiding.void(number, form)
          @is_asking = false
        }
      >
        <h2>"Void this round?"</h2>
        <p>
          "It will add nothing to the leaderboard. Everyone will see your name and your reason."
        </p>
        <Field label="Reason" name="reason" required autocomplete="off" autofocus/>
        <footer>
          <button type="button" on.click={@is_asking = false}>"Cancel"</button>
          <button class="danger">"Void it"</button>
        </footer>
      </form>
    </dialog.Dialog>
  }
}

pub view RestoreButton(number: Int) {
  fn restore() {
    detail = "It will count on the leaderboard again."
    if await dialog.confirm("Restore this round?", detail, accept: "Restore it") {
      await Server.voiding.restore(number)
    }
  }

  <button on.click={await restore()}>"Restore the round"</button>
}
