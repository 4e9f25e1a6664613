// What a round's host presses to pass it to another.
import widgets/dialog
import ../../src/handover

pub view HandOverButton(number: Int) {
  var is_asking = false

  <button on.click={@is_asking = true}>"Hand over"</button>
  if @is_asking {
    <HandOverDialog number={number} on.close={@is_asking = false}/>
  }
}

view HandOverDialog(number: Int, on.close) {
  live loaded = Server.handover.candidates(number)

  <dialog.Dialog aria-label="Hand this round over?" on.close={on.close()}>
    <form
      on.submit={
        await Server.handover.hand_over(number, form)
        await on.close()
      }
    >
      <h2>"Hand this round over?"</h2>
      <p>
        "The new host takes over at once. You'll no longer see its bugs or close it, and you still can't play in it."
      </p>
      <div>
        <label>
          "New host"
          <select name="to" required autofocus>
            <option value="">"Choose someone"</option>
            for candidate in @loaded else [] {
              <option value={candidate.id}>{candidate.name}</option>
            }
          </select>
        </label>
      </div>
      <p class="muted">"It can go to any other host or admin who hasn't played in it."</p>
      if @loaded?.is_empty() == true { <p class="alert">"Nobody can take it over right now."</p> }
      <footer>
        <button type="button" on.click={on.close()}>"Cancel"</button>
        <button class="primary">"Hand it over"</button>
      </footer>
    </form>
  </dialog.Dialog>
}
