// A button for a decision that needs a reason, and the dialog that asks for it.
import widgets/dialog
import ../../src/event_row { Remark }

// `children` says what will happen.
pub view ReasonButton(label: Str, accept: Str, children: view(), on.decide: Remark, ...button) {
  var is_asking = false

  fn decide(reason: Remark) {
    await on.decide(reason)
    @is_asking = false
  }

  <button type="button" on.click={@is_asking = true} ...>{label}</button>
  if @is_asking {
    <dialog.AlertDialog aria-label={accept} on.close={@is_asking = false}>
      <h2>{accept}</h2>
      <form on.submit={await decide(form)}>
        <p>children()</p>
        <ReasonField autofocus/>
        <footer>
          <button class="primary">{accept}</button>
          <button type="button" on.click={@is_asking = false}>"Cancel"</button>
        </footer>
      </form>
    </dialog.AlertDialog>
  }
}

pub view ReasonField(...textarea) {
  <div>
    <label>"Reason" <textarea name="reason" rows="3" required ...></textarea></label>
    <small class="muted">"Only the two players and the owner can read this."</small>
  </div>
}
