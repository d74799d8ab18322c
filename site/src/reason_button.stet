// A button for a decision that needs a reason, and the dialog that asks for it.
import calls
import json
import widgets/dialog
import ../../src/event_row { Reason }

// `children` says what will happen.
pub view ReasonButton(label: Str, accept: Str, children: view(), on.decide: Reason, ...button) {
  var is_asking = false

  fn decide(reason: Reason) {
    await on.decide(reason)
    @is_asking = false
  }

  <button type="button" on.click={@is_asking = true} ...>{label}</button>
  if @is_asking {
    <dialog.AlertDialog aria-label={accept} on.close={@is_asking = false}>
      <h2>{accept}</h2>
      <form on.submit={await decide(form)}>
        <p>children()</p>
        <ReasonField autofocus/>
        <footer>
          <button class="primary">{accept}</button>
          <button type="button" on.click={@is_asking = false}>"Cancel"</button>
        </footer>
      </form>
    </dialog.AlertDialog>
  }
}

pub view ReasonField(...textarea) {
  <div>
    <label>"Reason" <textarea name="reason" rows="3" required ...></textarea></label>
    <small class="muted">"Only the two players and the owner can read this."</small>
  </div>
}

// For a ReasonField that's tied to a var, which no form checks. This goes through JSON because a
// reader fails with the type's own message, where `Reason.of` only gives none.
pub fn checked_reason(typed: Str) -> Reason {
  json.decode<Reason>(json.encode(typed)) catch problem {
    fail calls.invalid(problem.reason, field: "reason")
  }
}
