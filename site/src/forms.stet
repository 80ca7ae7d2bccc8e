// The pieces that forms are made of.
import widgets/dialog
import ../../src/records { Reason }

// An input and its label. If what's typed is refused, Stet puts the reason after the label, inside
// the div.
pub view Field(label: Str, ...input) {<div><label>{label} <input .../></label></div>}

pub view ReasonField() {
  <div><label>"Reason" <textarea name="reason" required></textarea></label></div>
}

// A stray click outside doesn't close this, so that it can't cost someone their typing.
pub view FormDialog(title: Str, about: Str, on.close, children: view()) {
  <dialog.AlertDialog class="form-dialog" aria-label={title} on.close={on.close()}>
    <hgroup><h2>{title}</h2><p>{about}</p></hgroup>
    children()
  </dialog.AlertDialog>
}

pub view FormFooter(submit: Str, is_destructive: Bool = false, on.close) {
  <footer>
    <button type="button" on.click={on.close()}>"Cancel"</button>
    <button class={if is_destructive { "danger" } else { "primary" }}>
      {submit}
    </button>
  </footer>
}

// Asks why, before a decision that goes on the record.
pub view ReasonDialog(
  title: Str,
  about: Str,
  submit: Str,
  is_destructive: Bool = false,
  on.decide: Reason,
  on.close,
) {
  fn decide(reason: Reason) {
    await on.decide(reason)
    await on.close()
  }

  <FormDialog title={title} about={about} on.close={on.close()}>
    <form on.submit={await decide(form)}>
      <ReasonField/>
      <FormFooter submit={submit} is_destructive={is_destructive} on.close={on.close()}/>
    </form>
  </FormDialog>
}
