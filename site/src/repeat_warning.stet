// What a form shows when its paper may have been entered before.

// `children` lists the newest of the earlier papers, and `more` counts the rest.
pub view RepeatWarning(paper: Str, more: Int, is_renewed: Bool, children: view()) {
  <div class="stack">
    <p class="alert warning" role="alert">
      "This {paper} hasn't been saved, since it may repeat one that's listed below."
    </p>
    children()
    if more > 0 { <p class="muted">"And {more.with_commas()} more."</p> }

    // This is by the button, since a long list pushes its own top out of sight.
    if is_renewed {
      <p class="alert danger" role="alert">
        "This list has changed. Check it again before you save."
      </p>
    }

    // This isn't `required`, since they may mend a mistyped number instead.
    <div>
      <label>
        "Why is this a different {paper}?" <textarea name="reason" autofocus></textarea>
      </label>
    </div>
  </div>
}
