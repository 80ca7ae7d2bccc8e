// What a form shows when its paper may have been entered before.

// `children` lists the newest of the earlier papers, and `more` counts the rest.
pub view RepeatWarning(paper: Str, more: Int, is_renewed: Bool, children: view()) {
  <div class="stack">
    <p class="alert warning" role="alert">
      if is_renewed {
        "This {paper} still hasn't been saved, since the list below has changed. Please check it again."
      } else {
        "This {paper} hasn't been saved, since it may repeat one that's listed below."
      }
    </p>
    children()
    if more > 0 { <p class="muted">"And {more.with_commas()} more."</p> }

    // This isn't `required`, since they may mend a mistyped number instead.
    <div>
      <label>
        "Why is this a different {paper}?" <textarea name="reason" autofocus></textarea>
      </label>
    </div>
  </div>
}
