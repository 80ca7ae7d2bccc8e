// The fields for packs and their price, which show what those come to in single units.
import editing { Draft }
import ../../share/packs { Line, Packs }
import ./forms { Field }
import ./words

pub view PackInputs(edit packs: Draft<Packs>, is_locked: Bool = false) {
  <Field label="Packs" inputmode="numeric" value={edit @packs.count} required/>
  <Field
    label="Units per pack"
    inputmode="numeric"
    value={edit @packs.size}
    required
    disabled={is_locked}
  />
}

// While it `is_locked`, only the number of packs can change.
pub view LineFields(edit line: Draft<Line>, is_locked: Bool = false) {
  <div class="side-by-side">
    <PackInputs packs={edit @line.packs} is_locked={is_locked}/>
    <Field
      label="Price per pack ($)"
      inputmode="decimal"
      value={edit @line.price}
      required
      disabled={is_locked}
    />
  </div>
  <output class="conversion">
    if @line.value() is some(typed) {
      <span>"{words.units(typed.units())} at {words.unit_price(typed)} each"</span>
      <strong>{words.money(typed.total())}</strong>
    } else {
      <span class="muted">"For loose items, enter 1 unit per pack."</span>
    }
  </output>
}
