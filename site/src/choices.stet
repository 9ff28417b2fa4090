// A question whose answers are tiles to press.

pub view Choices(legend: Str, children: view(), ...div) {
  <fieldset>
    <legend>{legend}</legend>
    <div class="choices" ...>children()</div>
  </fieldset>
}

// A radio button or a checkbox, drawn as a tile.
pub view Choice(children: view(), ...input) {<label><input .../>children()</label>}
