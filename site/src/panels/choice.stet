// A dial whose settings are a row of buttons. Every dial's styles are in site/style.css.

pub view Choice(label: Str, children: view()) {
  <div class="dial">
    <span>{label}</span>
    <div class="segmented" role="group" aria-label={label}>children()</div>
  </div>
}
