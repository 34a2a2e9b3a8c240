// A labeled field, with its unit inside its border.
pub view UnitField(label: Str, unit: Str, children: view()) {
  <label>
    "{label}"
    <span class="input">
      children()
      <span><span class="sr-only">" in "</span>{unit}</span>
    </span>
  </label>
}
