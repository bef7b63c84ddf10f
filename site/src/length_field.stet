type Metres = Decimal(2)

// A length that's typed in metres, and kept in centimetres.
pub view LengthField(label: Str, cm: Int, on.change: Int) {
  <label>
    {label}
    <span class="input">
      <input
        inputmode="decimal"
        aria-label={label}
        value={Metres.units(cm)}
        on.change={on.change(value.units.clamp(-100_000, 100_000))}
      />
      <span>"m"</span>
    </span>
  </label>
}
