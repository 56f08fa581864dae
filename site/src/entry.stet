// The fields that readings and masses are typed in.
import ./bench
import ./figures { trimmed }
import ./numerals { read_amplitude, read_degrees, read_grams }
import ./reading { Amplitude, Entry }
import ./rotor { Grams }

// Text that isn't a valid number is reported as none, so that nothing is advised from an old value.
view NumberField<T: Equal + Copy + Owned + Shown>(
  label: Str,
  unit: Str,
  rule: Str,
  number: T?,
  read: fn(Str) -> T?,
  on.enter: T?,
  ...input,
) {
  live written = number.map(it => trimmed(it)) else ""
  var typed = @written
  live is_wrong = not @typed.is_blank() and read(@typed) is none

  // Undo, a new job or another tab may change the number.
  task follow {
    restart on number

    if read(@typed) != number { @typed = @written }
  }

  <label>
    {label}
    <span class="input">
      <input
        inputmode="decimal"
        autocomplete="off"
        aria-invalid={@is_wrong}
        value={edit @typed}
        on.input={on.enter(read(@typed))}
        ...
      />
      <span aria-hidden="true">{unit}</span>
    </span>
    if @is_wrong { <small class="danger">{rule}</small> }
  </label>
}

pub view SizeField(label: Str, size: Amplitude?, on.enter: Amplitude?, ...NumberField) {
  <NumberField
    label={label}
    unit={bench.meter.unit}
    rule="0 to 99999, with up to 3 decimals"
    number={size}
    read={read_amplitude}
    on.enter={on.enter(value)}
    ...
  />
}

pub view MassField(label: Str, mass: Grams?, on.enter: Grams?, ...NumberField) {
  <NumberField
    label={label}
    unit="g"
    rule="0.01 to 999.99, with up to 2 decimals"
    number={mass}
    read={read_grams}
    on.enter={on.enter(value)}
    ...
  />
}

pub view ReadingFields(id: HtmlName, run: Str, entry: Entry, on.enter: Entry) {
  <div class="pair">
    <SizeField
      id={id}
      label="Size"
      aria-label="{run} size"
      size={entry.size}
      on.enter={on.enter(Entry { ..entry, size: value })}
    />
    <NumberField
      label="Angle"
      aria-label="{run} angle"
      unit="°"
      rule="-360 to 360, with up to 1 decimal"
      number={entry.angle}
      read={read_degrees}
      on.enter={on.enter(Entry { ..entry, angle: value })}
    />
  </div>
}
