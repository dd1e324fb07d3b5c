// The readout of the chosen dancer's air.
import ./choice
import ./meter { Meter }
import ./stage

pub view Gauge() {
  live reading = (stage.meters.get(choice.seat) else Meter()).reading

  <dl class="gauge">
    <div><dt class="sr-only">"State"</dt><dd class="badge">{@reading.activity}</dd></div>
    <div><dt>"In"</dt><dd>"{@reading.coming_in.with_commas()} L/s"</dd></div>
    <div><dt>"Holds"</dt><dd>"{@reading.held.with_commas()} L"</dd></div>
    <div><dt>"Out"</dt><dd>"{@reading.going_out.with_commas()} L/s"</dd></div>
  </dl>
}

pub view PressureKey() {
  <p class="pressure-key">
    "Empty" <span class="heat"></span> "Swollen" <span class="bar"></span> "Blocked"
  </p>
}
