// A field for a total, or for a guess at one.
import ../../share/tiebreaker

// What's typed is kept off the device, where the next person to use it could find a sealed guess.
pub view TotalField(label: Str, is_refused: Bool, ...input) {
  <div class="total-field">
    <label>
      {label}
      <input
        inputmode="numeric"
        autocomplete="off"
        data-never-store=""
        aria-invalid={is_refused}
        ...
      />
    </label>
    if is_refused {
      <small class="field-error" role="alert">{tiebreaker.not_a_total}</small>
    }
  </div>
}
