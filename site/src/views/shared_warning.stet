// The warning for a kit in which one instrument reads chord and span, as if with separate errors.
import ../workspace

pub view SharedWarning(chord_id: Int?, span_id: Int?) {
  if workspace.setup.unmarked_sharing(chord_id, span_id) is some(shared) {
    <p class="alert warning shared-warning">
      "{shared.name} reads both chord and span, so their errors probably have a common source. Mark them with the same one."
    </p>
  }
}
