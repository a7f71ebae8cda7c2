// Says what a fix would mend, and warns of whatever else it would do.
import ../rules/effect
import ../rules/plan { Fix }
import ../state/comparison

pub view EffectNote(fix: Fix) {
  live foretold = effect.of(comparison.hosts, comparison.report, fix)

  <p class="effect">
    <span class="muted">{@foretold.benefit(comparison.hosts.home)}</span>
    for warning in @foretold.warnings(comparison.hosts.home) {
      " " <span class="danger">{warning}</span>
    }
  </p>
}
