// The small charts beside the coil.
import math { tau }
import ./rules/finding { Finding }
import ./rules/score { Score }

const bin_count = 50

// Charts that are to be compared share this as the end of their scale.
pub fn highest_score(findings: [Finding]) -> Score {
  findings.flat_map(found => found.rival_scores + [found.score]).max() else 0
}

// The shuffles' scores are piled up along a line, and a pin marks the real diary's.
pub view ShuffleChart(found: Finding, top: Score) {
  live piles =
    List.filled_by(bin_count, bin => found.rival_scores.count(it => bin_of(it, top) == bin))
  live tallest = F64(@piles.max() else 1)

  <div class="shuffles" class.suggested={found.is_suggested()} aria-hidden="true">
    <svg viewBox="0 0 {bin_count} 1" preserveAspectRatio="none">
      for bin, count in @piles key bin {
        if count == 0 { continue }
        height = max(0.06, F64(count) / @tallest)
        <rect x={bin} y={1.0 - height} width="0.9" height={height}/>
      }
    </svg>
    <span class="pin" style.left="{100.0 * share_of(found.score, top)}%"></span>
  </div>
}

fn share_of(scored: Score, top: Score) -> F64 { F64(scored.units) / F64(top.units + 1) }

fn bin_of(scored: Score, top: Score) -> Int { scored.units * bin_count / (top.units + 1) }

// The lit part is bounded by half of the moon's edge, and by half an ellipse.
pub view LittleMoon(past_full: F64) {
  live bulge = (past_full * tau).cos()

  <svg class="moon" viewBox="-1.1 -1.1 2.2 2.2" aria-hidden="true">
    <circle r="1"/>
    <path
      d="M 0 -1 A 1 1 0 0 1 0 1 A {@bulge.abs()} 1 0 0 {if @bulge > 0.0 { 1 } else { 0 }} 0 -1"
      transform="rotate({if past_full < 0.5 { 180 } else { 0 }})"
    />
  </svg>
}
