// A line that says where one kit's error goes at the picked speed.
import ../rules/measurement { Measurement }
import ../rules/usage { Usage }

pub view KitShares(shares: Usage) {
  <p class="kit-shares">
    <span>
      if shares.is_too_coarse {
        "Shares of the kit's own error:"
      } else {
        "Shares of the allowed error:"
      }
    </span>
    for i, percent in shares.percents key i {
      words = "{Measurement.all.get(i)?.label else "Unused"} {percent}%"
      if i == 0 { " " } else { "\u{a0}· " }
      if i == shares.largest {
        <strong>{words}</strong><span class="sr-only">" (the most)"</span>
      } else {
        <span>{words}</span>
      }
    }
  </p>
}
