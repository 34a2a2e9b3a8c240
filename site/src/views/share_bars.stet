// The hundred percent as it has been shared out, and as the chosen instruments really use it.
import ../rules/split { part_label, reserve }
import ../workspace
import ./wording { tenths }

data Segment { key part: Int, label: Text, share: Int, is_unmet: Bool = false }

live given = List.filled_by(split.part_count, part => Segment {
  part,
  label: part_label(part),
  share: workspace.current_split.shares[part],
})

live used = List.filled_by(split.part_count, part => Segment {
  part,
  label: if part == reserve { "Unused" } else { part_label(part) },
  share: workspace.current_plan.used[part],
  is_unmet: part != reserve and workspace.current_plan.lines[part].choice is none,
})

pub view ShareBars() {
  <div class="bars">
    <Bar title="Shared out" segments={@given}/>
    <Bar title="Really used" segments={@used}/>
  </div>
}

// A thin segment has no room for its words, so every figure is also in the list under the bar.
view Bar(title: Str, segments: [Segment]) {
  <section aria-label={title}>
    <h3>{title}</h3>
    <div class="bar" aria-hidden="true">
      for segment in segments if segment.share > 0 {
        <span
          class="part-{segment.part}"
          class.unmet={segment.is_unmet}
          style.flex-grow={segment.share}
        ></span>
      }
    </div>
    <p class="total">"{tenths(segments.sum(segment => segment.share))}%"</p>
    <ul>
      for segment in segments {
        <li class="part-{segment.part}" class.unmet={segment.is_unmet}>
          "{segment.label} " <b>{tenths(segment.share)}</b>
          if segment.is_unmet { <span class="sr-only">", which no instrument meets"</span> }
        </li>
      }
    </ul>
  </section>
}
