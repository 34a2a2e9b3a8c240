// The instrument that's chosen for a measurement. Pressing it shows why the others weren't.
import icons { Icon }
import widgets/floating
import widgets/menus
import widgets/toasts
import ../rules/measurement { Measurement }
import ../rules/options { Option, options, shortfall }
import ../rules/plan { Line }
import ../workspace
import ./wording { plus_minus, price_tag, range_text, tenths }

pub view Choice(line: Line, figure_count: Int) {
  live measurement = line.measurement

  <menus.Popover
    class="plain choice"
    popup_label="Instruments for {@measurement.label}"
    popup_class="options-popup"
    placement={floating.Placement { align: :end }}
  >
    view label() {
      <span class="sr-only">"Instruments for {@measurement.label}: "</span>
      if line.choice is some(chosen) {
        amount = workspace.setup.uncertainty(chosen, @measurement)
        <strong>{chosen.name}</strong>
        <small>"{plus_minus(amount, @measurement, figure_count)} · {price_tag(chosen)}"</small>
      } else {
        <strong class="danger">{shortfall(workspace.setup, @measurement).label}</strong>
        <small>"See why"</small>
      }
      <Icon name={icons.chevron_down}/>
    }
    <OptionList line={line} figure_count={figure_count}/>
  </menus.Popover>
}

view OptionList(line: Line, figure_count: Int) {
  live listed = options(workspace.setup, line, workspace.starting_split(Int(line.measurement)))

  if @listed.is_empty() {
    <p>
      "There's no instrument for {line.measurement.kind.label.lower_ascii()} yet. Add one under Instruments."
    </p>
  }
  <ul class="options">
    for option in @listed key option.instrument.id {
      <OptionRow option={option} measurement={line.measurement} figure_count={figure_count}/>
    }
  </ul>
}

view OptionRow(option: Option, measurement: Measurement, figure_count: Int) {
  live offered = option.instrument
  live detail = if option.standing == :out_of_range {
    range_text(@offered)
  } else {
    plus_minus(workspace.setup.uncertainty(@offered, measurement), measurement, figure_count)
  }

  fn give(share: Int) {
    if workspace.give_share(measurement, share, @offered.id) {
      menus.close_popover()
    } else {
      toasts.show("Another tab has changed the study, so no share was moved.", kind: :warning)
    }
  }

  <li>
    <div><b>{@offered.name}</b><small>"{@detail} · {price_tag(@offered)}"</small></div>
    match option.standing {
      :chosen => <span class="badge success">"Chosen"</span>
      :also_meets => <span class="badge">"Good enough"</span>
      :needs_share(share) => <button class="small" on.click={give(share)}>
        "Give it {tenths(share)}%"
      </button>
      :beaten_by(winner) => <small class="winner">"{winner.name} would win"</small>
      :too_coarse => <span class="badge warning">"Too coarse"</span>
      :out_of_range => <span class="badge danger">"Out of range"</span>
      :unavailable => <span class="badge">"Not available"</span>
    }
  </li>
}
