// An account of the sums, for anyone who has to defend the result.
import icons { Icon }
import widgets/dialog
import ./wording { full_scale_meaning, whole_width_advice }

pub view MethodButton() {
  var is_open = false

  <button
    class="ghost icon"
    aria-label="How it works"
    data-tip="How it works"
    on.click={@is_open = true}
  >
    <Icon name={icons.circle_question_mark}/>
  </button>
  if @is_open {
    <dialog.Dialog class="method" aria-label="How the budget works" on.close={@is_open = false}>
      <header>
        <h2>"How the budget works"</h2>
        <button class="ghost icon" aria-label="Close" on.click={@is_open = false}>
          <Icon name={icons.x}/>
        </button>
      </header>
      <Method/>
    </dialog.Dialog>
  }
}

view Method() {
  <dl>
    <dt>"What's allowed"</dt>
    <dd>
      "Two wings are told apart if their error bars don't overlap. For drags A and B, that allows "
      "a relative error of " <var>"U = |A − B| / (A + B)"</var> "."
    </dd>
    <dt>"How strongly each reading counts"</dt>
    <dd>
      "The answer is " <var>"Cd = drag / (dynamic pressure × chord × span)"</var> ", corrected to "
      "a common Reynolds number. The air's pressure and temperature come in only through that "
      "correction, so they count for little. The × beside a name is the error in Cd for each 1% "
      "of error in that reading, with temperature in kelvin."
    </dd>
    <dt>"Shares"</dt>
    <dd>
      "Independent errors add as squares, so the shares are of U². A share of 25% allows half of "
      "U, and a reading's limit is that divided by its ×."
    </dd>
    <dt>"Common sources"</dt>
    <dd>
      "Readings with one calibration or one instrument go wrong together. Their errors are added "
      "first, and the total is squared. They're never trusted to cancel."
    </dd>
    <dt>"Full scale"</dt>
    <dd>"{full_scale_meaning}. {whole_width_advice}"</dd>
    <dt>"Other wind speeds"</dt>
    <dd>
      "Dynamic pressure grows as speed², and drag as speed to the power 1.8, or 1.5 if the "
      "boundary layer is laminar. A kit is good enough where every reading is in range and its "
      "error is within all of U. The air is taken as incompressible, which is rough above 100 m/s."
    </dd>
    <dt>"Where a kit's error goes"</dt>
    <dd>
      "Under Wind speeds, each kit that's in range has a line of shares for the dot's speed. They're "
      "what its own instruments use of U², and the reserve counts as unused. If the kit is too "
      "coarse there, they're shares of its own error. The measurement that uses the most is "
      "underlined. Each is rounded to the nearest percent, unless they then wouldn't total 100, "
      "when those nearest to a half go the other way."
    </dd>
    <dt>"Covering the test speeds"</dt>
    <dd>
      "The test speeds are the slowest, the fastest and every 0.1 m/s between. A kit covers them if "
      "at every one its instruments are in range, and its error leaves the reserve untouched. With "
      "a reserve of 5%, that's an error whose square is at most 95% of U²."
    </dd>
    <dt>"The cheapest kit"</dt>
    <dd>
      "The search considers every kit of available instruments that keeps your pins, and takes the "
      "cheapest that covers the test speeds. Locks and the other shares play no part. A pinned "
      "instrument is still paid for, and one that reads both chord and span is paid for once. A tie "
      "goes to the smaller error at the slowest speed, and then to the instrument that was added "
      "first, taking the measurements in the budget's order. If every kit is too coarse, it raises "
      "the slowest speed by 0.1 m/s at a time, and offers the first that has a kit."
    </dd>
  </dl>
}
